// Seats the customers and lays the trampolines. This only proposes a palace, with throws that are
// likely to be fun. Whether it can be finished is decided in races.stet.
import random
import ./arcs
import ./courier
import ./palace { Direction, Palace, Point, Trampoline }
import ./rooms { Room }
import ./routes
import ./seeds { Course }

// A throw that doesn't fit in this many tries is left out.
const tries_per_throw = 60

type Site {
  palace: Palace,
  // Run-ups and landing spots, which a later trampoline would spoil.
  reserved: Set<Point> = Set(),
}

pub fn propose(course: Course, edit rng: random.Rng) -> Palace {
  layout = rooms.lay_out(course, edit rng)
  var site = Site { palace: layout.palace }
  for customer in 0..course.customers {
    site.palace.put(site.free_point(layout.rooms[customer + 1], edit rng), :customer(customer))
  }

  for room in layout.rooms { site.lay_throw(room, 1, edit rng) }
  for room in layout.rooms[..layout.rooms.size / 2] {
    site.lay_throw(room, rng.between(2, course.bounces + 2), edit rng)
  }

  site.palace
}

// Nothing is put in front of a gap, so a customer can't block one.
fn Site.is_free(self, point: Point) -> Bool {
  @palace.tile(point) is :floor
    and not @reserved.has(point)
    and not @is_gap(point)
    and not Direction.all.any(direction => @is_gap(point.toward(direction)))
}

fn Site.is_gap(self, point: Point) -> Bool {
  @palace.tile(point) is not :wall | :sea
    and ((@is_wall(point.toward(:north)) and @is_wall(point.toward(:south)))
      or (@is_wall(point.toward(:west)) and @is_wall(point.toward(:east))))
}

fn Site.is_wall(self, point: Point) -> Bool { @palace.tile(point) is :wall | :sea }

// A room has at least twelve tiles and at most four gaps, so one that's unfurnished has space.
fn Site.free_point(self, room: Room, edit rng: random.Rng) -> Point {
  loop {
    point = room.random_point(edit rng)
    if @is_free(point) { return point }
  }
}

// Lays `hops` trampolines, which throw soup from `room` into another one.
fn Site.lay_throw(edit self, room: Room, hops: Int, edit rng: random.Rng) {
  for _ in 0..tries_per_throw * hops * hops {
    if @with_throw(room, hops, edit rng) is some(furnished) {
      self = furnished
      return
    }
  }
}

fn Site.with_throw(self, room: Room, hops: Int, edit rng: random.Rng) -> Site? {
  start = room.random_point(edit rng)
  direction = Direction.all[rng.below(4)]
  run_up = start.toward(direction, -1)
  if @palace.tile(run_up) is not :floor | :kitchen { return none }

  var site = self, point = start, heading = direction
  site.reserved.add(run_up)
  for hop in 0..hops {
    if not site.is_free(point) { return none }
    tilt = if hop > 0 { random_tilt(heading, edit rng) } else { none }
    reach = rng.between(3, 6)
    site.palace.put(point, :trampoline(Trampoline { reach, tilt }))
    heading = tilt else heading
    point = point.toward(heading, reach)
  }

  if room.contains(point) or site.palace.tile(point) is not :floor { return none }
  if not is_close_race(site.palace, start, direction) { return none }

  site.reserved.add(point)
  site
}

// A trampoline never sends soup straight back.
fn random_tilt(heading: Direction, edit rng: random.Rng) -> Direction? {
  tilt = Direction.all[rng.below(4)]
  if tilt.dx * heading.dx + tilt.dy * heading.dy == 0 { tilt } else { none }
}

// Whether a courier can get under this throw, with at most one move to spare for each hop.
fn is_close_race(plan: Palace, start: Point, direction: Direction) -> Bool {
  arc = arcs.trace_throw(plan, start, direction)
  var reached = Set.of([start]), frontier: List<Point> = [start]
  for moves in 1..=arc.path.size {
    var next = List<Point>()
    for point in frontier {
      for move in routes.all_moves {
        end = courier.run(plan, point, move) catch _ { continue }
        if reached.add(end) { next.push(end) }
      }
    }

    if reached.has(arc.landing()) { return arc.path.size - moves <= arc.bounces.size + 1 }
    frontier = next
  }

  false
}
