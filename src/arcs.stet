// The path that thrown soup takes through the air.
import ./palace { Direction, Palace, Point, Trampoline }

pub data Arc {
  // The soup is over one of these tiles after each move, and lands on the last.
  path: List<Point>,
  // The trampolines that keep it flying, in order, after the one that threw it.
  bounces: List<Point>,
}

pub fn Arc.landing(self) -> Point { @path.last() else panic("soup flies at least one tile") }

// Thrown soup, between two moves. `slack` is the trampolines that this throw has used.
pub spec data Air { over: Point, heading: Direction, tiles_left: Int, slack: [Point] }

pub spec fn Air.has_landed(self) -> Bool { @tiles_left <= 0 }

// The rules of flight: where soup is, this many moves after it was thrown from `start`.
pub spec fn air_after(palace: Palace, start: Point, direction: Direction, moves: Int) -> Air {
  if moves <= 0 {
    tiles_left = if palace.tile(start) is :trampoline(first) { first.reach } else { 0 }
    return Air { over: start, heading: direction, tiles_left, slack: [start] }
  }

  air = air_after(palace, start, direction, moves - 1)
  if air.has_landed() or not palace.contains(air.over) { return air }

  over = air.over.toward(air.heading)
  match palace.tile(over) {
    :sea => Air { ..air, over, tiles_left: 0 }
    :trampoline(next) if air.tiles_left == 1 and not air.slack.has(over) => Air {
      over,
      heading: next.tilt else air.heading,
      tiles_left: next.reach,
      slack: air.slack + [over],
    }
    else => Air { ..air, over, tiles_left: air.tiles_left - 1 }
  }
}

// Whether the throw comes down on `landing`, after this many moves and no fewer.
pub spec fn comes_down(
  palace: Palace,
  start: Point,
  direction: Direction,
  landing: Point,
  moves: Int,
) -> Bool {
  air = air_after(palace, start, direction, moves)
  air.has_landed()
    and air.over == landing
    and not air_after(palace, start, direction, moves - 1).has_landed()
}

// Follows the soup of a courier who steps onto the trampoline at `start`, walking in `direction`.
//
// A trampoline stays slack for the rest of a throw once it has been used, so that soup can't circle
// between tilted ones forever. The sea stops the soup at the rim, so that its marker is on the map.
pub fn trace_throw(palace: Palace, start: Point, direction: Direction) -> Arc {
  require palace.tile(start) is :trampoline(_)
  claim result.path.size >= 1 and result.path[0] == start.toward(direction)
  claim comes_down(palace, start, direction, result.path[result.path.size - 1], result.path.size)
  claim every index, point in result.path {
    point == air_after(palace, start, direction, index + 1).over
  }

  claim [start] + result.bounces == air_after(palace, start, direction, result.path.size).slack

  // Soup never leaves the map, jumps a tile, or stays up forever.
  claim every point in result.path { palace.contains(point) }
  claim every index in 1..result.path.size {
    result.path[index].distance(result.path[index - 1]) == 1
  }

  claim terminates
  claim result.path.size <= 9 * (palace.width * palace.height + 1)

  var arc = Arc { path: [], bounces: [] }, soup = start, heading = direction
  :trampoline(first) = palace.tile(start) else panic("a throw starts on a trampoline")
  var tiles_left = Int(first.reach)
  loop {
    invariant tiles_left > 0 and palace.tile(soup) is not :sea
    invariant air_after(palace, start, direction, arc.path.size)
      == Air { over: soup, heading, tiles_left, slack: [start] + arc.bounces }

    // The path so far is the one that the rules of flight give.
    invariant every index, point in arc.path {
      point == air_after(palace, start, direction, index + 1).over
    }

    // The loop ends because each bounce uses up another tile of the map.
    invariant every point in arc.bounces { palace.contains(point) }
    invariant arc.bounces.all_distinct(point => point)
    invariant arc.bounces.size <= palace.width * palace.height
    invariant arc.path.size + tiles_left <= 9 * (arc.bounces.size + 1)
    decreases (palace.width * palace.height - arc.bounces.size, tiles_left)

    soup = soup.toward(heading)
    arc.path.push(soup)
    tiles_left -= 1
    if palace.tile(soup) is :sea { return arc }
    if tiles_left > 0 { continue }

    :trampoline(next) = palace.tile(soup) else return arc
    if soup == start or arc.bounces.has(soup) { return arc }
    arc.bounces.push(soup)
    proof points_fit(palace, arc.bounces)
    heading = next.tilt else heading
    tiles_left = next.reach
  }
}

proof fn points_fit(palace: Palace, points: [Point]) {
  require points.all_distinct(point => point), every point in points { palace.contains(point) }
  claim points.size <= palace.width * palace.height

  spec width = palace.width
  pigeonhole_in_range(points, point => point.y * width + point.x, 0, width * palace.height)
}
