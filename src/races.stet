// Turns a seed into a palace that's worth playing, with a rival to race.
import ./arcs
import ./courier { Courier, Move }
import ./furnish
import ./palace { Palace }
import ./recordings { Recording }
import ./runs
import ./seeds { Course, Seed }
import ./solver

pub type Race {
  pub readonly seed: Seed,
  pub readonly palace: Palace,
  pub readonly rival: Frozen<Recording>,  // shared by every attempt that undo can return to
  pub readonly best_route: List<Move>,
}
  claim runs.is_clean(@palace, @rival.route)
  claim runs.is_record(@palace, @rival.route, @rival.turns)
  claim runs.is_clean(@palace, @best_route)
  claim @best_route.size < @rival.route.size

// The referee, who trusts neither the builder nor the solver. Returns none unless both routes hold.
pub fn Race.refereed(
  take seed: Seed,
  take palace: Palace,
  rival_route: [Move],
  take best_route: List<Move>,
) -> Race? {
  claim (result is not none)
    == (runs.is_clean(palace, rival_route)
      and runs.is_clean(palace, best_route)
      and best_route.size < rival_route.size)
  claim if result is some(race) {
    race.seed == seed
      and race.palace == palace
      and race.rival.route == rival_route
      and race.best_route == best_route
  }

  if not is_clean_run(palace, rival_route) or not is_clean_run(palace, best_route) { return none }
  if best_route.size >= rival_route.size { return none }
  rival = recordings.record(palace, rival_route) catch _ { return none }
  Race { seed, palace, rival: Frozen.of(rival), best_route }
}

// Whether every move is legal, nothing is spilled, and the last move serves the last customer.
pub fn is_clean_run(plan: Palace, route: [Move]) -> Bool {
  claim result == runs.is_clean(plan, route)

  var state = Courier.new(plan)
  for made, move in route {
    invariant runs.last_turn(plan, route[..made]) is some(last) and last.courier == state
    invariant every earlier in 0..=made {
      runs.last_turn(plan, route[..earlier]) is some(turn) and turn.courier.soup is not :spilled
    }

    prove if runs.is_clean(plan, route) {
      runs.last_turn(plan, route[..made + 1]) is some(next) and next.courier.soup is not :spilled
    }

    if state.is_finished() { return false }
    turn = courier.step(plan, state, move) catch _ { return false }
    if turn.event is :spilled(_) { return false }
    state = turn.courier
  }

  state.is_finished()
}

// Proposes palaces until one is good enough. A change to how they're made, or to what's good
// enough, changes the palaces of seeds that players have already shared.
pub fn generate(seed: Seed) -> Race uses nothing {
  claim result.seed == seed

  var rng = seed.rng()
  loop {
    plan = furnish.propose(seed.course, edit rng)
    if not plan.has(:gargoyle) or not plan.has(:hatch) or solver.can_serve_on_foot(plan) {
      continue
    }

    rival_route = solver.rival_route(plan) else continue
    best_route = solver.best_route(plan, Courier.new(plan)) else panic("the rival found a route")
    if is_fair(rival_route.size, best_route.size) and is_lively(seed.course, plan, best_route) {
      return Race.refereed(seed, plan, rival_route, best_route)
        else panic("the referee rejected a route from the solver")
    }
  }
}

// A player may make a few slips and still win, but can't wander.
fn is_fair(rival_moves: Size, best_moves: Size) -> Bool {
  spare = rival_moves - best_moves
  spare >= 4 and best_moves <= 8 * spare and 2 * spare <= best_moves
}

// Whether the route is short enough for the course, with enough throws and a long combination.
fn is_lively(course: Course, plan: Palace, route: [Move]) -> Bool {
  var bounce_counts = List<Size>()
  for event in solver.events_along(plan, Courier.new(plan), route) {
    :threw(flight) = event else continue
    bounce_counts.push(arcs.trace_throw(plan, flight.trampoline, flight.direction).bounces.size)
  }

  route.size <= course.moves
    and bounce_counts.size >= course.throws
    and bounce_counts.any(count => count >= course.bounces)
}
