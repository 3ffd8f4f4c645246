// A run that the player races, whether it's the rival's or a friend's.
import ./courier { Courier, Move, Turn }
import ./palace { Palace }
import ./runs

// A route that finishes its palace, and the turn that each of its moves took.
pub data Recording { route: List<Move>, turns: List<Turn> }

// Why a route is refused. Moves are counted from 1.
pub type Flaw = impossible_move(Size) | unfinished

// Makes the route from the kitchen, and refuses it unless it finishes the palace.
pub fn record(plan: Palace, route: [Move]) -> Recording {
  claim succeeds == runs.is_complete(plan, route)
  claim if succeeds {
    result.route == route and runs.is_record(plan, route, result.turns)
  }

  // A refusal names the first move that can't be made, if there is one.
  claim if fails flaw {
    match flaw {
      :impossible_move(number) => 1 <= number <= route.size
        and runs.last_turn(plan, route[..number - 1]) is not none
        and runs.last_turn(plan, route[..number]) is none
      :unfinished => runs.last_turn(plan, route) is not none
    }
  }

  var state = Courier.new(plan), turns = List<Turn>()
  for made, move in route {
    invariant runs.last_turn(plan, route[..made]) is some(last) and last.courier == state
    invariant runs.is_record(plan, route[..made], turns)

    proof runs.starts_legally(plan, route, made + 1)
    if state.is_finished() { fail Flaw.impossible_move(made + 1) }
    turn = courier.step(plan, state, move) catch _ { fail Flaw.impossible_move(made + 1) }
    turns.push(turn)
    state = turn.courier
  }

  if not state.is_finished() { fail Flaw.unfinished }
  Recording { route, turns }
}

pub fn Recording.courier_after(self, plan: Palace, moves: Size) -> Courier {
  require moves <= @turns.size
  claim if runs.is_record(plan, @route, @turns) {
    runs.last_turn(plan, @route[..moves])?.courier == result
  }

  @turns[..moves].last()?.courier else Courier.new(plan)
}

pub fn Recording.spills(self) -> Size { @turns.count(turn => turn.event is :spilled(_)) }

pub fn Recording.served_after(self, moves: Size) -> Size {
  @turns.first_items(moves).count(turn => turn.event is :served(_))
}
