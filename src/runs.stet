// What it means to make a whole route from the kitchen. The referee, a recording and a game are
// all proved against this, so the rival, a friend and the player are held to the same rules.
import ./courier { Courier, Move, Turn }
import ./palace { Customer, Palace, Point }

// Returns how the route ends, or none if a move is refused or comes after the last customer.
pub spec fn last_turn(plan: Palace, route: [Move]) -> Turn? {
  move = route.last() else return Turn { courier: Courier.new(plan), event: :nothing }
  before = try last_turn(plan, route[..route.size - 1])
  if before.courier.is_finished() { return none }
  attempt(plan, before.courier, move)
}

// A recursive spec can only reason about `step` through a function whose result is optional.
fn attempt(plan: Palace, state: Courier, move: Move) -> Turn? {
  courier.step(plan, state, move) catch _ { none }
}

// Whether the route is legal, and ends by serving the last customer. It may spill.
pub spec fn is_complete(plan: Palace, route: [Move]) -> Bool {
  last_turn(plan, route) is some(end) and end.courier.is_finished()
}

// Whether there's one turn for each move, and it's what the rules make of the moves so far.
pub spec fn is_record(plan: Palace, route: [Move], turns: [Turn]) -> Bool {
  turns.size == route.size
    and every index, turn in turns { last_turn(plan, route[..index + 1]) == turn }
}

// Whether the route is legal, never spills, and leaves nobody waiting.
pub spec fn is_clean(plan: Palace, route: [Move]) -> Bool {
  last_turn(plan, route) is some(end)
    and end.courier.is_finished()
    and every made in 0..=route.size {
      last_turn(plan, route[..made]) is some(turn) and turn.courier.soup is not :spilled
    }
}

// No later move can make up for one that was refused.
pub proof fn starts_legally(plan: Palace, route: [Move], made: Int) {
  require 0 <= made <= route.size
  claim if last_turn(plan, route) is not none { last_turn(plan, route[..made]) is not none }

  if made < route.size { starts_legally(plan, route[..route.size - 1], made) }
}

// Whether move number `index` walks a full bowl into the customer.
spec fn serves(plan: Palace, route: [Move], index: Int, customer: Customer) -> Bool {
  0 <= index < route.size
    and last_turn(plan, route[..index]) is some(before)
    and before.courier.soup is :in_bowl
    and route[index] is :walk(direction)
    and plan.tile(before.courier.position.toward(direction)) == :customer(customer)
}

// Nobody finishes without bringing soup to each customer on the map.
pub proof fn nobody_goes_hungry(plan: Palace, route: [Move], seat: Point, customer: Customer) {
  require last_turn(plan, route) is some(end) and end.courier.is_finished()
  require plan.tile(seat) == :customer(customer)
  claim any index in 0..route.size { serves(plan, route, index, customer) }

  waits_until_served(plan, route, route.size, customer)
}

proof fn waits_until_served(plan: Palace, route: [Move], made: Int, customer: Customer) {
  require 0 <= made <= route.size, plan.has_customer(customer)
  require last_turn(plan, route[..made]) is some(turn) and not turn.courier.is_waiting[customer]
  claim any index in 0..made { serves(plan, route, index, customer) }

  if made > 0 {
    if last_turn(plan, route[..made - 1]) is some(before) and before.courier.is_waiting[customer] {
      // They were waiting until this move, so it's the one that served them.
      prove serves(plan, route, made - 1, customer)
    } else {
      waits_until_served(plan, route, made - 1, customer)
    }
  }
}
