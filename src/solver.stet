// Finds shortest routes that spill nothing.
import ./courier { Courier, Event, Move }
import ./palace { Palace, max_customers }
import ./routes

// A state that the search has reached, with the node and the move that led to it.
data Node { state: Courier, came_from: (Size, Move)? }

// Returns a shortest route that serves everyone who's still waiting, if there is one.
pub fn best_route(palace: Palace, start: Courier) -> List<Move>? {
  (route, _) = try search(palace, start, state => state.is_finished())
  route
}

// The rival never wastes a move on the way to a customer, but serves them in the ticket's order.
pub fn rival_route(palace: Palace) -> List<Move>? {
  var route = List<Move>(), state = Courier.new(palace)
  for customer in 0..max_customers {
    (leg, end) = try search(palace, state, reached => not reached.is_waiting[customer])
    route.append(leg)
    state = end
  }

  route
}

// Whether any customer can be served without throwing the soup.
pub fn can_serve_on_foot(palace: Palace) -> Bool {
  start = Courier.new(palace)
  var pending: List<Courier> = [start], seen = Set.of([start])
  while pending.pop() is some(state) {
    for move in routes.all_moves {
      turn = courier.step(palace, state, move) catch _ { continue }
      if turn.event is :served(_) { return true }
      if turn.event is :nothing and seen.add(turn.courier) { pending.push(turn.courier) }
    }
  }

  false
}

// Returns the event of each move in a route that was found here, and so is legal.
pub fn events_along(plan: Palace, start: Courier, route: [Move]) -> List<Event> {
  var state = start, events = List<Event>()
  for move in route {
    turn = courier.step(plan, state, move) catch _ { panic("the solver makes legal moves") }
    events.push(turn.event)
    state = turn.courier
  }

  events
}

// Searches breadth first, and returns the route with the state that it ends in.
fn search(palace: Palace, start: Courier, is_goal: fn(Courier) -> Bool) -> (List<Move>, Courier)? {
  var nodes: List<Node> = [Node { state: start, came_from: none }]
  var seen = Set.of([start]), next = 0
  while next < nodes.size {
    state = nodes[next].state
    if is_goal(state) { return (route_to(nodes, next), state) }

    for move in routes.all_moves {
      turn = courier.step(palace, state, move) catch _ { continue }
      if turn.event is :spilled(_) or is_doomed(palace, turn.courier) { continue }
      if seen.add(turn.courier) {
        nodes.push(Node { state: turn.courier, came_from: (next, move) })
      }
    }

    next += 1
  }

  none
}

// Whether the soup would spill even if no wall were in the way. This only saves time.
fn is_doomed(palace: Palace, state: Courier) -> Bool {
  :flying(flight) = state.soup else return false
  state.position.distance(flight.landing) > 2 * flight.moves_left
    or not courier.is_open_floor(palace.tile(flight.landing))
}

fn route_to(nodes: [Node], end: Size) -> List<Move> {
  var route = List<Move>(), index = end
  while nodes[index].came_from is some((parent, move)) {
    route.push(move)
    index = parent
  }

  route.reversed()
}
