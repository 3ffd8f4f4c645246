// The rules of a move. The player, the rival and the hints all go through `step`.
import ./arcs
import ./palace { Customer, Direction, Palace, Point, Tile, max_customers }

pub type Move = walk(Direction) | sprint(Direction) | wait

// Soup in the air. `landing` and `moves_left` are the marker that the map shows, and they alone
// decide where and when the soup comes down.
pub data Flight { trampoline: Point, direction: Direction, landing: Point, moves_left: Int }

// Whether the marker is true to the rules of flight, `flown` moves after the throw.
pub spec fn Flight.follows_arc(self, palace: Palace, flown: Int) -> Bool {
  arcs.comes_down(palace, @trampoline, @direction, @landing, flown + @moves_left)
    and palace.contains(@landing)
}

pub type Soup = in_bowl | flying(Flight) | spilled

pub data Courier {
  position: Point,
  soup: Soup,
  is_waiting: [Bool; max_customers],  // by customer
}

pub type Event =
  | nothing
  | threw(Flight)
  | caught(Flight)
  | spilled(Point)
  | served(Customer)
  | refilled

pub data Turn { courier: Courier, event: Event }

// A refused move changes nothing, and isn't counted.
pub type Refusal =
  | wall
  | hatch_too_tight
  | hungry_gargoyle
  | sprint_with_soup
  | nothing_to_serve(Customer)
  | already_served(Customer)

pub fn Courier.new(palace: Palace) -> Courier {
  claim result.position == palace.kitchen and result.soup is :in_bowl
  claim every customer in 0..max_customers {
    result.is_waiting[customer] == palace.has_customer(customer)
  }

  var is_waiting = [false; max_customers]
  for customer in 0..max_customers { is_waiting[customer] = palace.has_customer(customer) }
  Courier { position: palace.kitchen, soup: :in_bowl, is_waiting }
}

pub fn Courier.is_finished(self) -> Bool {
  claim result == every customer in 0..max_customers { not @is_waiting[customer] }

  not @is_waiting.has(true)
}

// Soup that lands anywhere else is lost, even if the courier is there too.
pub fn is_open_floor(tile: Tile) -> Bool { tile is :floor | :kitchen | :trampoline(_) }

pub fn step(palace: Palace, courier: Courier, move: Move) -> Turn {
  // Whatever the courier does, the marker stays put and counts down by one. Then the soup lands on
  // it, and is caught exactly when the courier is there, on open floor.
  claim if succeeds and courier.soup is :flying(flight) {
    if flight.moves_left > 1 {
      result.event is :nothing
        and result.courier.soup is :flying(next)
        and next.landing == flight.landing
        and next.moves_left == flight.moves_left - 1
        and next.trampoline == flight.trampoline
        and next.direction == flight.direction
    } else if result.courier.position == flight.landing
        and palace.tile(flight.landing) is :floor | :kitchen | :trampoline(_) {
      result.event == :caught(flight) and result.courier.soup is :in_bowl
    } else {
      result.event == :spilled(flight.landing) and result.courier.soup is :spilled
    }
  }

  // Soup leaves the bowl exactly when it's carried onto a trampoline, and then it has a marker.
  claim if succeeds and courier.soup is :in_bowl {
    if result.courier.position != courier.position
        and palace.tile(result.courier.position) is :trampoline(_) {
      result.courier.soup is :flying(flight)
        and result.event == :threw(flight)
        and flight.moves_left >= 1
        and move == :walk(flight.direction)
        and flight.trampoline == result.courier.position
        and flight.follows_arc(palace, 0)
    } else {
      result.courier.soup is :in_bowl
    }
  }

  // Spilled soup is only replaced in the kitchen.
  claim if succeeds and courier.soup is :spilled {
    result.courier.soup
      == if result.courier.position == palace.kitchen { :in_bowl } else { :spilled }
  }

  // A move goes straight, for one tile at most or two in a sprint, and crosses nothing in its way.
  claim if succeeds and result.courier.position != courier.position {
    move is :walk(direction) | :sprint(direction)
      and lets_through(palace.tile(courier.position.toward(direction)), courier.soup)
      and (result.courier.position == courier.position.toward(direction)
        or (move is :sprint(_)
          and courier.soup is not :in_bowl
          and result.courier.position == courier.position.toward(direction, 2)
          and lets_through(palace.tile(result.courier.position), courier.soup)))
  }

  // Waiting is never refused, and nor is a step onto a tile that lets the courier through.
  claim if move is :wait { succeeds }
  claim if move is :walk(direction)
      and lets_through(palace.tile(courier.position.toward(direction)), courier.soup) {
    succeeds and result.courier.position == courier.position.toward(direction)
  }

  // An empty bowl sprints two tiles, past a gargoyle too, if the way is clear of hatches and walls.
  claim if move is :sprint(direction)
      and courier.soup is not :in_bowl
      and palace.tile(courier.position.toward(direction)) is :floor
        | :kitchen
        | :trampoline(_)
        | :gargoyle
      and lets_through(palace.tile(courier.position.toward(direction, 2)), courier.soup) {
    succeeds and result.courier.position == courier.position.toward(direction, 2)
  }

  // Any other sprint stops after one tile. So it never goes straight through a hatch.
  claim if succeeds
      and move is :sprint(direction)
      and (palace.tile(courier.position.toward(direction)) is :hatch
        or not lets_through(palace.tile(courier.position.toward(direction, 2)), courier.soup)) {
    result.courier.position == courier.position.toward(direction)
  }

  // A move is refused exactly when it isn't legal, and no move but a wait is spent on nothing.
  claim succeeds == is_legal(palace, courier, move)
  claim if succeeds and move is not :wait {
    result.courier.position != courier.position or result.event is :served(_)
  }

  // The event tells the truth. The referee and the narrator go by it.
  claim if succeeds {
    match result.event {
      :threw(flight) => courier.soup is :in_bowl and result.courier.soup == :flying(flight)
      :caught(_) => courier.soup is :flying(_) and result.courier.soup is :in_bowl
      :spilled(_) => courier.soup is :flying(_) and result.courier.soup is :spilled
      :refilled => courier.soup is :spilled and result.courier.soup is :in_bowl
      :served(customer) => courier.is_waiting[customer] and not result.courier.is_waiting[customer]
      :nothing => result.courier.is_waiting == courier.is_waiting
        and (result.courier.soup == courier.soup
          or (courier.soup is :flying(_) and result.courier.soup is :flying(_)))
    }
  }

  // With a full bowl, a sprint is refused, and a step into a waiting customer isn't.
  claim if courier.soup is :in_bowl and move is :sprint(_) { fails }
  claim if courier.soup is :in_bowl
      and move is :walk(direction)
      and palace.tile(courier.position.toward(direction)) is :customer(customer)
      and courier.is_waiting[customer] {
    succeeds
  }

  // A customer stops waiting exactly when a courier with a full bowl walks into them.
  claim if succeeds {
    every customer in 0..max_customers {
      result.courier.is_waiting[customer]
        == (courier.is_waiting[customer]
          and not (courier.soup is :in_bowl
            and move is :walk(direction)
            and palace.tile(courier.position.toward(direction)) == :customer(customer)))
    }
  }

  match courier.soup {
    :in_bowl => carry(palace, courier, move)
    :flying(flight) => {
      position = run(palace, courier.position, move)
      (soup, event) = fall(palace, flight, position)
      Turn { courier: Courier { ..courier, position, soup }, event }
    }
    :spilled => {
      position = run(palace, courier.position, move)
      if position == palace.kitchen {
        Turn { courier: Courier { ..courier, position, soup: :in_bowl }, event: :refilled }
      } else {
        Turn { courier: Courier { ..courier, position }, event: :nothing }
      }
    }
  }
}

spec fn is_legal(palace: Palace, courier: Courier, move: Move) -> Bool {
  match move {
    :wait => true
    :sprint(direction) => courier.soup is not :in_bowl
      and lets_through(palace.tile(courier.position.toward(direction)), courier.soup)
    :walk(direction) => match palace.tile(courier.position.toward(direction)) {
      :customer(customer) => courier.soup is :in_bowl and courier.is_waiting[customer]
      tile => lets_through(tile, courier.soup)
    }
  }
}

spec fn lets_through(tile: Tile, soup: Soup) -> Bool {
  match tile {
    :floor | :kitchen | :trampoline(_) => true
    :hatch | :gargoyle => soup is not :in_bowl
    :wall | :sea | :customer(_) => false
  }
}

// Makes a move with a full bowl.
fn carry(palace: Palace, courier: Courier, move: Move) -> Turn {
  direction = match move {
    :walk(direction) => direction
    :sprint(_) => fail Refusal.sprint_with_soup
    :wait => return Turn { courier, event: :nothing }
  }

  position = courier.position.toward(direction)
  match palace.tile(position) {
    :wall | :sea => fail Refusal.wall
    :hatch => fail Refusal.hatch_too_tight
    :gargoyle => fail Refusal.hungry_gargoyle
    :floor | :kitchen => Turn { courier: Courier { ..courier, position }, event: :nothing }
    :trampoline(_) => {
      arc = arcs.trace_throw(palace, position, direction)
      flight = Flight {
        trampoline: position,
        direction,
        landing: arc.landing(),
        moves_left: arc.path.size,
      }

      Turn {
        courier: Courier { ..courier, position, soup: :flying(flight) },
        event: :threw(flight),
      }
    }
    :customer(customer) => {
      if not courier.is_waiting[customer] { fail Refusal.already_served(customer) }
      var after = courier
      after.is_waiting[customer] = false
      Turn { courier: after, event: :served(customer) }
    }
  }
}

// Returns where a move with an empty bowl ends. A sprint covers two tiles, but stops after one if
// that's a hatch, or if the second is blocked.
pub fn run(palace: Palace, from: Point, move: Move) -> Point {
  direction = match move {
    :walk(direction) | :sprint(direction) => direction
    :wait => return from
  }

  first = from.toward(direction)
  tile = palace.tile(first)
  if tile is :customer(customer) { fail Refusal.nothing_to_serve(customer) }
  if is_solid(tile) { fail Refusal.wall }
  if move is :walk(_) or tile is :hatch { return first }

  second = first.toward(direction)
  if is_solid(palace.tile(second)) { first } else { second }
}

fn is_solid(tile: Tile) -> Bool { tile is :wall | :sea | :customer(_) }

// Counts the marker down, after the courier has moved to `position`.
fn fall(palace: Palace, flight: Flight, position: Point) -> (Soup, Event) {
  if flight.moves_left > 1 {
    (:flying(Flight { ..flight, moves_left: flight.moves_left - 1 }), :nothing)
  } else if position == flight.landing and is_open_floor(palace.tile(position)) {
    (:in_bowl, :caught(flight))
  } else {
    (:spilled, :spilled(flight.landing))
  }
}

// The claims on `step` are about one move. This is the marker's whole promise: after any moves that
// are fewer than it showed, the soup is still in the air, and the move that it named lands it
// there.
pub fn keeps_promise(palace: Palace, start: Courier, promised: Flight, route: [Move]) -> Bool {
  require start.soup == :flying(promised), route.size == promised.moves_left, route.size > 0
  claim if succeeds { result }

  var courier = start
  for made, move in route[..route.size - 1] {
    invariant courier.soup is :flying(flight)
      and flight.landing == promised.landing
      and flight.moves_left == promised.moves_left - made

    turn = step(palace, courier, move)
    if turn.event is not :nothing { return false }
    courier = turn.courier
  }

  match step(palace, courier, route[route.size - 1]).event {
    :caught(flight) => flight.landing == promised.landing
    :spilled(point) => point == promised.landing
    else => false
  }
}
