// The rules of a move. The player, the rival and the hints all go through `step`.
import ./arcs
import ./palace { Customer, Direction, Palace, Point, Tile, max_customers }

pub type Move = walk(Direction) | sprint(Direction) | wait

// Soup in the air. `landing` and `moves_left` are the marker that the map shows, and they alone
// decide where and when the soup comes down.
pub data Flight { trampoline: Point, direction: Direction, landing: Point, moves_left: Int }

pub type Soup = in_bowl | flying(Flight) | spilled

pub data Courier {
  position: Point,
  soup: Soup,
  is_waiting: [Bool; max_customers],  // by customer
}

pub type Event =
  | nothing
  | threw(Flight)
  | caught(Flight)
  | spilled(Point)
  | served(Customer)
  | refilled

pub data Turn { courier: Courier, event: Event }

// A refused move changes nothing, and isn't counted.
pub type Refusal =
  | wall
  | hatch_too_tight
  | hungry_gargoyle
  | sprint_with_soup
  | nothing_to_serve(Customer)
  | already_served(Customer)

pub fn Courier.new(palace: Palace) -> Courier {
  var is_waiting = [false; max_customers]
  for customer in 0..max_customers { is_waiting[customer] = palace.has_customer(customer) }
  Courier { position: palace.kitchen, soup: :in_bowl, is_waiting }
}

pub fn Courier.is_finished(self) -> Bool { not @is_waiting.has(true) }

// Soup that lands anywhere else is lost, even if the courier is there too.
pub fn is_open_floor(tile: Tile) -> Bool { tile is :floor | :kitchen | :trampoline(_) }

pub fn step(palace: Palace, courier: Courier, move: Move) -> Turn {
  match courier.soup {
    :in_bowl => carry(palace, courier, move)
    :flying(flight) => {
      position = run(palace, courier.position, move)
      (soup, event) = fall(palace, flight, position)
      Turn { courier: Courier { ..courier, position, soup }, event }
    }
    :spilled => {
      position = run(palace, courier.position, move)
      if position == palace.kitchen {
        Turn { courier: Courier { ..courier, position, soup: :in_bowl }, event: :refilled }
      } else {
        Turn { courier: Courier { ..courier, position }, event: :nothing }
      }
    }
  }
}

// Makes a move with a full bowl.
fn carry(palace: Palace, courier: Courier, move: Move) -> Turn {
  direction = match move {
    :walk(direction) => direction
    :sprint(_) => fail Refusal.sprint_with_soup
    :wait => return Turn { courier, event: :nothing }
  }

  position = courier.position.toward(direction)
  match palace.tile(position) {
    :wall | :sea => fail Refusal.wall
    :hatch => fail Refusal.hatch_too_tight
    :gargoyle => fail Refusal.hungry_gargoyle
    :floor | :kitchen => Turn { courier: Courier { ..courier, position }, event: :nothing }
    :trampoline(_) => {
      arc = arcs.trace_throw(palace, position, direction)
      flight = Flight {
        trampoline: position,
        direction,
        landing: arc.landing(),
        moves_left: arc.path.size,
      }

      Turn {
        courier: Courier { ..courier, position, soup: :flying(flight) },
        event: :threw(flight),
      }
    }
    :customer(customer) => {
      if not courier.is_waiting[customer] { fail Refusal.already_served(customer) }
      var after = courier
      after.is_waiting[customer] = false
      Turn { courier: after, event: :served(customer) }
    }
  }
}

// Returns where a move with an empty bowl ends. A sprint covers two tiles, but stops after one if
// that's a hatch, or if the second is blocked.
pub fn run(palace: Palace, from: Point, move: Move) -> Point {
  direction = match move {
    :walk(direction) | :sprint(direction) => direction
    :wait => return from
  }

  first = from.toward(direction)
  tile = palace.tile(first)
  if tile is :customer(customer) { fail Refusal.nothing_to_serve(customer) }
  if is_solid(tile) { fail Refusal.wall }
  if move is :walk(_) or tile is :hatch { return first }

  second = first.toward(direction)
  if is_solid(palace.tile(second)) { first } else { second }
}

fn is_solid(tile: Tile) -> Bool { tile is :wall | :sea | :customer(_) }

// Counts the marker down, after the courier has moved to `position`.
fn fall(palace: Palace, flight: Flight, position: Point) -> (Soup, Event) {
  if flight.moves_left > 1 {
    (:flying(Flight { ..flight, moves_left: flight.moves_left - 1 }), :nothing)
  } else if position == flight.landing and is_open_floor(palace.tile(position)) {
    (:in_bowl, :caught(flight))
  } else {
    (:spilled, :spilled(flight.landing))
  }
}
