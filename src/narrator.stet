// Puts what happens into words.
import ./arcs
import ./challenges { Challenge }
import ./courier { Event, Flight, Refusal }
import ./games { Game, Report }
import ./names { Name }
import ./palace { Point }
import ./pasting
import ./picture

pub fn ticket(game: Game) -> List<Text> {
  guests = game.menu.guests.map(guest => "{guest.name} {guest.title}").join(", ")
  var lines: List<Text> = [
    "Palace {game.race.seed.text()}. Today's soup is {game.menu.soup.name}.",
    "On the ticket: {guests}.",
    "The rival serves them in that order, in {game.race.rival.route.size} moves. You may choose your own.",
  ]
  if game.friend is some(friend) {
    spills = friend.run.spills().with_noun("spill", "spills")
    lines.push("{names.as_subject(friend.name)} took {friend.run.route.size} moves, with {spills}.")
  }

  lines
}

pub fn story(game: Game, report: Report) -> List<Text> {
  var lines = report.events.filter_map(event => describe(game, event))
  if report.refusal is some(refusal) { lines.push(explain(game, refusal)) }
  if report.skipped > 0 {
    lines.push("({report.skipped.with_noun("move", "moves")} not made.)")
  }

  lines
}

fn describe(game: Game, event: Event) -> Text? {
  match event {
    :nothing => none
    :threw(flight) =>
      "{"Boing! ".repeat(bounces(game, flight) + 1)}The soup sails {flight.direction.name}."
    :caught(flight) => match bounces(game, flight) {
      0 => "Plop. Not a drop lost."
      1 => "Plop! A double bounce, and not a drop lost."
      2 => "PLOP! A triple bounce! Somewhere a gargoyle applauds."
      count => "KER-PLOP! {count + 1} bounces! They'll paint this on a ceiling."
    }
    :spilled(point) => splatter(game, point)
    :served(customer) => {
      guest = game.menu.guests[customer]
      "You serve {guest.name} {guest.title}. \"{guest.thanks}\""
    }
    :refilled => "The cook sighs, and fills your bowl."
  }
}

fn bounces(game: Game, flight: Flight) -> Size {
  arcs.trace_throw(game.race.palace, flight.trampoline, flight.direction).bounces.size
}

fn splatter(game: Game, point: Point) -> Text {
  splatter = game.menu.soup.splatter
  match game.race.palace.tile(point) {
    :sea => "SPLOSH. The sea is now very slightly {game.menu.soup.name}."
    :gargoyle => "GULP. The gargoyle didn't even use a spoon."
    :customer(customer) => "SPLAT. {game.menu.guests[customer].name} had wanted it in a bowl."
    :wall | :hatch => "SPLAT. The soup hits the wall, leaving {splatter}."
    :floor | :kitchen | :trampoline(_) => "SPLAT. The soup hits the floor, leaving {splatter}."
  }
}

fn explain(game: Game, refusal: Refusal) -> Text {
  match refusal {
    :wall => "There's no way through there."
    :hatch_too_tight => "A full bowl won't fit through the hatch."
    :hungry_gargoyle => "The gargoyle smells lunch, and won't let you by."
    :sprint_with_soup => "You can't sprint with a full bowl."
    :nothing_to_serve(customer) => "{game.menu.guests[customer].name} peers into your empty bowl."
    :already_served(customer) => "{game.menu.guests[customer].name} couldn't manage another drop."
  }
}

// The lines below the map.
pub fn status(game: Game) -> List<Text> {
  // The words give the same count as the marker.
  claim if not game.courier().is_finished() and game.courier().soup is :flying(flight) {
    result.size == (if game.is_ghost_shown { 3 } else { 2 })
      and (
        "Soup in the air! It lands in " + decimal_with_commas(flight.moves_left) + " move"
      ).is_prefix_of(result[result.size - 1])
  }

  if game.verdict() is some(verdict) { return ending(game, verdict) }

  state = game.courier()
  var waiting = List<Text>()
  for customer, guest in game.menu.guests {
    if state.is_waiting[customer] { waiting.push(guest.name) }
  }

  rival = "Rival {game.race.rival.route.size} (served {game.race.rival.served_after(game.moves())})"
  var lines = List<Text>()
  if describe_ghost(game) is some(line) { lines.push(line) }
  lines.push("Moves {game.moves()} | {rival} | Waiting: {waiting.join(" ")}")
  match state.soup {
    :in_bowl => for flight in picture.possible_throws(game.race.palace, state) {
      lines.push(
        "Step {flight.direction.name} to throw: it would land {landing(game, flight.trampoline, flight, "the trampoline")}"
      )
    }
    :flying(flight) =>
      lines.push("Soup in the air! It lands {landing(game, state.position, flight, "you")}")
    :spilled => lines.push("Your bowl is empty. Stop on the POT to fill it.")
  }

  lines
}

fn describe_ghost(game: Game) -> Text? {
  name = if game.friend is some(friend) { names.as_subject(friend.name) } else { "The rival" }
  match game.ghost() {
    :absent => none
    :finished => "{name}'s ghost has finished."
    :running(runner) => {
      way = directions(game.courier().position, runner.position, "you")
      served = runner.is_waiting[..game.menu.guests.size].count(is_waiting => not is_waiting)
      "{name}'s ghost is {way else "on your tile"}, and has served {served}."
    }
  }
}

// Says when and where the soup lands, as seen from `origin`.
fn landing(game: Game, origin: Point, flight: Flight, origin_name: Str) -> Text {
  place = directions(origin, flight.landing, origin_name) else "right on {origin_name}"
  is_catchable = courier.is_open_floor(game.race.palace.tile(flight.landing))
  warning = if is_catchable { "" } else { " It can't be caught there!" }
  "in {flight.moves_left.with_noun("move", "moves")}, {place}.{warning}"
}

// Returns words such as "3 east and 1 south of you", or none if the two points are the same.
fn directions(origin: Point, target: Point, origin_name: Str) -> Text? {
  (dx, dy) = (target.x - origin.x, target.y - origin.y)
  var offsets = List<Text>()
  if dx != 0 {
    offsets.push("{dx.abs()} {if dx > 0 { "east" } else { "west" }}")
  }

  if dy != 0 {
    offsets.push("{dy.abs()} {if dy > 0 { "south" } else { "north" }}")
  }

  if offsets.is_empty() { none } else { "{offsets.join(" and ")} of {origin_name}" }
}

fn ending(game: Game, verdict: games.Verdict) -> List<Text> {
  (moves, best) = (game.moves(), game.race.best_route.size)
  headline = match verdict {
    :won => "YOU WIN! The rival hangs up their ladle."
    :tied => "A dead heat. The rival keeps the title, and won't stop mentioning it."
    :lost => "The rival wins, and has already washed up."
  }

  spills = game.splats().size
  var lines: List<Text> = [
    headline,
    "You took {moves} moves, with {spills.with_noun("spill", "spills")}. The rival took {game.race.rival.route.size}.",
    if spills > 0 {
      "A perfect service has no spill, and takes {best}."
    } else if moves == best {
      "That's a perfect service."
    } else {
      "A perfect service takes {best}."
    },
  ]
  if game.friend is some(friend) {
    lines.push(margin(friend.run.route.size - moves, friend.name))
  }

  lines
}

// `lead` is how many fewer moves the player took than their friend.
fn margin(lead: Int, name: Name?) -> Text {
  if lead == 0 { return "You tied with {names.as_object(name)}." }

  moves = lead.abs().with_noun("move", "moves")
  if lead > 0 {
    "You beat {names.as_object(name)} by {moves}."
  } else {
    "{names.as_subject(name)} beat you by {moves}."
  }
}

// The challenge for a friend. Returns none until everyone has been served.
pub fn invitation(game: Game, name: Name?) -> Text? {
  if not game.courier().is_finished() { return none }

  challenge = Challenge { seed: game.race.seed, route: game.route, name }
  "Challenge a friend: soup {pasting.quote(challenge.text())}"
}

// The last line of an ending.
pub fn what_next(game: Game) -> List<Text> {
  if not game.courier().is_finished() { return [] }
  ["Type new for another palace, restart to try again, or quit."]
}

// The answer to `name`.
pub fn signing(name: Name?) -> Text {
  signer = name else return "Your challenges are now unsigned."
  "Your challenges are now signed {signer}."
}
