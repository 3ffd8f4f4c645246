import random
import ./helpers { at, route, sketch }
import ./races
import ./routes
import ./seeds { Course, Seed }

// Returns the map after these moves, without its colors or its rim.
fn map_after(plan: Palace, letters: Str, take splats: List<Point> = []) -> List<Text> {
  var state = Courier.new(plan)
  for move in route(letters) { state = courier.step(plan, state, move).courier }

  names: List<Text> = ["Ivy", "Mog"]
  rows = draw(Scene { palace: plan, courier: state, names, splats })
  rows[1..rows.size - 1].map(row => tui.format_runs(row[1..row.size - 1], :plain))
}

fn two_rooms() -> Palace { sketch(["K.4.#..a", "b...G..H"]) }

test "each kind of tile has its own look" {
  expect map_after(two_rooms(), "") == [`\@/ . (4) . ### .  . Ivy`, `Mog .  .  . >G< .  . [=]`]
  expect map_after(two_rooms(), "s")[1].starts_with("^_^")
}

test "a tilted trampoline shows its arrow" {
  expect Direction.all.map(tilt => trampoline_text(Trampoline { reach: 3, tilt }))
    == ["(3^", "<3)", "(3v", "(3>"]
}

test "a throw is previewed, then marked, and the marker counts down" {
  expect map_after(two_rooms(), "d")[0] == `POT\@/(4) . ### .  ?4Ivy`
  expect map_after(two_rooms(), "dd")[0] == `POT . _@_ + #+# +  X4Ivy`
  expect map_after(two_rooms(), "dds")[0] == `POT . (4)~o~#+# +  X3Ivy`
  expect map_after(two_rooms(), "ddsDD")[0] == `POT . (4) . ###~o~ X1Ivy`
  expect map_after(two_rooms(), "ddsDDw")[0] == `POT . (4) . ### . \@/Ivy`
}

test "a courier who is early still sees the countdown" {
  expect map_after(sketch(["K2.."]), "dD") == ["POT(2)~o~ @1"]
}

test "splatter covers floors and walls, but nothing that matters" {
  expect map_after(sketch(["K.#Ga"]), "", [at(2, 1), at(3, 1), at(4, 1), at(5, 1)])
    == [`\@/*%**%*>G<Ivy`]
}

// The route brings previews, markers and served customers onto the map too.
test "with soup everywhere, all but bare floor, wall and sea looks the same, in text and color" {
  race = races.generate(Seed { course: each(Course.all), name: "1" })
  names = List.filled(palace.max_customers, Text("Ivy"))
  var splats = List<Point>(), state = Courier.new(race.palace)
  for y in 0..race.palace.height {
    for x in 0..race.palace.width { splats.push(at(x, y)) }
  }

  for move in race.best_route {
    state = courier.step(race.palace, state, move).courier
    clean = Scene { palace: race.palace, courier: state, names }
    splattered = draw(Scene { ..clean, splats })
    for y, row in draw(clean) {
      for x, run in row {
        splat = Run { text: "*%*", style: Style { ..run.style, color: :numbered(Paint.soup.code) } }
        expect splattered[y][x] == if run.text is " . " | "###" | "~~~" { splat } else { run }
      }
    }
  }
}

// Reads the marker's place and count off the drawn map, as a player would.
fn marker_on_map(plan: Palace, state: Courier) -> (Point, Int)? {
  names = List.filled(palace.max_customers, Text("Ivy"))
  for y, row in draw(Scene { palace: plan, courier: state, names }) {
    for x, run in row {
      text = run.text.trim()
      if (text.starts_with("X") or text.starts_with("@")) and text[1..].to_int() is some(count) {
        return (at(x, y), count)
      }
    }
  }

  none
}

test "in a long random walk, soup lands where and when the drawn marker said" {
  plan = races.generate(Seed { course: each(Course.all), name: "1" }).palace
  var rng = random.new(1), state = Courier.new(plan), moves = 0, spills = 0
  var promise: (Point, Int)? = none
  while spills < 100 {
    move = routes.all_moves[rng.below(routes.all_moves.size)]
    turn = courier.step(plan, state, move) catch _ { continue }
    state = copy turn.courier
    moves += 1
    marker = marker_on_map(plan, state).map(((point, count)) => (point, moves + count))
    match turn.event {
      :threw(_) => promise = copy marker else panic("a throw has no marker")
      :caught(_) => expect promise.take() == (state.position, moves)
      :spilled(point) => {
        expect promise.take() == (point, moves)
        spills += 1
      }
      else => {}
    }

    expect marker == promise

    // A fresh bowl on the spot leads to other trampolines than the kitchen's.
    if state.soup is :spilled and rng.below(20) == 0 { state.soup = :in_bowl }
  }
}

test "two throws that would land on one tile share it, and the courier hides one that comes back" {
  var drawn = sketch(["K2.1", "1###", "3..."])
  drawn.put(at(4, 1), :trampoline(Trampoline { reach: 2, tilt: :south }))
  drawn.put(at(1, 3), :trampoline(Trampoline { reach: 3, tilt: :east }))
  expect possible_throws(drawn, Courier.new(drawn)).map(flight => flight.landing)
    == [at(4, 3), at(4, 3)]
  expect map_after(drawn, "")[2] == "(3> .  .  ?4"

  drawn.put(at(4, 1), :trampoline(Trampoline { reach: 3, tilt: :west }))
  expect map_after(drawn, "")[0] == `\@/(2) . <3)`
}

test "throws that disagree about a tile's count leave ?? there, in a preview's colors" {
  var drawn = sketch([".1K2.."])
  preview = draw(Scene { palace: drawn, courier: Courier.new(drawn), names: [] })[1][6]
  expect preview.text == " ?2"

  // The throw to the west bounces off a second trampoline, and comes back to the same tile.
  drawn.put(at(1, 1), :trampoline(Trampoline { reach: 5, tilt: :east }))
  expect draw(Scene { palace: drawn, courier: Courier.new(drawn), names: [] })[1][6]
    == Run { ..preview, text: " ??" }
  check_ghost_everywhere(
    Scene { palace: drawn, courier: Courier.new(drawn), names: [] },
    :spilled,
    "_&_",
  )
}

// Puts the ghost on each tile in turn, and compares the map with the one that has no ghost.
fn check_ghost_everywhere(scene: Scene, soup: courier.Soup, text: Str) {
  plain = draw(scene)
  mine = plain[scene.courier.position.y][scene.courier.position.x].style
  for y, row in plain {
    for x, run in row {
      var expected = copy plain
      if scene.palace.tile(at(x, y)) is :floor and run.text is " . " | " + " | "*%*" {
        expected[y][x] = cell(text, :ink, :mist)
        theirs = expected[y][x].style
        expect theirs.color != mine.color and theirs.background != mine.background
      }

      ghost = Courier { position: at(x, y), soup, is_waiting: [false; palace.max_customers] }
      expect draw(Scene { ..scene, ghost }) == expected
    }
  }
}

// The route has a preview, a flight, a catch and a served customer.
test "a ghost covers just bare floor, its splatter and the soup's path, and has no throw drawn" {
  plan = two_rooms()
  flight = Flight { trampoline: at(3, 1), direction: :west, landing: at(0, 1), moves_left: 2 }
  names: List<Text> = ["Ivy", "Mog"]
  var state = Courier.new(plan)
  for move in route("sddsDDw") {
    state = courier.step(plan, state, move).courier
    scene = Scene { palace: plan, courier: state, names, splats: [at(2, 2), at(5, 1), at(0, 0)] }
    check_ghost_everywhere(scene, :in_bowl, `\&/`)
    check_ghost_everywhere(scene, :flying(flight), "_&_")
    check_ghost_everywhere(scene, :spilled, "_&_")
  }
}
