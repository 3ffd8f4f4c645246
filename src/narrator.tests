import ./helpers {
  at, best_challenge, best_moves, route, small_game, small_sitting, start, type_in,
}

fn told(letters: Str) -> List<Text> {
  var game = small_game()
  report = game.play(route(letters))
  var lines = story(game, report) + status(game)
  if invitation(game, name: none) is some(line) { lines.push(line) }
  lines + what_next(game)
}

test "a throw is previewed from the trampoline, and counted down from the courier" {
  expect told("").last()
    == "Step east to throw: it would land in 4 moves, 4 east of the trampoline."
  expect told("ds")[0] == "Boing! The soup sails east."
  expect told("ds").last() == "Soup in the air! It lands in 3 moves, 4 east and 1 north of you."
  expect told("dsDD").last() == "Soup in the air! It lands in 1 move, 1 north of you."
}

test "a landing that can't be caught comes with a warning" {
  flight = Flight { trampoline: at(3, 1), direction: :north, landing: at(3, 0), moves_left: 1 }
  expect landing(small_game(), at(3, 1), flight, "you")
    == "in 1 move, 1 north of you. It can't be caught there!"
}

test "a refusal says why, and how many moves were dropped" {
  expect told("Dd")[..2] == ["You can't sprint with a full bowl.", "(2 moves not made.)"]
}

test "a spill says how to get more soup" {
  expect told("d....")[1].starts_with("SPLAT. The soup hits the floor")
  expect told("d....").last() == "Your bowl is empty. Stop on the POT to fill it."
}

test "the status lists who's still waiting" {
  second = small_game().menu.guests[1].name
  expect told("a")[1] == "Moves 1 | Rival 9 (served 1) | Waiting: {second}"
}

test "the ending gives both scores and a challenge" {
  expect told("adsDDwd").last_items(5) == [
    "YOU WIN! The rival hangs up their ladle.",
    "You took 7 moves, with 0 spills. The rival took 9.",
    "That's a perfect service.",
    "Challenge a friend: soup snack-1:2438814",
    "Type new for another palace, restart to try again, or quit.",
  ]
  expect told("...adsDDwd").has("The rival wins, and has already washed up.")
  expect told("...adsDDwd").has("A perfect service takes 7.")
}

test "each refusal gives its own reason" {
  game = small_game()
  guest = game.menu.guests[1].name
  expect explain(game, :wall) == "There's no way through there."
  expect explain(game, :hatch_too_tight).contains("hatch")
  expect explain(game, :hungry_gargoyle).contains("gargoyle")
  expect explain(game, :nothing_to_serve(1)) == "{guest} peers into your empty bowl."
  expect explain(game, :already_served(1)) == "{guest} couldn't manage another drop."
}

test "a splat says what the soup hit" {
  game = small_game()
  expect splatter(game, at(3, 0)).contains("The sea")
  expect splatter(game, at(5, 1)).contains("hits the wall")
  expect splatter(game, at(5, 2)).contains("The gargoyle")
  expect splatter(game, at(8, 1)).contains(game.menu.guests[1].name)
}

test "a run with a spill is never perfect, and is told why, however many moves it took" {
  (moves, headline) =
    each((30, "YOU WIN!"), (33, "YOU WIN!"), (42, "A dead heat."), (43, "The rival wins"))
  var sitting = start("snack-0")
  _ = type_in(edit sitting, ".".repeat(moves - 30) + "awdsdDDwdwwaaSA")
  words = type_in(edit sitting, "AwwaWWdwdDdsDwa").words()
  score = "You took {moves} moves, with 1 spill. The rival took 42."
  expect words.contains(headline)
  expect words.contains("{score} A perfect service has no spill, and takes 33. Challenge a friend")
}

test "a spill that was taken back doesn't spoil a perfect service" {
  var sitting = small_sitting()
  expect type_in(edit sitting, "d....").words().contains("SPLAT.")
  _ = type_in(edit sitting, each("undo", "restart"))
  expect type_in(edit sitting, "adsDDwd").words().contains("That's a perfect service.")
}

test "a slower run with no spill is told just the perfect score" {
  var sitting = start("snack-1")
  expect type_in(edit sitting, "waasdwDDds dddSDDW wsasaAwWAAAS asASSD wwa")
    .words()
    .contains("You took 38 moves, with 0 spills. The rival took 38. A perfect service takes 31.")
}

test "in a real palace, a refused move is explained, and the moves before it stand" {
  var sitting = start("snack-1")
  for (line, news) in [
    ("Dd", "You can't sprint with a full bowl. (2 moves not made.) Moves 0 "),
    ("wddd.", "A full bowl won't fit through the hatch. (2 moves not made.) Moves 3 "),
    ("saass.", "The gargoyle smells lunch, and won't let you by. (2 moves not made.) Moves 4 "),
    ("ssASd.", "Una peers into your empty bowl. (2 moves not made.) Moves 4 "),
    ("ssASSDwwaa.", "Una couldn't manage another drop. (2 moves not made.) Moves 9 "),
  ] {
    expect type_in(edit sitting, line).words().contains(news)
    _ = type_in(edit sitting, "undo")
  }
}

test "a whole run is told throw by throw, and no move is made after it" {
  var sitting = start("snack-1")
  verdict = """
    YOU WIN! The rival hangs up their ladle.
    You took 31 moves, with 0 spills. The rival took 38.
    That's a perfect service.
    Challenge a friend: soup {best_challenge}
    Type new for another palace, restart to try again, or quit.
    """
  throws = `
    Boing! The soup sails south.
    Plop. Not a drop lost.
    You serve Una the court astronomer. "I had it down as a comet."
    Boing! Boing! The soup sails north.
    Plop! A double bounce, and not a drop lost.
    Boing! The soup sails east.
    Plop. Not a drop lost.
    You serve Mog the palace catfish. "Nobody I know in it? Splendid."
    (2 moves not made.)
    `
  for (line, news) in [("{best_moves}..", throws), ("w", "(1 move not made.)")] {
    seen = type_in(edit sitting, line)
    expect seen.lines[seen.map().size..].join("\n") == "{news}\n{verdict}\n"
  }
}
