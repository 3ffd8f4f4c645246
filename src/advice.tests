import ./helpers { best_moves, route, small_game, start, type_in }

fn hint_after(letters: Str) -> Text {
  var game = small_game()
  _ = game.play(route(letters))
  hint(game)
}

test "a hint goes as far as the next customer, catch or refill" {
  expect hint_after("") == "The cook whispers: a (you can still finish in 7)"
  expect hint_after("a.") == "The cook whispers: dsDDw (you can still finish in 8)"
  expect hint_after("ad....") == "The cook whispers: a (you can still finish in 13)"
}

test "a hint doesn't pretend that a lost cause can be saved" {
  expect hint_after("ad.") == no_way_on
  expect hint_after("adsDDwd").starts_with("Everyone has been served.")
}

expect rival_route(small_game()) == ["The rival's 9 moves, from the kitchen:", "a..dsDDw d"]

test "hints follow a bad throw, its spill and the refill, and end with the game" {
  var sitting = start("snack-1")
  _ = type_in(edit sitting, "a")
  expect type_in(edit sitting, "hint").lines == [no_way_on]
  expect type_in(edit sitting, "..w")
    .words()
    .starts_with("SPLOSH. The sea is now very slightly Near-Miso. (1 move not made.) Moves 3 ")
  expect type_in(edit sitting, "hint").lines
    == ["The cook whispers: d (you can still finish in 35)"]
  expect type_in(edit sitting, "d")
    .words()
    .starts_with("The cook sighs, and fills your bowl. Moves 4 ")

  for line in ["restart", best_moves] { _ = type_in(edit sitting, line) }
  expect type_in(edit sitting, "hint").lines == ["Everyone has been served. Put your feet up."]
}
