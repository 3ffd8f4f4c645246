import ./helpers { route, small_game }

fn hint_after(letters: Str) -> Text {
  var game = small_game()
  _ = game.play(route(letters))
  hint(game)
}

test "a hint goes as far as the next customer, catch or refill" {
  expect hint_after("") == "The cook whispers: a (you can still finish in 7)"
  expect hint_after("a.") == "The cook whispers: dsDDw (you can still finish in 8)"
  expect hint_after("ad....") == "The cook whispers: a (you can still finish in 13)"
}

test "a hint doesn't pretend that a lost cause can be saved" {
  expect hint_after("ad.") == no_way_on
  expect hint_after("adsDDwd").starts_with("Everyone has been served.")
}

expect rival_route(small_game()) == ["The rival's 9 moves, from the kitchen:", "a..dsDDw d"]
