import ./helpers { at, route, small_game }

fn verdict_after(letters: Str) -> Verdict? {
  var game = small_game()
  _ = game.play(route(letters))
  game.verdict()
}

test "it takes fewer moves than the rival's to win" {
  expect verdict_after("adsDDw") is none
  expect verdict_after(".adsDDwd") == :won
  expect verdict_after("..adsDDwd") == :tied
  expect verdict_after("...adsDDwd") == :lost
}

test "a refused move costs nothing, and drops the rest of the line" {
  var game = small_game()
  expect game.play(route("awd")) == Report { events: [:served(0)], refusal: :wall, skipped: 2 }
  expect game.moves() == 1
}

test "a spill leaves a splat, and drops the rest of the line" {
  var game = small_game()
  expect game.play(route("d....aa")).skipped == 2
  expect game.splats() == [at(7, 1)] and game.moves() == 5
}

test "moves after the last customer aren't counted" {
  var game = small_game()
  expect game.play(route("adsDDwd...")).skipped == 3
  expect game.moves() == 7
}

expect can_be_tied_and_won(small_game().race)
