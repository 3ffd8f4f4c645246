// Taking back a line of moves, a restart or a new.
import ./games { Game }
import ./helpers {
  Session, best_challenge, best_moves, route, small_challenge, small_game, start, type_in,
}

const taken_back = "That never happened."
const nothing = "There's nothing to undo."

// What undo should answer, if it leads back to the game as it is now.
fn undo_answer(take game: Game) -> List<Text> {
  var lines = type_in(edit game, "").lines
  lines.insert(game.race.palace.height, taken_back)
  lines
}

test "undo takes back a whole line, with its splat, and passes over lines that made no move" {
  var game = small_game()
  _ = game.play(route("a"))
  before = game
  _ = game.play(route("d...."))
  _ = game.play(route(each("", "w")))
  expect game.undo() and game == before
  expect game.undo() and game == small_game()
  expect not game.undo()
}

test "a restart after the ending can be taken back" {
  var game = small_game()
  for line in ["a", "d", "sDDw", "d"] { _ = type_in(edit game, line) }
  finished = game
  _ = type_in(edit game, "restart")
  expect type_in(edit game, "undo").words().starts_with("That never happened. YOU WIN!")
  expect game == finished
}

test "a session leaves the same game as just the lines that weren't taken back" (session: Session) {
  var game = small_game(), kept = List<Text>()
  for typed in session {
    before = type_in(edit game, "")
    _ = type_in(edit game, typed.text)
    after = type_in(edit game, "")
    match typed {
      :undo => _ = kept.pop()
      :restart => if kept.last() is some(last) and last != "restart" { kept.push(typed.text) }
      :hint | :rival | :typo => {}
      :west | :east | :chase | :waits | :wall => if after != before { kept.push(typed.text) }
    }

    var plain = small_game()
    for line in kept.split_where(line => line == "restart").last() else [] {
      _ = type_in(edit plain, line)
    }

    expect after == type_in(edit plain, "")
  }
}

test "undo takes back a restart, and then the lines before it" {
  var game = start("snack-1"), answers = List<List<Text>>()
  _ = type_in(edit game, "restart")
  expect type_in(edit game, "undo").lines == [nothing]

  for line in ["waasd", "wD", "restart"] {
    answers.push(undo_answer(game))
    _ = type_in(edit game, line)
  }

  _ = type_in(edit game, "restart")
  for expected in reverse answers { expect type_in(edit game, "undo").lines == expected }
  expect type_in(edit game, "undo").lines == [nothing]
}

test "undo takes back a mistyped new, with my friend's challenge and their hidden ghost" {
  var game = start("{best_challenge}:Noodle")
  for line in ["waasd", "ghost"] { _ = type_in(edit game, line) }
  expected = undo_answer(game)
  for line in ["new banqet", "name Crouton", "new snack-1:11"] { _ = type_in(edit game, line) }
  expect type_in(edit game, "undo").lines == expected
  expect type_in(edit game, "ghost")
    .has_line("Noodle's ghost is 1 west and 6 south of you, and has served 0.")

  _ = type_in(edit game, "undo")
  ending = type_in(edit game, best_moves)
  expect ending.has_line("You tied with Noodle.")
    and ending.has_line("Challenge a friend: soup {best_challenge}:Crouton")
}

test "a finished game comes back, signed with the name that I have now" {
  var game = start("snack-1")
  for line in ["name Ladle", best_moves, "new snack-4", "w", "restart", "name Leek"] {
    _ = type_in(edit game, line)
  }

  expect type_in(edit game, "undo").has_line("Moves 1 | Rival 37 (served 0) | Waiting: Pip Bao")
  expect type_in(edit game, "undo").has_line("Moves 0 | Rival 37 (served 0) | Waiting: Pip Bao")
  ending = type_in(edit game, "undo")
  expect ending.has_line(taken_back) and ending.has_line("That's a perfect service.")
  expect ending.has_line("Challenge a friend: soup {best_challenge}:Leek")
}

test "splatter comes back, and a ghost that I showed afterward doesn't stay" {
  var game = start("snack-1")
  _ = type_in(edit game, "a..")
  expected = undo_answer(game)
  expect expected.any(line => line.contains("*%*"))

  for line in ["restart", "ghost", "new snack-", "new snack-:33"] { _ = type_in(edit game, line) }
  expect type_in(edit game, "undo").lines == expected
}

table Step  | text: Text {
  wait      | "."
  spill     | "d...."
  finish    | "adsDDwd"
  restart   | "restart"
  seed      | "new snack-1"
  challenge | "new {best_challenge}:Peas"
  refused   | "new a_b"
  ghost     | "ghost"
  name      | "name Leek"
  unsign    | "name"
  undo      | "undo"
}

type Steps = List<Step> where it.size <= 12

// The model keeps a copy of the game from before each line that can be taken back.
test "undo retraces any session, through all its games, and leaves my name alone" (steps: Steps) {
  set_time_limit(120s)
  var game = small_challenge(".adsDDwd"), past = List<(Step, Game)>()
  for step in steps + List.filled(steps.size + 1, Step.undo) {
    before = game
    answer = type_in(edit game, step.text).lines
    match step {
      :wait | :spill | :finish => if game.moves() > before.moves() { past.push((step, before)) }
      :restart => if before.moves() > 0 { past.push((step, before)) }
      :seed | :challenge => past.push((step, before))
      :refused | :ghost | :name | :unsign => {}
      :undo => if past.pop() is some((line, earlier)) {
        var expected = earlier
        expected.sign(before.name)

        // Within one game, the ghost stays as it's been switched.
        if line is :wait | :spill | :finish and expected.is_ghost_shown != before.is_ghost_shown {
          expected.switch_ghost()
        }

        expect game == expected and answer == undo_answer(expected)
      } else {
        expect game == before and answer == [nothing]
      }
    }
  }
}
