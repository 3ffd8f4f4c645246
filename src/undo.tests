// Taking back a line of moves, a restart or a new.
import ./courier { Move }
import ./helpers {
  Session, best_challenge, best_moves, route, small_challenge, small_game, small_sitting, start,
  type_in,
}
import ./sittings { Sitting }

const taken_back = "That never happened."
const nothing = "There's nothing to undo."

// What undo should answer, if it leads back to the game as it is now.
fn undo_answer(take sitting: Sitting) -> List<Text> {
  var lines = type_in(edit sitting, "").lines
  lines.insert(sitting.game.race.palace.height, taken_back)
  lines
}

test "undo takes back a whole line, with its splat, and passes over lines that made no move" {
  var sitting = small_sitting()
  _ = sitting.game.play(route("a"))
  before = sitting
  _ = sitting.game.play(route("d...."))
  _ = sitting.game.play(route(each("", "w")))
  expect sitting.undo() and sitting == before
  expect sitting.undo() and sitting == small_sitting()
  expect not sitting.undo()
}

test "restart goes back to the kitchen, and keeps a game that had a move" (
  lines: List<List<Move>>,
) {
  var sitting = small_sitting()
  for line in lines { _ = sitting.game.play(line) }
  before = sitting
  sitting.restart()
  expect sitting == Sitting {
    game: small_game(),
    earlier: if before.game.moves() > 0 { [before.game] } else { [] },
  }
}

test "a restart after the ending can be taken back" {
  var sitting = small_sitting()
  for line in ["a", "d", "sDDw", "d"] { _ = type_in(edit sitting, line) }
  finished = sitting
  _ = type_in(edit sitting, "restart")
  expect type_in(edit sitting, "undo").words().starts_with("That never happened. YOU WIN!")
  expect sitting == finished
}

test "a session leaves the same game as just the lines that weren't taken back" (session: Session) {
  var sitting = small_sitting(), kept = List<Text>()
  for typed in session {
    before = type_in(edit sitting, "")
    _ = type_in(edit sitting, typed.text)
    after = type_in(edit sitting, "")
    match typed {
      :undo => _ = kept.pop()
      :restart => if kept.last() is some(last) and last != "restart" { kept.push(typed.text) }
      :hint | :rival | :typo => {}
      :west | :east | :chase | :waits | :wall => if after != before { kept.push(typed.text) }
    }

    var plain = small_sitting()
    for line in kept.split_where(line => line == "restart").last() else [] {
      _ = type_in(edit plain, line)
    }

    expect after == type_in(edit plain, "")
  }
}

test "undo takes back a restart, and then the lines before it" {
  var sitting = start("snack-1"), answers = List<List<Text>>()
  _ = type_in(edit sitting, "restart")
  expect type_in(edit sitting, "undo").lines == [nothing]

  for line in ["waasd", "wD", "restart"] {
    answers.push(undo_answer(sitting))
    _ = type_in(edit sitting, line)
  }

  _ = type_in(edit sitting, "restart")
  for expected in reverse answers { expect type_in(edit sitting, "undo").lines == expected }
  expect type_in(edit sitting, "undo").lines == [nothing]
}

test "undo takes back a mistyped new, with my friend's challenge and their hidden ghost" {
  var sitting = start("{best_challenge}:Noodle")
  for line in ["waasd", "ghost"] { _ = type_in(edit sitting, line) }
  expected = undo_answer(sitting)
  for line in ["new banqet", "name Crouton", "new snack-1:11"] { _ = type_in(edit sitting, line) }
  expect type_in(edit sitting, "undo").lines == expected
  expect type_in(edit sitting, "ghost")
    .has_line("Noodle's ghost is 1 west and 6 south of you, and has served 0.")

  _ = type_in(edit sitting, "undo")
  ending = type_in(edit sitting, best_moves)
  expect ending.has_line("You tied with Noodle.")
    and ending.has_line("Challenge a friend: soup {best_challenge}:Crouton")
}

test "a finished game comes back, signed with the name that I have now" {
  var sitting = start("snack-1")
  for line in ["name Ladle", best_moves, "new snack-4", "w", "restart", "name Leek"] {
    _ = type_in(edit sitting, line)
  }

  expect type_in(edit sitting, "undo").has_line("Moves 1 | Rival 37 (served 0) | Waiting: Pip Bao")
  expect type_in(edit sitting, "undo").has_line("Moves 0 | Rival 37 (served 0) | Waiting: Pip Bao")
  ending = type_in(edit sitting, "undo")
  expect ending.has_line(taken_back) and ending.has_line("That's a perfect service.")
  expect ending.has_line("Challenge a friend: soup {best_challenge}:Leek")
}

test "splatter comes back, and a ghost that I showed afterward doesn't stay" {
  var sitting = start("snack-1")
  _ = type_in(edit sitting, "a..")
  expected = undo_answer(sitting)
  expect expected.any(line => line.contains("*%*"))

  for line in ["restart", "ghost", "new snack-", "new snack-:33"] {
    _ = type_in(edit sitting, line)
  }

  expect type_in(edit sitting, "undo").lines == expected
}

table Step  | text: Text {
  wait      | "."
  spill     | "d...."
  finish    | "adsDDwd"
  restart   | "restart"
  seed      | "new snack-1"
  challenge | "new {best_challenge}:Peas"
  refused   | "new a_b"
  ghost     | "ghost"
  name      | "name Leek"
  unsign    | "name"
  undo      | "undo"
}

type Steps = List<Step> where it.size <= 12

// The model keeps a copy of the sitting from before each line that can be taken back.
test "undo retraces any session, through all its games, and leaves my name alone" (steps: Steps) {
  set_time_limit(120s)
  var sitting = small_challenge(".adsDDwd"), past = List<(Step, Sitting)>()
  for step in steps + List.filled(steps.size + 1, Step.undo) {
    before = sitting
    answer = type_in(edit sitting, step.text).lines
    match step {
      :wait | :spill | :finish => if sitting.game.moves() > before.game.moves() {
        past.push((step, before))
      }
      :restart => if before.game.moves() > 0 { past.push((step, before)) }
      :seed | :challenge => past.push((step, before))
      :refused | :ghost | :name | :unsign => {}
      :undo => if past.pop() is some((line, earlier)) {
        var expected = earlier
        expected.name = before.name

        // Within one game, the ghost stays as it's been switched.
        if line is :wait | :spill | :finish
            and expected.game.is_ghost_shown != before.game.is_ghost_shown {
          expected.game.switch_ghost()
        }

        expect sitting == expected and answer == undo_answer(expected)
      } else {
        expect sitting == before and answer == [nothing]
      }
    }
  }
}
