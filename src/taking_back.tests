// Whole sessions in which undo takes back a restart or a new.
import extra/tui
import ./commands
import ./games { Game }
import ./samples { small_challenge }

// The best route in snack-1, as it's typed and as a challenge.
const best_moves = "ssASSDwwassawawwWdWDDdsdddSDDWw"
const best = "snack-1:3367781123321211545884344478851"

const taken_back = "That never happened."
const nothing = "There's nothing to undo."

fn type_in(edit game: Game, text: Str) -> List<Text> {
  commands.answer(edit game, commands.parse(text), 0).map(line => tui.format_runs(line, :plain))
}

// What undo should answer, if it leads back to the game as it is now.
fn undo_answer(take game: Game) -> List<Text> {
  var lines = type_in(edit game, "")
  lines.insert(game.race.palace.height, taken_back)
  lines
}

test "undo takes back a restart, and then the lines before it" {
  var game = commands.start_game("snack-1", 0), answers = List<List<Text>>()
  _ = type_in(edit game, "restart")
  expect type_in(edit game, "undo") == [nothing]

  for line in ["waasd", "wD", "restart"] {
    answers.push(undo_answer(game))
    _ = type_in(edit game, line)
  }

  _ = type_in(edit game, "restart")
  for expected in reverse answers { expect type_in(edit game, "undo") == expected }
  expect type_in(edit game, "undo") == [nothing]
}

test "undo takes back a mistyped new, with my friend's challenge and their hidden ghost" {
  var game = commands.start_game("{best}:Noodle", 0)
  for line in ["waasd", "ghost"] { _ = type_in(edit game, line) }
  expected = undo_answer(game)
  for line in ["new banqet", "name Crouton", "new snack-1:11"] { _ = type_in(edit game, line) }
  expect type_in(edit game, "undo") == expected
  expect type_in(edit game, "ghost")
    .has("Noodle's ghost is 1 west and 6 south of you, and has served 0.")

  _ = type_in(edit game, "undo")
  ending = type_in(edit game, best_moves)
  expect ending.has("You tied with Noodle.")
    and ending.has("Challenge a friend: soup {best}:Crouton")
}

test "a finished game comes back, signed with the name that I have now" {
  var game = commands.start_game("snack-1", 0)
  for line in ["name Ladle", best_moves, "new snack-4", "w", "restart", "name Leek"] {
    _ = type_in(edit game, line)
  }

  expect type_in(edit game, "undo").has("Moves 1 | Rival 37 (served 0) | Waiting: Pip Bao")
  expect type_in(edit game, "undo").has("Moves 0 | Rival 37 (served 0) | Waiting: Pip Bao")
  ending = type_in(edit game, "undo")
  expect ending.has(taken_back) and ending.has("That's a perfect service.")
  expect ending.has("Challenge a friend: soup {best}:Leek")
}

test "splatter comes back, and a ghost that I showed afterward doesn't stay" {
  var game = commands.start_game("snack-1", 0)
  _ = type_in(edit game, "a..")
  expected = undo_answer(game)
  expect expected.any(line => line.contains("*%*"))

  for line in ["restart", "ghost", "new snack-", "new snack-:33"] { _ = type_in(edit game, line) }
  expect type_in(edit game, "undo") == expected
}

table Typed | text: Str {
  wait      | "."
  spill     | "d...."
  finish    | "adsDDwd"
  restart   | "restart"
  seed      | "new snack-1"
  challenge | "new snack-1:3367781123321211545884344478851:Peas"
  refused   | "new a_b"
  ghost     | "ghost"
  name      | "name Leek"
  unsign    | "name"
  undo      | "undo"
}

type Session = List<Typed> where it.size <= 12

// The model keeps a copy of the game from before each line that can be taken back.
test "undo retraces any session, through all its games, and leaves my name alone" (
  session: Session,
) {
  set_time_limit(120s)
  var game = small_challenge(".adsDDwd"), past = List<(Typed, Game)>()
  for typed in session + List.filled(session.size + 1, Typed.undo) {
    before = game
    answer = type_in(edit game, typed.text)
    match typed {
      :wait | :spill | :finish => if game.moves() > before.moves() { past.push((typed, before)) }
      :restart => if before.moves() > 0 { past.push((typed, before)) }
      :seed | :challenge => past.push((typed, before))
      :refused | :ghost | :name | :unsign => {}
      :undo => if past.pop() is some((line, earlier)) {
        var expected = earlier
        expected.sign(before.signature)

        // Within one game, the ghost stays as it's been switched.
        if line is :wait | :spill | :finish and expected.is_ghost_shown != before.is_ghost_shown {
          expected.switch_ghost()
        }

        expect game == expected and answer == undo_answer(expected)
      } else {
        expect game == before and answer == [nothing]
      }
    }
  }
}
