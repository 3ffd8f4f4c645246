// Reading a seed. shared_seeds.tests pins the games that seeds make.
import ./commands
import ./games { Game }
import ./helpers { race_for, see, small_sitting, type_in }

expect parse("banquet-12", 7) == Seed { course: :banquet, name: "12" }
expect parse("Snack", 7) == Seed { course: :snack, name: "7" }
expect parse("Hot-Leek", 7) == Seed { course: :lunch, name: "hot-leek" }

test "a seed can't be empty, or hold anything but letters, digits and dashes" {
  expect parse(each("", "a b", "crème", "a\tb"), 7) fails :misspelled
  expect parse("lunch-", 7) fails :unnamed
}

test "a printed seed reads back the same" (course: Course, number: Size) {
  seed = Seed { course, name: each("{number}", "snack", "lunch-1", "-") }
  expect parse(seed.text(), 7) == seed
}

test "new SEED gives a friend's game, whatever was played before" {
  var sitting = small_sitting()
  _ = type_in(edit sitting, "ad")
  _ = type_in(edit sitting, "new Snack-3")
  expect sitting.game == Game.new(race_for("snack-3")) and sitting.name is none
}

fn is_seed(text: Str) -> Bool {
  _ = parse(text, 0) catch _ { return false }
  true
}

test "the reason for refusing a seed is true of it" {
  parts = ["", "snack", "Lunch", "BANQUET", "-", "7", "leek", "_", " ", "é"]
  for first in parts {
    for second in parts {
      for text in parts.map(third => "{first}{second}{third}") {
        if text.is_empty() or is_seed(text) { continue }

        var sitting = small_sitting()
        said = see(commands.answer(edit sitting, :new(text), 0)).lines[0]
        if text.bytes.all(byte => byte.is_letter() or byte.is_digit() or byte == '-') {
          expect said == "Sorry, a seed needs a name after its size and dash."
          expect Course.all.any(course => text.lower_ascii() == "{course.name}-")
        } else {
          expect said == "Sorry, a seed is made of letters, digits and dashes."
        }
      }
    }
  }
}
