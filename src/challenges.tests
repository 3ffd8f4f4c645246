import ./games { Game }
import ./helpers {
  best_challenge, misspelled, race_for, route, small_challenge, small_sitting, start, type_in,
  unfinished_challenge,
}
import ./seeds { Course }

test "a challenge's seed is read as any other is" {
  expect parse("Snack-4:159")
    == Challenge { seed: Seed { course: :snack, name: "4" }, route: route("wW.") }
  expect parse("Hot-Leek:2")?.seed == Seed { course: :lunch, name: "hot-leek" }
  expect parse("snacks:2")?.seed == Seed { course: :lunch, name: "snacks" }
}

test "a challenge needs a full seed" {
  expect parse("{each("", "snack", "LUNCH", "Banquet", "snack-", "a_b", " a", "crème")}:1") is none
}

test "a challenge needs a colon, and a route of nothing but digits from 1 to 9" {
  rest = each("", ":", ":0", ":120", ":w", ":1.", ":1 2", ":+1", "::1", ":1:", ":١")
  expect parse("snack-1{rest}") is none
}

test "all that follows a second colon is a name, without the spaces around it" {
  name = each("oXtail", "1", ":", "a:b", "Mary Ann", "Zoë")
  space = each("", " \t")
  expect parse("snack-1:1:{space}{name}{space}")?.name == name
}

test "a signed challenge needs a full seed, a route and a name" {
  expect parse(each("snack:1:Ann", "snack-1::Ann", "snack-1:10:Ann", "snack-1:1: ")) is none
}

test "a printed challenge reads back the same" (course: Course, first: Move, rest: List<Move>) {
  seed = Seed { course, name: each("0", "snack", "lunch-1", "-") }
  challenge = Challenge { seed, route: [first] + rest, name: Name.of(each("", "Ann", ":1:")) }

  expect parse(challenge.text()) == challenge
}

test "an ending's challenge leaves out moves that were refused, dropped or taken back" {
  var sitting = small_sitting()
  for line in ["..", "restart", ".aw.", "d....", "undo"] { _ = type_in(edit sitting, line) }
  expect type_in(edit sitting, "dsDDwd..")
    .words()
    .contains("friend: soup snack-1:92438814 Type new")
}

test "a challenge has its seed's palace, menu and rival, and undo and restart keep it" {
  var sitting = small_sitting()
  expect type_in(edit sitting, "new {best_challenge}")
    .words()
    .contains("You may choose your own. Your friend took 31 moves, with 0 spills.")
  expect sitting.game.race == race_for("snack-1")
    and sitting.game.menu == Game.new(race_for("snack-1")).menu

  fresh = sitting.game
  for line in ["w", "undo", "w", "restart"] { _ = type_in(edit sitting, line) }
  expect sitting.game == fresh
  _ = type_in(edit sitting, "new")
  expect sitting.game == Game.new(race_for("snack-0")) and sitting.name is none
}

test "a refused challenge gives the first reason that applies, and changes nothing" {
  var sitting = small_challenge("adsDDwd")
  _ = type_in(edit sitting, "a")
  before = sitting
  for (text, reason) in [
    ("snack:33", misspelled),
    ("a_b:33", misspelled),
    ("snack-1:", misspelled),
    ("snack-1:110", misspelled),
    ("snack-1:11", "move 2 of that challenge can't be made"),
    ("snack-1:5", "move 1 of that challenge can't be made"),
    ("{best_challenge}9", "move 32 of that challenge can't be made"),
    (unfinished_challenge, "that challenge leaves a customer waiting"),
    ("a_b", "a seed is made of letters, digits and dashes"),
    ("snack-", "a seed needs a name after its size and dash"),
    ("Banquet-", "a seed needs a name after its size and dash"),
    ("snack-:33", misspelled),
  ] {
    expect type_in(edit sitting, "new {text}").lines == ["Sorry, {reason}."]
    expect sitting == before
  }
}

test "the ending compares just my moves with my friend's, who spilled" {
  (waits, verdict) = each(
    (0, "That's a perfect service. You beat your friend by 6 moves."),
    (5, "takes 7. You beat your friend by 1 move."),
    (6, "takes 7. You tied with your friend."),
    (7, "takes 7. Your friend beat you by 1 move."),
    (8, "takes 7. Your friend beat you by 2 moves."),
  )
  var sitting = small_challenge("d....a" + "adsDDwd")
  words = type_in(edit sitting, ".".repeat(waits) + "adsDDwd").words()
  expect words.contains("{verdict} Challenge a friend: soup snack-1:{"9".repeat(waits)}2438814 ")
  expect words.contains(if waits == 0 { "YOU WIN!" } else { "The rival wins" })
}

test "an ending's challenge is accepted, with that run's palace, moves and spills" {
  var mine = start("snack-0"), theirs = small_sitting()
  for line in ["a", "undo", "awdsdDDwdwwaaSA..."] { _ = type_in(edit mine, line) }
  ending = type_in(edit mine, "AwwaWWdwdDdsDwa")
  expect ending.sentence("You took ") == "30 moves, with 1 spill"

  printed = ending.sentence("Challenge a friend: soup ") else panic("there's no challenge")
  ticket = type_in(edit theirs, "new {printed.cut(' ').0}")
  expect ticket.sentence("Your friend took ") == "30 moves, with 1 spill"
  expect theirs.game.race == mine.game.race and theirs.game.friend?.run.turns == mine.game.turns
}
