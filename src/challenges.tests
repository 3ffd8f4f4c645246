import ./helpers { route, small_game }
import ./seeds { Course }

test "a challenge's seed is read as any other is" {
  expect parse("Snack-4:159")
    == Challenge { seed: Seed { course: :snack, name: "4" }, route: route("wW.") }
  expect parse("Hot-Leek:2")?.seed == Seed { course: :lunch, name: "hot-leek" }
  expect parse("snacks:2")?.seed == Seed { course: :lunch, name: "snacks" }
}

test "a challenge needs a full seed" {
  expect parse("{each("", "snack", "LUNCH", "Banquet", "snack-", "a_b", " a", "crème")}:1") is none
}

test "a challenge needs a colon, and a route of nothing but digits from 1 to 9" {
  rest = each("", ":", ":0", ":120", ":w", ":1.", ":1 2", ":+1", "::1", ":1:", ":١")
  expect parse("snack-1{rest}") is none
}

test "all that follows a second colon is a name, without the spaces around it" {
  name = each("oXtail", "1", ":", "a:b", "Mary Ann", "Zoë")
  space = each("", " \t")
  expect parse("snack-1:1:{space}{name}{space}")?.signature == name
}

test "a signed challenge needs a full seed, a route and a name" {
  expect parse(each("snack:1:Ann", "snack-1::Ann", "snack-1:10:Ann", "snack-1:1: ")) is none
}

test "a printed challenge reads back the same" (course: Course, first: Move, rest: List<Move>) {
  seed = Seed { course, name: each("0", "snack", "lunch-1", "-") }
  challenge = Challenge {
    seed,
    route: [first] + rest,
    signature: Signature.of(each("", "Ann", ":1:")),
  }

  expect parse(challenge.text()) == challenge
}

fn replay_small(letters: Str) -> List<Turn> { replay(small_game().race.palace, route(letters)) }

test "a route may spill and go on" {
  turns = replay_small("d....a" + "adsDDwd")
  expect turns.size == 13 and turns[4].event is :spilled(_) and turns[12].event == :served(1)
}

test "a route is refused at the first move that's illegal, or that follows the last customer" {
  expect replay_small("w") fails :impossible_move(1)
  expect replay_small("aaw") fails :impossible_move(2)
  expect replay_small("adsDDwd" + each(".", "..", "w")) fails :impossible_move(8)
}

test "a legal route is refused if it leaves a customer waiting" {
  expect replay_small(each(".", "adsDDw", "dsDDwd", "ad....")) fails :unfinished
}
