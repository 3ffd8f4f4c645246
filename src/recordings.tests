import ./helpers { route, small_game }

fn record_small(letters: Str) -> Recording { record(small_game().race.palace, route(letters)) }

test "a route may spill and go on" {
  turns = record_small("d....a" + "adsDDwd").turns
  expect turns.size == 13 and turns[4].event is :spilled(_) and turns[12].event == :served(1)
}

test "a route is refused at the first move that's illegal, or that follows the last customer" {
  expect record_small("w") fails :impossible_move(1)
  expect record_small("aaw") fails :impossible_move(2)
  expect record_small("adsDDwd" + each(".", "..", "w")) fails :impossible_move(8)
}

test "a legal route is refused if it leaves a customer waiting" {
  expect record_small(each(".", "adsDDw", "dsDDwd", "ad....")) fails :unfinished
}
