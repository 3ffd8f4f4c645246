import ./helpers { at, route, sketch }

// Returns the last turn of these moves, made from the kitchen.
fn play(rows: [Str], letters: Str) -> Turn {
  drawn = sketch(rows)
  var turn = Turn { courier: Courier.new(drawn), event: :nothing }
  for move in route(letters) { turn = step(drawn, turn.courier, move) }

  turn
}

test "a full bowl stops a sprint, a hatch and a gargoyle" {
  expect play(["K.."], "d").courier.position == at(2, 1)
  expect play(["K.."], "D") fails Refusal.sprint_with_soup
  expect play(["KH."], "d") fails Refusal.hatch_too_tight
  expect play(["KG."], "d") fails Refusal.hungry_gargoyle
}

test "walls and the sea stop everyone" {
  expect play(["K#."], each("d", "w")) fails Refusal.wall
  expect play(["K2#."], each("dd", "dD", "dw", "dW")) fails Refusal.wall
}

test "an empty bowl sprints past a gargoyle, and stops in a hatch or before an obstacle" {
  expect play(["K4G..."], "dD").courier.position == at(4, 1)
  expect play(["K4H..."], "dD").courier.position == at(3, 1)
  expect play(["K4H..."], "dDD").courier.position == at(5, 1)
  expect play([each("K4.#..", "K4.a..")], "dD").courier.position == at(3, 1)
}

test "the courier goes around by the door and catches the soup" {
  rows = ["K4.#..", "...G.."]
  expect play(rows, "d").event is :threw(flight) and flight.landing == at(6, 1)
  expect play(rows, "dsDD").courier.soup is :flying(flight) and flight.moves_left == 1
  expect play(rows, "dsDDw").event is :caught(_)
  expect play(rows, "dsDDw").courier.soup == :in_bowl
  expect play(rows, "dsDD.").event == :spilled(at(6, 1))
}

test "arriving early doesn't bring the soup down, and leaving early spills it" {
  expect play(["K2..."], "dD").courier.soup is :flying(_)
  expect play(["K2..."], "dD.").event is :caught(_)
  expect play(["K2..."], "dDd").event == :spilled(at(4, 1))
}

test "standing on the second trampoline doesn't stop a combination" {
  expect play(["K2.2..."], "ddd").courier.soup is :flying(flight) and flight.moves_left == 2
  expect play(["K2.2..."], "ddddd").event is :caught(_)
}

test "soup can't be caught in a hatch or beside a gargoyle" {
  expect play([each("K2.G", "K2.H")], "dD.").event == :spilled(at(4, 1))
}

test "after a spill, stopping in the kitchen fills the bowl" {
  expect play([".K1#"], "d.a").event == :refilled
  expect play([".K1#"], "d.a").courier.soup == :in_bowl
  expect play([".K1#"], "d.A").courier.soup == :spilled
  expect play([".K1#"], "da.").event == :refilled
}

test "the kitchen gives no second bowl while the first is in the air" {
  expect play(["K3..."], "da").courier.soup is :flying(_)
}

test "walking into a customer serves them once, and one bowl feeds everyone" {
  expect play(["aKb"], "a").event == :served(0)
  expect not play(["aKb"], "a").courier.is_finished()
  expect play(["aKb"], "ad").courier.is_finished()
  expect play(["aKb"], "aa") fails Refusal.already_served(0)
  expect play(["K2a."], "dd") fails Refusal.nothing_to_serve(0)
}
