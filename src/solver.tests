import ./helpers { race_for, route, sketch }

fn best(rows: [Str]) -> Text? {
  drawn = sketch(rows)
  best_route(drawn, Courier.new(drawn)).map(route => routes.spell(route))
}

expect best(["K..a"]) == "ddd"
expect best(["K4.#..a", "...G..#"]) == "dsDDwd"

test "there's no route if the soup can't get across, or can't be reached in time" {
  expect best(["KG.a"]) is none
  expect best(["K2#.a", "..#..", "..G.."]) is none
}

test "the rival follows the ticket, even when another order is shorter" {
  drawn = sketch(["b.K....a"])
  expect rival_route(drawn).map(route => routes.spell(route)) == "dddddaaaaaa"
  expect best(["b.K....a"]) == "aadddddd"
}

expect can_serve_on_foot(sketch(["aG.K..b"]))
expect not can_serve_on_foot(sketch(["aG.K1..b"]))

// Tries every move from every state, one move at a time, with no shortcuts.
fn fewest_moves(drawn: Palace, start: Courier, is_goal: fn(Courier) -> Bool) -> Int? {
  var states = Set.of([start]), moves = 0
  while not states.keys().any(state => is_goal(state)) {
    count_before = states.size
    for state in states.keys() {
      for move in route("wasdWASD.") {
        turn = courier.step(drawn, state, move) catch _ { continue }
        if turn.event is not :spilled(_) { states.add(turn.courier) }
      }
    }

    if states.size == count_before { return none }
    moves += 1
  }

  moves
}

type Symbol = Int where 0 <= it < 10

test "the best route is as short as a plain search finds" (tiles: [Symbol; 15]) {
  text = tiles.map(symbol => "....#GH234"[symbol..symbol + 1]).join("")
  drawn = sketch(["K{text[..5]}", "{text[5..10]}a", "b{text[10..]}"])
  expect best_route(drawn, Courier.new(drawn)).map(route => route.size)
    == fewest_moves(drawn, Courier.new(drawn), state => state.is_finished())
}

// A sketch has no tilts or long throws, and a hint can start in mid-air or after a spill.
test "from anywhere in a real palace, a hint's route is as short as a plain search finds" {
  race = race_for("snack-1")
  var state = Courier.new(race.palace)
  for move in race.rival.route {
    for start in [state, Courier { ..state, soup: :spilled }] {
      expect best_route(race.palace, start).map(route => route.size)
        == fewest_moves(race.palace, start, reached => reached.is_finished())
    }

    state = courier.step(race.palace, state, move).courier
  }
}

test "the rival of any seed serves in the ticket's order, and wastes no move on the way" (
  number: u32,
) {
  race = race_for("snack-{number}")
  var state = Courier.new(race.palace), leg_start = state, leg_moves = 0, served = 0
  for move in race.rival.route {
    turn = courier.step(race.palace, state, move)
    state = copy turn.courier
    leg_moves += 1
    :served(customer) = turn.event else continue
    expect customer == served
    expect fewest_moves(race.palace, leg_start, reached => not reached.is_waiting[customer])
      == leg_moves
    leg_start = state
    leg_moves = 0
    served += 1
  }

  expect served == race.seed.course.customers
}
