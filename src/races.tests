import ./helpers { route, sketch }

fn two_rooms() -> Palace { sketch(["K4.#..a", "...G..#"]) }

expect is_clean_run(two_rooms(), route("dsDDwd"))

test "a run isn't clean if it's unfinished, illegal, padded after the end, or spills" {
  expect not is_clean_run(two_rooms(), route(each("", "dsDDw", "wdsDDwd", "dsDDwd.")))
  expect not is_clean_run(two_rooms(), route("d....a" + "dsDDwd"))
}

test "the referee wants two clean runs, and a rival who can be beaten" {
  seed = Seed { course: :snack, name: "1" }
  (quick, slow) = (route("dsDDwd"), route(".dsDDwd"))
  expect Race.refereed(seed, two_rooms(), slow, quick) is not none
  expect Race.refereed(seed, two_rooms(), quick, quick) is none
  expect Race.refereed(seed, two_rooms(), slow, route("d")) is none
  expect Race.refereed(seed, two_rooms(), route("......."), quick) is none
}

expect is_fair(45, 40) and is_fair(60, 40) and not is_fair(44, 40) and not is_fair(61, 40)

// Few seeds come near one of these limits, so the pinned games alone could miss a change to it.
test "the limits that choose a seed's palace are the ones that they always were" {
  expect is_fair(28, 24) and not is_fair(27, 24)
  expect not is_fair(46, 41) and not is_fair(59, 39)
  expect Course.all.map(course => (course.moves, course.throws, course.bounces))
    == [(35, 3, 1), (60, 5, 1), (120, 7, 2)]
  expect is_lively(:snack, sketch(["K1.1.11.a"]), route(".".repeat(27) + "dddddddd"))
  expect not is_lively(:snack, sketch(["K1.11.a"]), route("dddddd"))
}

test "a lively route is short, and has enough throws and a combination" {
  expect is_lively(:snack, sketch(["K1.1.11.a"]), route("dddddddd"))
  expect not is_lively(:snack, sketch(["K1.1.11.a"]), route(".".repeat(28) + "dddddddd"))
  expect not is_lively(:snack, sketch(["K1.1.1.a"]), route("ddddddd"))
}

test "a seed makes the same race each time, and another seed makes another" {
  seed = Seed { course: :snack, name: "{each(0..5)}" }
  expect generate(seed) == generate(seed)
  expect generate(seed).palace != generate(Seed { ..seed, name: "other" }).palace
}

// Players share seeds, so this shouldn't change without a good reason.
test "a seed still makes the race that it always has" {
  expect generate(Seed { course: :snack, name: "1" }).rival.route
    == route("waasdwDDds dddSDDW wsasaAwWAAAS asASSD wwa")
}

test "after a spill anywhere on the best route, the palace can still be finished" {
  race = generate(Seed { course: :snack, name: "{each(0..3)}" })
  var state = Courier.new(race.palace)
  for move in race.best_route {
    state = courier.step(race.palace, state, move).courier
    expect solver.best_route(race.palace, Courier { ..state, soup: :spilled }) is not none
  }
}
