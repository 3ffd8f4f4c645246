import ./helpers { at, sketch }

test "a close race is one that can be won, but not at a stroll" {
  expect is_close_race(sketch(["K4.#..", "...G.."]), at(2, 1), :east)
  expect not is_close_race(sketch(["K4.#..", "...#..", "...#..", "...G.."]), at(2, 1), :east)
  expect not is_close_race(sketch(["K4.G.."]), at(2, 1), :east)
}

test "a proposed palace seats the course's customers, and keeps its kitchen" (
  course: Course,
  number: u32,
) {
  var rng = random.new(number)
  plan = propose(course, edit rng)
  for customer in 0..palace.max_customers {
    expect plan.has_customer(customer) == (customer < course.customers)
  }

  expect plan.tile(plan.kitchen) == :kitchen
}
