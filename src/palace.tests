import ./helpers { at, sketch }

test "tiles are found by column and row" {
  drawn = sketch(["K.#", "HGb"])
  expect drawn.kitchen == at(1, 1)
  expect drawn.tile(at(3, 1)) == :wall
  expect drawn.tile(at(1, 2)) == :hatch
  expect drawn.has_customer(1) and not drawn.has_customer(0)
}

test "the rim and everything beyond it is sea" (x: Int, y: Int) {
  is_inside = 1 <= x <= 3 and 1 <= y <= 2
  expect (Palace.new(5, 4, at(1, 1)).tile(at(x, y)) == :sea) == not is_inside
}

expect at(2, 2).toward(:north) == at(2, 1)
expect at(2, 2).toward(:east, 3) == at(5, 2)
expect at(2, 2).distance(at(0, 5)) == 5
