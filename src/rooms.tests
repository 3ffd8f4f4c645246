import ./palace { Direction }

test "every room can be reached with an empty bowl" (course: Course, number: u32) {
  var rng = random.new(number)
  layout = lay_out(course, edit rng)
  var reached = Set.of([layout.palace.kitchen]), pending: List<Point> = [layout.palace.kitchen]
  while pending.pop() is some(point) {
    for direction in Direction.all {
      next = point.toward(direction)
      if layout.palace.tile(next) is not :wall | :sea and reached.add(next) { pending.push(next) }
    }
  }

  expect layout.rooms.size == course.columns * course.rows
  expect layout.rooms.all(room => reached.has(Point { x: room.left, y: room.top }))
  expect layout.rooms[0].contains(layout.palace.kitchen)
  expect layout.palace.tile(layout.palace.kitchen) == :kitchen
}
