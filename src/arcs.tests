import ./helpers { at, sketch }

fn Palace.tilt(edit self, point: Point, direction: Direction) {
  :trampoline(flat) = @tile(point) else panic("there's no trampoline to tilt")
  @put(point, :trampoline(Trampoline { ..flat, tilt: direction }))
}

test "soup sails over walls, gargoyles, customers and other trampolines" {
  arc = trace_throw(sketch(["K5#Ga3.."]), at(2, 1), :east)
  expect arc.path == [at(3, 1), at(4, 1), at(5, 1), at(6, 1), at(7, 1)]
  expect arc.bounces.is_empty()
}

test "soup goes the way that the courier was walking, even off a tilted trampoline" {
  var drawn = sketch(["K....", ".....", "..2..", ".....", "....."])
  drawn.tilt(at(3, 3), each(Direction.all))
  expect trace_throw(drawn, at(3, 3), :north).landing() == at(3, 1)
  expect trace_throw(drawn, at(3, 3), :west).landing() == at(1, 3)
  expect trace_throw(drawn, at(3, 3), :south).landing() == at(3, 5)
  expect trace_throw(drawn, at(3, 3), :east).landing() == at(5, 3)
}

test "each trampoline under the landing spot keeps it flying, by its own reach" {
  arc = trace_throw(sketch(["K2#3#.2#.."]), at(2, 1), :east)
  expect arc.bounces == [at(4, 1), at(7, 1)]
  expect arc.landing() == at(9, 1) and arc.path.size == 7
}

test "a tilted trampoline turns soup that comes down on it" {
  var drawn = sketch(["K2#2", "####", "...."])
  drawn.tilt(at(4, 1), :south)
  expect trace_throw(drawn, at(2, 1), :east).path == [at(3, 1), at(4, 1), at(4, 2), at(4, 3)]
}

test "soup that would leave the palace falls in the sea at its rim" {
  expect trace_throw(sketch(["K9."]), at(2, 1), :east).path == [at(3, 1), at(4, 1)]
}

test "soup lands on a trampoline that this throw has already used" {
  var drawn = sketch(["K2.2.2"])
  drawn.tilt(at(6, 1), :west)
  expect trace_throw(drawn, at(2, 1), :east).landing() == at(4, 1)

  drawn.tilt(at(4, 1), :west)
  expect trace_throw(drawn, at(2, 1), :east).landing() == at(2, 1)
}

type Side = Int where 1 <= it <= 4
type ShortReach = Int where 1 <= it <= 2

test "any throw ends, and goes one tile at a time" (
  trampolines: List<(Side, Side, ShortReach, Direction?)>,
  direction: Direction,
) {
  var drawn = sketch(["K111", "1111", "1111", "1111"])
  for (x, y, reach, tilt) in trampolines {
    drawn.put(at(x, y), :trampoline(Trampoline { reach, tilt }))
  }

  arc = trace_throw(drawn, at(2, 2), direction)
  var previous = at(2, 2)
  for point in arc.path {
    expect point.distance(previous) == 1 and drawn.contains(point)
    previous = point
  }
}
