// Lays out a palace's rooms, and the doors, hatches and gargoyles between them.
import random
import ./palace { Palace, Point, Tile }
import ./seeds { Course }

// The tiles of one room's floor. The ends are exclusive.
pub data Room { left: Int, right: Int, top: Int, bottom: Int }

pub fn Room.contains(self, point: Point) -> Bool {
  @left <= point.x < @right and @top <= point.y < @bottom
}

pub fn Room.random_point(self, edit rng: random.Rng) -> Point {
  Point { x: rng.between(@left, @right - 1), y: rng.between(@top, @bottom - 1) }
}

// The kitchen is in the first room, and the rest are in no order.
pub data Layout { palace: Palace, rooms: List<Room> }

// A possible gap in the wall between two rooms, which are given by their indexes.
data Gap { rooms: (Size, Size), point: Point }

// Mostly barriers, so that the soup has to fly.
const gap_tiles: List<Tile> = [:gargoyle, :gargoyle, :gargoyle, :hatch, :hatch, :floor]

// A courier with an empty bowl can get from any room to any other.
pub fn lay_out(course: Course, edit rng: random.Rng) -> Layout {
  xs = wall_lines(course.columns, 4, 5, edit rng)
  ys = wall_lines(course.rows, 3, 4, edit rng)
  var rooms = List<Room>()
  for row in 0..course.rows {
    for column in 0..course.columns {
      rooms.push(Room {
        left: xs[column] + 1,
        right: xs[column + 1],
        top: ys[row] + 1,
        bottom: ys[row + 1],
      })
    }
  }

  rng.shuffle(edit rooms)
  kitchen = rooms[0].random_point(edit rng)
  var built = Palace.new(xs[course.columns] + 1, ys[course.rows] + 1, kitchen)
  for room in rooms {
    for y in room.top..room.bottom {
      for x in room.left..room.right { built.put(Point { x, y }, :floor) }
    }
  }

  built.put(kitchen, :kitchen)
  open_gaps(edit built, rooms, edit rng)
  Layout { palace: built, rooms }
}

// Returns the coordinates of the walls around `count` rooms in a line, including the rim.
fn wall_lines(count: Int, min_size: Int, max_size: Int, edit rng: random.Rng) -> List<Int> {
  var lines: List<Int> = [0]
  for index in 0..count {
    lines.push(lines[index] + rng.between(min_size, max_size) + 1)
  }

  lines
}

// Opens enough gaps to join all the rooms, and half of the others to make loops.
fn open_gaps(edit built: Palace, rooms: [Room], edit rng: random.Rng) {
  var gaps = possible_gaps(rooms, edit rng), groups = List.filled_by(rooms.size, index => index)
  rng.shuffle(edit gaps)
  for gap in gaps {
    (kept, merged) = (groups[gap.rooms.0], groups[gap.rooms.1])
    if kept == merged and rng.below(2) == 0 { continue }

    built.put(gap.point, gap_tiles[rng.below(gap_tiles.size)])
    groups = groups.map(group => if group == merged { kept } else { group })
  }
}

fn possible_gaps(rooms: [Room], edit rng: random.Rng) -> List<Gap> {
  var gaps = List<Gap>()
  for index, room in rooms {
    for other_index, other in rooms {
      if other.top == room.top and other.left == room.right + 1 {
        point = Point { ..room.random_point(edit rng), x: room.right }
        gaps.push(Gap { rooms: (index, other_index), point })
      } else if other.left == room.left and other.top == room.bottom + 1 {
        point = Point { ..room.random_point(edit rng), y: room.bottom }
        gaps.push(Gap { rooms: (index, other_index), point })
      }
    }
  }

  gaps
}
