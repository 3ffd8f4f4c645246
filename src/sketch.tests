// Draws small palaces for tests.
import ./palace { Customer, Palace, Point, Reach, Tile, Trampoline }

// Each character is a tile: K is the kitchen, # a wall, H a hatch, G a gargoyle, a digit a flat
// trampoline, and a to e are customers. A rim of sea is added, so the first tile is at (1, 1).
pub fn sketch(rows: [Str]) -> Palace {
  kitchen_row = rows.find_where(row => row.has('K')) else panic("the sketch has no kitchen")
  kitchen = at(rows[kitchen_row].find_or_end('K') + 1, kitchen_row + 1)
  var drawn = Palace.new(rows[0].size + 2, rows.size + 2, kitchen)
  for y, row in rows {
    for x, symbol in row.bytes { drawn.put(at(x + 1, y + 1), tile_for(symbol)) }
  }

  drawn
}

pub fn at(x: Int, y: Int) -> Point { Point { x, y } }

fn tile_for(symbol: u8) -> Tile {
  match symbol {
    '.' => :floor
    'K' => :kitchen
    '#' => :wall
    'H' => :hatch
    'G' => :gargoyle
    '1'..='9' => :trampoline(Trampoline { reach: Int(symbol - '0') })
    'a'..='e' => :customer(Int(symbol - 'a'))
    else => panic("unknown tile")
  }
}
