// The palace's floor plan, which doesn't change during a game.

// x grows to the east, and y to the south.
pub data Point { x: Int, y: Int }

pub table Direction | dx: Int | dy: Int | arrow: Str {
  north             | 0       | -1      | "^"
  west              | -1      | 0       | "<"
  south             | 0       | 1       | "v"
  east              | 1       | 0       | ">"
}

pub fn Point.toward(self, direction: Direction, tiles: Int = 1) -> Point {
  claim match direction {
    :north => result.x == @x and result.y == @y - tiles
    :west => result.x == @x - tiles and result.y == @y
    :south => result.x == @x and result.y == @y + tiles
    :east => result.x == @x + tiles and result.y == @y
  }

  Point { x: @x + direction.dx * tiles, y: @y + direction.dy * tiles }
}

// The number of steps between two points, if nothing is in the way.
pub fn Point.distance(self, other: Point) -> Int { (@x - other.x).abs() + (@y - other.y).abs() }

pub const max_customers = 5

// A customer's place on the order ticket.
pub type Customer = Int where 0 <= it < max_customers

// How many tiles a trampoline throws the soup. The map shows it as one digit.
pub type Reach = Int where 1 <= it <= 9

// A tilt only steers soup that comes down on the trampoline, and not soup that's carried onto it.
pub data Trampoline { reach: Reach, tilt: Direction? = none }

pub type Tile =
  | floor
  | kitchen
  | wall
  | sea
  | hatch
  | gargoyle
  | trampoline(Trampoline)
  | customer(Customer)

pub type Palace {
  pub readonly width: Size,
  pub readonly height: Size,
  pub readonly kitchen: Point,
  tiles: List<Tile>,
}
  claim @tiles.size == @width * @height
  claim every point: Point {
    if not @is_inside_rim(point) { @tile(point) is :sea }
  }

// Returns a palace that's solid wall apart from its kitchen, with a rim of sea.
pub fn Palace.new(width: Size, height: Size, kitchen: Point) -> Palace {
  var palace = Palace { width, height, kitchen, tiles: List.filled(width * height, Tile.sea) }
  for y in 1..height - 1 {
    for x in 1..width - 1 { palace.put(Point { x, y }, :wall) }
  }

  palace.put(kitchen, :kitchen)
  palace
}

pub fn Palace.contains(self, point: Point) -> Bool {
  0 <= point.x < @width and 0 <= point.y < @height
}

fn Palace.is_inside_rim(self, point: Point) -> Bool {
  0 < point.x < @width - 1 and 0 < point.y < @height - 1
}

// The sea goes on forever beyond the map.
pub fn Palace.tile(self, point: Point) -> Tile {
  if @contains(point) { @tiles[point.y * @width + point.x] } else { :sea }
}

pub fn Palace.put(edit self, point: Point, tile: Tile) {
  require @is_inside_rim(point)
  claim @width == old @width and @height == old @height and @kitchen == old @kitchen
  claim every other: Point {
    @tile(other) == if other == point { tile } else { (old self).tile(other) }
  }

  @tiles[point.y * @width + point.x] = tile
}

pub fn Palace.has(self, tile: Tile) -> Bool { @tiles.has(tile) }

pub fn Palace.has_customer(self, customer: Customer) -> Bool {
  // Nobody on the map is left off the ticket.
  claim every point: Point {
    if @tile(point) == :customer(customer) { result }
  }

  @has(:customer(customer))
}
