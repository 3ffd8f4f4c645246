// Draws the map. Each tile is three characters wide, and reads the same without its colors.
import colors { ColorSupport }
import extra/tui { Run, Style }
import ./arcs
import ./courier { Courier, Flight }
import ./palace { Direction, Palace, Point, Tile, Trampoline }

pub data Scene {
  palace: read Palace,
  courier: Courier,
  names: [Text],  // of the customers, three letters each
  splats: List<Point> = [],
  ghost: Courier? = none,
  palette: ColorSupport = :ansi256,
}

// These are from the 256-color palette.
table Paint  | code: u8 {
  ink        | 16
  white      | 231
  deep_water | 24
  ripple     | 38
  stone      | 60
  mortar     | 61
  tile       | 230
  other_tile | 194
  grout      | 144
  brass      | 179
  spring     | 213
  moss       | 28
  copper     | 130
  sky        | 117
  mint       | 121
  royal      | 21
  soup       | 202
  gold       | 226
  alarm      | 160
  mist       | 250
}

fn cell(text: Str, ink: Paint, ground: Paint) -> Run {
  Run {
    text,
    style: Style { color: :numbered(ink.code), background: :numbered(ground.code), bold: true },
  }
}

// Draws the marker in gold. With 16 colors, that would come out as the yellow of a hatch and of
// half the floor. So there it's gold on black, which no other tile has even where bright
// backgrounds are shown dim.
fn marker_cell(text: Str, ink: Paint, palette: ColorSupport) -> Run {
  if palette is :ansi16 { cell(text, :gold, :ink) } else { cell(text, ink, :gold) }
}

// How a count reads on the map, as in " X4" or "X12".
spec fn label(symbol: u8, count: Int) -> [u8] {
  ([symbol] + signed_decimal(count)).pad_start(3, ' ')
}

// Only a marker or a preview ends in a digit.
spec fn has_count(text: [u8]) -> Bool { text.last() is some(byte) and '0' <= byte <= '9' }

spec fn reads(rows: [List<Run>], point: Point, text: [u8]) -> Bool {
  0 <= point.y < rows.size
    and 0 <= point.x < rows[point.y].size
    and rows[point.y][point.x].text == text
}

// Whether soup in the air has its marker drawn on the tile where it will land, with its count.
pub spec fn shows_marker(rows: [List<Run>], state: Courier) -> Bool {
  :flying(flight) = state.soup else return true
  symbol: u8 = if flight.landing == state.position { '@' } else { 'X' }
  reads(rows, flight.landing, label(symbol, flight.moves_left))
}

// Whether the throw's tile shows its count, or " ??" if another would land there with a different
// one.
spec fn shows_preview(rows: [List<Run>], flight: Flight, throws: [Flight]) -> Bool {
  is_agreed = every other in throws {
    if other.landing == flight.landing { other.moves_left == flight.moves_left }
  }

  reads(rows, flight.landing, if is_agreed { label('?', flight.moves_left) } else { " ??" })
}

// Whether a throw would land on this tile, and the text gives the count of every one that would.
spec fn is_true_count(text: [u8], x: Int, y: Int, throws: [Flight]) -> Bool {
  (any flight in throws { flight.landing.x == x and flight.landing.y == y })
    and every flight in throws {
      if flight.landing.x == x and flight.landing.y == y { text == label('?', flight.moves_left) }
    }
}

// Whether every count on the map is true of these throws, or is on the `marked` tile.
spec fn has_no_false_count(
  rows: [List<Run>],
  names: [Text],
  throws: [Flight],
  marked: Point?,
) -> Bool {
  every y, row in rows {
    every x, run in row {
      if has_count(run.text) and not names.has(run.text) {
        (marked is some(point) and point.x == x and point.y == y)
          or is_true_count(run.text, x, y, throws)
      }
    }
  }
}

// Whether the map shows the marker, previews each of these throws, and has no other count on it.
// The courier is drawn over a preview.
pub spec fn keeps_count(
  rows: [List<Run>],
  state: Courier,
  names: [Text],
  throws: [Flight],
) -> Bool {
  marked = if state.soup is :flying(flight) { some(flight.landing) } else { none }
  shows_marker(rows, state)
    and has_no_false_count(rows, names, throws, marked)
    and every flight in throws {
      flight.landing == state.position or shows_preview(rows, flight, throws)
    }
}

pub fn draw(scene: Scene) -> List<List<Run>> {
  claim result.size == scene.palace.height
  claim keeps_count(
    result,
    scene.courier,
    scene.names,
    possible_throws(scene.palace, scene.courier),
  )

  var rows = List.filled_by(
    scene.palace.height,
    y => List.filled_by(scene.palace.width, x => draw_tile(scene, Point { x, y })),
  )
  for point in scene.splats {
    invariant has_no_false_count(rows, scene.names, [], none)

    draw_splat(edit rows[point.y][point.x], scene.palace.tile(point))
  }

  if scene.courier.soup is :flying(flight) { draw_path(edit rows, scene.palace, flight) }

  // The ghost covers splatter and the soup's path, and all that's drawn from here on covers it.
  if scene.ghost is some(ghost) { draw_ghost(edit rows, scene.palace, ghost) }

  throws = possible_throws(scene.palace, scene.courier)
  for drawn, flight in throws {
    invariant has_no_false_count(rows, scene.names, throws, none)
    invariant every earlier in throws[..drawn] { shows_preview(rows, earlier, throws) }

    rows[flight.landing.y][flight.landing.x] = draw_preview(flight, throws)
  }

  if scene.courier.soup is :flying(flight) {
    draw_flight(edit rows, scene.palace, flight, scene.palette)
  }

  position = scene.courier.position
  rows[position.y][position.x] = draw_courier(scene.courier, scene.palette)
  rows
}

// The throws that are one step away.
pub fn possible_throws(plan: Palace, state: Courier) -> List<Flight> {
  // Each preview is the flight that the step would start, and no throw goes without one.
  claim every flight in result {
    courier.step(plan, state, :walk(flight.direction)) returns turn and turn.event == :threw(flight)
  }

  claim every direction: Direction {
    if courier.step(plan, state, :walk(direction)) returns turn and turn.event is :threw(flight) {
      result.has(flight)
    }
  }

  var flights = List<Flight>()
  for direction in Direction.all {
    turn = courier.step(plan, state, :walk(direction)) catch _ { continue }
    if turn.event is :threw(flight) { flights.push(flight) }
  }

  flights
}

fn draw_tile(scene: Scene, point: Point) -> Run {
  claim not has_count(result.text) or scene.names.has(result.text)

  match scene.palace.tile(point) {
    :floor => cell(" . ", :grout, if (point.x + point.y) % 2 == 0 { :tile } else { :other_tile })
    :kitchen => cell("POT", :white, :copper)
    :wall => cell("###", :mortar, :stone)
    :sea => cell("~~~", :ripple, :deep_water)
    :hatch => cell("[=]", :ink, :brass)
    :gargoyle => cell(">G<", :white, :moss)
    :trampoline(trampoline) => cell(trampoline_text(trampoline), :ink, :spring)
    :customer(customer) if scene.courier.is_waiting[customer] =>
      cell(scene.names[customer], :ink, :sky)
    :customer(_) => cell("^_^", :ink, :mint)
  }
}

fn trampoline_text(trampoline: Trampoline) -> Text {
  match trampoline.tilt {
    none => "({trampoline.reach})"
    some(:west) => "<{trampoline.reach})"
    some(direction) => "({trampoline.reach}{direction.arrow}"
  }
}

// Splatter never hides or recolors anything that the player needs to see.
fn draw_splat(edit run: Run, tile: Tile) {
  if tile is not :floor | :wall | :sea { return }

  run.text = "*%*"
  run.style.color = :numbered(Paint.soup.code)
}

// A tile has room for one count, so it shows none if the throws that would land on it disagree.
fn draw_preview(flight: Flight, throws: [Flight]) -> Run {
  is_disputed =
    throws.any(other => other.landing == flight.landing and other.moves_left != flight.moves_left)
  cell(if is_disputed { " ??" } else { countdown("?", flight) }, :ink, :white)
}

// Draws the path that the soup has yet to fly.
fn draw_path(edit rows: List<List<Run>>, plan: Palace, flight: Flight) {
  claim adds_no_count(old rows, rows, none)

  path = arcs.trace_throw(plan, flight.trampoline, flight.direction).path
  for point in path.last_items(flight.moves_left) {
    edit run = rows[point.y][point.x]
    if plan.tile(point) is :floor | :wall {
      run.text = if plan.tile(point) is :wall { "#+#" } else { " + " }
      run.style.color = :numbered(Paint.soup.code)
    }
  }
}

fn draw_ghost(edit rows: List<List<Run>>, plan: Palace, ghost: Courier) {
  // It hides no landmark, since it changes just the tile where it stands, if that's plain floor.
  claim rows.size == old rows.size and every y, row in rows {
    row.size == (old rows)[y].size and every x, run in row {
      run == (old rows)[y][x]
        or (x == ghost.position.x and y == ghost.position.y and plan.tile(ghost.position) is :floor)
    }
  }

  claim adds_no_count(old rows, rows, none)

  if plan.tile(ghost.position) is not :floor { return }

  text = if ghost.soup is :in_bowl { `\&/` } else { "_&_" }
  rows[ghost.position.y][ghost.position.x] = cell(text, :ink, :mist)
}

// Draws the soup and its marker.
fn draw_flight(edit rows: List<List<Run>>, plan: Palace, flight: Flight, palette: ColorSupport) {
  claim reads(rows, flight.landing, label('X', flight.moves_left))
  claim adds_no_count(old rows, rows, flight.landing)

  path = arcs.trace_throw(plan, flight.trampoline, flight.direction).path
  flown = path.size - flight.moves_left
  if flown > 0 {
    soup = path[flown - 1]
    rows[soup.y][soup.x] = cell("~o~", :white, :soup)
  }

  rows[flight.landing.y][flight.landing.x] = if courier.is_open_floor(plan.tile(flight.landing)) {
    marker_cell(countdown("X", flight), :ink, palette)
  } else {
    cell(countdown("X", flight), :white, :alarm)
  }
}

fn draw_courier(state: Courier, palette: ColorSupport) -> Run {
  match state.soup {
    :in_bowl => cell(`\@/`, :gold, :royal)
    :flying(flight) if flight.landing == state.position =>
      marker_cell(countdown("@", flight), :royal, palette)
    :flying(_) | :spilled => cell("_@_", :white, :royal)
  }
}

fn countdown(symbol: Str, flight: Flight) -> Text {
  claim if symbol.size == 1 { result == label(symbol[0], flight.moves_left) }

  "{symbol}{flight.moves_left}".pad_start(3)
}

spec fn adds_no_count(before: [List<Run>], after: [List<Run>], except: Point?) -> Bool {
  after.size == before.size and every y, row in after {
    row.size == before[y].size and every x, run in row {
      (except is some(point) and x == point.x and y == point.y)
        or run.text == before[y][x].text
        or not has_count(run.text)
    }
  }
}
