// Draws the map. Each tile is three characters wide, and reads the same without its colors.
import extra/tui { Run, Style }
import ./arcs
import ./courier { Courier, Flight }
import ./palace { Direction, Palace, Point, Tile, Trampoline }

pub data Scene {
  palace: read Palace,
  courier: Courier,
  names: [Text],  // of the customers, three letters each
  splats: List<Point> = [],
}

// These are from the 256-color palette.
table Paint  | code: u8 {
  ink        | 16
  white      | 231
  deep_water | 24
  ripple     | 38
  stone      | 60
  mortar     | 61
  tile       | 230
  other_tile | 194
  grout      | 144
  brass      | 179
  spring     | 213
  moss       | 28
  copper     | 130
  sky        | 117
  mint       | 121
  royal      | 21
  soup       | 202
  gold       | 226
  alarm      | 160
}

fn cell(text: Str, ink: Paint, ground: Paint) -> Run {
  Run {
    text,
    style: Style { color: :numbered(ink.code), background: :numbered(ground.code), bold: true },
  }
}

pub fn draw(scene: Scene) -> List<List<Run>> {
  var rows = List.filled_by(
    scene.palace.height,
    y => List.filled_by(scene.palace.width, x => draw_tile(scene, Point { x, y })),
  )
  for point in scene.splats {
    draw_splat(edit rows[point.y][point.x], scene.palace.tile(point))
  }

  for flight in possible_throws(scene.palace, scene.courier) {
    rows[flight.landing.y][flight.landing.x] = cell(countdown("?", flight), :ink, :white)
  }

  if scene.courier.soup is :flying(flight) { draw_flight(edit rows, scene.palace, flight) }

  position = scene.courier.position
  rows[position.y][position.x] = draw_courier(scene.courier)
  rows
}

// The throws that are one step away.
pub fn possible_throws(plan: Palace, state: Courier) -> List<Flight> {
  var flights = List<Flight>()
  for direction in Direction.all {
    turn = courier.step(plan, state, :walk(direction)) catch _ { continue }
    if turn.event is :threw(flight) { flights.push(flight) }
  }

  flights
}

fn draw_tile(scene: Scene, point: Point) -> Run {
  match scene.palace.tile(point) {
    :floor => cell(" . ", :grout, if (point.x + point.y) % 2 == 0 { :tile } else { :other_tile })
    :kitchen => cell("POT", :white, :copper)
    :wall => cell("###", :mortar, :stone)
    :sea => cell("~~~", :ripple, :deep_water)
    :hatch => cell("[=]", :ink, :brass)
    :gargoyle => cell(">G<", :white, :moss)
    :trampoline(trampoline) => cell(trampoline_text(trampoline), :ink, :spring)
    :customer(customer) if scene.courier.is_waiting[customer] =>
      cell(scene.names[customer], :ink, :sky)
    :customer(_) => cell("^_^", :ink, :mint)
  }
}

fn trampoline_text(trampoline: Trampoline) -> Text {
  match trampoline.tilt {
    none => "({trampoline.reach})"
    some(:west) => "<{trampoline.reach})"
    some(direction) => "({trampoline.reach}{direction.arrow}"
  }
}

// Splatter never hides anything that the player needs to see.
fn draw_splat(edit run: Run, tile: Tile) {
  if tile is :floor | :wall | :sea { run.text = "*%*" }
  run.style.color = :numbered(Paint.soup.code)
}

// Draws the soup, the path that it has yet to fly, and its marker.
fn draw_flight(edit rows: List<List<Run>>, plan: Palace, flight: Flight) {
  path = arcs.trace_throw(plan, flight.trampoline, flight.direction).path
  flown = path.size - flight.moves_left
  for point in path[flown..] {
    edit run = rows[point.y][point.x]
    if plan.tile(point) is :floor | :wall {
      run.text = if plan.tile(point) is :wall { "#+#" } else { " + " }
      run.style.color = :numbered(Paint.soup.code)
    }
  }

  if flown > 0 {
    soup = path[flown - 1]
    rows[soup.y][soup.x] = cell("~o~", :white, :soup)
  }

  rows[flight.landing.y][flight.landing.x] = if courier.is_open_floor(plan.tile(flight.landing)) {
    cell(countdown("X", flight), :ink, :gold)
  } else {
    cell(countdown("X", flight), :white, :alarm)
  }
}

fn draw_courier(state: Courier) -> Run {
  match state.soup {
    :in_bowl => cell(`\@/`, :gold, :royal)
    :flying(flight) if flight.landing == state.position =>
      cell(countdown("@", flight), :royal, :gold)
    :flying(_) | :spilled => cell("_@_", :white, :royal)
  }
}

fn countdown(symbol: Str, flight: Flight) -> Text { "{symbol}{flight.moves_left}".pad_start(3) }
