// What the tests share: sketched palaces, sample games, and one way to type a line and read its
// answer.
import extra/tui
import ./commands
import ./courier { Move }
import ./games { Game }
import ./palace { Customer, Palace, Point, Reach, Tile, Trampoline }
import ./races { Race }
import ./routes
import ./screen { Line }
import ./seeds { Seed }
import ./sittings { Sitting }
import ./starts
import ./typing

// Each character is a tile: K is the kitchen, # a wall, H a hatch, G a gargoyle, a digit a flat
// trampoline, and a to e are customers. A rim of sea is added, so the first tile is at (1, 1).
pub fn sketch(rows: [Str]) -> Palace {
  kitchen_row = rows.find_where(row => row.has('K')) else panic("the sketch has no kitchen")
  kitchen = at(rows[kitchen_row].find_or_end('K') + 1, kitchen_row + 1)
  var drawn = Palace.new(rows[0].size + 2, rows.size + 2, kitchen)
  for y, row in rows {
    for x, symbol in row.bytes { drawn.put(at(x + 1, y + 1), tile_for(symbol)) }
  }

  drawn
}

pub fn at(x: Int, y: Int) -> Point { Point { x, y } }

fn tile_for(symbol: u8) -> Tile {
  match symbol {
    '.' => :floor
    'K' => :kitchen
    '#' => :wall
    'H' => :hatch
    'G' => :gargoyle
    '1'..='9' => :trampoline(Trampoline { reach: Int(symbol - '0') })
    'a'..='e' => :customer(Int(symbol - 'a'))
    else => panic("unknown tile")
  }
}

pub fn route(letters: Str) -> List<Move> { routes.parse(letters) else panic("not a route") }

// The best route is "adsDDwd", and the rival takes two more moves.
pub fn small_game() -> Game {
  seed = Seed { course: :snack, name: "1" }
  plan = sketch(["aK4.#..b", "....G..#"])
  race = Race.refereed(seed, plan, route("a..dsDDwd"), route("adsDDwd"))
  Game.new(race else panic("the sample's routes are clean"))
}

pub fn small_sitting() -> Sitting { Sitting.new(small_game()) }

// The small game, against a friend who made these moves.
pub fn small_challenge(letters: Str) -> Sitting {
  Sitting.new(Game.against_friend(small_game().race, route(letters)))
}

// In the small game, these serve, throw, chase, spill, refill and walk into walls.
pub table Typed | text: Str {
  west          | "a"
  east          | "d"
  chase         | "sDDw"
  waits         | "..."
  wall          | "w.."
  hint          | "hint"
  rival         | "rival"
  typo          | "ddx"
  undo          | "undo"
  restart       | "restart"
}

pub type Session = List<Typed> where it.size <= 24

// The best route in snack-1 and the rival's, each as it's typed and as a challenge.
pub const best_moves = "ssASSDwwassawawwWdWDDdsdddSDDWw"
pub const best_challenge = "snack-1:3367781123321211545884344478851"
pub const rival_moves = "waasdwDDdsdddSDDWwsasaAwWAAASasASSDwwa"
pub const rival_challenge = "snack-1:12234188434447885132326156667236778112"

pub const unfinished_challenge: Text = best_challenge[..best_challenge.size - 1]

// The reason for refusing a challenge that can't be read.
pub const misspelled = "a challenge is a full seed, a colon and digits from 1 to 9"

pub fn race_for(seed: Str) -> Race {
  races.generate(seeds.parse(seed, 0) catch _ { panic("not a seed") })
}

// Starts a seed or a challenge, as the command line does.
pub fn start(text: Str) -> Sitting { Sitting.new(starts.start_game(text, 0)) }

// Types a line, and returns the answer in its colors.
pub fn answer_to(edit sitting: Sitting, text: Str) -> List<Line> {
  commands.answer(edit sitting, typing.parse(text), 0)
}

// Types a line, and returns what a player can read of the answer.
pub fn type_in(edit sitting: Sitting, text: Str) -> Seen { see(answer_to(edit sitting, text)) }

pub data Seen { lines: List<Text> }

pub fn see(lines: [Line]) -> Seen {
  Seen { lines: lines.map(line => tui.format_runs(line, :plain)) }
}

pub fn Seen.has_line(self, line: Str) -> Bool { @lines.has(line) }

// The map ends with its last row of sea, so a name with ~~~ in it would be taken for one.
pub fn Seen.map(self) -> [Text] {
  @lines[..@lines.find_last_where(line => line.contains("~~~")).map(index => index + 1) else 0]
}

// All that's below the map, on one line.
pub fn Seen.words(self) -> Text { @lines[@map().size..].join(" ") }

// Returns the first tile that has this text, and the count that follows it, if any.
pub fn Seen.find(self, symbol: Str) -> (Point, Int?)? {
  for y, row in @map() {
    for x in 0..row.size / 3 {
      if row[3 * x..3 * x + 3].cut_text(symbol).1 is some(rest) {
        return (Point { x, y }, rest.to_int())
      }
    }
  }

  none
}

// Returns the rest of the sentence that starts with these words.
pub fn Seen.sentence(self, opening: Str) -> Text? { (try @words().cut_text(opening).1).cut('.').0 }

pub fn Seen.status(self) -> Text {
  @words().cut_text("Moves ").1 else panic("there's no status")
}
