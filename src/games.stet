// One attempt at a race: the moves made so far, and the score.
import ./courier { Courier, Event, Move, Refusal, Turn }
import ./menu { Menu }
import ./palace { Point }
import ./races { Race }

pub type Game {
  pub readonly race: Race,
  pub readonly menu: Menu,
  turns: List<Turn> = [],
  line_starts: List<Size> = [],  // how many turns came before each line that made a move
}

// What came of a line of moves.
pub data Report {
  events: List<Event>,  // one for each move that was made
  refusal: Refusal?,
  skipped: Size,  // moves that weren't made, including a refused one
}

pub type Verdict = won | tied | lost

pub fn Game.new(take race: Race) -> Game uses nothing { Game { menu: Menu.new(race.seed), race } }

pub fn Game.courier(self) -> Courier { @turns.last()?.courier else Courier.new(@race.palace) }

pub fn Game.moves(self) -> Size { @turns.size }

pub fn Game.splats(self) -> List<Point> {
  @turns.filter_map(turn => if turn.event is :spilled(point) { point } else { none })
}

// Stops at a refusal or a spill, since the rest of the line was planned without it, and at the end
// of the game.
pub fn Game.play(edit self, route: [Move]) -> Report {
  var events = List<Event>()
  for move in route {
    if @courier().is_finished() { break }
    turn = courier.step(@race.palace, @courier(), move) catch refusal {
      return Report { skipped: route.size - events.size, events, refusal }
    }

    if events.is_empty() { @line_starts.push(@turns.size) }
    @turns.push(turn)
    events.push(turn.event)
    if turn.event is :spilled(_) { break }
  }

  Report { skipped: route.size - events.size, events, refusal: none }
}

// Takes back the last line of moves. Returns false if there's none.
pub fn Game.undo(edit self) -> Bool {
  start = @line_starts.pop() else return false
  @turns.truncate(start)
  true
}

pub fn Game.restart(edit self) {
  @turns.clear()
  @line_starts.clear()
}

// Returns none until everyone has been served.
pub fn Game.verdict(self) -> Verdict? {
  claim (result == :won) == (@courier().is_finished() and @moves() < @race.rival_route.size)
  claim (result is none) == not @courier().is_finished()

  rival_moves = @race.rival_route.size
  if not @courier().is_finished() { return none }
  if @moves() < rival_moves { :won } else if @moves() == rival_moves { :tied } else { :lost }
}

// How many customers the rival has served, in as many moves as the player has made.
pub fn Game.rival_served(self) -> Size {
  races.replay(@race.palace, Courier.new(@race.palace), @race.rival_route.first_items(@moves()))
    .count(event => event is :served(_))
}
