// One attempt at a race: the moves made so far, the score, and the ghost to keep up with.
import ./courier { Courier, Event, Move, Refusal, Turn }
import ./menu { Menu }
import ./names { Name }
import ./palace { Point }
import ./races { Race }
import ./recordings { Recording }
import ./runs

pub type Game {
  pub readonly race: Race,
  pub readonly menu: Menu,
  pub readonly friend: Friend? = none,  // in a challenge
  pub readonly is_ghost_shown: Bool = false,
  pub readonly route: List<Move> = [],  // the moves made, and not taken back
  pub readonly turns: List<Turn> = [],
  line_starts: List<Size> = [],  // how many turns came before each line that made a move
}
  // There's one turn for each move, and it's what the rules make of the moves so far.
  claim @turns.size == @route.size
  claim every index, turn in @turns { runs.last_turn(@race.palace, @route[..index + 1]) == turn }

  // The lines share out all the turns, and each has some. So undo leads back to the kitchen.
  claim @line_starts.first() == if @turns.is_empty() { none } else { 0 }
  claim every start in @line_starts { start < @turns.size }
  claim every later in 0..@line_starts.size {
    every earlier in 0..later { @line_starts[earlier] < @line_starts[later] }
  }

  // A friend's score is real: their route finishes this palace, by the player's own rules.
  claim if @friend is some(friend) {
    runs.is_complete(@race.palace, friend.run.route)
      and runs.is_record(@race.palace, friend.run.route, friend.run.turns)
  }

// Whoever sent a challenge, and the run that it asks the player to beat.
pub data Friend { run: Frozen<Recording>, name: Name? }

// What came of a line of moves.
pub data Report {
  events: List<Event>,  // one for each move that was made
  refusal: Refusal?,
  skipped: Size,  // moves that weren't made, including a refused one
}

pub type Verdict = won | tied | lost

pub type Ghost = absent | running(Courier) | finished

pub fn Game.new(take race: Race) -> Game uses nothing {
  claim result.race == race and result.route.is_empty() and result.friend is none
  claim not result.is_ghost_shown

  Game { menu: Menu.new(race.seed), race }
}

pub fn Game.against_friend(take race: Race, route: [Move], take name: Name? = none) -> Game
    uses nothing {
  claim succeeds == runs.is_complete(race.palace, route)
  claim if succeeds {
    result.race == race and result.route.is_empty() and result.friend?.run.route == route
  }

  claim if succeeds { result.is_ghost_shown and result.friend?.name == name }

  friend = Friend { run: Frozen.of(recordings.record(race.palace, route)), name }
  Game { ..Game.new(race), friend, is_ghost_shown: true }
}

pub fn Game.courier(self) -> Courier {
  claim runs.last_turn(@race.palace, @route) is some(turn) and result == turn.courier

  @turns.last()?.courier else Courier.new(@race.palace)
}

// The player's score.
pub fn Game.moves(self) -> Size {
  claim result == @route.size

  @route.size
}

pub fn Game.splats(self) -> List<Point> {
  @turns.filter_map(turn => if turn.event is :spilled(point) { point } else { none })
}

// Stops at a refusal or a spill, since the rest of the line was planned without it, and at the end
// of the game.
pub fn Game.play(edit self, line: [Move]) -> Report {
  claim @race == old @race and @menu == old @menu
  claim @friend == old @friend and @is_ghost_shown == old @is_ghost_shown

  // Each move that's reported is counted once, and no other is.
  claim result.events.size + result.skipped == line.size
  claim @route == old @route + line[..result.events.size]
  claim every index, event in result.events { event == @turns[old @turns.size + index].event }
  claim @line_starts
    == if result.events.is_empty() {
      old @line_starts
    } else {
      old @line_starts + [old @turns.size]
    }

  // A move is only dropped if the rules forbid it, or it follows a spill.
  claim if result.skipped > 0 {
    runs.last_turn(@race.palace, @route + [line[result.events.size]]) is none
      or result.events.last() is some(:spilled(_))
  }

  spec before = self
  var events = List<Event>()
  for made, move in line {
    invariant events.size == made and @route == before.route + line[..made]
    invariant every index, event in events { event == @turns[before.turns.size + index].event }
    invariant @line_starts
      == if made == 0 { before.line_starts } else { before.line_starts + [before.turns.size] }

    prove (@route + [move])[..@route.size] == @route
    if @courier().is_finished() { break }
    turn = courier.step(@race.palace, @courier(), move) catch refusal {
      return Report { skipped: line.size - events.size, events, refusal }
    }

    if events.is_empty() { @line_starts.push(@turns.size) }
    @route.push(move)
    @turns.push(turn)
    events.push(turn.event)
    if turn.event is :spilled(_) { break }
  }

  Report { skipped: line.size - events.size, events, refusal: none }
}

// Takes back the last line that made a move. Returns false if there's none.
pub fn Game.undo_line(edit self) -> Bool {
  claim result == (old @moves() > 0)
  claim self == Game { ..old self, route: @route, turns: @turns, line_starts: @line_starts }
  claim @route == (old @route)[..(old @line_starts).last() else 0]
  claim @line_starts == (old @line_starts)[..max(old @line_starts.size - 1, 0)]

  start = @line_starts.pop() else return false
  @route.truncate(start)
  @turns.truncate(start)
  true
}

// Returns a new attempt at the same race.
pub fn Game.restarted(self) -> Game {
  claim result.race == @race and result.menu == @menu and result.route.is_empty()
  claim result.friend == @friend and result.is_ghost_shown == @is_ghost_shown

  Game { ..self, route: [], turns: [], line_starts: [] }
}

// Returns none until everyone has been served.
pub fn Game.verdict(self) -> Verdict? {
  claim (result == :won) == (@courier().is_finished() and @moves() < @race.rival.route.size)
  claim (result == :tied) == (@courier().is_finished() and @moves() == @race.rival.route.size)
  claim (result is none) == not @courier().is_finished()

  rival_moves = @race.rival.route.size
  if not @courier().is_finished() { return none }
  if @moves() < rival_moves { :won } else if @moves() == rival_moves { :tied } else { :lost }
}

pub fn Game.switch_ghost(edit self) {
  claim self == Game { ..old self, is_ghost_shown: not old @is_ghost_shown }

  @is_ghost_shown = not @is_ghost_shown
}

// The friend, or else the rival, after as many moves as the player has made.
pub fn Game.ghost(self) -> Ghost {
  spec route = if @friend is some(friend) { friend.run.route } else { @race.rival.route }
  claim (result is :absent) == (not @is_ghost_shown or @courier().is_finished())
  claim if result is :finished { @moves() >= route.size }
  claim if result is :running(runner) {
    @moves() < route.size and runs.last_turn(@race.palace, route[..@moves()])?.courier == runner
  }

  if not @is_ghost_shown or @courier().is_finished() { return :absent }

  run = @friend?.run else @race.rival
  if @moves() >= run.route.size { return :finished }
  :running(run.courier_after(@race.palace, @moves()))
}

// Any finished game is accepted as a challenge, with the same moves and spills.
pub proof fn can_be_raced(game: Game) {
  require game.courier().is_finished()
  claim Game.against_friend(game.race, game.route) returns raced
    and raced.friend is some(friend)
    and friend.run.route == game.route
    and friend.run.turns == game.turns
}

// In any race, a player who makes the rival's moves ties, and one who makes the best moves wins.
pub fn can_be_tied_and_won(race: Race) -> Bool {
  claim result

  verdict_for(race, race.rival.route) == :tied and verdict_for(race, race.best_route) == :won
}

// Plays the route as one line of a new game.
fn verdict_for(race: Race, route: [Move]) -> Verdict? {
  claim if runs.is_clean(race.palace, route) {
    result is not none
      and (result == :won) == (route.size < race.rival.route.size)
      and (result == :tied) == (route.size == race.rival.route.size)
  }

  var game = Game.new(race)
  _report = game.play(route)
  spec made = _report.events.size
  prove if made < route.size { game.route + [route[made]] == route[..made + 1] }
  prove game.route[..made] == game.route

  game.verdict()
}
