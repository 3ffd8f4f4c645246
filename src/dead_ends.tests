// Explores small palaces in full, to check that nobody is left in a dead end without being told.
import extra/tui
import ./commands
import ./courier { Courier, Move }
import ./games { Game }
import ./palace { Direction, Palace, Reach, Tile, Trampoline }
import ./races { Race }
import ./routes
import ./seeds { Seed }
import ./sketch { at, sketch }
import ./solver

fn trampoline(reach: Reach, tilt: Direction? = none) -> Tile {
  :trampoline(Trampoline { reach, tilt })
}

// Short throws and many tilts, so that soup often comes back to a trampoline that it has used.
const tile_kinds: List<Tile> = [
  :floor,
  :gargoyle,
  trampoline(1),
  trampoline(2),
  trampoline(1, :north),
  trampoline(1, :south),
  trampoline(2, :west),
  trampoline(2, :east),
]

type Kind = Int where 0 <= it < tile_kinds.size
type ShortLine = List<Move> where it.size <= 3

fn is_stranded(game: Game) -> Bool {
  game.courier().soup is :in_bowl and solver.best_route(game.race.palace, game.courier()) is none
}

// Types the line, and returns the game that it leaves.
fn check_line(before: Game, line: [Move]) -> Game {
  var game = before
  is_warned = commands.answer(edit game, :moves(copy line), 0)
    .any(printed => tui.format_runs(printed, :plain).starts_with("There's no way to finish"))
  if is_warned { expect is_stranded(game) }
  if is_stranded(game) and not is_stranded(before) { expect is_warned }
  game
}

// Tries each move from each state that a player can reach, alone and with `more` on the same line.
fn check_palace(plan: Palace, more: [Move]) {
  best = solver.best_route(plan, Courier.new(plan)) else panic("the customer is by the kitchen")
  race = Race.refereed(Seed { course: :snack, name: "1" }, plan, [Move.wait] + best, best)
    else panic("both routes are clean")
  var pending: List<Game> = [Game.new(race)], seen = Set.of([Courier.new(plan)])
  while pending.pop() is some(game) {
    for move in routes.all_moves {
      _ = check_line(game, [move] + more)
      next = check_line(game, [move])
      if seen.add(next.courier()) { pending.push(next) }
    }
  }
}

test "in every short corridor, a line that strands the player says so, and no warning is false" {
  var plan = sketch(["aK..."])
  for x in 3..=5 { plan.put(at(x, 1), each(tile_kinds)) }
  check_palace(plan, [:wait])
}

test "in any small room, a line that strands the player says so, and no warning is false" (
  kinds: [Kind; 8],
  more: ShortLine,
) {
  var plan = sketch(["aK....", "##...."])
  for index, kind in kinds { plan.put(at(3 + index % 4, 1 + index / 4), tile_kinds[kind]) }
  check_palace(plan, more)
}
