// Nobody is left in a dead end without being told, and no warning is false.
import ./advice
import ./courier { Courier, Move }
import ./games { Game }
import ./helpers { at, route, sketch, small_sitting, start, type_in }
import ./palace { Direction, Palace, Reach, Tile, Trampoline }
import ./races { Race }
import ./routes
import ./seeds { Seed }
import ./sittings { Sitting }
import ./solver

const warning = "There's no way to finish from here without a spill. Try undo or restart."

test "the player is warned after a catch that leaves a customer behind for good" {
  var sitting = small_sitting()
  kitchen = sitting.game.courier()
  _ = sitting.game.play(route("dsDDw"))
  expect advice.dead_end_warning(sitting.game.race.palace, kitchen, sitting.game.turns) == warning

  sitting.restart()
  _ = sitting.game.play(route("adsDDw"))
  expect advice.dead_end_warning(sitting.game.race.palace, kitchen, sitting.game.turns) is none
}

test "a catch that leaves a customer behind for good comes with a warning" {
  var sitting = small_sitting()
  expect type_in(edit sitting, "dsDDw").words().contains("There's no way to finish from here")
}

// The soup bounces back to the trampoline that threw it, and the tile to the east of that is fenced
// in by trampolines.
test "a step off a trampoline into a dead end comes with a warning" {
  var sitting = start("snack-754")
  expect not type_in(edit sitting, "sswwwsss")
    .words()
    .contains("There's no way to finish from here")
  expect type_in(edit sitting, "d").words().contains("There's no way to finish from here")
}

test "a catch in a dead end comes with a warning, even if the line throws again" {
  var sitting = start("snack-1755")
  story = "Boing! The soup sails east. Plop. Not a drop lost. Boing! The soup sails east."
  expect type_in(edit sitting, "daDDd").words().starts_with("{story} {warning} Moves 5 ")

  // A line that ends in a spill has no warning.
  _ = type_in(edit sitting, "undo")
  expect type_in(edit sitting, "daDDd....")
    .words()
    .starts_with("{story} SPLOSH. The sea is now very slightly Split-Second Pea. Moves 9 ")
}

test "a step off a trampoline into a dead end comes with a warning, even if the line throws again" {
  var sitting = start("snack-754")
  _ = type_in(edit sitting, "sswwwsss")
  expect type_in(edit sitting, "dw")
    .words()
    .starts_with("Boing! The soup sails north. {warning} Moves 10 ")
}

test "a bad throw, made where there was still a way on, has no warning" {
  var sitting = start("snack-754")
  words = type_in(edit sitting, "sswwwsssa").words()
  expect words.contains("It can't be caught there!") and not words.contains(warning)
}

// The rest explores small palaces in full.

fn trampoline(reach: Reach, tilt: Direction? = none) -> Tile {
  :trampoline(Trampoline { reach, tilt })
}

// Short throws and many tilts, so that soup often comes back to a trampoline that it has used.
const tile_kinds: List<Tile> = [
  :floor,
  :gargoyle,
  trampoline(1),
  trampoline(2),
  trampoline(1, :north),
  trampoline(1, :south),
  trampoline(2, :west),
  trampoline(2, :east),
]

type Kind = Int where 0 <= it < tile_kinds.size
type ShortLine = List<Move> where it.size <= 3
type LongLine = List<Move> where it.size <= 12

fn is_lost(game: Game) -> Bool { solver.best_route(game.race.palace, game.courier()) is none }

fn is_stranded(game: Game) -> Bool { game.courier().soup is :in_bowl and is_lost(game) }

// Types the line, and returns how many warnings it gets.
fn count_warnings(edit sitting: Sitting, line: [Move]) -> Size {
  type_in(edit sitting, routes.spell(line)).lines
    .count(printed => printed.starts_with("There's no way to finish"))
}

// Types the move on a line by itself, and returns whether it gets a warning.
fn check_move(edit sitting: Sitting, move: Move) -> Bool {
  before = sitting
  warnings = count_warnings(edit sitting, [move])
  if warnings > 0 { expect warnings == 1 and is_stranded(sitting.game) }
  if is_stranded(sitting.game) and not is_stranded(before.game) { expect warnings == 1 }
  warnings > 0
}

// A line that doesn't spill warns, once, exactly when its moves would if they were typed one to a
// line.
fn check_line(before: Sitting, line: [Move]) {
  var sitting = before, slow = before, is_owed = false
  warnings = count_warnings(edit sitting, line)
  for move in sitting.game.route[before.game.moves()..] {
    if check_move(edit slow, move) { is_owed = true }
  }

  has_spilled = sitting.game.splats() != before.game.splats()
  expect warnings == if is_owed and not has_spilled { 1 } else { 0 }
  if warnings > 0 { expect is_lost(sitting.game) }
}

// Tries each move from each state that a player can reach, alone and with `more` on the same line.
// A move that gets a warning is also tried with every other move after it.
fn check_palace(plan: Palace, more: [Move]) {
  best = solver.best_route(plan, Courier.new(plan)) else panic("the customer is by the kitchen")
  race = Race.refereed(Seed { course: :snack, name: "1" }, plan, [Move.wait] + best, best)
    else panic("both routes are clean")
  var pending: List<Sitting> = [Sitting.new(Game.new(race))]
  var seen = Set.of([Courier.new(plan)])
  while pending.pop() is some(sitting) {
    for move in routes.all_moves {
      check_line(sitting, [move] + more)
      var next = sitting
      if check_move(edit next, move) {
        for second in routes.all_moves { check_line(sitting, [move, second]) }
      }

      if seen.add(next.game.courier()) { pending.push(next) }
    }
  }
}

test "in every short corridor, a line that strands the player says so, and no warning is false" {
  var plan = sketch(["aK..."])
  for x in 3..=5 { plan.put(at(x, 1), each(tile_kinds)) }
  check_palace(plan, [:wait])
}

test "in any small room, a line that strands the player says so, and no warning is false" (
  kinds: [Kind; 8],
  more: ShortLine,
) {
  var plan = sketch(["aK....", "##...."])
  for index, kind in kinds { plan.put(at(3 + index % 4, 1 + index / 4), tile_kinds[kind]) }
  check_palace(plan, more)
}

test "a line that goes on past a real palace's dead end warns as its moves would" (more: LongLine) {
  (seed, letters) = each(("snack-1755", "daDD"), ("snack-754", "sswwwsssd"))
  check_line(start(seed), route(letters) + more)
}
