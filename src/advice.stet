// Hints, and the rival's route.
import ./courier { Courier, Turn }
import ./games { Game }
import ./palace { Palace }
import ./routes
import ./solver

const no_way_on = "There's no way to finish from here without a spill. Try undo or restart."

// Gives the best moves as far as the next catch, customer or refill.
pub fn hint(game: Game) -> Text {
  if game.courier().is_finished() { return "Everyone has been served. Put your feet up." }

  route = solver.best_route(game.race.palace, game.courier()) else return no_way_on
  last = solver.events_along(game.race.palace, game.courier(), route)
      .find_where(event => event is :caught(_) | :served(_) | :refilled)
    else panic("a route ends by serving someone")
  "The cook whispers: {routes.spell(route[..=last])} (you can still finish in {game.moves() + route.size})"
}

// Judges the line that began at `start` and took these turns. Short of a spill, no move leads out
// of a dead end, so one search after the line's last one-way move answers for all of them.
pub fn dead_end_warning(plan: Palace, start: Courier, turns: [Turn]) -> Text? {
  if turns.last()?.event is some(:spilled(_)) { return none }

  for index, turn in reverse turns {
    before = if index == 0 { start } else { turns[index - 1].courier }
    if turn.courier.soup is :in_bowl and is_one_way(plan, before, turn) {
      return if solver.best_route(plan, turn.courier) is none { no_way_on } else { none }
    }
  }

  none
}

// Only a one-way move can leave the player holding soup where there's no way on. A catch is
// one-way, and so is a step off a trampoline, since stepping back on would throw the soup.
fn is_one_way(plan: Palace, before: Courier, turn: Turn) -> Bool {
  has_left_trampoline =
    plan.tile(before.position) is :trampoline(_) and turn.courier.position != before.position
  has_left_trampoline or turn.event is :caught(_)
}

// Breaks the route after each catch, so that it can be read and wrapped. It can still be typed in.
pub fn rival_route(game: Game) -> List<Text> {
  rival = game.race.rival
  var letters = ""
  for index, turn in rival.turns {
    letters.add(routes.spell([rival.route[index]]))
    if turn.event is :caught(_) { letters.add(" ") }
  }

  ["The rival's {rival.route.size} moves, from the kitchen:", letters]
}
