// Hints, and the rival's route.
import ./courier { Event }
import ./games { Game }
import ./races
import ./routes
import ./solver

const no_way_on = "There's no way to finish from here without a spill. Try undo or restart."

// Gives the best moves as far as the next catch, customer or refill.
pub fn hint(game: Game) -> Text {
  if game.courier().is_finished() { return "Everyone has been served. Put your feet up." }

  route = solver.best_route(game.race.palace, game.courier()) else return no_way_on
  last = races.replay(game.race.palace, game.courier(), route)
      .find_where(event => event is :caught(_) | :served(_) | :refilled)
    else panic("a route ends by serving someone")
  "The cook whispers: {routes.spell(route[..=last])} (you can still finish in {game.moves() + route.size})"
}

// Throws are one-way, so a catch can leave the player where there's no way on. Walking, serving and
// waiting with a full bowl never do.
pub fn dead_end_warning(game: Game, events: [Event]) -> Text? {
  if game.courier().soup is not :in_bowl or not events.any(event => event is :caught(_)) {
    return none
  }

  if solver.best_route(game.race.palace, game.courier()) is none { no_way_on } else { none }
}

// Breaks the route after each catch, so that it can be read and wrapped. It can still be typed in.
pub fn rival_route(game: Game) -> List<Text> {
  route = game.race.rival_route
  var letters = ""
  for index, event in races.replay(game.race.palace, courier.Courier.new(game.race.palace), route) {
    letters.add(routes.spell([route[index]]))
    if event is :caught(_) { letters.add(" ") }
  }

  ["The rival's {route.size} moves, from the kitchen:", letters]
}
