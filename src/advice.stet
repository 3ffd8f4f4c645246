// Hints, and the rival's route.
import ./courier { Courier, Event }
import ./games { Game }
import ./races
import ./routes
import ./solver

const no_way_on = "There's no way to finish from here without a spill. Try undo or restart."

// Gives the best moves as far as the next catch, customer or refill.
pub fn hint(game: Game) -> Text {
  if game.courier().is_finished() { return "Everyone has been served. Put your feet up." }

  route = solver.best_route(game.race.palace, game.courier()) else return no_way_on
  last = races.replay(game.race.palace, game.courier(), route)
      .find_where(event => event is :caught(_) | :served(_) | :refilled)
    else panic("a route ends by serving someone")
  "The cook whispers: {routes.spell(route[..=last])} (you can still finish in {game.moves() + route.size})"
}

// Judges the line that began at `start` and had these events. Only a one-way move can leave the
// player where there's no way on, so only then is it worth a search. A throw and its catch are
// one-way, and so is a step off a trampoline, since stepping back on would throw the soup.
pub fn dead_end_warning(game: Game, start: Courier, events: [Event]) -> Text? {
  end = game.courier()
  has_left_trampoline =
    game.race.palace.tile(start.position) is :trampoline(_) and end.position != start.position
  is_one_way = has_left_trampoline or events.any(event => event is :caught(_))
  if end.soup is not :in_bowl or not is_one_way { return none }

  if solver.best_route(game.race.palace, end) is none { no_way_on } else { none }
}

// Breaks the route after each catch, so that it can be read and wrapped. It can still be typed in.
pub fn rival_route(game: Game) -> List<Text> {
  route = game.race.rival_route
  var letters = ""
  for index, event in races.replay(game.race.palace, Courier.new(game.race.palace), route) {
    letters.add(routes.spell([route[index]]))
    if event is :caught(_) { letters.add(" ") }
  }

  ["The rival's {route.size} moves, from the kitchen:", letters]
}
