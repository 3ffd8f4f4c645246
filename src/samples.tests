// A small game for tests.
import ./courier { Move }
import ./games { Game }
import ./races { Race }
import ./routes
import ./seeds { Seed }
import ./sketch { sketch }

pub fn route(letters: Str) -> List<Move> { routes.parse(letters) else panic("not a route") }

// The best route is "adsDDwd", and the rival takes two more moves.
pub fn small_game() -> Game {
  seed = Seed { course: :snack, name: "1" }
  plan = sketch(["aK4.#..b", "....G..#"])
  race = Race.refereed(seed, plan, route("a..dsDDwd"), route("adsDDwd"))
  Game.new(race else panic("the sample's routes are clean"))
}

pub fn small_challenge(letters: Str) -> Game {
  Game.against_friend(small_game().race, route(letters))
}
