// Reads a line from the player, and answers it.
import ./advice
import ./courier { Move }
import ./games { Game }
import ./narrator
import ./picture
import ./races
import ./routes
import ./seeds
import ./screen { Line }

pub type Command =
  | moves(List<Move>)
  | hint
  | rival
  | undo
  | restart
  | new(seed: Text?)
  | help
  | quit
  | unknown

// No command's name is spelled with only the letters of moves. `quit` has no short form, since q
// is next to w and a.
pub fn parse(line: Str) -> Command {
  if routes.parse(line) is some(route) { return :moves(route) }
  match line.lower_ascii().words().list() {
    ["hint"] => :hint
    ["rival"] => :rival
    ["undo" | "u"] => :undo
    ["restart"] => :restart
    ["new"] => :new(none)
    ["new", seed] => :new(seed)
    ["help" | "?"] => :help
    ["quit"] => :quit
    else => :unknown
  }
}

// `fresh_number` names the next palace, if the player asks for one and gives no name.
pub fn answer(edit game: Game, command: Command, fresh_number: Size) -> List<Line> {
  // Asking costs nothing, and only `new` changes the palace or the rival.
  claim if command is :hint | :rival | :help | :quit | :unknown { game == old game }
  claim if command is not :new(_) { game.race == old game.race }

  // A line is played or taken back exactly once, and a fresh start is in the kitchen.
  claim if command is :moves(line) { game == played(old game, line) }
  claim if command is :undo { game == undone(old game) }
  claim if command is :moves(line) {
    (old game.route).is_prefix_of(game.route) and game.route.is_prefix_of(old game.route + line)
  }

  claim if command is :undo { game.route.is_prefix_of(old game.route) }
  claim if command is :restart { game.route.is_empty() }
  claim if command is :new(_) { game == old game or game.route.is_empty() }

  // Whenever the game changes, the player is shown its map as it now stands.
  claim if game != old game {
    screen.starts_with_map(result, game, picture.possible_throws(game.race.palace, game.courier()))
  }

  match command {
    :moves(route) => {
      start = game.courier()
      report = game.play(route)
      var news = narrator.story(game, report)
      turns = game.turns.last_items(report.events.size)
      if advice.dead_end_warning(game.race.palace, start, turns) is some(warning) {
        news.push(warning)
      }

      screen.board(game, news)
    }
    :hint => screen.say([advice.hint(game)])
    :rival => screen.say(advice.rival_route(game))
    :undo => if game.undo() {
      screen.board(game, ["That never happened."])
    } else {
      screen.say(["There's nothing to undo."])
    }
    :restart => {
      game.restart()
      screen.board(game, narrator.ticket(game))
    }
    :new(text) => {
      seed = seeds.parse(text else game.race.seed.course.name, fresh_number)
        else return screen.say(["Sorry, {seeds.spelling_rule}."])
      game = Game.new(races.generate(seed))
      screen.board(game, narrator.ticket(game))
    }
    :help => screen.help()
    :quit => screen.say(["Mind the step. This palace was {game.race.seed.text()}."])
    :unknown => screen.say(["I didn't catch that. Move with w a s d, or type help."])
  }
}

// These two are for claims, which can't make a call that edits.
fn played(take game: Game, line: [Move]) -> Game {
  _ = game.play(line)
  game
}

fn undone(take game: Game) -> Game {
  _ = game.undo()
  game
}

expect parse(" dW. ") == :moves([:walk(:east), :sprint(:north), :wait])
expect parse("") == :moves([])
expect parse(" HELP ") == :help
expect parse("new Lunch-3") == :new("lunch-3")
expect parse("ddx") == :unknown and parse("q") == :unknown
