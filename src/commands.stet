// Reads a line from the player, and answers it.
import ./courier { Move }
import ./games { Game }
import ./narrator
import ./routes
import ./screen { Line }

pub type Command = moves(List<Move>) | help | quit | unknown

// No command's name is spelled with only the letters of moves.
pub fn parse(line: Str) -> Command {
  if routes.parse(line) is some(route) { return :moves(route) }
  match line.lower_ascii().words().list() {
    ["help" | "?"] => :help
    ["quit" | "q"] => :quit
    else => :unknown
  }
}

pub fn answer(edit game: Game, command: Command) -> List<Line> {
  match command {
    :moves(route) => {
      report = game.play(route)
      screen.board(game, narrator.story(game, report))
    }
    :help => screen.help()
    :quit => screen.say(["Mind the step. This palace was {game.race.seed.text()}."])
    :unknown => screen.say(["I didn't catch that. Move with w a s d, or type help."])
  }
}

expect parse(" dW. ") == :moves([:walk(:east), :sprint(:north), :wait])
expect parse("") == :moves([])
expect parse(" HELP ") == :help
expect parse("ddx") == :unknown
