// Catch Your Own Soup. This is the only module that reads or prints.
import cli
import colors { ColorSupport }
import io
import terminal
import extra/tui
import ./challenges
import ./commands { Command }
import ./names
import ./narrator
import ./screen { Line }
import ./sittings { Sitting }
import ./starts
import ./typing

// Bounce soup over the walls of a sunken palace, and get your bowl underneath before it lands.
// Every ending prints a challenge, SEED:ROUTE, which has a digit from 1 to 9 for each move.
// Give one in place of SEED to race that run's ghost, and try to beat its score.
// To sign yours, type name and your name as you play. It then reads SEED:ROUTE:NAME.
data Options {
  // a friend's seed, such as lunch-4821, or snack, lunch or banquet for a new palace of that size
  seed: Text = "snack",
}

Options is cli.Cli { seed as "SEED" }

// A shell passes a challenge as several arguments if its name is several words.
fn seed_or_challenge() -> Text {
  options = cli.read<Options>("soup") catch e {
    words = Env.args().map(word => "{word}")
    if e.reason is :too_many and challenges.is_signed(words[0]) { return words.join(" ") }
    fail e
  }

  options.seed
}

// A new palace gets a number that's short enough to tell a friend.
fn fresh_number() -> Size { Random.below(100_000) }

// Linux's terminal keeps this many bytes of a line, and drops the rest without a word.
const terminal_line_bytes = 4095

// The end of input quits.
fn read_command(edit input: io.Reader) -> Command {
  if not Terminal.is_terminal(:input) {
    line = input.read_line() else return :quit
    return typing.parse(line.utf8_lossy())
  }

  // read_line would drop a byte-order mark or a last CR, which count toward the terminal's limit.
  mark = if input.position() == 0 { "\u{feff}" } else { "" }
  line = input.read_until('\n') else return :quit
  if line.size >= terminal_line_bytes { return :too_long }
  typing.parse(line.utf8_lossy().trim_prefix(mark))
}

fn print(lines: [Line], palette: ColorSupport) {
  for line in lines { Console.print(tui.format_runs(line, palette)) }
}

fn main() -> u8 {
  start = seed_or_challenge() catch e { return cli.report(e) }
  game = starts.start_game(names.on_one_line(start), fresh_number()) catch reason {
    return cli.report(cli.invalid("soup", "{reason}"))
  }

  palette = terminal.palette(:output)
  var sitting = Sitting.new(game, palette), input = io.stdin()
  print(screen.welcome() + screen.board(sitting, narrator.ticket(sitting.game)), palette)
  loop {
    command = read_command(edit input) catch e { return io.report(2, "soup: {e}") }
    print(commands.answer(edit sitting, command, fresh_number()), palette)
    if command is :quit { return 0 }
  }
}
