// Reads a line from the player as a command.
import ./challenges
import ./commands { Command }
import ./names
import ./pasting
import ./routes

// No command's name is spelled with only the letters of moves. `quit` has no short form, since q
// is next to w and a.
pub fn parse(line: Str) -> Command {
  if routes.parse(line) is some(route) { return :moves(route) }
  match line.lower_ascii().words().list() {
    ["hint"] => :hint
    ["rival"] => :rival
    ["ghost"] => :ghost
    ["undo" | "u"] => :undo
    ["restart"] => :restart
    ["new"] => :new(none)
    ["new", first, ..] if challenges.is_signed(first) =>
      :new(pasting.unquote(after_command(line, "new")))
    ["new", seed] => :new(seed)
    ["name", ..] => :name(names.parse_own(after_command(line, "name")))
    ["help" | "?"] => :help
    ["quit"] => :quit
    else => :unknown
  }
}

// The rest of a line that starts with this command, with its capitals and its inner spaces.
fn after_command(line: Str, command: Str) -> Str { line.trim()[command.size..].trim() }

expect parse(" dW. ") == :moves([:walk(:east), :sprint(:north), :wait])
expect parse("") == :moves([])
expect parse(" HELP ") == :help
expect parse("new Lunch-3") == :new("lunch-3")
expect parse(" NEW\tsnack-1:12:Mary Ann ") == :new("snack-1:12:Mary Ann")
expect parse("new snack-1:12 34") == :unknown and parse("new a snack-1:12:Ann") == :unknown
expect parse("  NAME   McLadle  ") == :name("McLadle") and parse("name \t") == :name(none)
expect parse("names") == :unknown
expect parse("ddx") == :unknown and parse("q") == :unknown
