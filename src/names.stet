// All that becomes of a name, from how it arrives to what a sentence shows. The player's own comes
// from the `name` command, and a friend's comes in a challenge.
import unicode
import extra/tui

pub type Name = Text where not it.is_empty() and it == tidy(it)

// A friend's name is only tidied. Returns none if it's blank.
pub fn parse(text: Str) -> Name? { Name.of(tidy(text)) }

// The player's own name is also kept as it prints, so that their challenge is quoted for just what
// a friend will paste. It's tidied before that too, or white space such as a vertical tab would
// stay at its ends as a ?.
pub fn parse_own(typed: Str) -> Name? { parse(as_printed(try parse(typed))) }

// Returns what printing leaves of a name, with spaces for a tab and ? for a control character.
fn as_printed(name: Str) -> Text { tui.format_runs([tui.Run { text: name }], :plain) }

// Unlike a typed line, the command line can have a line break, which would split the sentences
// about the friend who's named there.
pub fn on_one_line(argument: Str) -> Text { argument.replace("\n", " ") }

// What a sentence calls a friend, who may not have signed. A name keeps its own capitals.
pub fn as_subject(friend: Name?) -> Text { friend else "Your friend" }

pub fn as_object(friend: Name?) -> Text { friend else "your friend" }

// Drops invisible characters, and then the white space at both ends.
fn tidy(name: Str) -> Text {
  var kept = "", previous: Char = ' '
  for char in name.chars {
    if is_invisible(char, previous) { continue }
    kept.push_char(char)
    previous = char
  }

  unicode.trim(kept)
}

const braille_blank: Char = '\u{2800}'

fn is_invisible(char: Char, previous: Char) -> Bool {
  if is_shaper(char) {
    return previous.is_space() or previous is 'a'..='z' | 'A'..='Z'
  }

  if unicode.is_default_ignorable(char) or char == braille_blank { return true }

  // An accent needs something to sit on. A control character has no width either, but shows as ?.
  previous.is_space() and unicode.char_width(char) == 0 and not char.is_unsafe_to_print()
}

// Joiners, variation selectors and the tags of flags show in the emoji or the letter before them,
// though not in a plain Latin one.
fn is_shaper(char: Char) -> Bool {
  char is '\u{200c}' | '\u{200d}' | '\u{180b}'..='\u{180d}' | '\u{180f}' | '\u{fe00}'..='\u{fe0f}'
    | '\u{e0020}'..='\u{e007f}' | '\u{e0100}'..='\u{e01ef}'
}
