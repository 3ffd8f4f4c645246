// The one rule for what's kept of a name, whoever's it is and however it arrives.
import unicode

// Drops invisible characters, and then the white space at both ends.
pub fn tidy(name: Str) -> Text {
  var kept = "", previous: Char = ' '
  for char in name.chars {
    if is_invisible(char, previous) { continue }
    kept.push_char(char)
    previous = char
  }

  unicode.trim(kept)
}

const braille_blank: Char = '\u{2800}'

fn is_invisible(char: Char, previous: Char) -> Bool {
  if is_shaper(char) {
    return previous.is_space() or previous is 'a'..='z' | 'A'..='Z'
  }

  if unicode.is_default_ignorable(char) or char == braille_blank { return true }

  // An accent needs something to sit on. A control character has no width either, but shows as ?.
  previous.is_space() and unicode.char_width(char) == 0 and not char.is_unsafe_to_print()
}

// Joiners, variation selectors and the tags of flags show in the emoji or the letter before them,
// though not in a plain Latin one.
fn is_shaper(char: Char) -> Bool {
  char is '\u{200c}' | '\u{200d}' | '\u{180b}'..='\u{180d}' | '\u{180f}' | '\u{fe00}'..='\u{fe0f}'
    | '\u{e0020}'..='\u{e007f}' | '\u{e0100}'..='\u{e01ef}'
}
