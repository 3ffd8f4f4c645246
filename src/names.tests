// These tests give a name in each way that it can arrive, and read what the game shows of it.
import ./challenges
import ./commands
import ./games { Game }
import ./helpers { route, see, small_game, type_in }
import ./narrator
import ./screen

// Each of these returns none if the name is blank.
fn shown_as_mine(name: Str) -> Text? {
  var game = small_game()
  said = type_in(edit game, "name {name}").lines.join(" ")
  (try said.strip_prefix("Your challenges are now signed ")).trim_suffix(".")
}

fn shown_from_challenge(text: Str) -> Text? {
  name = (try challenges.parse(text)).signature
  game = Game.against_friend(small_game().race, route("adsDDwd"), name) catch _ {
    panic("it finishes")
  }

  said = see(screen.say(narrator.ticket(game)[3..])).lines.join(" ")
  said.trim_suffix(" took 7 moves, with 0 spills.")
}

fn shown_everywhere(name: Str) -> List<Text?> {
  challenge = "snack-1:1:{name}"
  :new(some(after_new)) = commands.parse("new {challenge}") else panic("new didn't catch that")
  [shown_as_mine(name), shown_from_challenge(challenge), shown_from_challenge(after_new)]
}

// An accent or a joiner shows nothing if all that it has to sit on is a space.
const invisible: List<Text> = [
  " ",
  "\t",
  "\r",
  "\u{b}",
  "\u{85}",
  "\u{a0}",
  "\u{2003}",
  "\u{2028}",
  "\u{3000}",
  "\u{ad}",
  "\u{200b}",
  "\u{202e}",
  "\u{2060}",
  "\u{2800}",
  "\u{3164}",
  "\u{feff}",
  " \u{200d}",
  " \u{fe0f}",
  "\u{a0}\u{301}",
  " \u{1161}",
  " \u{600}",
]

// Some of these need their accents, joiners or selectors.
const visible: List<Text> = [
  "Al",
  "Mary Ann",
  "Mary\u{a0}Ann",
  "山田\u{3000}太郎",
  "Zoe\u{308}",
  "👩\u{200d}🍳",
  "❤\u{fe0f}",
  "1\u{fe0f}\u{20e3}",
  "علی\u{200c}رضا",
]

type Invisible = Int where 0 <= it < invisible.size
type Visible = Int where 0 <= it < visible.size

fn spell(padding: [Invisible]) -> Text { padding.map(index => invisible[index]).join("") }

test "a name is shown as just what can be seen of it, mine and my friend's alike" (
  before: List<Invisible>,
  middle: Visible?,
  after: List<Invisible>,
) {
  name = middle.map(index => visible[index])
  expect shown_everywhere(spell(before) + (name else "") + spell(after)) == [name, name, name]
}

test "no character that Unicode calls white space or ignorable is a name, or stays around one" {
  for code in 0..=0xe0fff {
    char = Char.of(u32(code)) else continue
    if not char.is_space() and not unicode.is_default_ignorable(char) { continue }

    expect commands.parse("name {char}") == :name(none)
    expect commands.parse("name {char} {char}Al{char} {char}") == :name("Al")
    expect challenges.parse("snack-1:1:{char}") is none
    expect challenges.parse("snack-1:1:{char} {char}Al{char} {char}")?.signature == "Al"
  }
}

test "no name at all is shown blank, or with spaces around it" (parts: List<(Invisible, Text)>) {
  for shown in shown_everywhere(parts.map(((index, text)) => invisible[index] + text).join("")) {
    if shown is some(name) {
      expect unicode.display_width(name) > 0 and name == unicode.trim(name)
    }
  }
}

test "inside a name, invisible characters are dropped and spaces are shown as one" {
  name = each("Al Dente", "Al \t Dente", "A\u{200d}l \u{200b} Den\u{ad}te")
  expect shown_everywhere(name) == ["Al Dente", "Al Dente", "Al Dente"]
}

// Signature's rule relies on this, or a name that isn't blank could be taken for one that is.
test "a tidy name stays as it is" (parts: List<(Invisible, Text)>) {
  name = tidy(parts.map(((index, text)) => invisible[index] + text).join(""))
  expect tidy(name) == name
}
