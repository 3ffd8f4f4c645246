// Signing a challenge, and what the game shows of my name and my friend's.
import ./challenges
import ./games { Game }
import ./helpers {
  best_challenge, best_moves, misspelled, rival_challenge, rival_moves, route, see, small_game,
  small_sitting, start, type_in,
}
import ./narrator
import ./screen
import ./typing

test "a friend's name stands in for them, and changes nothing else that I see" {
  name = each("Noodle", "oXtail", "Peas", "Mary Ann")
  var signed = start("snack-4"), unsigned = copy signed
  for line in [
    "new {best_challenge}",
    "waasd",
    "wDDdsdddSDDWwsasaAwWAAASas",
    "ASSDwwa",
    "undo",
    "restart",
    ".{best_moves}",
    "new {rival_challenge}",
    best_moves,
    "restart",
    rival_moves,
  ] {
    expected = type_in(edit unsigned, line).lines
      .map(text => text.replace("Your friend", name).replace("your friend", name))
    expect type_in(edit signed, if line.has(':') { "{line}:{name}" } else { line }).lines
      == expected
  }
}

test "a signed challenge is refused as an unsigned one is, and the race goes on" {
  var sitting = start("snack-4:1222222131883821655821623623:Peas")
  expect type_in(edit sitting, "restart").has_line("Peas took 28 moves, with 1 spill.")
  for (text, reason) in [
    ("{best_challenge}:", misspelled),
    ("snack-1::Noodle", misspelled),
    ("snack-1:11:Noodle", "move 2 of that challenge can't be made"),
    ("snack-1:336:Noodle", "that challenge leaves a customer waiting"),
  ] {
    expect type_in(edit sitting, "new {text}").lines == ["Sorry, {reason}."]
  }

  expect type_in(edit sitting, "w").has_line("Peas's ghost is on your tile, and has served 0.")
}

test "a friend's name doesn't outlast their challenge" {
  var sitting = start("{best_challenge}:Peas")
  expect type_in(edit sitting, "new {best_challenge}")
    .has_line("Your friend took 31 moves, with 0 spills.")
  _ = type_in(edit sitting, "new snack-1")
  expect type_in(edit sitting, "ghost")
    .has_line("The rival's ghost is on your tile, and has served 0.")
}

fn invitation(challenge: Str) -> Text { "Challenge a friend: soup {challenge}" }

test "my ending never passes on a friend's name, and can be signed or unsigned afterward" {
  var sitting = start("{best_challenge}:Noodle")
  ending = type_in(edit sitting, rival_moves)
  expect ending.has_line("Noodle beat you by 7 moves.")
    and ending.has_line(invitation(rival_challenge))
  expect type_in(edit sitting, "name Crouton").lines
    == ["Your challenges are now signed Crouton.", invitation("{rival_challenge}:Crouton")]
  expect type_in(edit sitting, "name").lines
    == ["Your challenges are now unsigned.", invitation(rival_challenge)]
}

test "my name lasts through undo, restart and new" {
  var sitting = start("snack-1")
  _ = type_in(edit sitting, "w")
  expect type_in(edit sitting, "  NAME   McLadle  ").lines
    == ["Your challenges are now signed McLadle."]
  _ = type_in(edit sitting, "new snack-1:11:Refused")
  _ = type_in(edit sitting, each("undo", "restart", "new snack-1", "new {rival_challenge}:oXtail"))
  expect type_in(edit sitting, best_moves).has_line(invitation("{best_challenge}:McLadle"))
}

test "name makes no move, and has no challenge to print once the ending is taken back" {
  var sitting = start("snack-1")
  expect type_in(edit sitting, "name").lines == ["Your challenges are now unsigned."]
  for line in ["name Dumpling", best_moves, "undo"] { _ = type_in(edit sitting, line) }
  expect type_in(edit sitting, "name Wads").lines == ["Your challenges are now signed Wads."]
  expect type_in(edit sitting, best_moves).has_line(invitation("{best_challenge}:Wads"))
}

test "a challenge with a long name is never wrapped" {
  name = "Her Most Serene Highness the Dowager Duchess of Mulligatawny"
  var sitting = start("snack-1")
  _ = type_in(edit sitting, best_moves)
  expect type_in(edit sitting, "name {name}").lines.last() == invitation("{best_challenge}:{name}")
  expect type_in(edit sitting, "").has_line(invitation("{best_challenge}:{name}"))
}

test "whatever name I type, new reads my printed challenge as my run" (name: Text) {
  var sitting = small_sitting()
  _ = type_in(edit sitting, "adsDDwd")
  printed = type_in(edit sitting, "name {name}").lines.last() else panic("there's no answer")
  pasted = printed.strip_prefix(invitation("")) else panic("there's no challenge")
  :new(some(text)) = typing.parse("new {pasted}") else panic("new didn't catch that")
  challenge = challenges.parse(text) else panic("the challenge is misspelled")
  expect challenge.seed == sitting.game.race.seed and challenge.route == sitting.game.route
  expect challenge.name == sitting.name
}

test "what can't be printed of a name doesn't spoil my challenge" {
  (name, challenge) = each(
    ("\u{301}", "{best_challenge}"),
    ("\u{200b} \u{202e}", "{best_challenge}"),
    ("Al \u{200b}-h", "'{best_challenge}:Al -h'"),
    ("Al\u{1b}", "'{best_challenge}:Al?'"),
  )
  var sitting = start("snack-1")
  _ = type_in(edit sitting, "name {name}")
  expect type_in(edit sitting, best_moves).has_line(invitation(challenge))
}

test "a name that a shell would misread is quoted, and new takes the quotes off" {
  var sitting = start("snack-1")
  _ = type_in(edit sitting, best_moves)
  for (typed, shown, quoted) in [
    ("Tom & Jerry", "Tom & Jerry", "Tom & Jerry"),
    ("Al -h", "Al -h", "Al -h"),
    ("Al\u{1b}", "Al?", "Al?"),
    ("Al\tDente", "Al Dente", "Al      Dente"),
    ("O'Brien", "O'Brien", `O'\''Brien`),
  ] {
    expect type_in(edit sitting, "name {typed}").lines
      == ["Your challenges are now signed {shown}.", invitation("'{best_challenge}:{quoted}'")]
  }

  expect type_in(edit sitting, "new '{best_challenge}:O'\\''Brien'")
    .words()
    .contains("O'Brien took 31 moves, with 0 spills. O'Brien's ghost is on your tile,")
}

test "my name loses any kind of space around it, and is blank if that's all there is" {
  var sitting = start("snack-1")
  expect type_in(edit sitting, "name Noodle\u{a0}").lines
    == ["Your challenges are now signed Noodle."]
  expect type_in(edit sitting, "name \u{3000}").lines == ["Your challenges are now unsigned."]
  expect type_in(edit sitting, "name \u{2003}\u{200b} Mary\u{a0}Ann \u{200b}\u{3000}").lines
    == ["Your challenges are now signed Mary\u{a0}Ann."]
  expect type_in(edit sitting, best_moves).has_line(invitation("{best_challenge}:Mary\u{a0}Ann"))
  expect type_in(edit sitting, "name \u{a0}\u{200b}").lines
    == ["Your challenges are now unsigned.", invitation(best_challenge)]
}

test "so does my friend's, and a blank one is misspelled" {
  var sitting = start("snack-4")
  for blank in ["\u{200b}", "\u{a0}", " \u{200b}\u{3000} "] {
    expect type_in(edit sitting, "new {best_challenge}:{blank}").lines == ["Sorry, {misspelled}."]
  }

  expect type_in(edit sitting, "new {best_challenge}:\u{200b} Noodle\u{a0}")
    .has_line("Noodle took 31 moves, with 0 spills.")
  expect type_in(edit sitting, best_moves).has_line("You tied with Noodle.")
}

// The rest gives a name in each way that it can arrive, and reads what the game shows of it.

// Each of these returns none if the name is blank.
fn shown_as_mine(name: Str) -> Text? {
  var sitting = small_sitting()
  said = type_in(edit sitting, "name {name}").lines.join(" ")
  (try said.strip_prefix("Your challenges are now signed ")).trim_suffix(".")
}

fn shown_from_challenge(text: Str) -> Text? {
  name = (try challenges.parse(text)).name
  game = Game.against_friend(small_game().race, route("adsDDwd"), name) catch _ {
    panic("it finishes")
  }

  said = see(screen.say(narrator.ticket(game)[3..])).lines.join(" ")
  said.trim_suffix(" took 7 moves, with 0 spills.")
}

fn shown_everywhere(name: Str) -> List<Text?> {
  challenge = "snack-1:1:{name}"
  :new(some(after_new)) = typing.parse("new {challenge}") else panic("new didn't catch that")
  [shown_as_mine(name), shown_from_challenge(challenge), shown_from_challenge(after_new)]
}

// An accent or a joiner shows nothing if all that it has to sit on is a space.
const invisible: List<Text> = [
  " ",
  "\t",
  "\r",
  "\u{b}",
  "\u{85}",
  "\u{a0}",
  "\u{2003}",
  "\u{2028}",
  "\u{3000}",
  "\u{ad}",
  "\u{200b}",
  "\u{202e}",
  "\u{2060}",
  "\u{2800}",
  "\u{3164}",
  "\u{feff}",
  " \u{200d}",
  " \u{fe0f}",
  "\u{a0}\u{301}",
  " \u{1161}",
  " \u{600}",
]

// Some of these need their accents, joiners or selectors.
const visible: List<Text> = [
  "Al",
  "Mary Ann",
  "Mary\u{a0}Ann",
  "山田\u{3000}太郎",
  "Zoe\u{308}",
  "👩\u{200d}🍳",
  "❤\u{fe0f}",
  "1\u{fe0f}\u{20e3}",
  "علی\u{200c}رضا",
]

type Invisible = Int where 0 <= it < invisible.size
type Visible = Int where 0 <= it < visible.size

fn spell(padding: [Invisible]) -> Text { padding.map(index => invisible[index]).join("") }

test "a name is shown as just what can be seen of it, mine and my friend's alike" (
  before: List<Invisible>,
  middle: Visible?,
  after: List<Invisible>,
) {
  name = middle.map(index => visible[index])
  expect shown_everywhere(spell(before) + (name else "") + spell(after)) == [name, name, name]
}

test "no character that Unicode calls white space or ignorable is a name, or stays around one" {
  for code in 0..=0xe0fff {
    char = Char.of(u32(code)) else continue
    if not char.is_space() and not unicode.is_default_ignorable(char) { continue }

    expect typing.parse("name {char}") == :name(none)
    expect typing.parse("name {char} {char}Al{char} {char}") == :name("Al")
    expect challenges.parse("snack-1:1:{char}") is none
    expect challenges.parse("snack-1:1:{char} {char}Al{char} {char}")?.name == "Al"
  }
}

test "no name at all is shown blank, or with spaces around it" (parts: List<(Invisible, Text)>) {
  for shown in shown_everywhere(parts.map(((index, text)) => invisible[index] + text).join("")) {
    if shown is some(name) {
      expect unicode.display_width(name) > 0 and name == unicode.trim(name)
    }
  }
}

test "inside a name, invisible characters are dropped and spaces are shown as one" {
  name = each("Al Dente", "Al \t Dente", "A\u{200d}l \u{200b} Den\u{ad}te")
  expect shown_everywhere(name) == ["Al Dente", "Al Dente", "Al Dente"]
}

// Name's rule relies on this, or a name that isn't blank could be taken for one that is.
test "a tidy name stays as it is" (parts: List<(Invisible, Text)>) {
  name = tidy(parts.map(((index, text)) => invisible[index] + text).join(""))
  expect tidy(name) == name
}
