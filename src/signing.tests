// Whole sessions with signed challenges.
import extra/tui
import ./challenges
import ./commands
import ./games { Game }
import ./samples { small_game }

// The best route in snack-1 and the rival's, each as it's typed and as a challenge.
const best_moves = "ssASSDwwassawawwWdWDDdsdddSDDWw"
const best = "snack-1:3367781123321211545884344478851"
const slow_moves = "waasdwDDdsdddSDDWwsasaAwWAAASasASSDwwa"
const slow = "snack-1:12234188434447885132326156667236778112"

fn type_in(edit game: Game, text: Str) -> List<Text> {
  commands.answer(edit game, commands.parse(text), 0).map(line => tui.format_runs(line, :plain))
}

test "a friend's name stands in for them, and changes nothing else that I see" {
  name = each("Noodle", "oXtail", "Peas", "Mary Ann")
  var signed = commands.start_game("snack-4", 0), unsigned = copy signed
  for line in [
    "new {best}",
    "waasd",
    "wDDdsdddSDDWwsasaAwWAAASas",
    "ASSDwwa",
    "undo",
    "restart",
    ".{best_moves}",
    "new {slow}",
    best_moves,
    "restart",
    slow_moves,
  ] {
    expected = type_in(edit unsigned, line)
      .map(text => text.replace("Your friend", name).replace("your friend", name))
    expect type_in(edit signed, if line.has(':') { "{line}:{name}" } else { line }) == expected
  }
}

test "a signed challenge is refused as an unsigned one is, and the race goes on" {
  misspelled = "a challenge is a full seed, a colon and digits from 1 to 9"
  var game = commands.start_game("snack-4:1222222131883821655821623623:Peas", 0)
  expect type_in(edit game, "restart").has("Peas took 28 moves, with 1 spill.")
  for (text, reason) in [
    ("{best}:", misspelled),
    ("snack-1::Noodle", misspelled),
    ("snack-1:11:Noodle", "move 2 of that challenge can't be made"),
    ("snack-1:336:Noodle", "that challenge leaves a customer waiting"),
  ] {
    expect type_in(edit game, "new {text}") == ["Sorry, {reason}."]
  }

  expect type_in(edit game, "w").has("Peas's ghost is on your tile, and has served 0.")
}

test "a friend's name doesn't outlast their challenge" {
  var game = commands.start_game("{best}:Peas", 0)
  expect type_in(edit game, "new {best}").has("Your friend took 31 moves, with 0 spills.")
  _ = type_in(edit game, "new snack-1")
  expect type_in(edit game, "ghost").has("The rival's ghost is on your tile, and has served 0.")
}

fn invitation(challenge: Str) -> Text { "Challenge a friend: soup {challenge}" }

test "my ending never passes on a friend's name, and can be signed or unsigned afterward" {
  var game = commands.start_game("{best}:Noodle", 0)
  ending = type_in(edit game, slow_moves)
  expect ending.has("Noodle beat you by 7 moves.") and ending.has(invitation(slow))
  expect type_in(edit game, "name Crouton")
    == ["Your challenges are now signed Crouton.", invitation("{slow}:Crouton")]
  expect type_in(edit game, "name") == ["Your challenges are now unsigned.", invitation(slow)]
}

test "my name lasts through undo, restart and new" {
  var game = commands.start_game("snack-1", 0)
  _ = type_in(edit game, "w")
  expect type_in(edit game, "  NAME   McLadle  ") == ["Your challenges are now signed McLadle."]
  _ = type_in(edit game, "new snack-1:11:Refused")
  _ = type_in(edit game, each("undo", "restart", "new snack-1", "new {slow}:oXtail"))
  expect type_in(edit game, best_moves).has(invitation("{best}:McLadle"))
}

test "name makes no move, and has no challenge to print once the ending is taken back" {
  var game = commands.start_game("snack-1", 0)
  expect type_in(edit game, "name") == ["Your challenges are now unsigned."]
  for line in ["name Dumpling", best_moves, "undo"] { _ = type_in(edit game, line) }
  expect type_in(edit game, "name Wads") == ["Your challenges are now signed Wads."]
  expect type_in(edit game, best_moves).has(invitation("{best}:Wads"))
}

test "a challenge with a long name is never wrapped" {
  name = "Her Most Serene Highness the Dowager Duchess of Mulligatawny"
  var game = commands.start_game("snack-1", 0)
  _ = type_in(edit game, best_moves)
  expect type_in(edit game, "name {name}").last() == invitation("{best}:{name}")
  expect type_in(edit game, "").has(invitation("{best}:{name}"))
}

test "whatever name I type, new reads my printed challenge as my run" (name: Text) {
  var game = small_game()
  _ = type_in(edit game, "adsDDwd")
  printed = type_in(edit game, "name {name}").last() else panic("there's no answer")
  pasted = printed.strip_prefix(invitation("")) else panic("there's no challenge")
  :new(some(text)) = commands.parse("new {pasted}") else panic("new didn't catch that")
  challenge = challenges.parse(text) else panic("the challenge is misspelled")
  expect challenge.seed == game.race.seed and challenge.route == game.route
  expect challenge.signature == game.signature
}

test "what can't be printed of a name doesn't spoil my challenge" {
  (name, challenge) = each(
    ("\u{301}", "{best}"),
    ("\u{200b} \u{202e}", "{best}"),
    ("Al \u{200b}-h", "'{best}:Al -h'"),
    ("Al\u{1b}", "'{best}:Al?'"),
  )
  var game = commands.start_game("snack-1", 0)
  _ = type_in(edit game, "name {name}")
  expect type_in(edit game, best_moves).has(invitation(challenge))
}

test "my name loses any kind of space around it, and is blank if that's all there is" {
  var game = commands.start_game("snack-1", 0)
  expect type_in(edit game, "name Noodle\u{a0}") == ["Your challenges are now signed Noodle."]
  expect type_in(edit game, "name \u{3000}") == ["Your challenges are now unsigned."]
  expect type_in(edit game, "name \u{2003}\u{200b} Mary\u{a0}Ann \u{200b}\u{3000}")
    == ["Your challenges are now signed Mary\u{a0}Ann."]
  expect type_in(edit game, best_moves).has(invitation("{best}:Mary\u{a0}Ann"))
  expect type_in(edit game, "name \u{a0}\u{200b}")
    == ["Your challenges are now unsigned.", invitation(best)]
}

test "so does my friend's, and a blank one is misspelled" {
  var game = commands.start_game("snack-4", 0)
  for blank in ["\u{200b}", "\u{a0}", " \u{200b}\u{3000} "] {
    expect type_in(edit game, "new {best}:{blank}")
      == ["Sorry, a challenge is a full seed, a colon and digits from 1 to 9."]
  }

  expect type_in(edit game, "new {best}:\u{200b} Noodle\u{a0}")
    .has("Noodle took 31 moves, with 0 spills.")
  expect type_in(edit game, best_moves).has("You tied with Noodle.")
}
