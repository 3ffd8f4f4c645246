// Racing a friend's ghost or the rival's. picture.tests has what a ghost may cover on the map.
import ./helpers {
  Session, answer_to, best_challenge, best_moves, rival_challenge, rival_moves, route, see,
  small_challenge, small_game, small_sitting, start, type_in, unfinished_challenge,
}
import ./narrator
import ./palace { Point }
import ./screen

test "a friend's ghost keeps pace with my moves, through a spill, until its last move" {
  var sitting = small_challenge("d....a" + "adsDDwd"), lines = List<Text>()
  for _ in 0..=14 {
    lines.push(
      narrator.status(sitting.game)[0].strip_prefix("Your friend's ghost ")
        else panic("there's no ghost")
    )
    expect narrator.status(sitting.game)[1].starts_with("Moves ")
    _ = sitting.game.play([:wait])
  }

  expect lines[0] == "is on your tile, and has served 0."
  expect lines[1..6].all(line => line == "is 1 east of you, and has served 0.")
  expect lines[6..] == [
    "is on your tile, and has served 0.",
    "is on your tile, and has served 1.",
    "is 1 east of you, and has served 1.",
    "is 1 east and 1 south of you, and has served 1.",
    "is 3 east and 1 south of you, and has served 1.",
    "is 5 east and 1 south of you, and has served 1.",
    "is 5 east of you, and has served 1.",
    "has finished.",
    "has finished.",
  ]
}

test "the rival keeps pace with the player's moves" {
  var game = small_game()
  for served in [0, 1, 1, 1, 1, 1, 1, 1, 1, 2, 2] {
    expect narrator.status(game)[0].contains("| Rival 9 (served {served}) |")
    _ = game.play([:wait])
  }
}

test "the rival's ghost has a line only while it's shown, and until I've finished" {
  var game = small_game()
  _ = game.play(route("adsDD"))
  expect narrator.status(game)[0].starts_with("Moves 5 ")
  game.switch_ghost()
  expect narrator.status(game)[0] == "The rival's ghost is 4 west of you, and has served 1."
  _ = game.play(route("wd"))
  expect not narrator.status(game).any(line => line.contains("ghost"))
}

test "ghost answers as an empty line would, and a second one switches it back" {
  var sitting = each(small_sitting(), small_challenge(".adsDDwd"))
  _ = type_in(edit sitting, each("", "ads", "d....", "dsDDw", "adsDDwd"))
  before = sitting
  switched = type_in(edit sitting, " Ghost ")
  expect switched == type_in(edit sitting, "")
    and sitting.game.is_ghost_shown != before.game.is_ghost_shown
  _ = type_in(edit sitting, "ghost")
  expect sitting == before
}

test "undo takes the ghost back, and only ghost or another game shows or hides it" {
  var sitting = small_sitting()
  for (line, place) in [
    ("", "hidden"),
    ("new {best_challenge}", "on your tile"),
    ("waa", "3 south of you"),
    ("sd", "1 west and 6 south of you"),
    ("undo", "3 south of you"),
    ("ghost", "hidden"),
    ("undo", "hidden"),
    ("restart", "hidden"),
    ("new {best_challenge}", "on your tile"),
    ("restart", "on your tile"),
    ("new snack-1", "hidden"),
    ("ghost", "on your tile"),
    ("...", "2 west and 1 north of you"),
    ("restart", "on your tile"),
    ("ghost", "hidden"),
    ("undo", "2 west and 1 north of you"),
  ] {
    expect (type_in(edit sitting, line).sentence("ghost is ") else "hidden").cut(',').0 == place
  }
}

test "the ghost is drawn over my soup's path, and not while it's hidden" {
  var sitting = start("snack-1")
  expect type_in(edit sitting, ".waasdwDDdsdd").find("&") is none
  expect type_in(edit sitting, "ghost").map()[2]
    == "~~~ . (5>POT . (5)### .  . _@__&_ + #+# +  X5 . (6) . ~~~"
}

test "the ghost leaves the map once either of us has finished" {
  var sitting = small_challenge(".adsDDwd")
  expect type_in(edit sitting, "s......").find(`\&/`) == (Point { x: 7, y: 1 }, none)
  expect type_in(edit sitting, ".").find("&") is none
  _ = type_in(edit sitting, "restart")
  expect type_in(edit sitting, "adsDDw").find("_&_") == (Point { x: 7, y: 2 }, none)
  expect type_in(edit sitting, "d").find("&") is none
}

test "a ghost that spills and serves changes nothing of mine but its own tile" (session: Session) {
  var alone = small_sitting(), raced = small_challenge("d....a" + "adsDDwd")
  for typed in session {
    var plain = answer_to(edit alone, typed.text)
    haunted = answer_to(edit raced, typed.text)
    has_map = haunted.size > raced.game.race.palace.height
    if has_map and raced.game.ghost() is :running(runner) {
      tile = haunted[runner.position.y][runner.position.x]
      if tile.text.has('&') { plain[runner.position.y][runner.position.x] = tile }
    }

    expect haunted.filter(line => not line[0].text.contains("our friend")) == plain
  }
}

// Plays a whole session, and lists every line that shows a challenge or a ghost.
fn session(text: Str, typed: [Str]) -> Text {
  var sitting = start(text)
  var lines = screen.board(sitting, narrator.ticket(sitting.game))
  for line in typed { lines.append(answer_to(edit sitting, line)) }

  see(lines).lines
    .filter(line => ["friend", "ghost", "&", "Sorry"].any(word => line.contains(word)))
    .join("\n")
}

test "a race against a faster friend, with undo, restart and a hidden ghost" {
  typed = [
    "waa", "sd", "wDDds", "undo", "ghost", "restart", "ghost", "waasdwDDdsdddSDDWwsasaAwWAAASa",
    "s", "ASSDwwa",
  ]
  expected = `
    Your friend took 31 moves, with 0 spills.
    Your friend's ghost is on your tile, and has served 0.
    ~~~_&_ . (4) .  . ###(3^ .  .  .  . >G< .  .  .  .  . ~~~
    Your friend's ghost is 3 south of you, and has served 0.
    ~~~_&_ .  . (5) . ### .  .  .  .  . [=] .  .  .  .  . ~~~
    Your friend's ghost is 1 west and 6 south of you, and has served 0.
    ~~~ . (5)\&/ .  .  .  . (6) .  .  . ### .  .  .  .  . ~~~
    Your friend's ghost is 4 west and 5 south of you, and has served 1.
    ~~~_&_ .  . (5) . ### .  .  .  .  . [=] .  .  .  .  . ~~~
    Your friend's ghost is 1 west and 6 south of you, and has served 0.
    Your friend took 31 moves, with 0 spills.
    Your friend's ghost is on your tile, and has served 0.
    ~~~ . (5>POT . (5)### .  . (5) .  . ### . \&/ . (6) . ~~~
    Your friend's ghost is 11 east and 1 north of you, and has served 1.
    Your friend's ghost has finished.
    Your friend beat you by 7 moves.
    Challenge a friend: soup snack-1:12234188434447885132326156667236778112
    `
  expect session(best_challenge, typed) == expected
}

test "a friend who spilled can beat a perfect service" {
  typed = ["waaaaaawdwswsdd", "WWWDssawAasAa", "s", "undo"]
  expected = `
    Your friend took 28 moves, with 1 spill.
    Your friend's ghost is on your tile, and has served 0.
    ~~~ .  .  .  .  . ### .  . (6) . ###(3) . \&/POT~~~
    Your friend's ghost is 2 east and 1 south of you, and has served 1.
    Your friend's ghost has finished.
    Your friend beat you by 1 move.
    Challenge a friend: soup snack-4:12222221413134455583321623623
    Your friend's ghost has finished.
    `
  expect session("Snack-4:1222222131883821655821623623", typed) == expected
}

test "one challenge can be won, and then tied" {
  typed = ["waasd", "w", ".", ".", "undo", "restart", ".", best_moves, "restart", rival_moves]
  expected = `
    Your friend took 38 moves, with 0 spills.
    Your friend's ghost is on your tile, and has served 0.
    Your friend's ghost is on your tile, and has served 0.
    Your friend's ghost is on your tile, and has served 0.
    ~~~ . _@_ . _&_ . [=] .  .  .  .  . ### . Mog .  .  . ~~~
    Your friend's ghost is 2 east of you, and has served 0.
    Your friend's ghost is 4 east of you, and has served 0.
    ~~~ . _@_ . _&_ . [=] .  .  .  .  . ### . Mog .  .  . ~~~
    Your friend's ghost is 2 east of you, and has served 0.
    Your friend took 38 moves, with 0 spills.
    Your friend's ghost is on your tile, and has served 0.
    ~~~ .  . \&/ .  . [=] .  .  .  .  . ### . Mog .  .  . ~~~
    Your friend's ghost is 1 north of you, and has served 0.
    You beat your friend by 6 moves.
    Challenge a friend: soup snack-1:93367781123321211545884344478851
    Your friend took 38 moves, with 0 spills.
    Your friend's ghost is on your tile, and has served 0.
    You tied with your friend.
    Challenge a friend: soup snack-1:12234188434447885132326156667236778112
    `
  expect session(rival_challenge, typed) == expected
}

test "the rival's ghost gives way to a friend's, and a new seed hides it" {
  typed = [
    "ghost",
    "...",
    "..",
    ".",
    "hint",
    "restart",
    "new {best_challenge}",
    "s",
    "new snack-1",
    "s",
  ]
  expected = `
    The rival's ghost is on your tile, and has served 0.
    ~~~\&/ .  .  .  . [=] .  .  .  .  . ### . Mog .  .  . ~~~
    The rival's ghost is 2 west and 1 north of you, and has served 0.
    The rival's ghost is 1 west of you, and has served 0.
    ~~~ . _&_ .  .  . [=] .  .  .  .  . ### . Mog .  .  . ~~~
    The rival's ghost is 1 west and 1 north of you, and has served 0.
    The rival's ghost is on your tile, and has served 0.
    Your friend took 31 moves, with 0 spills.
    Your friend's ghost is on your tile, and has served 0.
    Your friend's ghost is on your tile, and has served 0.
    `
  expect session("snack-1", typed) == expected
}

test "a race goes on after challenges that are refused" {
  typed = [
    "w",
    "new snack:33",
    "new snack-1:",
    "new snack-1:120",
    "new snack-1:11",
    "new snack-1:5",
    "new {best_challenge}9",
    "new {unfinished_challenge}",
    "a",
  ]
  expected = `
    Your friend took 31 moves, with 0 spills.
    Your friend's ghost is on your tile, and has served 0.
    ~~~ .  . \&/ .  . ### . (4) .  .  . ###(5) .  . (3) . ~~~
    Your friend's ghost is 2 south of you, and has served 0.
    Sorry, a challenge is a full seed, a colon and digits from 1 to 9.
    Sorry, a challenge is a full seed, a colon and digits from 1 to 9.
    Sorry, a challenge is a full seed, a colon and digits from 1 to 9.
    Sorry, move 2 of that challenge can't be made.
    Sorry, move 1 of that challenge can't be made.
    Sorry, move 32 of that challenge can't be made.
    Sorry, that challenge leaves a customer waiting.
    Your friend's ghost is 1 east and 3 south of you, and has served 0.
    `
  expect session(best_challenge, typed) == expected
}

test "a banquet's challenge is printed on one line" {
  typed = [
    "wdwSDDwDaawddsawasAWWwWAAASSAssadWDWAAAa",
    "awwdddasDSSAassdddwdWWaaawdwdSDdwDDwaaasdwdDDsadwDDssd",
  ]
  expected = `
    Your friend took 112 moves, with 0 spills.
    Your friend's ghost is on your tile, and has served 0.
    ~~~ . (4)(4) . ###(4)\&/(5) .  . ###Ivy . (4) . ### .  . (6) . ~~~
    Your friend's ghost is 5 east and 1 north of you, and has served 1.
    You beat your friend by 18 moves.
    Challenge a friend: soup banquet-7:1417881822144321236551566677633245856662211444238776233444145522214147841881222341488324188334
    `
  expect session(
    "banquet-7:1417881822144321236551566677633411452523414883241883341144321262361443216631223347272245856664113222114387764433",
    typed,
  ) == expected
}

test "the rival's ghost gives way to the marker, the soup and a preview, but covers the path" {
  typed = [
    "ghost", ".waasdwDDd", "undo", ".waasdwDDdsdddSDDWwsasaA", "undo", "......waas", "undo",
    ".waasdwDDdsdd",
  ]
  expected = `
    The rival's ghost is on your tile, and has served 0.
    The rival's ghost is 1 south of you, and has served 0.
    The rival's ghost is on your tile, and has served 0.
    The rival's ghost is 1 north of you, and has served 1.
    The rival's ghost is on your tile, and has served 0.
    The rival's ghost is 6 east of you, and has served 0.
    The rival's ghost is on your tile, and has served 0.
    ~~~ . (5>POT . (5)### .  . _@__&_ + #+# +  X5 . (6) . ~~~
    The rival's ghost is 1 east of you, and has served 0.
    `
  expect session("snack-1", typed) == expected
}
