// Whole sessions with a challenge or a ghost. Each lists every line that shows either of them.
import ./helpers {
  answer_to, best_challenge, best_moves, rival_challenge, rival_moves, see, start,
  unfinished_challenge,
}
import ./narrator
import ./screen

fn session(text: Str, typed: [Str]) -> Text {
  var game = start(text)
  var lines = screen.board(game, narrator.ticket(game))
  for line in typed { lines.append(answer_to(edit game, line)) }

  see(lines).lines
    .filter(line => ["friend", "ghost", "&", "Sorry"].any(word => line.contains(word)))
    .join("\n")
}

test "a race against a faster friend, with undo, restart and a hidden ghost" {
  typed = [
    "waa", "sd", "wDDds", "undo", "ghost", "restart", "ghost", "waasdwDDdsdddSDDWwsasaAwWAAASa",
    "s", "ASSDwwa",
  ]
  expected = `
    Your friend took 31 moves, with 0 spills.
    Your friend's ghost is on your tile, and has served 0.
    ~~~_&_ . (4) .  . ###(3^ .  .  .  . >G< .  .  .  .  . ~~~
    Your friend's ghost is 3 south of you, and has served 0.
    ~~~_&_ .  . (5) . ### .  .  .  .  . [=] .  .  .  .  . ~~~
    Your friend's ghost is 1 west and 6 south of you, and has served 0.
    ~~~ . (5)\&/ .  .  .  . (6) .  .  . ### .  .  .  .  . ~~~
    Your friend's ghost is 4 west and 5 south of you, and has served 1.
    ~~~_&_ .  . (5) . ### .  .  .  .  . [=] .  .  .  .  . ~~~
    Your friend's ghost is 1 west and 6 south of you, and has served 0.
    Your friend took 31 moves, with 0 spills.
    Your friend's ghost is on your tile, and has served 0.
    ~~~ . (5>POT . (5)### .  . (5) .  . ### . \&/ . (6) . ~~~
    Your friend's ghost is 11 east and 1 north of you, and has served 1.
    Your friend's ghost has finished.
    Your friend beat you by 7 moves.
    Challenge a friend: soup snack-1:12234188434447885132326156667236778112
    `
  expect session(best_challenge, typed) == expected
}

test "a friend who spilled can beat a perfect service" {
  typed = ["waaaaaawdwswsdd", "WWWDssawAasAa", "s", "undo"]
  expected = `
    Your friend took 28 moves, with 1 spill.
    Your friend's ghost is on your tile, and has served 0.
    ~~~ .  .  .  .  . ### .  . (6) . ###(3) . \&/POT~~~
    Your friend's ghost is 2 east and 1 south of you, and has served 1.
    Your friend's ghost has finished.
    Your friend beat you by 1 move.
    Challenge a friend: soup snack-4:12222221413134455583321623623
    Your friend's ghost has finished.
    `
  expect session("Snack-4:1222222131883821655821623623", typed) == expected
}

test "one challenge can be won, and then tied" {
  typed = ["waasd", "w", ".", ".", "undo", "restart", ".", best_moves, "restart", rival_moves]
  expected = `
    Your friend took 38 moves, with 0 spills.
    Your friend's ghost is on your tile, and has served 0.
    Your friend's ghost is on your tile, and has served 0.
    Your friend's ghost is on your tile, and has served 0.
    ~~~ . _@_ . _&_ . [=] .  .  .  .  . ### . Mog .  .  . ~~~
    Your friend's ghost is 2 east of you, and has served 0.
    Your friend's ghost is 4 east of you, and has served 0.
    ~~~ . _@_ . _&_ . [=] .  .  .  .  . ### . Mog .  .  . ~~~
    Your friend's ghost is 2 east of you, and has served 0.
    Your friend took 38 moves, with 0 spills.
    Your friend's ghost is on your tile, and has served 0.
    ~~~ .  . \&/ .  . [=] .  .  .  .  . ### . Mog .  .  . ~~~
    Your friend's ghost is 1 north of you, and has served 0.
    You beat your friend by 6 moves.
    Challenge a friend: soup snack-1:93367781123321211545884344478851
    Your friend took 38 moves, with 0 spills.
    Your friend's ghost is on your tile, and has served 0.
    You tied with your friend.
    Challenge a friend: soup snack-1:12234188434447885132326156667236778112
    `
  expect session(rival_challenge, typed) == expected
}

test "the rival's ghost gives way to a friend's, and a new seed hides it" {
  typed = [
    "ghost",
    "...",
    "..",
    ".",
    "hint",
    "restart",
    "new {best_challenge}",
    "s",
    "new snack-1",
    "s",
  ]
  expected = `
    The rival's ghost is on your tile, and has served 0.
    ~~~\&/ .  .  .  . [=] .  .  .  .  . ### . Mog .  .  . ~~~
    The rival's ghost is 2 west and 1 north of you, and has served 0.
    The rival's ghost is 1 west of you, and has served 0.
    ~~~ . _&_ .  .  . [=] .  .  .  .  . ### . Mog .  .  . ~~~
    The rival's ghost is 1 west and 1 north of you, and has served 0.
    The rival's ghost is on your tile, and has served 0.
    Your friend took 31 moves, with 0 spills.
    Your friend's ghost is on your tile, and has served 0.
    Your friend's ghost is on your tile, and has served 0.
    `
  expect session("snack-1", typed) == expected
}

test "a race goes on after challenges that are refused" {
  typed = [
    "w",
    "new snack:33",
    "new snack-1:",
    "new snack-1:120",
    "new snack-1:11",
    "new snack-1:5",
    "new {best_challenge}9",
    "new {unfinished_challenge}",
    "a",
  ]
  expected = `
    Your friend took 31 moves, with 0 spills.
    Your friend's ghost is on your tile, and has served 0.
    ~~~ .  . \&/ .  . ### . (4) .  .  . ###(5) .  . (3) . ~~~
    Your friend's ghost is 2 south of you, and has served 0.
    Sorry, a challenge is a full seed, a colon and digits from 1 to 9.
    Sorry, a challenge is a full seed, a colon and digits from 1 to 9.
    Sorry, a challenge is a full seed, a colon and digits from 1 to 9.
    Sorry, move 2 of that challenge can't be made.
    Sorry, move 1 of that challenge can't be made.
    Sorry, move 32 of that challenge can't be made.
    Sorry, that challenge leaves a customer waiting.
    Your friend's ghost is 1 east and 3 south of you, and has served 0.
    `
  expect session(best_challenge, typed) == expected
}

test "a banquet's challenge is printed on one line" {
  typed = [
    "wdwSDDwDaawddsawasAWWwWAAASSAssadWDWAAAa",
    "awwdddasDSSAassdddwdWWaaawdwdSDdwDDwaaasdwdDDsadwDDssd",
  ]
  expected = `
    Your friend took 112 moves, with 0 spills.
    Your friend's ghost is on your tile, and has served 0.
    ~~~ . (4)(4) . ###(4)\&/(5) .  . ###Ivy . (4) . ### .  . (6) . ~~~
    Your friend's ghost is 5 east and 1 north of you, and has served 1.
    You beat your friend by 18 moves.
    Challenge a friend: soup banquet-7:1417881822144321236551566677633245856662211444238776233444145522214147841881222341488324188334
    `
  expect session(
    "banquet-7:1417881822144321236551566677633411452523414883241883341144321262361443216631223347272245856664113222114387764433",
    typed,
  ) == expected
}

test "the rival's ghost gives way to the marker, the soup and a preview, but covers the path" {
  typed = [
    "ghost", ".waasdwDDd", "undo", ".waasdwDDdsdddSDDWwsasaA", "undo", "......waas", "undo",
    ".waasdwDDdsdd",
  ]
  expected = `
    The rival's ghost is on your tile, and has served 0.
    The rival's ghost is 1 south of you, and has served 0.
    The rival's ghost is on your tile, and has served 0.
    The rival's ghost is 1 north of you, and has served 1.
    The rival's ghost is on your tile, and has served 0.
    The rival's ghost is 6 east of you, and has served 0.
    The rival's ghost is on your tile, and has served 0.
    ~~~ . (5>POT . (5)### .  . _@__&_ + #+# +  X5 . (6) . ~~~
    The rival's ghost is 1 east of you, and has served 0.
    `
  expect session("snack-1", typed) == expected
}
