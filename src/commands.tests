// These tests type lines, and judge the answers by nothing but what a player can read in them.
import ./helpers {
  Seen, answer_to, best_challenge, misspelled, race_for, see, small_challenge, small_game, start,
  type_in, unfinished_challenge,
}
import ./palace { Direction, Point }
import ./seeds { Course, Seed }

// Follows directions such as "in 3 moves, 4 east and 1 north of you", to a tile and a count.
fn follow(origin: Point, directions: Str) -> (Point, Int?) {
  words = directions.words().list()
  var point = origin
  for index, word in words {
    if Direction.from_name(word) is some(direction) {
      point = point.toward(direction, words[index - 1].to_int() else panic("no distance"))
    }
  }

  (point, words[1].to_int())
}

fn check_move(before: Seen, key: Str, after: Seen) {
  (you, count_on_you) = after.find("@") else panic("the courier isn't on the map")
  marker = if count_on_you is none { after.find("X") } else { (you, count_on_you) }
  expect after.sentence("It lands ").map(directions => follow(you, directions)) == marker

  // A throw is marked just as it was previewed, and a step that had no preview throws nothing.
  if before.find(`\@/`) is not none {
    way = "wasd".find_bytes(key).map(index => ["north", "west", "south", "east"][index])
    preview = before.sentence("Step {way else "nowhere"} to throw: it would land ")
    expect preview.map(directions => follow(you, directions)) == marker
  }
}

test "at each point on the rival's route, every key does what the screen said, and can be undone" {
  set_time_limit(120s)
  var game = Game.new(races.generate(Seed { course: each(Course.all), name: "7" }))
  route = routes.spell(game.race.rival_route)
  for made in 0..route.size - 1 {
    before = type_in(edit game, "")
    for key in "w a s d W A S D .".words() {
      after = type_in(edit game, key)
      if after.words().contains("(1 move not made.)") {
        expect after.map() == before.map() and after.status() == before.status()
        continue
      }

      expect after.status().starts_with("{made + 1} | Rival {route.size} ")
      check_move(before, key, after)
      undone = type_in(edit game, "undo")
      expect undone.map() == before.map() and undone.status() == before.status()
    }

    _ = type_in(edit game, route[made..made + 1])
  }

  ending = type_in(edit game, route.last_bytes(1))
  expect ending.words().contains("You took {route.size} moves, with 0 spills.")
  expect ending.words().contains("A dead heat.")
}

test "a tile where throws of 3 and 13 moves would land shows neither count" {
  var game = start("snack-2257")
  before = type_in(edit game, "dsawwwaaasaawsdDWWWddsds")
  expect before.map()[3] == `~~~ .  .  ?? . ###(3)\@/(4) . [=] . <6) .  .  . ~~~`
  expect before.sentence("Step west to throw: ")
    == "it would land in 3 moves, 3 west of the trampoline"
  expect before.sentence("Step east to throw: ")
    == "it would land in 13 moves, 5 west of the trampoline"
  expect type_in(edit game, "a").map()[3] == "~~~ .  .  X3 + #+#_@_ . (4) . [=] . <6) .  .  . ~~~"
}

test "a tile where throws of 14 and 4 moves would land shows neither count" {
  var game = start("snack-2208")
  expect type_in(edit game, "sdwwAWwWDsdddddds").map()[3]
    == `~~~ .  .  . (6> . ### . (4)\@/(4)### .  .  ?? .  . ~~~`
  expect type_in(edit game, "a").map()[3]
    == "~~~ .  .  . (6> + #+# + _@_ + (4)#+# +  + X14 .  . ~~~"
}

test "in color, the kitchen looks the same after soup has landed on it" {
  var game = start("snack-22")
  kitchen = game.race.palace.kitchen
  clean = answer_to(edit game, "a")[kitchen.y][kitchen.x]
  _ = type_in(edit game, "awaasd")
  splattered = answer_to(edit game, "...")[kitchen.y][kitchen.x]
  expect clean.text == "POT" and game.splats() == [kitchen]
  expect splattered == clean
}

test "a run with a spill is never perfect, and is told why, however many moves it took" {
  (moves, headline) =
    each((30, "YOU WIN!"), (33, "YOU WIN!"), (42, "A dead heat."), (43, "The rival wins"))
  var game = start("snack-0")
  _ = type_in(edit game, ".".repeat(moves - 30) + "awdsdDDwdwwaaSA")
  words = type_in(edit game, "AwwaWWdwdDdsDwa").words()
  score = "You took {moves} moves, with 1 spill. The rival took 42."
  expect words.contains(headline)
  expect words.contains("{score} A perfect service has no spill, and takes 33. Challenge a friend")
}

test "a spill that was taken back doesn't spoil a perfect service" {
  var game = small_game()
  expect type_in(edit game, "d....").words().contains("SPLAT.")
  _ = type_in(edit game, each("undo", "restart"))
  expect type_in(edit game, "adsDDwd").words().contains("That's a perfect service.")
}

test "a slower run with no spill is told just the perfect score" {
  var game = start("snack-1")
  expect type_in(edit game, "waasdwDDds dddSDDW wsasaAwWAAAS asASSD wwa")
    .words()
    .contains("You took 38 moves, with 0 spills. The rival took 38. A perfect service takes 31.")
}

test "soup lands on a trampoline that its throw has already used" {
  var game = start("snack-1157")
  expect type_in(edit game, "").map()[8] == "~~~ . (5> .  . ### . (5) . <5) . ### . (6) .  . ~~~"
  expect type_in(edit game, "sa").map()[8] == "~~~ . (5> +  + #+# + X16 + <5) + #+# + _@_ .  . ~~~"
}

test "help gives the map's whole key, and says how a loop ends" {
  key = `
      \@/  you, with soup            _@_  you, with an empty bowl
      \&/  a ghost, with soup        _&_  a ghost, with an empty bowl
      Ivy  a waiting customer        ^_^  a served one
      (4)  a trampoline, which throws soup 4 tiles, at one tile a move.
           Soup that comes down on another one bounces on, unless this
           throw has already used that one. Then it lands there.
      (4>  a tilted one. Bouncing soup follows its arrow, but your own
           throw goes the way that you were walking.
       ?4  where a throw would land    X4  where it will land, in 4 moves
       ??  where two would land        @4  you, waiting on the X
      ~o~  the soup in the air        *%*  where it went wrong
        +  the soup's path            #+#  its path over a wall
      >G<  a hungry gargoyle          [=]  a hatch. A sprint stops in it
      POT  the kitchen. Stop here for more soup after a spill.
      Soup can't be caught on a wall, a hatch, a gargoyle or a customer.
    `
  var game = small_game()
  expect type_in(edit game, "help").lines.join("\n").contains("\n\n{key}\n\n")
}

// Whether two games are the same, apart from the games that came before them.
fn Game.is_like(self, other: Game) -> Bool {
  (@race, @menu, @friend, @signature, @is_ghost_shown, @route)
    == (other.race, other.menu, other.friend, other.signature, other.is_ghost_shown, other.route)
}

test "new SEED gives a friend's game, whatever was played before" {
  var game = small_game()
  _ = type_in(edit game, "ad")
  _ = type_in(edit game, "new Snack-3")
  expect game.is_like(Game.new(race_for("snack-3")))
}

test "an ending's challenge leaves out moves that were refused, dropped or taken back" {
  var game = small_game()
  for line in ["..", "restart", ".aw.", "d....", "undo"] { _ = type_in(edit game, line) }
  expect type_in(edit game, "dsDDwd..").words().contains("friend: soup snack-1:92438814 Type new")
}

test "a challenge has its seed's palace, menu and rival, and undo and restart keep it" {
  var game = small_game()
  expect type_in(edit game, "new {best_challenge}")
    .words()
    .contains("You may choose your own. Your friend took 31 moves, with 0 spills.")
  expect game.race == race_for("snack-1") and game.menu == Game.new(race_for("snack-1")).menu

  fresh = game
  for line in ["w", "undo", "w", "restart"] { _ = type_in(edit game, line) }
  expect game.is_like(fresh)
  _ = type_in(edit game, "new")
  expect game.is_like(Game.new(race_for("snack-0")))
}

test "a refused challenge gives the first reason that applies, and changes nothing" {
  var game = small_challenge("adsDDwd")
  _ = type_in(edit game, "a")
  before = game
  for (text, reason) in [
    ("snack:33", misspelled),
    ("a_b:33", misspelled),
    ("snack-1:", misspelled),
    ("snack-1:110", misspelled),
    ("snack-1:11", "move 2 of that challenge can't be made"),
    ("snack-1:5", "move 1 of that challenge can't be made"),
    ("{best_challenge}9", "move 32 of that challenge can't be made"),
    (unfinished_challenge, "that challenge leaves a customer waiting"),
    ("a_b", "a seed is made of letters, digits and dashes"),
    ("snack-", "a seed needs a name after its size and dash"),
    ("Banquet-", "a seed needs a name after its size and dash"),
    ("snack-:33", misspelled),
  ] {
    expect type_in(edit game, "new {text}").lines == ["Sorry, {reason}."]
    expect game == before
  }
}

test "the ending compares just my moves with my friend's, who spilled" {
  (waits, verdict) = each(
    (0, "That's a perfect service. You beat your friend by 6 moves."),
    (5, "takes 7. You beat your friend by 1 move."),
    (6, "takes 7. You tied with your friend."),
    (7, "takes 7. Your friend beat you by 1 move."),
    (8, "takes 7. Your friend beat you by 2 moves."),
  )
  var game = small_challenge("d....a" + "adsDDwd")
  words = type_in(edit game, ".".repeat(waits) + "adsDDwd").words()
  expect words.contains("{verdict} Challenge a friend: soup snack-1:{"9".repeat(waits)}2438814 ")
  expect words.contains(if waits == 0 { "YOU WIN!" } else { "The rival wins" })
}

test "an ending's challenge is accepted, with that run's palace, moves and spills" {
  var mine = start("snack-0"), theirs = small_game()
  for line in ["a", "undo", "awdsdDDwdwwaaSA..."] { _ = type_in(edit mine, line) }
  ending = type_in(edit mine, "AwwaWWdwdDdsDwa")
  expect ending.sentence("You took ") == "30 moves, with 1 spill"

  printed = ending.sentence("Challenge a friend: soup ") else panic("there's no challenge")
  ticket = type_in(edit theirs, "new {printed.cut(' ').0}")
  expect ticket.sentence("Your friend took ") == "30 moves, with 1 spill"
  expect theirs.race == mine.race and theirs.friend?.turns == mine.turns
}

test "the reason for refusing a seed is true of it" {
  parts = ["", "snack", "Lunch", "BANQUET", "-", "7", "leek", "_", " ", "é"]
  for first in parts {
    for second in parts {
      for text in parts.map(third => "{first}{second}{third}") {
        if text.is_empty() or seeds.parse(text, 0) is not none { continue }

        var game = small_game()
        said = see(answer(edit game, :new(text), 0)).lines[0]
        if text.bytes.all(byte => byte.is_letter() or byte.is_digit() or byte == '-') {
          expect said == "Sorry, a seed needs a name after its size and dash."
          expect Course.all.any(course => text.lower_ascii() == "{course.name}-")
        } else {
          expect said == "Sorry, a seed is made of letters, digits and dashes."
        }
      }
    }
  }
}
