// The map and the help, as a player sees them in the answers to typed lines.
import ./helpers { Seen, answer_to, small_sitting, start, type_in }
import ./palace { Direction, Point }
import ./races
import ./routes
import ./seeds { Course, Seed }

// Follows directions such as "in 3 moves, 4 east and 1 north of you", to a tile and a count.
fn follow(origin: Point, directions: Str) -> (Point, Int?) {
  words = directions.words().list()
  var point = origin
  for index, word in words {
    if Direction.from_name(word) is some(direction) {
      point = point.toward(direction, words[index - 1].to_int() else panic("no distance"))
    }
  }

  (point, words[1].to_int())
}

fn check_move(before: Seen, key: Str, after: Seen) {
  (you, count_on_you) = after.find("@") else panic("the courier isn't on the map")
  marker = if count_on_you is none { after.find("X") } else { (you, count_on_you) }
  expect after.sentence("It lands ").map(directions => follow(you, directions)) == marker

  // A throw is marked just as it was previewed, and a step that had no preview throws nothing.
  if before.find(`\@/`) is not none {
    way = "wasd".find_bytes(key).map(index => ["north", "west", "south", "east"][index])
    preview = before.sentence("Step {way else "nowhere"} to throw: it would land ")
    expect preview.map(directions => follow(you, directions)) == marker
  }
}

test "at each point on the rival's route, every key does what the screen said, and can be undone" {
  set_time_limit(120s)
  var sitting = Sitting {
    game: Game.new(races.generate(Seed { course: each(Course.all), name: "7" })),
  }

  route = routes.spell(sitting.game.race.rival.route)
  for made in 0..route.size - 1 {
    before = type_in(edit sitting, "")
    for key in "w a s d W A S D .".words() {
      after = type_in(edit sitting, key)
      if after.words().contains("(1 move not made.)") {
        expect after.map() == before.map() and after.status() == before.status()
        continue
      }

      expect after.status().starts_with("{made + 1} | Rival {route.size} ")
      check_move(before, key, after)
      undone = type_in(edit sitting, "undo")
      expect undone.map() == before.map() and undone.status() == before.status()
    }

    _ = type_in(edit sitting, route[made..made + 1])
  }

  ending = type_in(edit sitting, route.last_bytes(1))
  expect ending.words().contains("You took {route.size} moves, with 0 spills.")
  expect ending.words().contains("A dead heat.")
}

test "a tile where throws of 3 and 13 moves would land shows neither count" {
  var sitting = start("snack-2257")
  before = type_in(edit sitting, "dsawwwaaasaawsdDWWWddsds")
  expect before.map()[3] == `~~~ .  .  ?? . ###(3)\@/(4) . [=] . <6) .  .  . ~~~`
  expect before.sentence("Step west to throw: ")
    == "it would land in 3 moves, 3 west of the trampoline"
  expect before.sentence("Step east to throw: ")
    == "it would land in 13 moves, 5 west of the trampoline"
  expect type_in(edit sitting, "a").map()[3]
    == "~~~ .  .  X3 + #+#_@_ . (4) . [=] . <6) .  .  . ~~~"
}

test "a tile where throws of 14 and 4 moves would land shows neither count" {
  var sitting = start("snack-2208")
  expect type_in(edit sitting, "sdwwAWwWDsdddddds").map()[3]
    == `~~~ .  .  . (6> . ### . (4)\@/(4)### .  .  ?? .  . ~~~`
  expect type_in(edit sitting, "a").map()[3]
    == "~~~ .  .  . (6> + #+# + _@_ + (4)#+# +  + X14 .  . ~~~"
}

test "in color, the kitchen looks the same after soup has landed on it" {
  var sitting = start("snack-22")
  kitchen = sitting.game.race.palace.kitchen
  clean = answer_to(edit sitting, "a")[kitchen.y][kitchen.x]
  _ = type_in(edit sitting, "awaasd")
  splattered = answer_to(edit sitting, "...")[kitchen.y][kitchen.x]
  expect clean.text == "POT" and sitting.game.splats() == [kitchen]
  expect splattered == clean
}

test "soup lands on a trampoline that its throw has already used" {
  var sitting = start("snack-1157")
  expect type_in(edit sitting, "").map()[8] == "~~~ . (5> .  . ### . (5) . <5) . ### . (6) .  . ~~~"
  expect type_in(edit sitting, "sa").map()[8]
    == "~~~ . (5> +  + #+# + X16 + <5) + #+# + _@_ .  . ~~~"
}

test "help gives the map's whole key, and says how a loop ends" {
  key = `
      \@/  you, with soup            _@_  you, with an empty bowl
      \&/  a ghost, with soup        _&_  a ghost, with an empty bowl
      Ivy  a waiting customer        ^_^  a served one
      (4)  a trampoline, which throws soup 4 tiles, at one tile a move.
           Soup that comes down on another one bounces on, unless this
           throw has already used that one. Then it lands there.
      (4>  a tilted one. Bouncing soup follows its arrow, but your own
           throw goes the way that you were walking.
       ?4  where a throw would land    X4  where it will land, in 4 moves
       ??  where two would land        @4  you, waiting on the X
      ~o~  the soup in the air        *%*  where it went wrong
        +  the soup's path            #+#  its path over a wall
      >G<  a hungry gargoyle          [=]  a hatch. A sprint stops in it
      POT  the kitchen. Stop here for more soup after a spill.
      Soup can't be caught on a wall, a hatch, a gargoyle or a customer.
    `
  var sitting = small_sitting()
  expect type_in(edit sitting, "help").lines.join("\n").contains("\n\n{key}\n\n")
}
