// Players share seeds, so each has to go on making the game that it made in the first release. If a
// test here fails, undo the change to the builder or the menu, rather than pin its new games.
import fnv
import ./games { Game }
import ./helpers { race_for }
import ./palace { Point, Tile }
import ./routes
import ./seeds { Course }

// This doesn't use picture.stet, so that the map's looks are free to change.
fn symbol(tile: Tile) -> Text {
  match tile {
    :floor => ". "
    :kitchen => "K "
    :wall => "##"
    :sea => "~~"
    :hatch => "H "
    :gargoyle => "G "
    :trampoline(trampoline) => "{trampoline.reach}{trampoline.tilt?.arrow else " "}"
    :customer(customer) => "c{customer}"
  }
}

// Writes out all that a seed decides.
fn game_for(text: Str) -> Text {
  game = Game.new(race_for(text))
  plan = game.race.palace
  var lines = List.filled_by(
    plan.height,
    y => List.filled_by(plan.width, x => symbol(plan.tile(Point { x, y }))).join(""),
  )
  lines.push("start {plan.kitchen.x}, {plan.kitchen.y}")
  lines.push("{game.menu.soup.name} for {game.menu.guests.map(guest => guest.name).join(" ")}")
  lines.push("rival {routes.spell(game.race.rival.route)}")
  lines.push("best {routes.spell(game.race.best_route)}")
  lines.join("\n")
}

fn fingerprint(course: Course, seed_count: Size) -> u64 {
  fnv.hash_64(List.filled_by(seed_count, number => game_for("{course.name}-{number}")).join("\n"))
}

test "a shared snack is the game that it always was" {
  expect game_for("snack-1") == """
    ~~~~~~~~~~~~~~~~~~~~~~~~~~~~~~~~~~~~~~
    ~~. . . . . H . . . . . ##. c0. . . ~~
    ~~. 5>K . 5 ##. . 5 . . ##. . . 6 . ~~
    ~~. . . . . ##. 4 . . . ##5 . . 3 . ~~
    ~~. . 4 . . ##3^. . . . G . . . . . ~~
    ~~G ##################G ############~~
    ~~. c1. . . ##. . . . . ##. 4 . . . ~~
    ~~. 5 . . . . . 6 . . . ##. . . . . ~~
    ~~. . . 5 . ##. . . . . H . . . . . ~~
    ~~~~~~~~~~~~~~~~~~~~~~~~~~~~~~~~~~~~~~
    start 3, 2
    Near-Miso for Mog Una
    rival waasdwDDdsdddSDDWwsasaAwWAAASasASSDwwa
    best ssASSDwwassawawwWdWDDdsdddSDDWw
    """
}

test "a shared lunch is the game that it always was" {
  expect game_for("Hot-Leek") == """
    ~~~~~~~~~~~~~~~~~~~~~~~~~~~~~~~~~~
    ~~. . . . ##. . . . . H . . 4 . ~~
    ~~. 5 . . ##. . . . . ##. . . . ~~
    ~~. . . . H . . 4 . . ##. . . . ~~
    ~~##H ######G ##############H ##~~
    ~~. . . . ##. . . . . H . . . . ~~
    ~~. . . 6 ##3 . 6 . 4^##5 . . . ~~
    ~~5 . . K ##. . . . 5^##. . 4 . ~~
    ~~. . . . ##. . . . . ##c2. . . ~~
    ~~######G ##########H ######G ##~~
    ~~. . . . ##. . . c1. G . . . c0~~
    ~~. 6 . . ##5 . . . . ##. 4 . . ~~
    ~~. . . . ##. . 4 . . ##. . . . ~~
    ~~~~~~~~~~~~~~~~~~~~~~~~~~~~~~~~~~
    start 4, 7
    Cream of Chandelier for Pip Zed Ivy
    rival awdwAwwdDdwDDaasASSDawdwdDdsDswsSSwdssawdWWawawaAsAwdddswSSsasaaasdDWDSdwdWWaas
    best awdwAwwdDdwDDaasASSDdwwdswSSsasaaasdDWDSwwdddssawdWWaas
    """
}

test "a shared banquet is the game that it always was" {
  expect game_for("banquet-7") == """
    ~~~~~~~~~~~~~~~~~~~~~~~~~~~~~~~~~~~~~~~~~~~~
    ~~. . . c3##. . . . . G . . . . H . . . . ~~
    ~~. 4 4 . ##4 . 5 . . ##c1. 4 . ##. . 6 . ~~
    ~~. . . . H . . . . . ##. 6 . . ##. . c2. ~~
    ~~######G ########G ##########H ##########~~
    ~~. . . . ##. . . . . ##. . . . ##. . . . ~~
    ~~. . . . ##. . 5 . . ##. . 4 . ##c05 . . ~~
    ~~. 6 4^. ##3 . . 3 . ##. 6 5 . ##. . . . ~~
    ~~. . . c4##. 3^. . 3 ##K 3 . . G . 5 . . ~~
    ~~################G ########. ####G ######~~
    ~~. . 4 . ##. . . . . ##. 4 . . ##. . . . ~~
    ~~. . . . H . . . 3 . ##. . . . G . . . . ~~
    ~~. . . . ##. . . . . . . . . . ##6 . . . ~~
    ~~~~~~~~~~~~~~~~~~~~~~~~~~~~~~~~~~~~~~~~~~~~
    start 12, 8
    Cream of Chandelier for Bao Ivy Mog Zed Pip
    rival wdwSDDwDaawddsawasAWWwWAAASSAssdwwdWaWasdwdDDsadwDDssdwwddsawaAasAwddsawAAswaassdSaSaadWDWAAAdwwsaaawwdsDSSAddss
    best wdwSDDwDaawddsawasAWWwWAAASSAssadWDWAAAaawwdddasDSSAassdddwdWWaaawdwdSDdwDDwaaasdwdDDsadwDDssd
    """
}

// A small change to what's fair or lively only shows in a few seeds, so it takes many to notice.
test "many more shared seeds are the games that they always were" {
  set_time_limit(120s)
  (course, seed_count, expected) = each(
    (Course.snack, 40, u64(11700677931123142716)),
    (Course.lunch, 20, u64(8792435316905884129)),
    (Course.banquet, 10, u64(14038728575917217912)),
  )
  expect fingerprint(course, seed_count) == expected
}
