// Reads a line from the player, and answers it.
import ./advice
import ./challenges
import ./courier { Move }
import ./games { Game }
import ./names { Name }
import ./narrator
import ./pasting
import ./picture
import ./races
import ./routes
import ./runs
import ./seeds
import ./screen { Line }

pub type Command =
  | moves(List<Move>)
  | hint
  | rival
  | ghost
  | undo
  | restart
  | new(seed_or_challenge: Text?)
  | name(Name?)
  | help
  | quit
  | unknown
  | too_long  // a line that a terminal may have cut short

// No command's name is spelled with only the letters of moves. `quit` has no short form, since q
// is next to w and a.
pub fn parse(line: Str) -> Command {
  if routes.parse(line) is some(route) { return :moves(route) }
  match line.lower_ascii().words().list() {
    ["hint"] => :hint
    ["rival"] => :rival
    ["ghost"] => :ghost
    ["undo" | "u"] => :undo
    ["restart"] => :restart
    ["new"] => :new(none)
    ["new", first, ..] if challenges.is_signed(first) =>
      :new(pasting.unquote(after_command(line, "new")))
    ["new", seed] => :new(seed)
    ["name", ..] => :name(names.parse_own(after_command(line, "name")))
    ["help" | "?"] => :help
    ["quit"] => :quit
    else => :unknown
  }
}

// The rest of a line that starts with this command, with its capitals and its inner spaces.
fn after_command(line: Str, command: Str) -> Str { line.trim()[command.size..].trim() }

// Starts the game that a seed or a challenge names, for the command line or for `new`.
pub fn start_game(text: Str, fresh_number: Size) -> Game {
  // A challenge is accepted exactly when its route finishes the palace that its seed always makes.
  claim if text.has(':') {
    succeeds
      == (challenges.parse(text) is some(challenge)
        and runs.is_complete(races.generate(challenge.seed).palace, challenge.route))
  }

  claim if succeeds and challenges.parse(text) is some(challenge) {
    result.race == races.generate(challenge.seed)
      and result.friend?.run.route == challenge.route
      and result.friend?.name == challenge.name
  }

  claim if succeeds {
    result.route.is_empty() and (result.friend is not none) == text.has(':') and result.name is none
  }

  if text.has(':') {
    challenge = challenges.parse(text) else fail challenges.Flaw.misspelled
    Game.against_friend(
      races.generate(challenge.seed),
      challenge.route,
      challenge.name,
    ) catch flaw {
      fail challenges.Flaw.bad_route(flaw)
    }
  } else {
    seed = seeds.parse(text, fresh_number) else fail seeds.flaw(text)
    Game.new(races.generate(seed))
  }
}

// A name can't get a challenge accepted or refused, or change its palace, its score or its ghost.
pub proof fn name_changes_no_race(challenge: challenges.Challenge) {
  require not challenge.route.is_empty()

  spec unsigned = challenges.Challenge { ..challenge, name: none }
  claim (start_game(challenge.text(), 0) returns _) == (start_game(unsigned.text(), 0) returns _)
  claim if start_game(challenge.text(), 0) returns named
      and start_game(unsigned.text(), 0) returns plain {
    named.race == plain.race
      and named.friend?.run.route == plain.friend?.run.route
      and named.friend?.run.turns == plain.friend?.run.turns
  }

  challenges.reads_back(challenge)
  challenges.reads_back(unsigned)

  // Each call that one game makes to start also returns for the other.
  prove challenges.parse(challenge.text()) returns _
  prove if start_game(challenge.text(), 0) returns _ or start_game(unsigned.text(), 0) returns _ {
    races.generate(challenge.seed) returns _
      and Game.against_friend(
        races.generate(challenge.seed),
        challenge.route,
        challenge.name,
      ) returns _
      and Game.against_friend(races.generate(challenge.seed), challenge.route) returns _
  }
}

// `fresh_number` names the next palace, if the player asks for one and gives no name.
pub fn answer(edit game: Game, command: Command, fresh_number: Size) -> List<Line> {
  spec changes_game = command is :new(_)
    or (command is :undo and (old game).moves() == 0 and old game.previous is not none)

  // Asking costs nothing. Only `new`, or an undo that returns to an earlier game, changes the
  // palace, the rival or the challenge.
  claim if command is :hint | :rival | :help | :quit | :unknown | :too_long { game == old game }
  claim if not changes_game {
    game.race == old game.race and game.friend == old game.friend
  }

  // `ghost` costs no move, and nothing else shows or hides the ghost within one game.
  claim if command is :ghost {
    game.route == old game.route and game.turns == old game.turns
  }

  claim if not changes_game {
    (game.is_ghost_shown != old game.is_ghost_shown) == (command is :ghost)
  }

  // `name` changes just the player's name, and nothing else does, not even a signed challenge.
  claim if command is :name(name) {
    game == signed(old game, name)
  } else {
    game.name == old game.name
  }

  // A line is played or taken back exactly once, and a fresh start is in the kitchen.
  claim if command is :moves(line) { game == played(old game, line) }
  claim if command is :undo { game == undone(old game) }
  claim if command is :moves(line) {
    (old game.route).is_prefix_of(game.route) and game.route.is_prefix_of(old game.route + line)
  }

  claim if command is :undo and not changes_game { game.route.is_prefix_of(old game.route) }
  claim if command is :restart { game.route.is_empty() }
  claim if command is :new(_) { game == old game or game.route.is_empty() }

  // No slip loses a game. `name` and `ghost` are put right by typing them again, and undo gives
  // back just the game that any other line changed.
  claim if game != old game and command is not :undo | :name(_) | :ghost {
    undone(game) == old game
  }

  // Whenever more than their name changes, the player is shown the map as it now stands.
  claim if game != old game and command is not :name(_) {
    screen.starts_with_map(result, game, picture.possible_throws(game.race.palace, game.courier()))
  }

  match command {
    :moves(route) => {
      start = game.courier()
      report = game.play(route)
      var news = narrator.story(game, report)
      turns = game.turns.last_items(report.events.size)
      if advice.dead_end_warning(game.race.palace, start, turns) is some(warning) {
        news.push(warning)
      }

      screen.board(game, news)
    }
    :hint => screen.say([advice.hint(game)])
    :rival => screen.say(advice.rival_route(game))
    :ghost => {
      game.switch_ghost()
      screen.board(game, [])
    }
    :undo => if game.undo() {
      screen.board(game, ["That never happened."])
    } else {
      screen.say(["There's nothing to undo."])
    }
    :restart => {
      game.restart()
      screen.board(game, narrator.ticket(game))
    }
    :new(text) => {
      next = start_game(text else game.race.seed.course.name, fresh_number) catch reason {
        return screen.say(["Sorry, {reason}."])
      }

      game.switch_to(next)
      screen.board(game, narrator.ticket(game))
    }
    :name(name) => {
      game.sign(name)
      screen.signing(game)
    }
    :help => screen.help()
    :quit => screen.say(["Mind the step. This palace was {game.race.seed.text()}."])
    :unknown => screen.say(["I didn't catch that. Move with w a s d, or type help."])
    :too_long =>
      screen.say(["Sorry, that line is too long. Give a long challenge on the command line."])
  }
}

// These three are for claims, which can't make a call that edits.
fn played(take game: Game, line: [Move]) -> Game {
  _ = game.play(line)
  game
}

fn signed(take game: Game, name: Name?) -> Game {
  game.sign(name)
  game
}

fn undone(take game: Game) -> Game {
  _ = game.undo()
  game
}

expect parse(" dW. ") == :moves([:walk(:east), :sprint(:north), :wait])
expect parse("") == :moves([])
expect parse(" HELP ") == :help
expect parse("new Lunch-3") == :new("lunch-3")
expect parse(" NEW\tsnack-1:12:Mary Ann ") == :new("snack-1:12:Mary Ann")
expect parse("new snack-1:12 34") == :unknown and parse("new a snack-1:12:Ann") == :unknown
expect parse("  NAME   McLadle  ") == :name("McLadle") and parse("name \t") == :name(none)
expect parse("names") == :unknown
expect parse("ddx") == :unknown and parse("q") == :unknown
