// Reads a line from the player, and answers it.
import ./advice
import ./challenges
import ./courier { Move }
import ./games { Game }
import ./names { Name }
import ./narrator
import ./pasting
import ./picture
import ./races
import ./routes
import ./runs
import ./seeds
import ./screen { Line }
import ./sittings { Sitting }

pub type Command =
  | moves(List<Move>)
  | hint
  | rival
  | ghost
  | undo
  | restart
  | new(seed_or_challenge: Text?)
  | name(Name?)
  | help
  | quit
  | unknown
  | too_long  // a line that a terminal may have cut short

// No command's name is spelled with only the letters of moves. `quit` has no short form, since q
// is next to w and a.
pub fn parse(line: Str) -> Command {
  if routes.parse(line) is some(route) { return :moves(route) }
  match line.lower_ascii().words().list() {
    ["hint"] => :hint
    ["rival"] => :rival
    ["ghost"] => :ghost
    ["undo" | "u"] => :undo
    ["restart"] => :restart
    ["new"] => :new(none)
    ["new", first, ..] if challenges.is_signed(first) =>
      :new(pasting.unquote(after_command(line, "new")))
    ["new", seed] => :new(seed)
    ["name", ..] => :name(names.parse_own(after_command(line, "name")))
    ["help" | "?"] => :help
    ["quit"] => :quit
    else => :unknown
  }
}

// The rest of a line that starts with this command, with its capitals and its inner spaces.
fn after_command(line: Str, command: Str) -> Str { line.trim()[command.size..].trim() }

// Starts the game that a seed or a challenge names, for the command line or for `new`.
pub fn start_game(text: Str, fresh_number: Size) -> Game {
  // A challenge is accepted exactly when its route finishes the palace that its seed always makes.
  claim if text.has(':') {
    succeeds
      == (challenges.parse(text) is some(challenge)
        and runs.is_complete(races.generate(challenge.seed).palace, challenge.route))
  }

  claim if succeeds and challenges.parse(text) is some(challenge) {
    result.race == races.generate(challenge.seed)
      and result.friend?.run.route == challenge.route
      and result.friend?.name == challenge.name
  }

  claim if succeeds {
    result.route.is_empty() and (result.friend is not none) == text.has(':')
  }

  if text.has(':') {
    challenge = challenges.parse(text) else fail challenges.Flaw.misspelled
    Game.against_friend(
      races.generate(challenge.seed),
      challenge.route,
      challenge.name,
    ) catch flaw {
      fail challenges.Flaw.bad_route(flaw)
    }
  } else {
    seed = seeds.parse(text, fresh_number) else fail seeds.flaw(text)
    Game.new(races.generate(seed))
  }
}

// A name can't get a challenge accepted or refused, or change its palace, its score or its ghost.
pub proof fn name_changes_no_race(challenge: challenges.Challenge) {
  require not challenge.route.is_empty()

  spec unsigned = challenges.Challenge { ..challenge, name: none }
  claim (start_game(challenge.text(), 0) returns _) == (start_game(unsigned.text(), 0) returns _)
  claim if start_game(challenge.text(), 0) returns named
      and start_game(unsigned.text(), 0) returns plain {
    named.race == plain.race
      and named.friend?.run.route == plain.friend?.run.route
      and named.friend?.run.turns == plain.friend?.run.turns
  }

  challenges.reads_back(challenge)
  challenges.reads_back(unsigned)

  // Each call that one game makes to start also returns for the other.
  prove challenges.parse(challenge.text()) returns _
  prove if start_game(challenge.text(), 0) returns _ or start_game(unsigned.text(), 0) returns _ {
    races.generate(challenge.seed) returns _
      and Game.against_friend(
        races.generate(challenge.seed),
        challenge.route,
        challenge.name,
      ) returns _
      and Game.against_friend(races.generate(challenge.seed), challenge.route) returns _
  }
}

// `fresh_number` names the next palace, if the player asks for one and gives no name.
pub fn answer(edit sitting: Sitting, command: Command, fresh_number: Size) -> List<Line> {
  spec changes_game = command is :new(_)
    or (command is :undo
      and (old sitting.game).moves() == 0
      and not (old sitting.earlier).is_empty())

  // Asking costs nothing. Only `new`, or an undo that returns to an earlier game, changes the
  // palace, the rival or the challenge.
  claim if command is :hint | :rival | :help | :quit | :unknown | :too_long {
    sitting == old sitting
  }

  claim if not changes_game {
    sitting.game.race == old sitting.game.race and sitting.game.friend == old sitting.game.friend
  }

  // `ghost` costs no move, and nothing else shows or hides the ghost within one sitting.game.
  claim if command is :ghost {
    sitting.game.route == old sitting.game.route and sitting.game.turns == old sitting.game.turns
  }

  claim if not changes_game {
    (sitting.game.is_ghost_shown != old sitting.game.is_ghost_shown) == (command is :ghost)
  }

  // `name` changes just the player's name, and nothing else does, not even a signed challenge.
  claim if command is :name(name) {
    sitting == Sitting { ..old sitting, name }
  } else {
    sitting.name == old sitting.name
  }

  // A line is played or taken back exactly once, and a fresh start is in the kitchen.
  claim if command is :moves(line) {
    sitting == Sitting { ..old sitting, game: played(old sitting.game, line) }
  }

  claim if command is :undo { sitting == undone(old sitting) }
  claim if command is :moves(line) {
    (old sitting.game.route).is_prefix_of(sitting.game.route)
      and sitting.game.route.is_prefix_of(old sitting.game.route + line)
  }

  claim if command is :undo and not changes_game {
    sitting.game.route.is_prefix_of(old sitting.game.route)
  }

  claim if command is :restart { sitting.game.route.is_empty() }
  claim if command is :new(_) { sitting == old sitting or sitting.game.route.is_empty() }

  // No slip loses a sitting.game. `name` and `ghost` are put right by typing them again, and undo
  // gives back just the game that any other line changed.
  claim if sitting != old sitting and command is not :undo | :name(_) | :ghost {
    undone(sitting) == old sitting
  }

  // Whenever more than their name changes, the player is shown the map as it now stands.
  claim if sitting != old sitting and command is not :name(_) {
    screen.starts_with_map(
      result,
      sitting.game,
      picture.possible_throws(sitting.game.race.palace, sitting.game.courier()),
    )
  }

  match command {
    :moves(route) => {
      start = sitting.game.courier()
      report = sitting.game.play(route)
      var news = narrator.story(sitting.game, report)
      turns = sitting.game.turns.last_items(report.events.size)
      if advice.dead_end_warning(sitting.game.race.palace, start, turns) is some(warning) {
        news.push(warning)
      }

      screen.board(sitting, news)
    }
    :hint => screen.say([advice.hint(sitting.game)])
    :rival => screen.say(advice.rival_route(sitting.game))
    :ghost => {
      sitting.game.switch_ghost()
      screen.board(sitting, [])
    }
    :undo => if sitting.undo() {
      screen.board(sitting, ["That never happened."])
    } else {
      screen.say(["There's nothing to undo."])
    }
    :restart => {
      sitting.restart()
      screen.board(sitting, narrator.ticket(sitting.game))
    }
    :new(text) => {
      next = start_game(text else sitting.game.race.seed.course.name, fresh_number) catch reason {
        return screen.say(["Sorry, {reason}."])
      }

      sitting.switch_to(next)
      screen.board(sitting, narrator.ticket(sitting.game))
    }
    :name(name) => {
      sitting.name = name
      screen.signing(sitting)
    }
    :help => screen.help()
    :quit => screen.say(["Mind the step. This palace was {sitting.game.race.seed.text()}."])
    :unknown => screen.say(["I didn't catch that. Move with w a s d, or type help."])
    :too_long =>
      screen.say(["Sorry, that line is too long. Give a long challenge on the command line."])
  }
}

// These two are for claims, which can't make a call that edits.
fn played(take game: Game, line: [Move]) -> Game {
  _ = game.play(line)
  game
}

fn undone(take sitting: Sitting) -> Sitting {
  _ = sitting.undo()
  sitting
}

expect parse(" dW. ") == :moves([:walk(:east), :sprint(:north), :wait])
expect parse("") == :moves([])
expect parse(" HELP ") == :help
expect parse("new Lunch-3") == :new("lunch-3")
expect parse(" NEW\tsnack-1:12:Mary Ann ") == :new("snack-1:12:Mary Ann")
expect parse("new snack-1:12 34") == :unknown and parse("new a snack-1:12:Ann") == :unknown
expect parse("  NAME   McLadle  ") == :name("McLadle") and parse("name \t") == :name(none)
expect parse("names") == :unknown
expect parse("ddx") == :unknown and parse("q") == :unknown
