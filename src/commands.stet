// What each command does to the sitting, and how it's answered.
import ./advice
import ./courier { Move }
import ./games { Game }
import ./names { Name }
import ./narrator
import ./picture
import ./screen { Line }
import ./sittings { Sitting }
import ./starts

pub type Command =
  | moves(List<Move>)
  | hint
  | rival
  | ghost
  | undo
  | restart
  | new(seed_or_challenge: Text?)
  | name(Name?)
  | help
  | quit
  | unknown
  | too_long  // a line that a terminal may have cut short

// `fresh_number` names the next palace, if the player asks for one and gives no name.
pub fn answer(edit sitting: Sitting, command: Command, fresh_number: Size) -> List<Line> {
  spec changes_game = command is :new(_)
    or (command is :undo
      and (old sitting.game).moves() == 0
      and not (old sitting.earlier).is_empty())

  // Asking costs nothing. Only `new`, or an undo that returns to an earlier game, changes the
  // palace, the rival or the challenge.
  claim if command is :hint | :rival | :help | :quit | :unknown | :too_long {
    sitting == old sitting
  }

  claim if not changes_game {
    sitting.game.race == old sitting.game.race and sitting.game.friend == old sitting.game.friend
  }

  // `ghost` costs no move, and nothing else shows or hides the ghost within one game.
  claim if command is :ghost {
    sitting.game.route == old sitting.game.route and sitting.game.turns == old sitting.game.turns
  }

  claim if not changes_game {
    (sitting.game.is_ghost_shown != old sitting.game.is_ghost_shown) == (command is :ghost)
  }

  // `name` changes just the player's name, and nothing else does, not even a signed challenge.
  claim if command is :name(name) {
    sitting == Sitting { ..old sitting, name }
  } else {
    sitting.name == old sitting.name
  }

  // A line is played or taken back exactly once, and a fresh start is in the kitchen.
  claim if command is :moves(line) {
    sitting == Sitting { ..old sitting, game: played(old sitting.game, line) }
  }

  claim if command is :undo { sitting == undone(old sitting) }
  claim if command is :moves(line) {
    (old sitting.game.route).is_prefix_of(sitting.game.route)
      and sitting.game.route.is_prefix_of(old sitting.game.route + line)
  }

  claim if command is :undo and not changes_game {
    sitting.game.route.is_prefix_of(old sitting.game.route)
  }

  claim if command is :restart { sitting.game.route.is_empty() }
  claim if command is :new(_) { sitting == old sitting or sitting.game.route.is_empty() }

  // No slip loses a game. `name` and `ghost` are put right by typing them again, and undo
  // gives back just the game that any other line changed.
  claim if sitting != old sitting and command is not :undo | :name(_) | :ghost {
    undone(sitting) == old sitting
  }

  // Whenever more than their name changes, the player is shown the map as it now stands.
  claim if sitting != old sitting and command is not :name(_) {
    screen.starts_with_map(
      result,
      sitting.game,
      picture.possible_throws(sitting.game.race.palace, sitting.game.courier()),
    )
  }

  match command {
    :moves(route) => {
      start = sitting.game.courier()
      report = sitting.game.play(route)
      var news = narrator.story(sitting.game, report)
      turns = sitting.game.turns.last_items(report.events.size)
      if advice.dead_end_warning(sitting.game.race.palace, start, turns) is some(warning) {
        news.push(warning)
      }

      screen.board(sitting, news)
    }
    :hint => screen.say([advice.hint(sitting.game)])
    :rival => screen.say(advice.rival_route(sitting.game))
    :ghost => {
      sitting.game.switch_ghost()
      screen.board(sitting, [])
    }
    :undo => if sitting.undo() {
      screen.board(sitting, ["That never happened."])
    } else {
      screen.say(["There's nothing to undo."])
    }
    :restart => {
      sitting.restart()
      screen.board(sitting, narrator.ticket(sitting.game))
    }
    :new(text) => {
      next = starts.start_game(
        text else sitting.game.race.seed.course.name,
        fresh_number,
      ) catch reason {
        return screen.say(["Sorry, {reason}."])
      }

      sitting.switch_to(next)
      screen.board(sitting, narrator.ticket(sitting.game))
    }
    :name(name) => {
      sitting.name = name
      screen.signing(sitting)
    }
    :help => screen.help()
    :quit => screen.say(["Mind the step. This palace was {sitting.game.race.seed.text()}."])
    :unknown => screen.say(["I didn't catch that. Move with w a s d, or type help."])
    :too_long =>
      screen.say(["Sorry, that line is too long. Give a long challenge on the command line."])
  }
}

// These two are for claims, which can't make a call that edits.
fn played(take game: Game, line: [Move]) -> Game {
  _ = game.play(line)
  game
}

fn undone(take sitting: Sitting) -> Sitting {
  _ = sitting.undo()
  sitting
}
