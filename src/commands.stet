// What each command does to the sitting, and how it's answered.
import ./advice
import ./courier { Move }
import ./games { Game }
import ./names { Name }
import ./narrator
import ./screen { Line }
import ./sittings { Sitting }
import ./starts

pub type Command =
  | moves(List<Move>)
  | hint
  | rival
  | ghost
  | undo
  | restart
  | new(seed_or_challenge: Text?)
  | name(Name?)
  | help
  | quit
  | unknown
  | too_long  // a line that a terminal may have cut short

// `fresh_number` names the next palace, if the player asks for a new one without naming it.
pub fn answer(edit sitting: Sitting, command: Command, fresh_number: Size) -> List<Line> {
  spec before = old sitting

  // Each command does just this, so whatever its line doesn't mention stays as it was.
  claim match command {
    :moves(line) => sitting == Sitting { ..before, game: played(before.game, line) }
    :ghost => sitting == Sitting { ..before, game: ghost_switched(before.game) }
    :name(name) => sitting == Sitting { ..before, name }
    :undo => sitting == undone(before)
    :restart => sitting == restarted(before)
    :new(_) => sitting == before or (sitting.has_moved_on(before) and sitting.game.moves() == 0)
    :hint | :rival | :help | :quit | :unknown | :too_long => sitting == before
  }

  // No slip loses a game. `name` and `ghost` are put right by typing them again, and undo takes
  // back whatever any other line changed.
  claim if sitting != before and command is not :undo | :name(_) | :ghost {
    undone(sitting) == before
  }

  // Whenever more than their name changes, the player is shown the map as it now stands.
  claim if sitting != before and command is not :name(_) {
    screen.starts_with_map(result, sitting.game)
  }

  match command {
    :moves(line) => play(edit sitting, line)
    :ghost => {
      sitting.game.switch_ghost()
      screen.board(sitting, [])
    }
    :name(name) => {
      sitting.name = name
      screen.say([narrator.signing(name)]) + screen.invitation(sitting)
    }
    :undo => if sitting.undo() {
      screen.board(sitting, ["That never happened."])
    } else {
      screen.say(["There's nothing to undo."])
    }
    :restart => {
      sitting.restart()
      screen.board(sitting, narrator.ticket(sitting.game))
    }
    :new(text) => start_another(edit sitting, text, fresh_number)
    :hint => screen.say([advice.hint(sitting.game)])
    :rival => screen.say(advice.rival_route(sitting.game))
    :help => screen.help()
    :quit => screen.say(["Mind the step. This palace was {sitting.game.race.seed.text()}."])
    :unknown => screen.say(["I didn't catch that. Move with w a s d, or type help."])
    :too_long =>
      screen.say(["Sorry, that line is too long. Give a long challenge on the command line."])
  }
}

fn play(edit sitting: Sitting, line: [Move]) -> List<Line> {
  edit game = sitting.game
  start = game.courier()
  report = game.play(line)
  var news = narrator.story(game, report)
  turns = game.turns.last_items(report.events.size)
  if advice.dead_end_warning(game.race.palace, start, turns) is some(warning) { news.push(warning) }
  screen.board(sitting, news)
}

// With no seed or challenge, it's a new palace of the same size.
fn start_another(edit sitting: Sitting, text: Text?, fresh_number: Size) -> List<Line> {
  size = sitting.game.race.seed.course.name
  next = starts.start_game(text else size, fresh_number) catch reason {
    return screen.say(["Sorry, {reason}."])
  }

  sitting.switch_to(next)
  screen.board(sitting, narrator.ticket(sitting.game))
}

// The rest are for claims, which can't make a call that edits. The method that each one calls has
// claims that say what it does.
fn played(take game: Game, line: [Move]) -> Game {
  _ = game.play(line)
  game
}

fn ghost_switched(take game: Game) -> Game {
  game.switch_ghost()
  game
}

fn undone(take sitting: Sitting) -> Sitting {
  _ = sitting.undo()
  sitting
}

fn restarted(take sitting: Sitting) -> Sitting {
  sitting.restart()
  sitting
}
