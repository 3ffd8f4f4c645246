// All that lasts from starting the program until quitting it.
import colors { ColorSupport }
import ./games { Game }
import ./names { Name }

pub data Sitting {
  game: Game,
  earlier: List<Game> = [],        // each as it was left by `restart` or `new`, oldest first
  name: Name? = none,              // the player's own, which signs their challenges
  palette: ColorSupport = :plain,  // the colors that their terminal can show
}

pub fn Sitting.new(take game: Game, palette: ColorSupport = :plain) -> Sitting {
  claim result.game == game and result.earlier.is_empty() and result.name is none

  Sitting { game, palette }
}

// Whether the player has left the game that they had `before`, and nothing else has changed.
pub spec fn Sitting.has_moved_on(self, before: Sitting) -> Bool {
  @earlier == before.earlier + [before.game] and @name == before.name and @palette == before.palette
}

// Leaves the game for another, from which undo leads back.
pub fn Sitting.switch_to(edit self, take next: Game) {
  claim @game == next and @has_moved_on(old self)

  @earlier.push(replace(edit @game, next))
}

// A game that has no moves is left as it is, so there's nothing for undo to take back.
pub fn Sitting.restart(edit self) {
  claim if old @game.moves() == 0 {
    self == old self
  } else {
    @game == (old @game).restarted() and @has_moved_on(old self)
  }

  if @game.moves() > 0 { @switch_to(@game.restarted()) }
}

// Takes back the last line of moves, or else the `restart` or `new` that began the game. Returns
// false if there's neither.
pub fn Sitting.undo(edit self) -> Bool {
  claim result == (old @game.moves() > 0 or not (old @earlier).is_empty())
  claim self == Sitting { ..old self, game: @game, earlier: @earlier }
  claim if old @game.moves() == 0 and result {
    @earlier + [@game] == old @earlier
  } else {
    @earlier == old @earlier and @game == without_last_line(old @game)
  }

  if @game.undo_line() { return true }
  @game = @earlier.pop() else return false
  true
}

// This is for the claim above, which can't make a call that edits.
fn without_last_line(take game: Game) -> Game {
  _ = game.undo_line()
  game
}
