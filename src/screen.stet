// Puts the words and the map together, as lines to print.
import extra/tui { Run, Style }
import unicode/wrapping
import ./games { Game }
import ./narrator
import ./picture
import ./sittings { Sitting }

pub type Line = List<Run>

const columns = 79

const bold = Style { bold: true }

const rules = `
  Walk into every customer with soup in your bowl, in fewer moves than the rival.
  Step on a trampoline and the soup flies on the way you were walking. Be on the X
  when its count runs out. Only an empty bowl sprints, or gets past >G< and [=].

    w a s d  walk     W A S D  sprint two tiles     .  wait
    Type as many as you like on a line, as in ddSDw, and press Enter.
  `

const legend = `
    \@/  you, with soup            _@_  you, with an empty bowl
    \&/  a ghost, with soup        _&_  a ghost, with an empty bowl
    Ivy  a waiting customer        ^_^  a served one
    (4)  a trampoline, which throws soup 4 tiles, at one tile a move.
         Soup that comes down on another one bounces on, unless this
         throw has already used that one. Then it lands there.
    (4>  a tilted one. Bouncing soup follows its arrow, but your own
         throw goes the way that you were walking.
     ?4  where a throw would land    X4  where it will land, in 4 moves
     ??  where two would land        @4  you, waiting on the X
    ~o~  the soup in the air        *%*  where it went wrong
      +  the soup's path            #+#  its path over a wall
    >G<  a hungry gargoyle          [=]  a hatch. A sprint stops in it
    POT  the kitchen. Stop here for more soup after a spill.
    Soup can't be caught on a wall, a hatch, a gargoyle or a customer.
  `

const commands = `
    hint     the best moves to your next catch or customer
    rival    the rival's whole route
    ghost    show or hide your friend's ghost, or else the rival's
    undo, u  take back your last line
    restart  try this palace again
    new      another palace. Or: new snack, new lunch, new banquet, new SEED
             To race a friend's run: new CHALLENGE
    name     sign your challenges, as in: name Noodle
    help     the rules and the map's key
    quit     leave the palace
  `

pub fn welcome() -> List<Line> {
  title = Run { text: "CATCH YOUR OWN SOUP", style: Style { bold: true, color: :yellow } }
  [[title]]
    + verbatim(rules)
    + verbatim("  Type help for the map's key, hint if you're stuck, or undo after a slip.\n")
}

pub fn help() -> List<Line> { verbatim("{rules}\n\n{legend}\n\n{commands}\n") }

// Whether the lines begin with a map whose counts are those of this game.
pub spec fn starts_with_map(lines: [Line], game: Game) -> Bool {
  height = game.race.palace.height
  lines.size >= height
    and picture.keeps_count(
      lines[..height],
      game.courier(),
      game.menu.guests.map(guest => guest.name),
      picture.possible_throws(game.race.palace, game.courier()),
    )
}

// The news goes below the map, where it's still in view in a short terminal.
pub fn board(sitting: Sitting, news: [Text]) -> List<Line> {
  claim starts_with_map(result, sitting.game)

  game = sitting.game
  names = game.menu.guests.map(guest => guest.name)
  scene = picture.Scene {
    palace: game.race.palace,
    courier: game.courier(),
    names,
    splats: game.splats(),
    ghost: if game.ghost() is :running(runner) { runner } else { none },
    palette: sitting.palette,
  }

  picture.draw(scene)
    + say(news)
    + say(narrator.status(game), bold)
    + invitation(sitting)
    + say(narrator.what_next(game), bold)
    + verbatim("")
}

// A finished game's challenge. It's never wrapped, so that it can be copied.
pub fn invitation(sitting: Sitting) -> List<Line> {
  text = narrator.invitation(sitting.game, sitting.name) else return []
  [[Run { text, style: bold }]]
}

pub fn say(paragraphs: [Text], style: Style = Style {}) -> List<Line> {
  var lines = List<Line>()
  for paragraph in paragraphs {
    for text in wrapping.at_spaces(paragraph, F64(columns), part => F64(part.size)) {
      lines.push([Run { text, style }])
    }
  }

  lines
}

fn verbatim(block: Str) -> List<Line> { block.split('\n').map(text => [Run { text }]) }
