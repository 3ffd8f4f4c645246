// These tests run the real main on a simulated machine, which only this file can do.
import extra/tui
import server/scenarios { run_command, start_command }
import ./games { Game }
import ./helpers {
  answer_to, best_challenge, best_moves, misspelled, race_for, unfinished_challenge,
}
import ./routes

fn with_tool(scene: fn()) { scenarios.run(main, autostart: false, scene) }

test "typing the best route wins, and typing the rival's ties" with scenarios {
  race = race_for("snack-1")
  with_tool(() => {
    best = run_command("snack-1", input: routes.spell(race.best_route))
    expect best.exit_code == 0 and best.stdout.contains("YOU WIN!")
    expect run_command("snack-1", input: routes.spell(race.rival.route)).stdout
      .contains("A dead heat.")
  })
}

test "a new palace prints a seed that gives a friend the same game" with scenarios {
  with_tool(() => {
    mine = run_command("", input: "d\ns\n").stdout
    (_, some(rest)) = mine.cut_text("Palace ") else panic("no seed was printed")
    expect run_command(rest.cut('.').0, input: "d\ns\n").stdout == mine
  })
}

test "quit ends the game, and nothing after it is read" with scenarios {
  with_tool(() => {
    expect run_command("snack-1", input: "quit\nhelp\n") == run_command("snack-1")
    expect run_command("snack-1").stdout.ends_with("This palace was snack-1.\n")
  })
}

const typo = "I didn't catch that. Move with w a s d, or type help.\n"

test "u is undo and QUIT quits, but q is a typo" with scenarios {
  with_tool(() => {
    played = run_command("snack-1", input: "rival\nwaasd\nddx\nq\nu\nu\nQUIT\nw\n")
    expect played.exit_code == 0
    expect played.stdout.contains(
      "The rival's 38 moves, from the kitchen:\nwaasdwDDds dddSDDW wsasaAwWAAAS asASSD wwa\n"
    )
    expect played.stdout.contains("It lands in 5 moves, 5 east of you.\n\n{typo}{typo}~~~")
    expect played.stdout.contains("That never happened.\nMoves 0 ")
    expect played.stdout.ends_with(
      "There's nothing to undo.\nMind the step. This palace was snack-1.\n"
    )
  })
}

test "input may have a byte-order mark, CR LF and no last line break" with scenarios {
  with_tool(() => {
    played = run_command("Hot-Leek", input: "\u{feff}.\r\nrival\r\nnew snack 1\r\n.")
    expect played == run_command("lunch-hot-leek", input: ".\nrival\nnew snack 1\n.\n")
    expect played.exit_code == 0 and played.stdout.contains("\nMoves 2 | Rival 79 ")
    expect played.stdout.contains("""
      The rival's 79 moves, from the kitchen:
      awdwAwwdDdwDD aasASSD awdwdDdsD swsSS wdssawdWWa wawaAsA wdddswSSs asaaasdDWDS
      dwdWWa as
      {typo}
      """)
  })
}

test "a seed that can't be shared is refused" with scenarios {
  with_tool(() => {
    refused = run_command("lunch_1", input: "w\n")
    expect refused.exit_code == 2 and refused.stdout == ""
    expect refused.stderr.contains("letters, digits and dashes")
  })
}

test "a size and a dash is refused for lacking a name" with scenarios {
  with_tool(() => {
    refused = run_command(each("snack-", "LUNCH-", "banquet-"))
    expect refused.exit_code == 2 and refused.stdout == ""
    expect refused.stderr == "soup: a seed needs a name after its size and dash (see --help)\n"
  })
}

test "a challenge on the command line is taken up, or refused as a bad seed is" with scenarios {
  with_tool(() => {
    expect run_command("Snack-4:1222222131883821655821623623").stdout
      .contains("You may choose your own.\nYour friend took 28 moves, with 1 spill.\n")
    for (text, reason) in [
      ("snack:33", misspelled),
      ("{best_challenge}:\u{200b}", misspelled),
      ("snack-1:11", "move 2 of that challenge can't be made"),
      (unfinished_challenge, "that challenge leaves a customer waiting"),
      ("{unfinished_challenge}:Noodle", "that challenge leaves a customer waiting"),
    ] {
      refused = run_command(text, input: "w\n")
      expect refused.exit_code == 2 and refused.stdout == ""
      expect refused.stderr == "soup: {reason} (see --help)\n"
    }
  })
}

test "a name on the command line is shown, but can't control the terminal" with scenarios {
  with_tool(() => {
    for (name, shown) in [
      ("Noodle", "Noodle"),
      ("Al\nDente", "Al Dente"),
      ("\u{200b} Noodle\u{a0}", "Noodle"),
      ("\u{1b}[2JNoodle\u{7}", "?[2JNoodle?"),
    ] {
      expect run_command("'{best_challenge}:{name}'").stdout
        .contains("\n{shown} took 31 moves, with 0 spills.\n{shown}'s ghost is on your tile,")
    }
  })
}

test "only a signed challenge can be several arguments" with scenarios {
  with_tool(() => {
    expect run_command("{best_challenge}:Mary Ann").stdout.contains("Mary Ann took 31 moves")
    expect run_command("{best_challenge}:Mary 'Ann\nLee'", input: "s\n").stdout
      .contains("\nMary Ann Lee's ghost is on your tile, and has served 0.\nMoves 1 ")
    for arguments in ["snack 1", "{best_challenge} Ann", "snack {best_challenge}:Ann"] {
      refused = run_command(arguments, input: "w\n")
      expect refused.exit_code == 2 and refused.stdout == ""
      expect refused.stderr.contains("too many arguments")
    }
  })
}

test "every line but the challenge fits in 80 columns" with scenarios {
  with_tool(() => {
    best = race_for("banquet-8").best_route
    printed = run_command("banquet-8", input: "help\nwhat\n{routes.spell(best)}\n").stdout
    expect printed.lines().filter(line => line.size > 80)
      == ["Challenge a friend: soup banquet-8:{routes.to_digits(best)}"]
  })
}

test "a reader that goes away ends the game with 141" with scenarios {
  with_tool(() => {
    process = start_command("snack-1")
    process.close_output()
    expect process.wait_for_exit(1m) == 141
  })
}

test "undo, restart and new each lead back to a palace that the best route wins" with scenarios {
  best = routes.spell(race_for("snack-1").best_route)
  with_tool(() => {
    for (seed, lines) in [
      ("snack-1", "..\nundo"),
      ("snack-1", ".\n.\nrestart"),
      ("snack-2", ".\nnew snack-1"),
    ] {
      expect run_command(seed, input: "{lines}\n{best}\n").stdout
        .contains("That's a perfect service.")
    }
  })
}

test "new keeps the size of palace, and a bad seed keeps the game" with scenarios {
  with_tool(() => {
    expect run_command("snack-a", input: "new\n").stdout.count("Palace snack-") == 2
    expect run_command("snack-a", input: ".\nnew a_b\n.\n").stdout.contains("Moves 2 ")
  })
}

test "the program prints each answer whole, in order, and nothing else" with scenarios {
  typed = ["waasd", "wD", "hint", "Dds", "u", "rival", "w", "restart", "quit"]
  var sitting = Sitting.new(Game.new(race_for("snack-1")))
  var lines = screen.welcome() + screen.board(sitting, narrator.ticket(sitting.game))
  for line in typed { lines.append(answer_to(edit sitting, line)) }

  expected = lines.map(line => line.map(run => run.text).join("") + "\n").join("")
  with_tool(() => {
    expect run_command("snack-1", input: typed.join("\n")).stdout == expected
  })
}

test "help and --help explain challenges" with scenarios {
  commands_key = `
      rival    the rival's whole route
      ghost    show or hide your friend's ghost, or else the rival's
      undo, u  take back your last line
      restart  try this palace again
      new      another palace. Or: new snack, new lunch, new banquet, new SEED
               To race a friend's run: new CHALLENGE
      name     sign your challenges, as in: name Noodle
      help     the rules and the map's key
    `
  with_tool(() => {
    expect run_command("snack-1", input: "help\n").stdout.contains(commands_key)
    expect run_command("--help").stdout.contains("Every ending prints a challenge, SEED:ROUTE,")
    expect run_command("--help").stdout.contains("To sign yours, type name")
  })
}

// Returns each tile of each map that the game printed, with the style that a terminal gives it.
fn tiles_printed(term: Str, typed: [Str]) -> List<tui.Run> {
  played =
    run_command("TERM={term} snack-1", input: typed.join("\n") + "\nquit\n", has_terminal: true)
  var tiles = List<tui.Run>(), style = tui.Style {}
  for piece in played.stdout.split_text("\u{1b}[") {
    (codes, some(text)) = piece.cut('m') else continue
    style = style.after_codes(codes)
    if style.background is :usual { continue }
    for start in 0..text.size by 3 { tiles.push(tui.Run { text: text[start..start + 3], style }) }
  }

  tiles
}

test "with 16 colors, the marker doesn't look like a hatch" with scenarios {
  with_tool(() => {
    tiles = tiles_printed(each("xterm", "linux", "screen"), ["waasd"])
    marker = tiles.first_where(tile => tile.text == " X5") else panic("there's no marker")
    hatch = tiles.first_where(tile => tile.text == "[=]") else panic("there's no hatch")
    expect marker.style.background != hatch.style.background
  })
}

// Linux's console shows a bright color as the dim one, when it's a background.
fn dimmed(color: tui.Color) -> tui.Color {
  dim: [tui.Color; 8] = [:black, :red, :green, :yellow, :blue, :magenta, :cyan, :white]
  if color is :numbered(code) and code < 16 { dim[code % 8] } else { color }
}

test "on any terminal, the marker can be read, on a background of its own" with scenarios {
  typed = ["a", "..", "restart", "sasdwDaWDd", "restart", "waasd", "wDDdsdddSDDWw", "ghost"]
  with_tool(() => {
    tiles = tiles_printed(each("xterm", "linux", "screen", "xterm-256color"), typed)
    for kind in "X2 X5 @1 . ### ~~~ *%* + #+# POT [=] >G< (5) Mog ^_^ ?2 \\@/ _@_".words() {
      expect tiles.any(tile => tile.text.trim() == kind)
    }

    // With 16 colors, the soup has the red of a marker where it can't be caught.
    others = tiles.filter(tile => not is_marker(tile) and tile.text != "~o~")
    for marker in tiles.filter(tile => is_marker(tile)) {
      ground = dimmed(marker.style.background)
      expect dimmed(marker.style.color) != ground
      lookalike = others.first_where(tile => dimmed(tile.style.background) == ground)
      expect lookalike?.text is none
    }
  })
}

fn is_marker(tile: tui.Run) -> Bool { tile.text.trim().bytes is ['X' | '@', '0'..='9', ..] }

test "a marker's colors say whether the soup can be caught, and are gold with 256" with scenarios {
  with_tool(() => {
    term = each("xterm", "xterm-256color")
    [doomed, catchable] = tiles_printed(term, ["a", "undo", "waasd"])
        .filter(tile => is_marker(tile))
      else panic("each throw has a marker")
    expect dimmed(doomed.style.background) != dimmed(catchable.style.background)
    if term == "xterm-256color" { expect catchable.style.background == :numbered(226) }
  })
}

const too_long = "Sorry, that line is too long. Give a long challenge on the command line.\n"

// The empty line after it shows the game, and the ending shows my name.
fn session_with(line: Str, has_terminal: Bool) -> Text {
  typed = "{line}\n\nrestart\n{best_moves}\nquit\n"
  run_command("snack-1", input: typed, has_terminal: has_terminal).stdout
}

// The limit counts bytes, even those of a byte-order mark, which isn't part of the command.
test "a line of any kind is refused exactly when it's 4,095 bytes or more, on a terminal"
    with scenarios {
  set_time_limit(120s)
  command = each("", "w", "\u{feff}w", "name Zoë", "new {best_challenge}:Zoë", "quit", "what")
  with_tool(() => {
    padded = command + " ".repeat(5000 - command.size)
    expect session_with(padded, has_terminal: false) == session_with(command, has_terminal: false)
    expect session_with(padded[..4094], has_terminal: true)
      == session_with(command, has_terminal: true)

    refused = session_with("what", has_terminal: true).replace(typo, too_long)
    for size in [4095, 4096, 5000] {
      expect session_with(padded[..size], has_terminal: true) == refused
    }
  })
}
