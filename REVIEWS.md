# Reviews

## 2027-01-06, after signed challenges
Two small bugs, both in names. I found none in the moves, the marker, the rival or the ghost.
The inputs below use this challenge:

    C=snack-1:3367781123321211545884344478851

### Bugs
1. **A name keeps the spaces around it, unless they're ASCII.** Pasting from a web page can give a
   no-break space (U+00A0), and a Japanese keyboard gives a wide one (U+3000).

       printf 'name Noodle\302\240\nname \343\200\200\n' | tmp/main snack-1

   - Right: "Your challenges are now signed Noodle.", and then "Your challenges are now unsigned."
     The ticket and NOTES.md say that a name loses the spaces around it, and that `name` alone unsigns.
   - Seen: "Your challenges are now signed Noodle .", and then "Your challenges are now signed 　."
     The ending's challenge is then signed with just that space, and a friend who takes it up reads
     "　 took 31 moves, with 0 spills."

2. **A challenge with a blank name is accepted, and its sentences name nobody.** Here all that follows
   the second colon is a zero-width space (U+200B). It takes an edited or damaged challenge, since
   `name` doesn't sign with that character.

       tmp/main "$C:$(printf '\342\200\213')"

   - Right: it's refused as misspelled, as `$C:` and `"$C: "` are. NOTES.md says that a name's invisible
     characters are dropped, and that a challenge with a blank name is misspelled.
   - Seen: " took 31 moves, with 0 spills.", "'s ghost is on your tile, and has served 0." and, at the
     end, "You tied with ." It's accepted after `new` too, and with a no-break space for its name.

### For the owner to decide
These follow from NOTES.md or README.md, but could catch a player out.
- Words that are copied along with a signed challenge join the name. `tmp/main $C:Noodle good luck`
  says "Noodle good luck took 31 moves". After an unsigned challenge they're refused.
- A name can read like a score. `new $C:Al took 12 moves, with 0 spills. Bo` says "Al took 12 moves,
  with 0 spills. Bo took 31 moves, with 0 spills." Should names be kept short?
- `undo` can't take back `restart` or `new`, and nothing is saved. So a slip such as `new banqet`, which
  starts the palace lunch-banqet, loses the run in progress.

### What I tried
- A separate model of the rules, which read each floor plan from the screen, in 200 snacks, 60 lunches
  and 16 banquets. It agreed on the rival's route being legal, on the perfect score, and on hints from
  random places in the snacks. Over 41,000 random lines, with spills, `undo` and `restart`, it agreed
  on the marker, the previews, the score and a signed friend's ghost, and then on each ending.
- About 60 odd names and 1,500 random ones, with quotes, options, control codes, broken UTF-8, emoji and
  other scripts. Every printed challenge that I pasted into a shell or after `new` was accepted. Names
  of up to 600,000 bytes took under a second.
- Signed challenges that are cut short, too long, pasted twice or refused during a race, and `name`
  twice, after the ending and after taking the ending back.
- Color on a pseudo-terminal, with escape codes in a friend's name, and piping the game into itself.
- The given cases, which all match but for the example that turns.jsonl replaces.
- The gaps that the notes name: a bad throw with no dead-end warning (`a` in snack-1), a slack
  trampoline (`sa` in snack-1157) and a dead end (`sswwwsss`, then `d`, in snack-754). Each is as
  described. Another 230 banquet seeds all found a palace, in 0.3 seconds on average.

## 2027-01-07, a second look at the same code
One small new bug, which takes a run of about 4,000 moves. I found none in the game itself. The two
bugs above are still there.

### Bugs
1. **On a terminal, `new` refuses a good challenge that's over 4,091 characters long.** This makes
   one, by waiting 5,000 moves and then finishing. `script` stands in for pasting it at a terminal.

       L=$(printf '%05000d\nssASSDwwassawawwWdWDDdsdddSDDWw\n' 0 | tr 0 . | tmp/main snack-1 |
         sed -n 's/^Challenge a friend: soup //p')
       printf 'new %s\nquit\n' "$L" | script -qc 'tmp/main snack-2' /dev/null

   - Right: "Your friend took 5031 moves, with 0 spills.", as on the command line or through a pipe.
     NOTES.md says that every challenge that an ending prints is accepted, and can be pasted after
     `new`. README.md says that `new` even takes one that's too long for the command line.
   - Seen, on Linux: "Sorry, that challenge leaves a customer waiting." It's the same with 140,000
     moves, so README.md's advice fails for anyone who pastes, and the refusal blames the friend's run.
   - Any line is cut at 4,095 bytes there, without a word. A challenge that's cut in its name is
     accepted, with "Noo took 4079 moves" for Noodle, and a line of 5,000 waits makes 4,095 moves.

### For the owner to decide
- With 16 colors (TERM=xterm, linux or screen), the marker has just the colors of a hatch, on the same
  yellow as half of the floor. It can be read, but doesn't stand out. Should it have its own color?

### What I tried
- A new model of the rules, which searched every reachable state of 460 snacks, 200 lunches and 24
  banquets. It agreed on 19,000 hints and the sentences below their maps, with soup in the bowl, in
  the air, spilled and in a dead end. No spill left a palace that couldn't be finished.
- Dead ends in real palaces of every size, 126 of them picked for having one. Of 10,000 lines, about
  1,500 called for a warning. Each of those got exactly one, and no other line got any.
- In the same palaces, that each of the rival's legs is the shortest, its gap to the perfect service,
  and its ghost and tally on every move. The release build printed the same as tmp/main along that route.
- All 100,000 snacks that `soup` or `new` can pick by itself. Each made a palace, with no crash.
- A terminal, with Ctrl-D, Ctrl-C, backspace, an arrow key and 12 color settings. Pasting 17 odd names
  into an interactive bash, including `!!`, and scripts and emoji that need joiners.
- CR LF, a byte-order mark, no last line break, closed input, full output, and a line at a time through
  pipes. Odd seeds and arguments, 40,000 lines in one game (2 seconds), and 5,000 spills (4 seconds).
