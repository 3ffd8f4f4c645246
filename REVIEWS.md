# Reviews

## 2027-01-06, after signed challenges
Two small bugs, both in names. I found none in the moves, the marker, the rival or the ghost.
The inputs below use this challenge:

    C=snack-1:3367781123321211545884344478851

### Bugs
1. **A name keeps the spaces around it, unless they're ASCII.** Pasting from a web page can give a
   no-break space (U+00A0), and a Japanese keyboard gives a wide one (U+3000).

       printf 'name Noodle\302\240\nname \343\200\200\n' | tmp/main snack-1

   - Right: "Your challenges are now signed Noodle.", and then "Your challenges are now unsigned."
     The ticket and NOTES.md say that a name loses the spaces around it, and that `name` alone unsigns.
   - Seen: "Your challenges are now signed Noodle .", and then "Your challenges are now signed 　."
     The ending's challenge is then signed with just that space, and a friend who takes it up reads
     "　 took 31 moves, with 0 spills."

2. **A challenge with a blank name is accepted, and its sentences name nobody.** Here all that follows
   the second colon is a zero-width space (U+200B). It takes an edited or damaged challenge, since
   `name` doesn't sign with that character.

       tmp/main "$C:$(printf '\342\200\213')"

   - Right: it's refused as misspelled, as `$C:` and `"$C: "` are. NOTES.md says that a name's invisible
     characters are dropped, and that a challenge with a blank name is misspelled.
   - Seen: " took 31 moves, with 0 spills.", "'s ghost is on your tile, and has served 0." and, at the
     end, "You tied with ." It's accepted after `new` too, and with a no-break space for its name.

### For the owner to decide
These follow from NOTES.md or README.md, but could catch a player out.
- Words that are copied along with a signed challenge join the name. `tmp/main $C:Noodle good luck`
  says "Noodle good luck took 31 moves". After an unsigned challenge they're refused.
- A name can read like a score. `new $C:Al took 12 moves, with 0 spills. Bo` says "Al took 12 moves,
  with 0 spills. Bo took 31 moves, with 0 spills." Should names be kept short?
- `undo` can't take back `restart` or `new`, and nothing is saved. So a slip such as `new banqet`, which
  starts the palace lunch-banqet, loses the run in progress.

### What I tried
- A separate model of the rules, which read each floor plan from the screen, in 200 snacks, 60 lunches
  and 16 banquets. It agreed on the rival's route being legal, on the perfect score, and on hints from
  random places in the snacks. Over 41,000 random lines, with spills, `undo` and `restart`, it agreed
  on the marker, the previews, the score and a signed friend's ghost, and then on each ending.
- About 60 odd names and 1,500 random ones, with quotes, options, control codes, broken UTF-8, emoji and
  other scripts. Every printed challenge that I pasted into a shell or after `new` was accepted. Names
  of up to 600,000 bytes took under a second.
- Signed challenges that are cut short, too long, pasted twice or refused during a race, and `name`
  twice, after the ending and after taking the ending back.
- Color on a pseudo-terminal, with escape codes in a friend's name, and piping the game into itself.
- The given cases, which all match but for the example that turns.jsonl replaces.
- The gaps that the notes name: a bad throw with no dead-end warning (`a` in snack-1), a slack
  trampoline (`sa` in snack-1157) and a dead end (`sswwwsss`, then `d`, in snack-754). Each is as
  described. Another 230 banquet seeds all found a palace, in 0.3 seconds on average.
