# Catch Your Own Soup

Bounce soup over the walls of a sunken palace, then race around by the doors to get your bowl under
it. Serve every customer in fewer moves than the rival courier, and challenge a friend to beat you.

Build it with `stet release -o out/soup`, and then:

    out/soup              # a new, small palace
    out/soup banquet      # a new one of another size: snack, lunch or banquet
    out/soup snack-1      # the palace that a friend played

Type a line of moves and press Enter: `w a s d` walk, `W A S D` sprint, and `.` waits. In snack-1,
`waasd` steps onto a trampoline, and `wD` starts the chase. The top of the map is then:

    ~~~~~~~~~~~~~~~~~~~~~~~~~~~~~~~~~~~~~~~~~~~~~~~~~~~~~~~~~
    ~~~ .  .  . _@_ . [=] .  .  .  .  . ### . Mog .  .  . ~~~
    ~~~ . (5>POT~o~(5)#+# X3 . (5) .  . ### .  .  . (6) . ~~~

You're `_@_`, and the soup, `~o~`, lands on the `X` in 3 moves. `Dds` takes you through the hatch
and catches it. `help` has the map's key, and there are also `hint`, `rival`, `ghost`, `undo`,
`restart`, `new`, `name` and `quit`. The map is in color on a terminal, unless NO_COLOR is set.

`undo` takes back your last line of moves. Once there's none, it takes back the `restart` or `new` that
began the game, and you have the earlier one as you left it.

## Challenges and ghosts
Every ending prints a challenge: the seed, a colon, and a digit for each move that you made and
didn't take back. 1 to 9 stand for `w a s d W A S D .`. It goes wherever a seed does, on the command
line or after `new`:

    out/soup snack-1:3367781123321211545884344478851

Its route is replayed from the kitchen, and may spill. It's refused unless every move can be made and
the last one serves the last customer. So a challenge shows that a route is legal, but not who found
it or with what help. Your ending says who took fewer moves.

A terminal cuts long lines short, so there the game refuses any line of 4,095 bytes or more. It
can't tell that a line was cut if Backspace then brings it under that limit, and plays what's left.
Give a long challenge on the command line. If it's too long even for that, about 130,000 moves on Linux, save
it in a file and pipe it in. Piped lines have no limit, so nothing then warns you if the terminal cuts
one that you type afterward:

    { echo "new $(cat challenge.txt)"; cat; } | out/soup

Your friend's ghost makes a move for each of yours. It reads `\&/` with soup and `_&_` without, and
is only drawn on plain floor, but a line below the map says where it is. `ghost` hides or shows it.
Without a challenge, the ghost is the rival's, and starts hidden.

## Signing a challenge
`name Noodle` signs your challenges until you change it or quit, and `name` alone unsigns them. If
you've already finished, either one prints your challenge again. The name follows a second colon:

    out/soup snack-1:3367781123321211545884344478851:Noodle

Whoever takes it up reads "Noodle" in place of "your friend". A name doesn't prove who played, since
anyone can type any name, or edit the one in a challenge.

A name can be several words, and loses any invisible characters and the spaces around it. If a shell
would misread it, as it would O'Brien, the challenge is printed in quotes. Paste it as it's printed,
on the command line or after `new`.

## What's proved
These hold on any floor plan, for every call that returns. They don't rule out a crash.

**Moves** (src/courier.stet)
- A move is refused exactly when it runs into a wall, the sea or a customer that you can't serve, or
  when you try a sprint, a hatch or a gargoyle's doorway with soup. Any other step or sprint moves
  you or serves someone. A sprint covers two tiles, but stops in a hatch or before an obstacle.
- Soup leaves your bowl exactly when you carry it onto a trampoline, and spilled soup is only
  replaced in the kitchen.
- A customer is served exactly when you walk into them with soup while they're waiting. Nobody
  finishes without serving everyone on the map (src/runs.stet).

**The marker** (src/arcs.stet, src/courier.stet, src/picture.stet)
- A throw is marked where and when its arc comes down, through any combination and tilt. The arc
  goes a tile at a time, stays on the map and ends. Soup that comes back to a trampoline that the
  throw has already used lands there.
- Whatever you do, the marker stays put and counts down by one a move, and the soup lands on it when
  the count runs out. You catch it exactly when you're there, on open floor.
- Each command but `name` that changes the game answers with a map that has the marker and its count
  on the tile where the soup will land.
- On that map, every throw that's one step away has a preview on its landing tile, unless you're
  standing there. `?4` means that it would land in 4 moves, and `??` that throws would land there at
  different times. No other tile shows a countdown.
- The sentence about soup in the air has the same count as the marker. Its directions, and the
  sentences that preview a throw, are only tested.

**The score** (src/games.stet, src/commands.stet)
- Through any play, undo and restart, your game is a route of legal moves from the kitchen, and your
  score is its length. A move that you typed is only dropped once the line has reached a refusal, a
  spill or the end of the game. `undo` takes back just the last line that made a move.
- If the game has no such line, `undo` returns to the game before it, if there was one, with the name
  that you have now. Straight after any moves, `restart` or `new` that changed your game, it gives
  back exactly the game that you had.
- `hint`, `rival` and `help` change nothing. Only `new`, or an `undo` that returns to an earlier game,
  changes the palace, the rival or the challenge.
- You win exactly when you've finished in fewer moves than the rival. The same number is a tie.

**Challenges** (src/challenges.stet, src/routes.stet, src/games.stet, src/commands.stet)
- A challenge that's spelled properly is accepted exactly when its route is legal and ends by serving
  the last customer, in the palace that its seed always makes. If any move can't be made, the replay
  finds the first one.
- The route of any finished game is accepted in the palace where it was played, with the same moves
  and spills.
- Writing a seed, a route and a name as SEED:ROUTE:NAME, and reading that back, changes none of them.
- A signed challenge is accepted exactly when it would be unsigned, with the same palace, the same
  score to beat and the same route for the ghost.
- You start unsigned. `name` changes your name and nothing else, and no other command changes it, not
  even `new` with a signed challenge.

Getting a challenge from your ending into your friend's game is only tested. That covers printing it
with your own seed, route and name, pasting it, and that the command line and `new` then start that
game or give the right refusal.

**The ghost** (src/games.stet, src/commands.stet, src/picture.stet)
- While it's shown and you haven't finished, it's where its route was after your number of moves,
  until that route's last move. `ghost` costs no move, and only that, `new` and an `undo` that returns
  to an earlier game show or hide it.
- Drawing it changes no tile but its own, and only if that's plain floor. All that's said above of
  moves, the marker and the score holds with a ghost too.

**The rival** (src/races.stet)
- The game has a referee, which replays a palace's two routes: the rival's, and the "perfect service"
  that your ending compares you with. It accepts them exactly when the perfect service is shorter,
  and both are legal from the kitchen, spill nothing and end by serving the last customer.
- If you make the rival's moves you tie, and if you make those of the perfect service you win.

## What's checked at run time
The rival's score comes from a legal route, and every palace can be finished in fewer moves, without a
spill. The code that builds palaces and finds routes isn't proved. So the referee checks each palace
before it's shown, and the program stops if either route is rejected.

## What's only tested
- That a seed finds a palace. The builder tries until one passes, which took at most 4 seconds in a
  trial of 6,200 seeds.
- That a seed makes the same game from one version to the next. The floor plans, menus and routes of
  71 seeds, of all three sizes, are pinned in src/shared_seeds.tests. The compiler checks that they
  can't depend on the clock, on chance or on any input but the seed.
- That hints, the "perfect service" and the rival's way to each customer are the shortest with no
  spill, against a plain search.
- That a move which leaves you holding soup in a new dead end is warned of, however you split your
  moves into lines, unless that line spills, and that the warning is never false.
  src/dead_ends.tests tries each move from every state of many small palaces, alone and in a line.
- That splatter leaves the kitchen, trampolines, hatches, gargoyles and customers as they were, in
  color too.
- That the marker has a background of its own, with 16 colors and with 256.
- That a line which is too long for a terminal is refused. test/run.sh types some at a real one, by
  util-linux's `script`.
- That a seed by itself starts the same palace as a challenge with that seed.
- Which challenges count as misspelled, and that a signed one is refused in the same words as an
  unsigned one.
- How a name is tidied and quoted, that it's never shown blank or with spaces around it, and the
  sentences about your friend and the ghost. test/run.sh pastes signed challenges into a real shell.
- That the map shows the ghost where it is, over splatter and the soup's path, and never over you or
  your soup.
- Reading what you type, spelling the rival's route, the rest of the map and the words, including
  the printed score and verdict, and printing it all. src/commands.tests tries every key along a
  rival's route and reads the screen, and test/play.sh plays each size of palace to the end.
