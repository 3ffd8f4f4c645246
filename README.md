# Catch Your Own Soup

You're the soup courier in a sunken palace, in a game that's played by typing lines at a terminal.
A full bowl can't get past the hatches and gargoyles. So you step on a trampoline, which throws the
soup over the walls, and race around by the doors to catch it. You win by serving every customer in
fewer moves than the rival courier.

## Playing a palace
Build the game, and start the palace whose seed is snack-1:

    stet release -o out/soup
    out/soup snack-1

Type a line of moves and press Enter. The letters `w a s d` walk, `W A S D` sprint while your bowl
is empty, and `.` waits. Type `waasd` to step onto a trampoline, and then `wD` to start the chase.
The top of the map now looks like this:

    ~~~~~~~~~~~~~~~~~~~~~~~~~~~~~~~~~~~~~~~~~~~~~~~~~~~~~~~~~
    ~~~ .  .  . _@_ . [=] .  .  .  .  . ### . Mog .  .  . ~~~
    ~~~ . (5>POT~o~(5)#+# X3 . (5) .  . ### .  .  . (6) . ~~~

You're `_@_`, and the soup, `~o~`, lands on the `X` in 3 moves. Type `Dds` to go through the hatch
and catch it. Then walk into each customer, such as Mog, with soup in your bowl. If you spill it,
stop on the `POT` for more.

Type `help` for the map's key and all the commands, or `hint` if you're stuck. `undo` takes back
your last line of moves, and once there's none, the `restart` or `new` that began the game.

With no seed, `out/soup` makes a new small palace. Give it `snack`, `lunch` or `banquet` to choose
the size. The map is in color on a terminal, unless NO_COLOR is set.

## Passing on a challenge
Every ending prints a challenge. It's the seed, a colon and a digit for each of your moves, and then
another colon and your name if you've signed it. Type `name Noodle` to sign, or `name` alone to stop
signing. This command signs, wins snack-1 and picks out the challenge:

    printf 'name Noodle\nssASSDwwassawawwWdWDDdsdddSDDWw\n' | out/soup snack-1 | grep Challenge

It prints this line:

    Challenge a friend: soup snack-1:3367781123321211545884344478851:Noodle

There, `soup` stands for the program. Your friend copies all that follows that word, with any
quotes, and pastes it after `out/soup`, or after `new` in a game:

    out/soup snack-1:3367781123321211545884344478851:Noodle

They get the same palace, and your ghost makes a move for each of theirs. Their ending says who took
fewer moves, and calls you "your friend" if you didn't sign. `ghost` hides or shows your ghost, or
the rival's if there's no challenge. A challenge shows that a route is legal, but not who played it.

A terminal cuts long lines short, so there the game refuses any line of 4,095 bytes or more. If
Backspace brings a cut line under that limit, the game can't tell, and plays what's left. Give a
long challenge on the command line. Beyond about 130,000 moves, save it in a file and pipe it in.
Piped lines have no limit, so nothing then warns you if the terminal cuts one that you type:

    { echo "new $(cat challenge.txt)"; cat; } | out/soup

## What's proved
The compiler proves these rules for every floor plan, though it doesn't rule out a crash.
`stet prove --list-claims` gives their exact wording.

- A move is refused exactly when the rules forbid it, and nobody finishes without bringing soup to
  every customer.
- Soup lands where and when its marker says, and you catch it exactly when you're there, on open
  floor.
- Every line that changes your game is answered with a map, and each count on that map is true.
- Your score is the number of moves that you made and didn't take back. You win exactly when you
  finish in fewer than the rival.
- Straight after any moves, `restart` or `new` that changed your game, `undo` gives back just the
  game that you had. Asking for a hint, the rival's route or help changes nothing.
- A challenge that's spelled properly is accepted exactly when its route is legal and ends by
  serving the last customer. The route of any finished game is such a route.
- A name changes no palace, score or ghost's route, and only `name` changes yours.
- While it's running, the ghost is where its route was after your number of moves. It's only ever
  drawn on plain floor.

One rule is checked on every palace instead. The code that builds palaces and finds routes isn't
proved, so a proved referee replays two routes before you see the palace. The program stops unless
the rival's route is legal, and a shorter one finishes without a spill.

## What's only tested
- Every seed that we've tried finds a palace, and 71 of them are checked to make the game that they
  always have.
- Hints, the rival's way to each customer and the "perfect service" that an ending compares you with
  are as short as a plain search finds.
- You're warned when a catch or a step off a trampoline leaves you holding soup in a dead end,
  unless that line spills, and the warning is never false.
- A challenge survives being printed and pasted, and a name is never shown blank.
- The game reads each kind of line properly, and refuses one that's too long for a terminal.
- The sentences, the colors and the rest of the map, including where the ghost is drawn, are right.

Run `stet prove` for the proofs, and `stet test --scripts` for the tests. The scripts need
util-linux's `script`. SPEC.md is the game's brief, and NOTES.md has its finer rules.
