# Catch Your Own Soup

Bounce soup over the walls of a sunken palace, then race around by the doors to get your bowl under
it. Serve every customer in fewer moves than the rival courier, and hand the seed to a friend.

Build it with `stet release -o out/soup`, and then:

    out/soup              # a new, small palace
    out/soup banquet      # a new one of another size: snack, lunch or banquet
    out/soup snack-1      # the palace that a friend played

Type a line of moves and press Enter: `w a s d` walk, `W A S D` sprint, and `.` waits. In snack-1,
`waasd` steps onto a trampoline, and `wD` starts the chase. The top of the map is then:

    ~~~~~~~~~~~~~~~~~~~~~~~~~~~~~~~~~~~~~~~~~~~~~~~~~~~~~~~~~
    ~~~ .  .  . _@_ . [=] .  .  .  .  . ### . Mog .  .  . ~~~
    ~~~ . (5>POT~o~(5)#+# X3 . (5) .  . ### .  .  . (6) . ~~~

You're `_@_`, and the soup, `~o~`, lands on the `X` in 3 moves. `Dds` takes you through the hatch
and catches it. `help` has the map's key, and there are also `hint`, `rival`, `undo`, `restart`,
`new` and `quit`. The map is in color on a terminal, unless NO_COLOR is set.

## What's proved
These hold for any move on any floor plan (src/courier.stet):
- Whatever you do, the marker stays put and counts down by one a move, and the soup lands on it when
  the count runs out. You catch it exactly when you're there, on open floor. Drawing the marker, and
  working out the arc that places it, are only tested.
- Soup leaves your bowl exactly when you carry it onto a trampoline.
- Nobody crosses a wall. With soup you can't sprint, or enter a hatch or a gargoyle's doorway, and
  with an empty bowl you can.
- A customer is served exactly when you walk into them with soup, and you've finished only when
  they all are. Spilled soup is only replaced in the kitchen.

And you win exactly when you've finished in fewer moves than the rival's route has (src/games.stet).
Counting your moves is only tested.

## What's checked at run time
Before a palace is shown, a referee replays the rival's route and a shorter one under those rules.
Each has to be legal, spill nothing and end by serving the last customer. It's proved that no race
skips this check (src/races.stet). The referee itself is only tested.

## What's only tested
- That a seed finds a palace, and always the same one. The builder tries until one passes, which
  took at most 3 seconds in a trial of 3,400 seeds.
- That hints and the "perfect service" are the shortest routes with no spill.
- Combinations, undo, and all that's printed. test/play.sh plays each size of palace to the end.
