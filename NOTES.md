# Notes

## Rules that must always hold
1. Soup lands exactly where and when the preview and the marker promised, whatever I do meanwhile.
   So every count on the map is true of every throw that would land on that tile.
2. If my bowl is under the soup when it lands on open floor, I catch it.
3. Every palace can be finished without a spill, in fewer moves than the rival takes.
4. The rival's score is the length of a legal route, which I could type in myself.
5. Nobody walks through a wall. With soup I can't sprint, use a hatch or pass a gargoyle, and with
   an empty bowl I can.
6. A customer is only served from a full bowl, and I've only finished when all of them are.
7. My friend gets the same palace, menu and rival from the same seed, with or without a challenge.
   A name changes none of those, nor any score or ghost's route.
8. My score counts each move that I made and didn't take back, once.
9. I'm warned of a dead end however I split my moves into lines, unless that line spills, and the
   warning is never false.
10. A challenge is accepted exactly when its route is legal and ends by serving the last customer.
    So every one that an ending prints is accepted, with that run's palace, moves and spills,
    whatever name signs it.
11. The ghost is where its route really was after my number of moves. It never changes my game, and
    never hides a count or a landmark.
12. `undo` straight after a `restart` or `new` that changed my game gives me back just the game that
    I had.
13. A line that arrives from a terminal with 4,095 bytes or more is refused, and never changes my
    game. A cut line that Backspace has brought under that limit is played like any other.
14. Nobody's name is ever shown blank, or with spaces around it.

## Other rules that a player would notice
### Soup
- Soup flies one tile a move, starting with the move after the throw. The courier moves first, and
  then the soup. Soup that would leave the map falls in the sea at its rim.
- A trampoline is slack for the rest of a throw once it has been used, so soup that comes back to
  it lands there. Standing on a trampoline doesn't stop a bounce, and catching soup on one doesn't
  throw it again.
- A spill costs the trip back to the kitchen, and nothing else. Any move that ends there after the
  spill fills the bowl, including a wait.
- A run with a spill can win, even in fewer moves than a perfect service, but is never perfect, and
  its ending says so. Hints never suggest a spill.
- The bowl can't be tipped out. A courier who's shut in with soup and no trampoline has to `undo` or
  `restart`.

### Moves and lines
- A sprint goes straight. It stops after one tile if that's a hatch, or if the next is blocked.
- Serving takes a move, and leaves the courier where they stand. One bowl feeds everyone, in any
  order. Customers block the way, even once they're served.
- A refused move is free. A refusal, a spill or the last customer drops the rest of the line. A line
  with a character that isn't a move makes no move at all.
- A dead end is a catch, or a step off a trampoline with soup, that leaves no way to finish without
  a spill. The game says so once, after the news of that line, even if the soup is in the air again.
  A bad throw or a bad chase, begun where there was a way on, gets no warning.
- `undo` goes back through any number of games. Each returns as I left it, ghost and all, but with
  the name that I have now. A refused `new` changes nothing, and nor does a `restart` at 0 moves.
  Any other `new` can be taken back, even if it starts the same game again.
- The limit on a terminal's line counts all that comes before its line feed.
- The end of input quits, with exit code 0. Nothing is saved.

### The map
- Each throw that's one step away has a preview on its landing tile. Where several would land
  together, it has their count if they agree on it, and reads `??` if they don't. The courier hides
  a preview on their own tile. The lines below the map give every throw.
- The marker has a background that no floor, wall, sea, landmark or preview has. It's gold, or black
  under yellow text with 16 colors, and red where the soup can't be caught.
- Splatter shows only on floor, wall and sea. All else keeps its text and its colors.

### Palaces and seeds
- The rival takes the shortest way to each customer in the ticket's order, and is only on the map as
  a ghost. The best route is at least 4 moves shorter, and the rival's is 1/8 to 1/2 longer than it.
- Every palace has a gargoyle and a hatch, its best route has a combination, and no customer can be
  reached without a throw.
- A seed is SIZE-NAME, in letters, digits and dashes, and capitals make no difference. A name by
  itself is a lunch. A size with just a dash is refused for lacking a name. A bad seed or challenge
  on the command line exits with 2.

### Challenges and ghosts
- In a challenge, the digits 1 to 9 stand for `w a s d W A S D .`. Its route may spill and go on,
  and only its moves count. It's printed on a line that's never wrapped.
- Any word with a colon is read as a challenge, and all that follows a second colon is the name.
  It's misspelled if that name is blank, or if its seed is just a size, with or without a dash.
- A challenge is refused for the first of these: its spelling, its first move that's refused or
  comes after the last customer, or a customer left waiting.
- A friend's ghost starts shown, and the rival's starts hidden. `ghost` is free, even after the
  ending, and answers as an empty line would. `restart`, and `undo` within a game, keep the
  challenge and whether the ghost is shown. `new` starts both afresh.
- The ghost is drawn over the soup's path and splatter, and under me, my soup, the marker and
  previews. Its bowl reads as empty while its soup is flying or spilled. It leaves the map on its
  last move. Its line above "Moves" is there unless it's hidden or I've finished.

### Names
- I start unsigned. `name` is free and shows no map, and after the ending it prints the challenge
  again.
- A name is any text, with its capitals, and always takes "'s". Mine and my friend's alike lose
  their invisible characters, and then all that Unicode counts as white space at their ends. If
  nothing's left, the name is blank, and `name` unsigns. Other control characters are shown as `?`.
- The invisible characters are Unicode's default-ignorable ones, the blank Braille cell, and any
  accent with nothing to sit on. But joiners, variation selectors and flags' tags stay, since emoji
  and some scripts need them, unless they begin the name or follow a space or a letter from A to Z.
- Sentences show a run of spaces or tabs in a name as one space, and so too a line break on the
  command line. One that's written as `$'\n'` in a quoted challenge after `new` still breaks the
  sentence.
- An unsigned challenge is one word, but a name may be several, on the command line or after `new`.
  The challenge is printed in single quotes if a shell would misread the name, as with O'Brien, or
  if one of its words looks like an option.
