#!/bin/sh
# Plays the built program, $PROGRAM. It runs in an empty folder.
set -e

# The best route in snack-1, as it's typed and as a challenge has it.
best_moves=ssASSDwwassawawwWdWDDdsdddSDDWw
best_digits=3367781123321211545884344478851

"$PROGRAM" --help > out
grep -q SEED out

printf 'help\n\377\376\n..\n' | "$PROGRAM" snack-1 > out
grep -q "I didn't catch that" out
grep -q '^Moves 2 ' out

# The largest palace for many turns, and then a line of a million moves.
{ yes . | head -n 1000; head -c 1000000 /dev/zero | tr '\0' .; } | "$PROGRAM" banquet-7 > out
grep -q '^Moves 1001000 ' out

# A long chain of games, taken back all the way, and one that's left behind at the end.
restarts() { yes '.
restart' | head -n $((2 * $1)); }
{ restarts 5000; yes undo | head -n 10001; restarts 5000; } | "$PROGRAM" snack-1 > out
test "$(grep -c '^That never happened' out)" -eq 10000
test "$(grep -c "^There's nothing to undo" out)" -eq 1

# Repeats a character.
repeat() { head -c "$2" /dev/zero | tr '\0' "$1"; }

# A challenge that's nearly as long as an argument can be.
"$PROGRAM" "snack-1:$(repeat 9 130000)$best_digits" < /dev/null > out
grep -q '^Your friend took 130031 moves' out

# A run of a million moves prints a challenge that can be taken up, and tied.
{ repeat . 1000000; echo "$best_moves"; } > moves
"$PROGRAM" snack-1 < moves | sed -n 's/^Challenge a friend: soup/new/p' > challenge
cat challenge moves | "$PROGRAM" snack-2 > out
grep -q '^Your friend took 1000031 moves' out
grep -q '^You tied with your friend' out

# A signed challenge can be pasted into a real shell, or after new.
soup() { "$PROGRAM" "$@" < /dev/null; }
signed_by() {
  printf 'name %s\n%s\n' "$1" "$best_moves" | "$PROGRAM" snack-1 |
    sed -n 's/^Challenge a friend: soup //p'
}
for name in Noodle 'Mary Ann' Zoë "O'Brien" 'Tom & Jerry' ':-)' '>_<' '$HOME' '"Al" \ *' 'Al -h'; do
  pasted=$(signed_by "$name")
  eval "soup $pasted" > out
  grep -qxF "$name took 31 moves, with 0 spills." out
  printf 'new %s\n' "$pasted" | "$PROGRAM" snack-2 > out
  grep -qxF "$name took 31 moves, with 0 spills." out
done

# A name of a million letters.
echo "new $(signed_by "$(repeat N 1000000)")" | "$PROGRAM" snack-2 > out
test "$(grep "^N*'s$" out | wc -c)" -eq 1000003

# A real terminal cuts each of these lines short. None of them may change the game.
{
  echo waasd
  echo "new snack-1:$(repeat 9 5000)$best_digits"
  echo "new snack-1:$(repeat 9 4048)$best_digits:Noodle"
  repeat . 5000
  printf '\n\nquit\n'
} | timeout 50 script -E never -qec '"$PROGRAM" snack-1' /dev/null > out
refusal='Sorry, that line is too long. Give a long challenge on the command line.'
test "$(grep -cF "$refusal" out)" -eq 3
test "$(grep -o 'Moves [0-9]*' out | tr '\n' ' ')" = 'Moves 0 Moves 5 Moves 5 '
