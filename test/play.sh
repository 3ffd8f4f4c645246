#!/bin/sh
# Plays each size of palace through pipes, a line at a time, knowing only what the game prints.
set -e

# Reads the game's lines into $line until one matches either pattern. Fails if the game ends first.
read_until() {
  while read -r line <&4; do
    case $line in $1 | ${2:-$1}) return ;; esac
  done
  echo "$seed: the game never printed $1"
  exit 1
}

mkfifo typed printed
for seed in snack-2 lunch-4821 banquet-7; do
  timeout 50 "$PROGRAM" "$seed" < typed > printed &
  exec 3> typed 4< printed

  # The hints lead to a perfect win.
  while :; do
    echo hint >&3
    read_until 'The cook whispers: *' 'Everyone has been served.*'
    case $line in Everyone*) break ;; esac
    echo "$line" | cut -d ' ' -f 4 >&3
  done
  echo >&3
  read_until 'YOU WIN!*'
  read_until "That's a perfect service."

  # Its challenge is accepted, with a move for each digit.
  read_until 'Challenge a friend: *'
  digits=${line##*:}
  echo "new ${line##* }" >&3
  read_until "Your friend took ${#digits} moves, with 0 spills."

  # The rival's route, typed back in, ties with no spill. The answer to a typo marks its end.
  printf 'restart\nrival\nx\n' >&3
  read_until "The rival's *"
  while read -r line <&4 && [ "${line%%.*}" != "I didn't catch that" ]; do echo "$line" >&3; done
  read_until 'A dead heat.*'
  read_until 'You took * with 0 spills.*'
  read_until 'Your friend beat you by * moves.'

  echo quit >&3
  read_until 'Mind the step.*'
  wait $!
  exec 3>&- 4<&-
done
