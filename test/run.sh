#!/bin/sh
# Plays the built program through pipes, and waits for each answer before it sends the next line.
set -eu

mkfifo commands answers
timeout 60 "$PROGRAM" --seed 1 < commands > answers &
game=$!
exec 3> commands 4< answers

await() {
  while read -r line <&4; do
    case $line in *"$1"*) return ;; esac
  done
  echo "the game never said: $1"
  exit 1
}

await '== Emberley, year 1, day 1'
echo 'ride dunwold gallop' >&3
await '== Dunwold, year 1, day 4'
printf '\377\033[2J\n' >&3
await 'no such command'
echo quit >&3
await 'The Speaker dismounts.'
wait "$game"
