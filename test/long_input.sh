#!/bin/sh
# The game gets through a line of 20 MB, and 200,000 more, and can still be played to its end.
set -eu

{
  yes 'ride ' | head -n 4000000 | tr -d '\n'
  echo
  yes 'move tax wool' | head -n 100000
  echo 'wait 9223372036854775807'
  yes 'wait' | head -n 100000
} | "$PROGRAM" --seed -9223372036854775808 > out

grep -q 'That takes 9.* days, and winter comes in 60 days' out
grep -q 'THE REALM IS DISSOLVED' out
