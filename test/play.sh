#!/bin/sh
# Plays the built program, $PROGRAM, in an empty folder.
set -e

# A fish that never moves is found in the end, and the same seed gives the same duel.
{ yes x | head -n 200; echo all; } > moves
"$PROGRAM" --seed 7 < moves > first
cat moves | "$PROGRAM" --seed 7 > second
cmp first second
grep -q 'The other fish wins' first
grep -q 'Your path' first
grep -q 'It tagged your tail' first

# It made no ripples for the computer to feel.
if grep -q '^It felt' first; then
  echo "a still fish made a ripple"
  exit 1
fi

# Neither a huge line nor a great many lines of nonsense use up a turn.
{ head -c 1000000 /dev/zero | tr '\0' n; echo; yes nonsense | head -n 100000; echo e; } > noise
"$PROGRAM" --seed 18446744073709551615 < noise > out
test "$(grep -c "That isn't a move" out)" = 100001
test "$(grep -c '^You make a' out)" = 1
