#!/bin/sh
# Plays the built program, $PROGRAM, in an empty folder.
set -e

# A fish that never moves is found in the end, and the same seed gives the same duel.
{ yes x | head -n 200; echo all; } > moves
"$PROGRAM" --seed 7 < moves > first
cat moves | "$PROGRAM" --seed 7 > second
cmp first second
grep -q 'The other fish wins' first
grep -q 'Your path' first
grep -q 'It tagged your tail' first

# It made no ripples for the computer to feel.
if grep -q '^It felt' first; then
  echo "a still fish made a ripple"
  exit 1
fi

# Neither a huge line nor a great many lines of nonsense use up a turn.
{ head -c 1000000 /dev/zero | tr '\0' n; echo; yes nonsense | head -n 100000; echo e; } > noise
"$PROGRAM" --seed 18446744073709551615 < noise > out
test "$(grep -c "That isn't a move" out)" = 100001
test "$(grep -c '^You make a' out)" = 1

# The longest kind of match is the same each time, and neither a huge number nor a great many lines
# of nonsense get past the question at its end.
{
  printf 'n\nn\ns\ns\n'
  yes x | head -n 100000
  head -c 1000000 /dev/zero | tr '\0' 1
  echo
  for duel in 1 2 3 4 5 6 7 8 9; do printf '%s\nall\n' "$duel"; done
} > moves
"$PROGRAM" --seed 204 --first-to 9 < moves > first
cat moves | "$PROGRAM" --seed 204 --first-to 9 > second
cmp first second
grep -q '^The other fish wins the match, 9 to 0\.$' first
test "$(grep -c 'Your path' first)" = 9
test "$(grep -c '^It tagged your tail' first)" = 9
test "$(grep -c '^Duel [1-9]: it tagged you' first)" = 90
