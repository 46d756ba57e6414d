#!/bin/sh
# Plays the built program, $PROGRAM, in an empty folder.
set -e

"$PROGRAM" --rules > out
grep -q 'No beat at his wrist' out

# A long match in each role runs to its verdict. Lines that don't apply are refused and skipped.
yes "$(printf 'pulse\ngaze\nsilent\nnext')" | "$PROGRAM" --as monkey --seed 1 --crossings 100 > out
test "$(grep -c '^Pearls: ' out)" = 100
tail -n 2 out | grep -Eq 'beat|draw'

yes "$(printf 'pulse\nden\nnext')" | "$PROGRAM" --as crocodile --seed 1 --crossings 100 > out
test "$(grep -c '^Pearls: ' out)" = 100
tail -n 2 out | grep -Eq 'beat|draw'

# So does one with tempers, which has marks at every ending, and fits the screen as they grow.
for role in monkey crocodile; do
  yes "$(printf 'pulse\nsilent\nden\nnext')" |
    "$PROGRAM" --as $role --temper secret --seed -9223372036854775808 --crossings 100 > out
  test "$(grep -c '^Marks in all: ' out)" = 100
  test "$(grep -c '^In the next crossing ' out)" = 99
  test "$(grep -c '.\{80\}' out)" = 0
  tail -n 3 out | head -n 1 | grep -q "^The computer's monkey was a "
  test "$(tail -n 1 out)" = '--seed -9223372036854775808 --crossings 100 --temper secret'

  # Its one scorecard has every crossing.
  test "$(grep -Ec '^ +[0-9]+ +(tree|chest) +(tree|den) ' out)" = 100
done

# With no --seed, each run deals from a new one, even when the runs start in the same second.
for _ in 1 2 3 4 5; do "$PROGRAM" --as crocodile < /dev/null | tail -n 1; done > out
test "$(sort -u out | grep -c -e '--seed')" = 5

# A huge line is only a line that it doesn't follow.
head -c 10000000 /dev/zero | "$PROGRAM" --as monkey > out
grep -q "I didn't follow that" out

# Through a pipe, the prompt arrives before the game waits for its answer.
mkfifo answers screen
timeout 20 "$PROGRAM" --as crocodile < answers > screen &
exec 3> answers 4< screen
while read -r line <&4; do
  case $line in "Your turn:"*) break ;; esac
done
echo quit >&3
grep -q 'You leave the river' <&4
wait $!

# Runs a command, and keeps its exit code in the file `code` and its messages in `errors`.
exit_code() { code=0; "$@" 2> errors || code=$?; echo "$code" > code; }

# Input that can't be read isn't taken for quitting.
exit_code "$PROGRAM" --as monkey < . > out
test "$(cat code)" = 1
grep -q 'standard input' errors

# Nor does a game whose screen was lost pass for one that went well.
if [ -w /dev/full ]; then
  exit_code "$PROGRAM" --as monkey < /dev/null > /dev/full
  test "$(cat code)" = 101
  grep -q 'standard output' errors
fi

# It stops quietly once nobody is reading, though its input never ends.
yes look | exit_code timeout 20 "$PROGRAM" --as monkey | head -n 1 > out
test "$(cat code)" = 141
test ! -s errors
