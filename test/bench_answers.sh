#!/bin/sh
# Plays the benchmark's game on the real yard and on the plain one, which have to answer alike.
. test/checks.inc
cp tests/plain.stet bench/timing.stet "$work"
for file in game.stet main.stet; do
  sed 's|^import railyard|import ./plain|' "bench/$file" > "$work/$file"
done

stet build bench/main.stet -o "$work/real"
stet build "$work/main.stet" -o "$work/plain"
"$work/real" --ticks 1500 > "$work/real.txt"
"$work/plain" --ticks 1500 > "$work/plain.txt" 2> /dev/null
cat "$work/real.txt"
diff "$work/plain.txt" "$work/real.txt"

# At its full length, the game takes the same steps whichever handle slots its objects are given.
"$work/real" > "$work/full.txt" 2>&1
grep '^192522 steps' "$work/full.txt"
grep 'and 1372 at most$' "$work/full.txt"
