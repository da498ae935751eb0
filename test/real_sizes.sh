#!/bin/sh
# Runs the built program at its default effort, on ordinary lakes and on the largest.
set -e

# Expects at least the given par of all three puzzles.
reaches() {
  par=$1
  shift
  "$PROGRAM" "$@" --seed 1 --min-par "$par" > out
  test "$(grep -c '^Puzzle' out)" -eq 3
}

reaches 18 7x5 1 2 3
reaches 60 11x7 1 2 2 3
reaches 100 14x10 1 2 3 4
reaches 50 12x8 1 1 2 2 3 3 --tries 50000
reaches 40 255x255 5 8 13

# Approval must never refuse a fair puzzle, however many planks or positions it has.
reaches 5 10x6 1 1 1 1 2 2 2 2 3 3 4 4 --tries 5000
reaches 20 12x8 1 1 2 2 3 3 --tries 4000 --max-positions 1000000

# A whole booklet has long puzzles throughout, and a huge count still ends.
"$PROGRAM" 9x7 1 2 2 3 --count 100 --min-par 40 --seed 1 > out
test "$(grep -c '^Puzzle' out)" -ge 50
"$PROGRAM" 7x5 1 2 3 --count 200000 --tries 16 --seed 1 > out
test "$(grep -c '^Puzzle' out)" -ge 1000

# Long planks get a puzzle from every seed, and `check` confirms it.
for brief in '12x8 4 5' '12x8 4 4 5' '14x10 5 6' '14x10 5 5 6' '10x8 4 4 7' '9x7 4 5 6' '8x6 3 3 5'
do
  for seed in $(seq 20); do
    "$PROGRAM" $brief --solutions --seed "$seed" > out
    "$PROGRAM" check out > checked
  done
done

# One row of 64 spans uses every bit of a layout, and has just one puzzle.
"$PROGRAM" 65x1 1 --seed 1 > out
test "$(grep '^Puzzle' out)" = "Puzzle 1: par 63"

# The order in which the threads finish makes no difference.
"$PROGRAM" 8x6 1 2 3 --solutions --seed 5 > first
"$PROGRAM" 8x6 1 2 3 --solutions --seed 5 > second
cmp first second
STET_CORES=1 "$PROGRAM" 8x6 1 2 3 --solutions --seed 5 > alone
cmp first alone

# Nor does it with more searches than can wait at once.
"$PROGRAM" 8x6 1 2 3 --solutions --count 100 --seed 5 > first
STET_CORES=1 "$PROGRAM" 8x6 1 2 3 --solutions --count 100 --seed 5 > alone
cmp first alone

# Nor when the searches start again from sketches.
"$PROGRAM" 12x8 4 4 5 --solutions --count 100 --seed 5 > first
STET_CORES=1 "$PROGRAM" 12x8 4 4 5 --solutions --count 100 --seed 5 > alone
cmp first alone
