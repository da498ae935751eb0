#!/bin/sh
# Runs --bare on whole booklets, and on the largest lakes and searches.
set -e

# Takes a limit on positions, and then the options for making puzzles.
bares() {
  limit=$1
  shift
  "$PROGRAM" "$@" --max-positions "$limit" --solutions --seed 1 > full
  "$PROGRAM" "$@" --max-positions "$limit" --solutions --seed 1 --bare > bare

  # Something changes, but only in a picture's rows, and only from O to ~ (117 and 176 in octal).
  test "$(wc -c < full)" -eq "$(wc -c < bare)"
  test "$(cmp -l full bare | awk '{ print $2, $3 }' | sort -u)" = "117 176"
  grep -v '#$' full > words
  grep -v '#$' bare | cmp - words

  # Every par and solution is confirmed, with no more positions.
  "$PROGRAM" check bare --max-positions "$limit" > checked
  test "$(grep -c '^Across' checked)" -eq "$(grep -c '^Puzzle' full)"
}

bares 20000 7x5 1 2 3 --count 20000 --tries 160
bares 60 8x6 1 2 3 --count 1000 --tries 5000
bares 20000 14x10 1 2 3 4 --count 16
bares 20000 255x255 5 8 13 --count 16 --tries 20000
bares 20000 10x6 1 1 1 1 2 2 2 2 3 3 4 4 --count 16 --tries 2000
bares 4000000000 12x8 1 1 2 2 3 3 --count 16 --tries 4000
