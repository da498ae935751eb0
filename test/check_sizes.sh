#!/bin/sh
# Runs `check` on whole booklets, and on the largest pictures and searches.
set -e

# Expects every par and solution that's printed to be confirmed, and solved again in the same way.
confirms() {
  "$PROGRAM" "$@" --solutions --seed 1 > booklet
  "$PROGRAM" check booklet --solutions --max-positions 20000 > checked
  grep -e '^Puzzle' -e lift booklet > expected
  grep -v '^Across after move' checked | cmp - expected
  test "$(grep -c '^Across' checked)" -eq "$(grep -c '^Puzzle' booklet)"
}

confirms 7x5 1 2 3 --count 20000 --tries 160
confirms 14x10 1 2 3 4 --count 16
confirms 40x3 1 2
confirms 255x255 5 8 13 --tries 20000
confirms 10x6 1 1 1 1 2 2 2 2 3 3 4 4 --tries 2000

# Draws a lake that has a pontoon at every point. Its first rows have every plank that fits between
# the banks. The start is at the top with a plank of its own, and the goal is at the bottom.
crowded() {
  awk -v width="$1" -v height="$2" -v planked="$3" 'BEGIN {
    printf "   "
    for (c = 0; c < width; c++) {
      printf "  %c%c", (c < 26 ? 32 : 64 + int(c / 26)), 65 + c % 26
    }
    for (r = 1; r <= height; r++) {
      printf "\n%3d  %sO", r, (r == 1 ? "#@===" : "##   ")
      for (c = 3; c < width; c++) printf "%sO", (r <= planked ? "===" : "   ")
      printf "   %s", (r == height ? "X#" : "##")
      if (r == height) break
      printf "\n     ##"
      for (c = 2; c < width; c++) printf "   %s", (r < planked ? "|" : " ")
      printf "   ##"
    }
    print ""
  }'
}

# Expects those lines for standard input, and an exit code of 1.
finds() {
  code=0
  timeout 60 "$PROGRAM" check - > checked || code=$?
  test "$code" -eq 1
  printf '%s\n' "$@" | cmp - checked
}

# This has 128,523 planks, and she walks from corner to corner for each move.
{
  crowded 255 255 255
  for _ in 1 2 3 4 5 6 7 8 9 10; do
    echo 'lift B1-C1, lay IT255-IU255'
    echo 'lift IT255-IU255, lay B1-C1'
  done
  echo 'lift A1-B1, lay IT255-IU255'
} | finds 'Puzzle 1: too big to search' 'Across after move 21'

# This has few enough spans, but runs into the default limit on positions.
crowded 11 4 1 | finds 'Puzzle 1: too big to search'
