#!/bin/sh
# A seed has to keep giving the same puzzles, solutions and counts, however they're found. A
# checksum may change only with a rule in NOTES.md or README.md.
set -e

# Takes the checksum to expect, and then the whole command line.
prints_just() {
  expected=$1
  shift
  "$PROGRAM" "$@" > out
  test "$(cksum < out | cut -d ' ' -f 1)" = "$expected" || { echo "changed: $*"; exit 1; }
}

prints() { prints_just "$@" --solutions; }

prints 994753601 7x5 1 2 3 -n 10 -t 400000 --seed 1
prints 2297704134 9x7 1 2 2 3 -n 20 -t 100000 --seed 2
prints 1305950607 14x10 1 2 3 4 -t 60000 --seed 3
prints 3040497040 12x8 1 1 2 2 3 3 -t 20000 --seed 4
prints 2123105076 8x6 1 2 3 -t 100000 --max-positions 60 --seed 5
prints 3368324664 12x8 1 1 2 2 3 3 -t 4000 --max-positions 300000 --seed 6
prints 2315019112 10x6 1 1 1 1 2 2 2 2 3 3 -t 2000 --seed 7
prints 2930282135 40x3 1 2 -t 50000 --seed 8
prints 986774794 255x255 5 8 13 -t 50000 --seed 9
prints 2168997257 3x3 2 1 -t 1000 --seed 10

# This is README.md's example.
prints 3161069738 7x5 1 2 3 --count 1 --seed 1

# The first and third puzzles have only some of their shortest solutions in common.
prints 2237623835 5x3 1 2 --seed 1

# A count above 16 adds searches.
prints 1327683084 7x5 1 2 3 --min-par 20 -n 100 --seed 1
prints 1286586281 9x7 1 2 2 3 --min-par 28 -n 32 -t 16000 --seed 2

# Repeats in other rows are left out.
prints 1297927274 9x7 4 --seed 1
prints 345505703 6x7 2 3 --seed 3

# These planks are long, but have always got their puzzles easily.
prints 1075856075 12x8 3 4 -n 1 --seed 1

# Pontoons that the solutions don't use are left out.
prints 4001244658 7x5 1 2 3 --seed 2 --bare

# One stays for the par, to tell two puzzles apart, and to keep a search within its limit.
prints_just 3031935817 7x5 1 2 3 --seed 6 --bare
prints 2237623835 5x3 1 2 --seed 1 --bare
prints_just 1005728849 8x6 1 2 3 -t 5000 -n 2 --seed 5 --max-positions 60 --bare

# These start again from sketches.
prints 307946291 12x8 4 4 5 -n 2 --seed 1
prints 113535349 5x2 2 2 --seed 1
