# Planks and Pontoons

Makes puzzles in which a walker crosses a lake on fixed pontoons, with too few planks. She walks along planks for free. In one move she lifts a plank that she can reach, carries it over the others, and lays it across a gap of just its length. Planks can't cross each other or pass over a pontoon. The *par* is the fewest moves that get her across.

Give the lake's size, in columns and rows with its two banks, and then the length of each plank:

    stet build
    tmp/main 7x5 1 2 3 --count 1 --seed 1

```text
Puzzle 1: par 24

      A   B   C   D   E   F   G
  1  ##   ~   O   O   O   O   ##
     ##       |           |   ##
  2  ##   O   |   O   ~   |   ##
     ##       |           |   ##
  3  ##   O   O   O   O   |   X#
     ##                   |   ##
  4  ##   O   ~   O   ~   O   ##
     ##                       ##
  5  #@===O   O   ~   ~   O   ##

@ walker   X goal   O pontoon   === and | planks   ~ water   # bank
Seed: 1. Arrangements tested: 66,696.
```

| Option | What it does | Default |
|-|-|-|
| `-n`, `--count N` | Prints up to N puzzles, longest first | 3 |
| `--min-par N` | Leaves out shorter puzzles | 1 |
| `-s`, `--solutions` | Prints the moves, as in `lift A5-B5, lay B4-B5` | |
| `-t`, `--tries N` | Makes N attempts to draft or change an arrangement. More tries tend to find longer puzzles | 200,000 |
| `--max-positions N` | Gives up on an arrangement after N positions | 20,000 |
| `--seed N` | Repeats an earlier run with the same options | random |

It exits with 1 if it finds no puzzle, and with 2 for a bad command line or a plainly hopeless lake and stock.

A lake's side is at most 255, and a puzzle has at most 64 spans that its planks could lie on. An arrangement with more spans or too many positions is counted as "too big to search", and is never printed. So a very wide lake spends its spans on a fairly straight route, and the best puzzles come from lakes up to about 20 wide with three to six planks.

On four cores, `7x5 1 2 3` takes 0.01 s for a par in the 20s, and `14x10 1 2 3 4` about 0.3 s for a par over 100. A dozen planks can take 10 s. Fifty million tries on the small lake take about 1.3 s and 2.4 MB.

## How it works

| In src/ | |
|-|-|
| puzzle, picture | Points, spans and puzzles, and drawing them |
| chart | Numbers an arrangement's spans in one sweep, with masks of which touch and which cross |
| position | A layout and the walker's reach as two words, and the moves from there |
| visited, solver | Breadth-first search, a position at a time. It decides every printed par and solution |
| carries, scout | A faster breadth-first search, a level at a time, which gives only a verdict |
| memo, judge | Rate each change from memory, by resuming a search, by the scout, or else by the solver |
| arrange, change, climb | Draft an easy puzzle, propose changes to it, and anneal it into a long one |
| maker | Has many climbs take turns on all cores, and chooses their best puzzles |
| referee | Replays a solution with plain coordinates, before its puzzle is printed |

## What's proved, checked and tested

**Proved,** of every game that the referee accepts:
- Planks never cross or overlap, rest on a pontoon at each end, and pass over none.
- No move changes the stock of any length.
- The walker lifts only a plank that she can walk to from where she stands.

It's also proved that no puzzle is drawn until the referee has accepted a solution to it.

**Checked on every run.** The bitmask searches themselves aren't proved. The referee replays each printed puzzle's solution, and the program panics if that breaks a rule or doesn't get her across.

**Only tested:**
- That there's no solution shorter than the par. A plain solver, which has no masks or regions, agrees on 2,000 random arrangements, on annealed puzzles, and on pictures read back from the output.
- That the shortcuts change no answer. The scout is compared with the solver, at limits on each side of its count. Whole climbs are compared with plain ones (src/plain.tests), and test/same_puzzles.sh pins what ten seeds print.
- That the referee keeps track of where she stands, accepts legal solutions, and refuses one that lays a plank where she can't carry it or that stops short of the goal.
- That a puzzle has the lake and the stock that were asked for, and that its picture and moves are printed correctly.
