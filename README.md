# Planks and Pontoons

Makes puzzles in which a walker crosses a lake on fixed pontoons, with too few planks. She walks along planks for free. In one move she lifts a plank that she can reach, carries it over the others, and lays it across a gap of just its length. Planks can't cross each other or pass over a pontoon. The *par* is the fewest moves that get her across.

Give the lake's size, in columns and rows with its two banks, and then the length of each plank:

    stet build
    tmp/main 7x5 1 2 3 --count 1 --seed 1

```text
Puzzle 1: par 24

      A   B   C   D   E   F   G
  1  ##   ~   O   O   O   O   ##
     ##       |           |   ##
  2  ##   O   |   O   ~   |   ##
     ##       |           |   ##
  3  ##   O   O   O   O   |   X#
     ##                   |   ##
  4  ##   O   ~   O   ~   O   ##
     ##                       ##
  5  #@===O   O   ~   ~   O   ##

@ walker   X goal   O pontoon   === and | planks   ~ water   # bank
Seed: 1. Arrangements tested: 66,696.
```

| Option | What it does | Default |
|-|-|-|
| `-n`, `--count N` | Prints up to N puzzles, longest first. Above 16, a run takes longer in proportion | 3 |
| `--min-par N` | Leaves out shorter puzzles | 1 |
| `-s`, `--solutions` | Prints the moves, as in `lift A5-B5, lay B4-B5` | |
| `-t`, `--tries N` | Shares N attempts to draft or change an arrangement among 16 searches. More tries tend to find longer puzzles | 200,000 |
| `--max-positions N` | Gives up on an arrangement after N positions | 20,000 |
| `--seed N` | Repeats an earlier run with the same options | random |

Each search offers one puzzle, so a count above 16 adds one search for each further puzzle. Each of those gets a sixteenth of `--tries`, rounded up, and takes nothing from the others. So `-n 160` takes about ten times as long as `-n 16`. A puzzle that has an earlier one's solution, in any rows and either way up, is left out.

It exits with 1 if it finds no puzzle, and with 2 for a bad command line or a plainly hopeless lake and stock. Finding no puzzle doesn't show that there is none.

A lake's side is at most 255, and a puzzle has at most 64 spans that its planks could lie on. An arrangement with more spans or too many positions is counted as "too big to search", and is never printed. So a very wide lake spends its spans on a fairly straight route, and the best puzzles come from lakes up to about 20 wide with three to six planks.

On four cores, `7x5 1 2 3` takes 0.01 s for a par in the 20s, and `14x10 1 2 3 4` about 0.3 s for a par over 100. A dozen planks can take 10 s. Fifty million tries on the small lake take about 1.3 s and 2.5 MB. Memory grows with the count: `-n 100000` on that lake takes about 90 s and 95 MB.

## How it works

| In src/ | |
|-|-|
| puzzle, picture | Points, spans and puzzles, and drawing them |
| chart | Numbers an arrangement's spans in one sweep, with masks of which touch and which cross |
| position | A layout and the walker's reach as two words, and the moves from there |
| visited, solver | Breadth-first search, a position at a time. It decides every printed par and solution |
| carries, scout | A faster breadth-first search, a level at a time, which gives only a verdict |
| memo, judge | Rate each change from memory, by resuming a search, by the scout, or else by the solver |
| arrange, change, climb | Draft an easy puzzle, propose changes to it, and anneal it into a long one |
| maker | Has many climbs take turns on all cores, and chooses their best puzzles |
| referee | Replays a solution with plain coordinates |
| approval | Checks a puzzle against the brief, the referee and the solver, before it's printed |
| rules | The rules of the game, in the words that claims use. None of it runs |
| walks, proofs/ | Lemmas |

## What's proved, checked and tested

The proofs are about the rules as src/rules.stet words them, for any lake and stock. They don't show that a run ends, finds a puzzle or never panics. Reading the command line, and handing on options such as `--count`, `--min-par` and `--solutions`, are only tested.

**Checked on every run.** Each puzzle has to be approved before it's printed, or the program panics. It's proved that no puzzle is printed without that, and that approval means all of these:
- It has the lake and the stock on the command line, with one pontoon on each bank and none outside.
- Its moves are legal and get her across, and the printed par is their number.
- No solution has fewer moves.

So nothing that drafts, rates or anneals a puzzle has to be right for those to hold. The program also panics if a climb's best par, which the scout or the memo may have given, isn't the solver's.

**Proved:**
- **The referee** accepts every solution and nothing else. So the walker lifts only a plank that she can walk to, lays it only where she can carry it, goes on from the plank that she laid, and ends up across. Planks never cross or overlap, rest on a pontoon at each end, and pass over none. No move changes the stock of any length.
- **The solver** overlooks no solution: none is shorter than its par, and a puzzle that it calls unsolvable has none. That covers its chart, its masks, the moves that it skips and its hash table, for any puzzle with its pontoons in order and one on each bank. That its own moves are a solution is left to the referee. When it gives up on a puzzle as too big is only tested.
- **Annealing** keeps a legal arrangement legal, with the same lake and stock. Its marks, which are the memo's key, stay true through every change, and no other arrangement of the lake has the same ones. The proof covers the loop of changes, and not the drafting before it or the tidying after.
- **The memo** answers only from a row that has the whole key, and writing one row leaves the others alone. **A lookup of a carry** gives an entry for the planks that were asked for, and a new entry has the right masks.
- **Choosing** among the climbs' puzzles gives at most `--count`, longest first, and none below `--min-par`. The first is as long as any that was found. Which of the others it leaves out is only tested.
- **A page** is the approved par, the drawing of the approved puzzle and, if they're asked for, a line for each approved move in order. How a drawing or a line is spelled is only tested.

**Only tested:**
- That src/rules.stet says what SPEC.md means. A plain model (src/model.tests) shares no code with the program, and walks, lifts and lays a step at a time. It agrees with the referee move by move in random games, and with the solver on 2,000 random arrangements. It also confirms printed pages with up to eight planks, 64 spans and a par over 100.
- That pictures and moves are spelled correctly. They're read back, with their margins, on lakes up to 255x255.
- That drafts are legal, and that approval never refuses what a climb finds.
- That the shortcuts change no answer. The scout's search, its spare exits, its table's having no repeats and the judge's choice of shortcut aren't proved. On long runs of changes, with up to seven planks and 64 spans, each of the judge's verdicts is compared with the solver's, and the scout is tried at limits on each side of the solver's count. Whole climbs are compared with plain ones (src/plain.tests), and test/same_puzzles.sh pins what a number of seeds print. A slip here could change a seed's puzzles or counts, or cause a panic.
- That repeats are left out, and nothing else is. On small lakes, the choice is checked against all of each puzzle's shortest solutions, in any rows and either way up. Of a puzzle's copies in other rows or upside down, just one is chosen.
- That a printed puzzle has no pontoon that makes no difference to the search.
- That a larger `--count` never gives a shorter first puzzle, or none in place of one, and how many tries each search gets. Pairs of runs are compared on drawn lakes and options.
- The counts of arrangements and positions, and that a seed gives the same output on any number of cores.
