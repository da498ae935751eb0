# Planks and Pontoons

This command makes puzzles for an author to print, and checks a reader's answers to them.

In each puzzle, a walker has to cross a lake on fixed pontoons, with too few planks. She walks along planks for free. In one move she lifts a plank that she can reach, carries it over the others, and lays it across a gap of just its length. Planks can't cross each other or pass over a pontoon. The *par* is the fewest moves that get her across.

## Making puzzles

Build the program. Then give it the lake's size, in columns and rows with its two banks, and the length of each plank:

    stet build
    tmp/main 7x5 1 2 3 --count 1 --seed 1

```text
Puzzle 1: par 24

      A   B   C   D   E   F   G
  1  ##   ~   O   O   O   O   ##
     ##       |           |   ##
  2  ##   O   |   O   ~   |   ##
     ##       |           |   ##
  3  ##   O   O   O   O   |   X#
     ##                   |   ##
  4  ##   O   ~   O   ~   O   ##
     ##                       ##
  5  #@===O   O   ~   ~   O   ##

@ walker   X goal   O pontoon   === and | planks   ~ water   # bank
Seed: 1. Arrangements tested: 66,696.
```

The best puzzles come from lakes up to about 20 wide, with three to six planks. Keep the seed from the last line, since it reprints the same booklet with the same options.

| Option | What it does | Default |
|-|-|-|
| `-n`, `--count N` | Prints up to N puzzles, longest first. Above 16, a run takes longer in proportion. | 3 |
| `--min-par N` | Leaves out shorter puzzles. | 1 |
| `-s`, `--solutions` | Prints the moves, as in `lift A5-B5, lay B4-B5`. | |
| `--bare` | Leaves out the pontoons that a puzzle's solution doesn't use, for beginners. | |
| `-t`, `--tries N` | Makes N attempts to arrange or rearrange the pontoons and planks. More tries tend to find longer puzzles. | 200,000 |
| `--max-positions N` | Gives up on solving an arrangement after N positions. | 20,000 |
| `--seed N` | Repeats an earlier run with the same options. | random |

A puzzle that has an earlier one's solution, in any rows and either way up, is left out. The program exits with 1 if it finds no puzzle, and with 2 for a bad command line or a plainly hopeless lake and stock.

## Checking a puzzle, and a reader's moves

`check FILE` reads pages as they're printed, from standard input if FILE is `-`. A page is a picture, which you may have edited, and may have a heading before it and moves after it. This saves the puzzle above, adds a reader's first move, and gets a hint:

    tmp/main 7x5 1 2 3 --count 1 --seed 1 > tmp/puzzle.txt
    echo 'lift A5-B5, lay B4-B5' >> tmp/puzzle.txt
    tmp/main check tmp/puzzle.txt

```text
Puzzle 1: par 24
Not across after move 1: 23 to go, next lift B4-B5, lay B3-B4
```

| Option | What it does | Default |
|-|-|-|
| `-s`, `--solutions` | Lists a shortest solution from the start, after a puzzle's lines. | |
| `--max-positions N` | Gives up on solving a puzzle after N positions. | 1,000,000 |

Puzzles are numbered in the file's order. Each gets its par, which is 0 if she can already walk across, or else `no solution`, or `too big to search` if it has over 64 places for its planks or too many positions. If its heading's par isn't confirmed, the line ends with ` (heading says 24)`.

Any moves are then played from the start, even if the puzzle is unsolvable or too big, and get one of these:
- `Across after move 26`, if she can walk to the goal after the last.
- `Not across after move 5:` and then the fewest further moves with the first as a hint, or `no solution`, or `too big to search`.
- `Illegal move 3:` and the first reason that applies: `no plank there`, `out of reach`, `wrong length`, `no pontoon at an end`, `passes over a pontoon`, `another plank is in the way` or `can't be carried there`. Play stops there. Laying a plank back where it was is legal, and counts.

The command exits with 0 if every puzzle has a par that agrees with any heading, and all given moves get her across, however slowly. Otherwise it exits with 1. If the file is unreadable, it prints nothing and exits with 2, and standard error gives the reason and any line at fault. If the report can't be written, as on a full disk, standard error says so, and an exit code of 0 becomes 101.

The picture gives the lake and the stock, and its water may be `~` or a space, as may the legend's. A move may be in either case, with either end first, and with or without its indent and number. It belongs to the last picture before it. Blank lines, trailing spaces, carriage returns, byte order marks at the start of any line, the legend and the `Seed:` line are ignored. That line has to be worded as it's printed, with any numbers, and may be cut off after any of its periods. Anything else is unreadable, such as a wrong margin, a broken plank, a move that's off the lake, or one that has landed on the end of the `Seed:` line.

## A beginners' booklet

With `--bare`, a picture shows `~` in place of the pontoons that its solution doesn't use, such as B2 above. A pontoon is used if a plank rests on it at the start, or after any move that `-s` would list. Only the pictures change, so a seed gives the same puzzles, headings, moves and counts.

No plank may pass over a pontoon, so even an unused one can matter. It stays if, without it:
- there would be a solution shorter than the par,
- the puzzle would be too big to search, so that `check` couldn't confirm it with as many positions, or
- the puzzle would repeat another in the same run.

The picture's other unused pontoons still go. A bare picture may also have a new solution that's just as short, which `check` may give in place of the listed one.

## Limits, and puzzles that are missed

The program invents a puzzle by a *climb*, which starts from an easy arrangement and keeps the small changes that tend to make it longer. It solves each arrangement by a *search* through the positions that she can get to. (`--help` calls the climbs "searches" too.)

A lake's side is at most 255. A *span* is a gap that one of the planks could lie on, and a puzzle has at most 64. An arrangement with more spans or too many positions is counted as "too big to search", and is never printed. So a very wide lake spends its spans on a fairly straight route.

Sixteen climbs share the tries, and each offers one puzzle. So a count above 16 adds one climb for each further puzzle. Each of those gets a sixteenth of `--tries`, rounded up, and takes nothing from the others. That's why `-n 160` takes about ten times as long as `-n 16`.

Each climb starts from a *draft*, whose route is sure to be crossable. Long planks, as in `12x8 4 5`, often leave no room for one. So if the first 16 climbs find no puzzle at all, every climb starts again with as many tries, from a *sketch*. A sketch's route may cross itself or branch, and a plank that doesn't fit beside it may lie out of her reach, as in `5x2 2 2`.

Finding no puzzle doesn't show that there is none. These are still missed:
- Chance seldom hits on some puzzles. `18x11 5 9 10` may need more `--tries` or another seed. So may a lake so wide that its route needs nearly all of the 64 spans, and `255x255 1 4` finds nothing.
- A run doesn't start again if `--tries` is below 10,000, or if any arrangement of its first 16 climbs was too big to search. It then misses the puzzles that only a sketch would find.
- Nor does it start again if those climbs found any puzzle, even one below `--min-par`, though a sketch might give a longer one. So where drafts are rare, as for `7x5 1 5 5`, one seed may print fewer or shorter puzzles than another.

These times are from four cores:
- `7x5 1 2 3` takes 0.01 s for a par in the 20s, and `14x10 1 2 3 4` about 0.3 s for a par over 100. A dozen planks can take 10 s.
- Fifty million tries on the small lake take about 1.3 s and 2.5 MB. Memory grows with the count, and `-n 100000` on that lake takes about 90 s and 95 MB.
- Making 45,000 puzzles bare on a 14x10 lake adds about 0.6 s to the run.
- A booklet of 5,000 small puzzles takes 0.03 s to check, and a search that reaches the default limit about 0.2 s and 45 MB. On a 255x255 lake that's full of planks, a move takes up to about 30 ms.

## What's proved, and what's only tested

In short, a puzzle isn't printed unless it has passed a proved check that its solution is legal and that none is shorter. Once `check` has read a page, it's proved to judge it by the rules. Reading and writing the text, and finding good puzzles, are only tested.

The proofs are about the rules as src/rules.stet words them, for any lake and stock. They don't show that a run ends, finds a puzzle, reports every puzzle or never panics. `stet prove` checks the proofs, and `stet test --scripts` runs the tests.

### Checked on every run

Each puzzle that's made, bare or not, gets a last check before it's printed, and the program panics if that fails. It's proved that no puzzle skips this approval, and that passing it means all of these:
- It has the lake and the stock on the command line, with one pontoon on each bank and none outside.
- Its moves are legal and get her across, and the printed par is their number.
- No solution has fewer moves.

So those hold even if the code that invents puzzles has a bug. The program also panics if the faster searches gave a finished puzzle a different par from the solver's. `check` replays the solution behind each par or hint, and panics unless it's legal and gets her across.

### Proved

These are proved of the rules:
- **The referee,** which replays moves, accepts every solution and nothing else. So the walker lifts only a plank that she can walk to, lays it only where she can carry it, goes on from the plank that she laid, and ends up across. Planks never cross or overlap, rest on a pontoon at each end, and pass over none. No move changes the stock of any length.
- **The solver,** which finds the par, overlooks no solution, from the start or from the middle of a game. None is shorter than its par, and a puzzle that it calls unsolvable has none.

These are proved of making puzzles:
- **Choosing** among the puzzles that the climbs offer gives at most `--count`, longest first, and none below `--min-par`. The first is as long as any that was offered.
- **With `--bare`,** a puzzle gains nothing, and loses only pontoons that its solution doesn't use. Leaving them out doesn't change its number, its par or its moves.
- **A page** is put together from the approved puzzle, its par and, if they're asked for, all its moves in order.
- **A climb's small changes** keep a legal arrangement legal, and its lake and stock the same.
- **The memory of recent results** never takes one arrangement's key for another's, and no two arrangements of a lake have the same key. Storing one result changes only its own place. The faster search's table likewise gives the entry for the planks that were asked for, and a new entry says correctly where the carried plank fits.

These are proved of `check`, once it has read a page:
- The puzzle's planks lie legally, and it has one pontoon on each bank.
- Only legal moves are accepted. It stops at the first illegal move, and finds the first reason that applies.
- She's across, or the par is 0, just when she can walk to the goal.
- A par or a number to go is the fewest, and `no solution` is never wrong.
- The first move of a shortest solution leaves exactly one fewer.
- A page passes just when a par is found that agrees with any heading, and any moves get her across.

### Only tested

- **The rules.** Tests show that src/rules.stet says what SPEC.md means. A plain model (src/model.tests) shares no code with the program, and walks, lifts and lays a step at a time. It agrees with the referee move by move in random games, and with the solver on 2,000 random arrangements. It also confirms printed pages with up to eight planks, 64 spans and a par over 100.
- **The command line.** Tests cover reading it, and handing on options such as `--count`, `--min-par`, `--solutions` and `--bare`. They also cover the exit codes, and that lost output is reported.
- **The printed text.** Tests show that each picture and move is spelled correctly, by reading them back with their margins on lakes up to 255x255. They also show that `check`'s lines give the numbers that were found, and that the hint is the first move of the solution that was found.
- **What `check` reads.** It has to read the headings, moves and pictures that are in the file, miss none, refuse the right files and name the right line. Sample pictures have each character changed in turn, and have to be refused or else read as what they show. A move or a heading is pasted at every byte of a booklet, and has to be read or else refused.
- **What `check` confirms.** It confirms whatever is printed, given as many positions. Its hints follow the printed solution without needing more, unless the picture is bare. Its findings are compared with the plain model's in random games.
- **Giving up and counting.** Tests cover when the solver calls a puzzle too big, and the counts of arrangements and positions.
- **How a climb begins and ends.** Drafts and sketches are legal. A finished puzzle has no pontoon that makes no difference to the search, and approval never refuses it.
- **Long planks.** For every stock of two or three planks from 3 to 7, on six lakes from 7x5 to 14x10, a run finds nothing only if trying every route of up to nine spans (src/survey.tests) finds nothing too.
- **The shortcuts.** The faster search, its spare exits, its table's having no repeats, the results that are remembered and the choice of shortcut aren't proved. On long runs of changes, with up to seven planks and 64 spans, each verdict is compared with the solver's, and the faster search is tried at limits on each side of the solver's count. Whole climbs from drafts are compared with plain ones (src/plain.tests). A slip here could change a seed's puzzles or counts, or cause a panic.
- **Repeats.** They're left out, and nothing else is. On small lakes, the choice is checked against all of each puzzle's shortest solutions, in any rows and either way up. Of a puzzle's copies in other rows or upside down, just one is chosen.
- **Which pontoons `--bare` leaves out.** Every unused one goes but those that are needed, by the plain model on thousands of random arrangements. It prints no repeats, by all of each puzzle's shortest solutions on small lakes. Whole booklets are compared, to show that a seed makes the same puzzles with it and that only the pictures change.
- **A larger `--count`.** It never gives a shorter first puzzle, or none in place of one. Pairs of runs are compared on random lakes and options. Tests also check how many tries each climb gets.
- **Reprinting.** A seed gives the same output on any number of cores, and test/same_puzzles.sh pins what a number of seeds print.

## Where things are

NOTES.md has the rules that must always hold. These modules are in src/:

| Module | What it does |
|-|-|
| main | Reads the command line, and runs both commands. |
| puzzle, brief | Define points, spans and puzzles, and what the author asks for. |
| picture, wording | Draw a puzzle, and hold the words of a booklet for printing it and reading it back. |
| chart | Numbers an arrangement's spans in one sweep, with masks of which touch and which cross. |
| position | Holds a layout and the walker's reach as two words, and finds the moves from there. |
| visited, solver | Search breadth first, a position at a time. They decide every printed par and solution. |
| carries, scout | Search faster, a level at a time, and give only a verdict. |
| memo, judge | Rate each change from memory, by resuming a search, by the scout, or else by the solver. |
| draft, sketch, building | Draw the arrangement that a climb starts from, by the steps in building. |
| proposal, change, marks | Choose a small change, apply it, and keep the bits that stand for an arrangement. |
| climb | Anneals an easy puzzle into a long one. |
| maker | Has many climbs take turns on all cores, starts them again from sketches if need be, and chooses their best puzzles. |
| repeats, symmetry | Tell whether a puzzle repeats another, in any rows and either way up. |
| bare | Leaves out the chosen puzzles' unused pontoons, unless that would spoil them. |
| referee | Replays moves with plain coordinates, and says why one is illegal. |
| approval | Checks a puzzle against the brief, the referee and the solver, before it's printed. |
| page_reader, picture_reader, unreadable | Read pages and pictures back for `check`, or say which line is at fault. |
| checker, report | Judge a page that was read, with the solver and the referee, and word the findings. |
| rules | States the rules of the game in the words that claims use. None of it runs. |
| walks, hints, proofs/ | Hold the lemmas. |

A module's tests are beside it, and what they share is in src/helpers/. The scripts in test/ run the built program. The rules, model.tests, plain.tests, survey.tests and the helpers' reading and flipping are kept apart from the code that they check, so that one slip can't change both.
