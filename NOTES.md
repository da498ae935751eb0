# Notes

## Open questions
None.

## Rules that must always hold
1. Planks never cross each other. Each rests on a pontoon at each end, and never passes over one.
2. The stock of each length never changes.
3. The walker lifts only planks that she can reach, and lays them only where she can carry them.
4. Every printed puzzle has the lake and the stock that were asked for, and one pontoon on each bank.
5. A par or a number to go is always the fewest moves that get her across, and playing the hint leaves exactly one fewer.
6. No run prints the same puzzle twice, whatever rows it's in and whichever way up it is.
7. Authors can reprint a booklet from its seed. With the same options, a seed keeps giving the same puzzles, solutions and counts, byte for byte and on any number of cores.
8. With the seed and the other options the same, a larger `--count` never gives a shorter first puzzle, and never finds nothing where a smaller one found a puzzle.
9. `--bare` changes no heading or move. A picture gains nothing, and loses only pontoons that its solution doesn't use.
10. Whatever puzzles the program prints, `check` confirms their pars and solutions, given as many positions.
11. `check` accepts only legal moves, and its `no solution` is never wrong.
12. `check` never passes over a move or a heading. It judges it, or refuses the file.

## Other rules
As in README.md, a *climb* invents a puzzle, and a *search* solves one.

### The game
- The first and last columns of the lake are its banks. She starts at the pontoon on the west bank, and has to reach the one on the east bank.
- Planks lie along rows and columns, never diagonally. Several may rest on one pontoon, and she may lift one from either end.
- A search gives up if, trying spans in reading order, it has listed more than `--max-positions` positions by the time it gets across or runs out of moves. Each search counts afresh. So in `check`, the one from the start may be too big when the one from where the moves leave her isn't, or the other way around.

### Making puzzles
- A plank that would fit only from bank to bank is refused, since it would leave nothing to solve.
- A climb's random choices depend only on the seed and its number.
- Whether a run starts again from sketches doesn't depend on `--count` or `--min-par`. It does so even if a climb after the 16th found a puzzle, and then chooses among the puzzles of both rounds.
- A run uses all its tries, even when every draft is too big. The counts of arrangements cover every climb of both rounds. A try that breaks a rule isn't counted, and an arrangement that comes up again is counted again.
- A pontoon that makes no difference to the search is left out. False trails are kept, except with `--bare`.
- Of two puzzles with the same par, the one with more positions to explore comes first.
- A puzzle is a repeat only of one that's printed. The earlier stays in the rows where it was found, and the next in order takes the repeat's place. If none remains, a run prints fewer than `--count`, and still exits with 0. Puzzles that share only some of their shortest solutions may both be printed, as the first and third of `5x3 1 2 --seed 1` are.
- With `--bare`, a picture loses all its unused pontoons if rules 5, 6 and 10 allow that. Otherwise they go one at a time in reading order, until none can, and the page doesn't mark those that stay. A new solution that's just as short keeps no pontoon by itself.
- A bare picture is a repeat if the solver would solve it just as it does another of the run's pictures, both ways up and in any rows. Of the two, the one whose solutions would change keeps a pontoon. If both would change, the later does.
- If a puzzle fails its last check, the run stops there, and the puzzles before it stand.

### `check`
- Its options may come before or after the word `check`. It refuses those that are only for making puzzles.
- If she can already walk across, it says `par 0`, however many spans there are.
- It takes `~` for water anywhere between the banks, and not just where a pontoon could be.
- The lines that it ignores may come anywhere, even inside a picture, and still count toward line numbers. It also ignores trailing tabs.
- A number on the `Seed:` line is any digits, with or without commas between them.
- A heading is spelled just as it's printed, and its puzzle's number is ignored. A move between a heading and its picture is unreadable.
- A move's number ends with a period. From `lift` on, its spaces and its comma are as printed. A move that's unreadable makes the file so, even after an illegal one.
- Standard error gives one fault of an unreadable file. If that's between two lines, as with a broken upright plank or a second `@`, it names both. For a picture with no `@` or no `X`, it names the line of column letters.
