# Notes

## Open questions
None.

## Rules that must always hold
1. Planks never cross each other.
2. A plank rests on a pontoon at each end, and never passes over one.
3. The stock of each length never changes.
4. The walker lifts only planks that she can reach, and lays them only where she can carry them.
5. Every printed puzzle can be solved in its par.
6. No printed puzzle can be solved in fewer moves than its par.
7. Every printed puzzle has the lake and the stock that were asked for, and one pontoon on each bank.
8. With the seed and the other options the same, a larger `--count` never gives a shorter first puzzle, and never finds nothing where a smaller one found a puzzle.
9. No run prints the same puzzle twice, whatever rows it's in and whichever way up it is.
10. A seed gives the same puzzles, solutions and counts on any number of cores.
11. Whatever puzzles the program prints, `check` confirms their pars and solutions, given as many positions.
12. A par or a number to go is always the fewest, and playing the hint leaves exactly one fewer.
13. `check` accepts only legal moves, and its `no solution` is never wrong.
14. With `--bare`, a picture gains nothing, and loses only pontoons that its solution doesn't use.
15. A seed gives the same headings and moves with `--bare` as without it.
16. `check` never passes over a move or a heading. It judges it, or refuses the file.

## Other rules
- The first and last columns of the lake's size are its banks. The walker starts at the one pontoon on the west bank, and has to reach the one on the east bank.
- A puzzle that's made or searched has at most 64 spans that its planks could lie on. `check` reads a picture, and plays moves on it, however many it has. A lake's side is at most 255.
- Planks lie along rows and columns, never diagonally. Several may rest on one pontoon.
- She may lift a plank from either end, and may walk while she carries it. Lifting and laying it is one move.
- Puzzles whose solutions are the same, or differ only by being moved up or down by whole rows, are printed once. That holds either way up. The earlier one stays, in the rows where it was found, and the next in order takes the other's place. If none remains, a run prints fewer than `--count`, and still exits with 0.
- A puzzle is compared only with those that are printed, and not with one that was left out.
- Puzzles that have only some of their shortest solutions in common may both be printed, as the first and third of `5x3 1 2 --seed 1` are.
- Of two puzzles with the same par, the one with more positions to explore comes first.
- A pontoon that makes no difference to the search is left out. False trails are kept, except with `--bare`.
- With `--bare`, a picture loses all its unused pontoons if rules 6, 9 and 11 allow that. Otherwise they go one at a time in reading order, until none can. The page doesn't mark one that stays.
- A bare picture is a repeat if the solver would solve it just as it does another of the run's pictures, both ways up and in any rows. Of two puzzles that would come out the same, the one whose solutions would change keeps a pontoon. If both would change, the later does.
- A bare picture may have a new solution that's as short as the listed one. That alone keeps no pontoon, so `check` may list or hint at the new one.
- A plank that would fit only from bank to bank is refused for making puzzles, since it would leave nothing to solve.
- An arrangement is too big if a search that tries spans in reading order has listed more than `--max-positions` positions by the time it gets across or runs out of moves.
- A run uses all its tries, even when every draft is too big.
- Authors reprint booklets from their seeds, so a run whose first 16 searches find a puzzle from their drafts has to keep printing the same bytes.
- Whether a run starts again from sketches doesn't depend on `--count` or `--min-par`. It does so even if a search after the 16th found a puzzle, and then chooses among the puzzles of both rounds. The counts cover both.
- If a puzzle fails the checks before it's printed, which takes a bug, the run stops there with a panic. The puzzles before it stand.
- A search's random choices depend only on the seed and its number. The counts of arrangements cover all the searches. A try that breaks a rule isn't counted as an arrangement tested. An arrangement that comes up again is counted again.
- The options of `check` may come before or after that word. It refuses those that are only for making puzzles.
- If she can already walk across, `check` says `par 0`, however many spans there are.
- `check` counts positions afresh for each search: one from the start, and one from where the moves leave her. So either may be too big when the other isn't.
- `check` takes `~` for water anywhere between the banks, and not just where a pontoon could be.
- The lines that `check` ignores may come anywhere, even inside a picture, and still count toward line numbers. It also ignores trailing tabs.
- A number on the `Seed:` line is any digits, with or without commas between them.
- A heading is spelled just as it's printed, and its puzzle's number is ignored. A move between a heading and its picture is unreadable.
- A move's number ends with a period. From `lift` on, its spaces and its comma are as printed. A move that's unreadable makes the file so, even after an illegal one.
- Standard error gives one fault of an unreadable file. If that's between two lines, as with a broken upright plank or a second `@`, it names both. For a picture with no `@` or no `X`, it names the line of column letters.
