# Reviews

## 2027-01-08, of commit 4fbd7c5

**No bug found.** Three things are left for the owner, below.

### What was tried
The built program was compared with a separate model of the game, written for this review.
- **Making puzzles:** 12,700 random command lines (58,000 puzzles), each with and without `--bare`, on lakes up to 255x255 and with `--max-positions` from 1 up. They were checked for the stock, repeats in any rows and either way up, one core against four, a larger count, and what `--bare` takes and changes. `check` confirmed every booklet. The model replayed each run's first four puzzles, and confirmed their pars where that took it under 3,000 positions.
- **`check`:** 33,000 random pictures with legal and illegal moves, which met all seven reasons. Every line, hint and exit code agreed with the model. Hints were also asked for at each step of printed solutions, half a million times, with tight limits.
- **Odd files:** a booklet cut at every byte, and 100,000 with random damage, gave no panic, and nothing was printed for an unreadable one. Also links, pipes, a folder, odd names, line endings, UTF-16, the same page twice, and `check` piped into itself.
- **Sizes:** up to 64 planks, `-n 100000 --bare` (58 s, and no repeats in 19,914 puzzles), and moves on a 255x255 lake that's full of planks.

### For the owner to decide
The first two use puzzle.txt from `tmp/main 7x5 1 2 3 --count 1 --seed 1`.

1. **Should a move that lands on the `Seed:` line be dropped without warning?** If puzzle.txt has lost its last newline, as a pasted page often has, README.md's own recipe joins the move to that line:

       printf %s "$(cat puzzle.txt)" > pasted.txt
       echo 'lift A1-B1, lay B4-B5' | cat pasted.txt - | tmp/main check -

   This prints only `Puzzle 1: par 24` and exits with 0, so a wrong answer passes. With the newline, it says `Illegal move 1: no plank there` and exits with 1. NOTES.md allows it, since any line that begins with `Seed:` is ignored.
2. **Should a byte order mark be ignored after the start of the input?** NOTES.md says that `check` ignores one, and doesn't say where. Only one at the very start is ignored, so a reader's file that was saved with one can't be joined to its puzzle:

       printf '\357\273\277lift A5-B5, lay B4-B5\n' | cat puzzle.txt - | tmp/main check -

   This exits with 2, and says `line 16: a move has to be like "lift A5-B5, lay B4-B5"`, which is just how the line looks. Joining two booklets that were saved with one fails too. No wrong answer is given.
3. **Should `--bare` say when an unused pontoon stays?** This goes with the open question in NOTES.md. The ticket leaves out every one, but 48 of 160 puzzles kept from one to three (`14x10 1 2 3 4 -n 16 --bare`, seeds 0 to 9). The model agrees that each of those is needed to keep the par. Nothing in the output says so, and an author who rubs one out by hand spoils the heading. Without C3, the third puzzle of `7x5 1 2 3 --seed 6 --bare` takes 17 moves, and not 18.

The other gaps that are named were tried, and seem harmless. A hint on a bare picture can differ from the listed move, but the number to go was always right. `5x2 2 2` finds nothing, though it has a puzzle of par 1.

## 2027-01-08, of commit e8611cd

A second review of the same code, which looked where the first didn't. **No bug found.** Two more things are left for the owner, below.

### What was tried
- **The unproved shortcuts:** 4,600 random command lines (31,000 puzzles) printed the same bytes as a scratch build with no scout and no memo. So did a build whose table of carries keeps running out of 32-bit numbers, as it would in a very long run. They had up to eight planks, and included long, thin and 255x255 lakes. `check` confirmed every booklet.
- **NOTES.md's rules about positions:** a new model counted the positions of 99,000 printed puzzles. It agreed on every par, on the order of 51,000 ties, and that none of 500,000 pontoons without a plank could have been tidied away. `check` confirmed each puzzle at just that count, and gave up at one fewer.
- **Finding nothing:** of 1,210 small lakes and stocks, every arrangement was tried for those that print no puzzle. None that's refused as hopeless has one. Larger lakes gave question 1.
- **The command line:** over 100 odd ones, with repeated or joined options, the largest numbers, two files, and a file named `check`. A random seed repeats its run.
- **Input and output:** a full disk, closed streams, signals, a slow writer, and a reader that stalls on a pipe or a terminal.
- **Time:** up to 64 planks with the default options took at most 7.5 s. Long runs with `--bare` reached a par of 490, which `check` confirmed.

### For the owner to decide
1. **Should ordinary stocks of long planks find a puzzle?** `tmp/main 12x8 4 5` exits with 1 and says `found no puzzle of par 1 or more`, with `Arrangements tested: 0`. It does so for seeds 1 to 20, and with `--seed 1 -t 50000000`. Yet `check` gives this picture a par of 6, and its solution moves both planks:

   ```text
         A   B   C   D   E   F   G   H   I   J   K   L
     1  ##   O   ~   ~   ~   ~   O   ~   ~   ~   ~   X#
        ##                                           ##
     2  #@===================O   ~   ~   ~   ~   O   ##
        ##                                       |   ##
     3  ##   ~   ~   ~   ~   ~   ~   ~   ~   ~   |   ##
        ##                                       |   ##
     4  ##   ~   ~   ~   ~   ~   ~   ~   ~   ~   |   ##
        ##                                       |   ##
     5  ##   ~   ~   ~   ~   ~   ~   ~   ~   ~   |   ##
        ##                                       |   ##
     6  ##   O   ~   ~   ~   O   ~   ~   ~   ~   O   ##
        ##                                           ##
     7  ##   ~   ~   ~   ~   ~   ~   ~   ~   ~   ~   ##
        ##                                           ##
     8  ##   ~   ~   ~   ~   ~   ~   ~   ~   ~   ~   ##
   ```

   `12x8 4 4 5` and `14x10 5 5 6` fail in the same way, and have puzzles of par 17 and 16. Of 1,932 lakes and stocks (six lakes from 7x5 to 14x10, with two to four planks of up to 7), 221 found nothing with seed 1. At least 60 of those have a puzzle with every plank on a span that's joined to the route, and 52 of the 60 still found nothing with `-t 3000000`.

   README.md allows it, since "finding no puzzle doesn't show that there is none". But NOTES.md names only stocks "whose only puzzles keep planks away from the route", so the gap is wider than it says, and an author would give up on a good stock.
2. **Should `check` say that its report was lost, when a puzzle also fails?** With puzzle.txt as in the first review:

       sed 's/par 24/par 23/' puzzle.txt | tmp/main check - > /dev/full

   This exits with 1 and says nothing. Without the `sed`, it says `The program couldn't write its standard output.` and exits with 101. So a long report that's cut short may show only the puzzles that passed, with no warning. The exit code is still right, and it's Stet's documented default to report lost output only in place of a 0.
