#!/bin/sh
# Output that can't be written is never lost in silence, whatever the exit code.
set -e

if [ ! -c /dev/full ]; then
  echo "there's no /dev/full to stand for a full disk" > "$SKIP_FILE"
  exit 0
fi

# Takes the exit code to expect, and then the command line.
reports_loss() {
  expected=$1
  shift
  code=0
  "$PROGRAM" "$@" > /dev/full 2> said || code=$?
  test "$code" -eq "$expected" || { echo "exited with $code: $*"; exit 1; }
  test "$(cat said)" = "The program couldn't write its standard output." ||
    { echo "didn't report the loss: $*"; exit 1; }
}

"$PROGRAM" 7x5 1 2 3 --count 1 --seed 1 > right
sed 's/par 24/par 23/' right > wrong_par
reports_loss 101 check right
reports_loss 1 check wrong_par

# These are all the other ways to print, and for a page to fail.
reports_loss 101 --help
reports_loss 101 check --help
reports_loss 101 7x5 1 2 3 --seed 1
{ cat right; echo 'lift A1-B1, lay B4-B5'; } > illegal
{ cat right; echo 'lift A5-B5, lay B4-B5'; } > unfinished
sed 's/@===/@   /' right > unsolvable
for file in illegal unfinished unsolvable; do reports_loss 1 check "$file"; done
reports_loss 1 check right --max-positions 1

# A long report is lost well before the run ends, and that's said just once.
"$PROGRAM" 7x5 1 2 3 --count 5000 --tries 160 --seed 1 > booklet
cat wrong_par booklet > fails_first
cat booklet wrong_par > fails_last
reports_loss 101 check booklet --solutions
reports_loss 1 check fails_first --solutions
reports_loss 1 check fails_last --solutions

# A reader that's only slow loses nothing, so nothing is said.
"$PROGRAM" check fails_last --solutions 2> said | { sleep 1; tail -n 25; } > end
grep -q 'heading says 23' end
test ! -s said
