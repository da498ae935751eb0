#!/bin/sh
# Output that can't be written is never lost in silence, whatever the exit code.
set -e

if [ ! -c /dev/full ]; then
  echo "there's no /dev/full to stand for a full disk" > "$SKIP_FILE"
  exit 0
fi

# Takes the exit code to expect, and then the command line.
reports_loss() {
  expected=$1
  shift
  code=0
  "$PROGRAM" "$@" > /dev/full 2> said || code=$?
  test "$code" -eq "$expected" || { echo "exited with $code: $*"; exit 1; }
  test "$(cat said)" = "The program couldn't write its standard output." ||
    { echo "didn't report the loss: $*"; exit 1; }
}

"$PROGRAM" 7x5 1 2 3 --count 1 --seed 1 > right
sed 's/par 24/par 23/' right > wrong_par
reports_loss 101 check right
reports_loss 1 check wrong_par
