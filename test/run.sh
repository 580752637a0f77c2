#!/bin/sh
# Tests the output and exit codes of the built program, $PROGRAM. It runs in an empty folder.
set -eu
. "$(dirname "$0")/helpers.sh"

expect_text() {
  grep -qF -- "$2" "$1" || { echo "expected '$2' in $1, but got: $(cat "$1")"; exit 1; }
}

printf '0 0 1.50 0\n1.5 0 0 1\n0 1 0 0\n' > in
printf 'cut 1: outline: 0,0 1.5,0 0,1 0,0\n' > expected
expect_exit 0 out "$PROGRAM" --gap 0.1 in
diff expected out

# A fix that the member can't be told of is lost output.
cat in in > doubled
expect_exit 0 out "$PROGRAM" --gap 0.1 --svg doubled
expect_text out.err 'fixed: merged'
expect_exit 3 out sh -c '"$PROGRAM" --gap 0.1 --svg doubled 2> /dev/full'

expect_exit 2 out "$PROGRAM" --gap 0.1 missing
expect_text out.err 'no such file or folder'

expect_exit 0 out "$PROGRAM" --help
expect_text out usage
expect_text out 'go to the nearest cut next'
