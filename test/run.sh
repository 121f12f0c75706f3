#!/bin/sh
# Tests the output and exit codes of the built program, $PROGRAM. It runs in an empty folder.
set -eu
. "$(dirname "$0")/helpers.sh"

printf 'insert 10 20 30 40 50 60 70 80 5\ndelete 30\n' > borrow
expect_exit 0 "$PROGRAM" borrow
expect_text out 'structural: the leaves divide the keys differently'

expect_exit 2 "$PROGRAM" missing
expect_text err 'no such file or folder'

expect_exit 0 "$PROGRAM" --help
expect_text out usage
