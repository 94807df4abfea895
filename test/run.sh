#!/bin/sh
# Tests the output and exit codes of the built program, $PROGRAM. It runs in an empty folder.
set -eu
. "$(dirname "$0")/helpers.sh"

printf 'mass a\nmass b\nspring k a b\n' > pair.bridge
expect_exit 0 "$PROGRAM" pair.bridge -o saved
expect_text saved '3 independent energy stores'

cp pair.bridge kept
expect_exit 2 "$PROGRAM" - -o pair.bridge < pair.bridge
expect_text err 'would overwrite the model'
cmp pair.bridge kept

printf 'boat\n' > bad.bridge
expect_exit 1 "$PROGRAM" bad.bridge
expect_text err 'line 1'

expect_exit 2 "$PROGRAM" missing
expect_text err 'no such file or folder'

expect_exit 0 "$PROGRAM" --help
expect_text out usage
