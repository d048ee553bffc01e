#!/bin/sh
# Runs README.md's examples in order in this empty folder, and compares what the built program,
# $PROGRAM, prints with their comments.
set -e

widen() { "$PROGRAM" "$@"; }

sed -n '/^```sh$/,/^```$/{/^```/!p}' "$(dirname "$0")/../README.md" > examples
sed -n 's/.*# //p' examples > expected
test -s expected
. ./examples > printed
diff expected printed
