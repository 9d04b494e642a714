#!/bin/sh
# Runs the built program, $PROGRAM, in an empty folder.
set -eu
examples=$(dirname "$0")/../examples

"$PROGRAM" draw --font "$examples/outline.flf" HI > out
grep -qF '|_| |_|_____|' out
