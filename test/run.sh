#!/bin/sh
# Runs the built program, $PROGRAM, on the example, in an empty folder.
set -eu
examples=$(dirname "$0")/../examples
cp "$examples/outline.flf" "$examples/rescue.sh" .
chmod 750 rescue.sh

"$PROGRAM" list --font outline.flf . > out
diff - out <<'END'
./rescue.sh:3:15: exact "ATLAS"
./rescue.sh:12:7: exact "ATLAS RESCUE"
./rescue.sh:19:3: ambiguous "ATLAS 300" or "ATLAS 30O" or "ATLAS 3OO" or "ATLAS 3O0"
END

if "$PROGRAM" replace --font outline.flf ATLAS ANDROMEDA rescue.sh > out; then exit 1; fi
grep -q 'it needs' out
cmp rescue.sh "$examples/rescue.sh"

# A link stays a link, and the script keeps its mode.
ln -s rescue.sh link
"$PROGRAM" replace --font outline.flf --assume "ATLAS 300" ATLAS VEGA link rescue.sh > out
test -L link
test "$(grep -c replaced out)" = 3
"$PROGRAM" draw --font outline.flf "VEGA RESCUE" | head -n 6 > expected
./rescue.sh | head -n 6 | sed 's/ *$//' | diff expected -

"$PROGRAM" replace --font outline.flf --assume "VEGA 300" VEGA ATLAS rescue.sh > out
cmp rescue.sh "$examples/rescue.sh"
