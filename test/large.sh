#!/bin/sh
# Gives the built program, $PROGRAM, many banners, a very wide one and very long commands.
set -eu
font=$(dirname "$0")/../examples/outline.flf

commented() { "$PROGRAM" draw --font "$font" "$1" | sed 's/^/# /; s/ *$//'; }
repeated() { awk -v n="$1" '{ all = all $0 "\n" } END { while (n--) printf "%s", all }'; }

commented "ATLAS 12" | repeated 5000 > many.sh
commented "VEGA 12" | repeated 5000 > expected
"$PROGRAM" replace --font "$font" ATLAS VEGA many.sh > out
cmp expected many.sh

commented "$(echo "ZOO" | repeated 2000 | tr '\n' ' ')" > wide.sh
"$PROGRAM" list --font "$font" --word Z0O wide.sh | grep -q '^wide.sh:1:3: ambiguous'

{
  echo "x <y 'a' (b)" | repeated 200000 | tr '\n' ' '
  printf '%s\n' '\\' | repeated 100000 | tr -d '\n'
  echo
  commented ATLAS
} > long.sh
test "$("$PROGRAM" list --font "$font" long.sh)" = 'long.sh:2:3: exact "ATLAS"'

{
  printf '%s\n' 'a-word-that-goes-on\' | repeated 20000
  echo 'a ( b' | repeated 20000
  commented ATLAS
} > open.sh
test "$("$PROGRAM" list --font "$font" open.sh)" = 'open.sh:40001:3: exact "ATLAS"'

{
  echo 'a "$(' | repeated 20000
  commented ATLAS
} > nested.sh
test "$("$PROGRAM" list --font "$font" nested.sh)" = 'nested.sh:20001:3: exact "ATLAS"'

# Banners whose first and last lines differ, among lines that are nearly all quotes.
written() { "$PROGRAM" draw --font "$font" "$1" | sed "s/ *$//; s/.*/echo '&' >> a/; 1s/>>/>/"; }
for word in ATLAS VEGA; do
  {
    for name in a b c; do
      echo "$name $(echo "'' ' _' \"\$a\" '	a'" | repeated 50000 | tr '\n' ' ')"
    done
    written $word | repeated 5000
    echo 'tail -n 1 "$0"'
  } > $word.sh
done
"$PROGRAM" replace --font "$font" ATLAS VEGA ATLAS.sh > out
cmp ATLAS.sh VEGA.sh

# Banners with logos, captions and colors, and one whose lines have a great many of the last two.
dressed() {
  "$PROGRAM" draw --font "$font" "$1" | awk -v count="$2" 'NF {
    printf "echo \""
    for (n = 0; n < count; n++) printf "${C%d}", NR
    printf "%d  %s", NR, $0
    for (n = 0; n < count; n++) printf "%s", NR == 3 ? "  v$V" : "${OFF}"
    print "\""
  }'
}
for word in ATLAS TESS; do
  { dressed $word 1 | repeated 5000; dressed $word 20000; } > $word.sh
done
"$PROGRAM" replace --font "$font" ATLAS TESS ATLAS.sh > out
cmp ATLAS.sh TESS.sh

# Captions that have the word, and one that has a great many of it among commands and colors.
captioned() {
  "$PROGRAM" draw --font "$font" "$1" | awk -v word="$1" -v count="$2" 'NF {
    printf "echo \"%s", $0
    for (n = 0; n < count && NR == 3; n++) printf "  %s $(a ATLAS) ${B}%s $ATLAS.", word, word
    print "\""
  }'
}
for word in ATLAS TESS; do
  { captioned $word 1 | repeated 500; captioned $word 20000; } > $word.sh
done
"$PROGRAM" replace --font "$font" --captions ATLAS TESS ATLAS.sh > out
cmp ATLAS.sh TESS.sh

# One printf that prints many banners, many YAML blocks, and many here-documents among shifts.
for word in ATLAS TESS; do
  rows=$("$PROGRAM" draw --font "$font" $word)
  {
    printf '%s\n' "printf '# %-50s #\\n' \\"
    echo "$rows" | sed "s/.*/'&' \\\\/" | repeated 2000
    echo last
  } > $word.sh
  { echo '- |'; echo "$rows" | sed 's/^/  # /'; } | repeated 2000 > $word.yml
  printf '%s\n' 'a << b << eof' "$rows" eof | repeated 2000 > $word.txt
done
"$PROGRAM" replace --font "$font" ATLAS TESS ATLAS.sh ATLAS.yml ATLAS.txt > out
for kind in sh yml txt; do cmp ATLAS.$kind TESS.$kind; done
