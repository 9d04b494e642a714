#!/bin/sh
# Replaces banners in scripts that read a payload from themselves. Each has to print its payload
# afterwards, and may be refused only if the new banner needs a deleted row.
set -eu
font=$(dirname "$0")/../examples/outline.flf

while read -r reader; do
  for rows in 6 7; do
    for word in VEGA QUASAR; do
      cat > before <<END
#!/bin/bash
$("$PROGRAM" draw --font "$font" ATLAS | head -n $rows | sed 's/^/# /')
$(echo "$reader" | sed "s/LAST/$((rows + 3))/; s/FIRST/$((rows + 4))/")
exit
payload
END
      cp before script
      "$PROGRAM" replace --font "$font" ATLAS $word script > out || cmp before script
      test "$(bash script)" = payload || { echo "$word in $rows rows broke: $reader"; exit 1; }
      test "$rows $word" = "6 QUASAR" || grep -q ': replaced' out
    done
  done
done <<'END'
tail -n +FIRST "$0"
/usr/bin/tail -n +FIRST <${0} # the rest
x=$(sed 1,LASTd "${BASH_SOURCE[0]}"); echo "$x"
cat "$BASH_SOURCE"|head -n FIRST|cut -d '#' -f 1|grep -x payload
: '#'; awk 'NR > LAST' $0
echo "`sed -n FIRSTp $0`"
END
