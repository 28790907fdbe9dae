#!/bin/sh
# However a name that ends in .reed is reached, $PROGRAM refuses to save there, and changes no file.
# It still saves to names that only look like one.
set -eu

echo 'stroke s { (0, 5); (0, 0) }; row s' > source
"$PROGRAM" source > sheet

state() { ls -lAR lessons; cat "lessons/$name" 2> /dev/null || true; }

for name in a.reed A.REED meşk.ReEd .reed a.svg.reed a.reed.svg a.reeds areed; do
  for out in "$name" "../lessons/$name" link.svg chain.svg; do
    for before in present missing; do
      for format in '--format svg' '--format html' ''; do
        rm -rf lessons
        mkdir lessons
        [ $before = missing ] || cp source "lessons/$name"
        ln -s "$name" lessons/link.svg
        ln -s link.svg lessons/chain.svg
        state > old

        code=0
        cat source | "$PROGRAM" - $format -o "lessons/$out" 2> err || code=$?

        case $name/$format in
          *.[rR][eE][eE][dD]/*) [ $code = 2 ] && grep -q 'ends in .reed' err && state | cmp -s - old ;;
          *svg) [ $code = 0 ] && cmp -s "lessons/$name" sheet ;;
        esac || { echo "$format -o $out, with $name $before: exit code $code $(cat err)"; failed=1; }
      done
    done
  done
done

[ -z "${failed-}" ]
