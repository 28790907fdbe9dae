#!/bin/sh
# Runs very large sheets through the built program, $PROGRAM. Each takes a few seconds at most.
set -eu

repeat() { yes "$2" | head -n "$1"; }

# The most strokes that a figure can have, all in one place, so that their numbers crowd.
{
  echo 'pen 1 mm; paper A3'
  echo 'stroke s { (0, 0); (1, 2); (3, 0); measure width from start to end }'
  echo 'figure f {'; repeat 999 'draw s'; echo '}; row f'
} > crowd.reed
timeout 60 "$PROGRAM" crowd.reed -o crowd.svg
[ "$(grep -c 'class="guide"' crowd.svg)" = 999 ]
[ "$(grep -c 'class="dot"' crowd.svg)" = 2997 ]
[ "$(grep -c 'class="tie"' crowd.svg)" = 999 ]

# 4,000 measures almost on one another, so that each count is a stray with no place to go.
{
  echo 'pen 1 mm; paper A3; stroke s { (0, 0); (0, 3)'
  seq 4000 | sed 's|.*|measure height from start to end shift & / 1000|'
  echo '}; row s'
} > strays.reed
timeout 60 "$PROGRAM" strays.reed -o strays.svg
[ "$(grep -c 'class="tie"' strays.svg)" -ge 3998 ]

# A book of 2,000 rows.
{
  echo 'stroke s { (0, 5); (1, 2); (0, 0); measure height from start to end shift 2 }'
  repeat 2000 'row s'
} > book.reed
timeout 60 "$PROGRAM" book.reed -o book.html
[ "$(grep -c 'class="dot"' book.html)" = 10000 ]

# Both again with an indent, which needs each model's edge.
echo 'indent 100 mm' | tee -a crowd.reed >> book.reed
timeout 60 "$PROGRAM" crowd.reed -o crowd.svg
[ "$(grep -c 'class="guide"' crowd.svg)" = 999 ]
timeout 60 "$PROGRAM" book.reed -o book.html
[ "$(grep -c 'class="dot"' book.html)" = 10000 ]

# Dots that are far off the paper are refused before they're drawn.
{
  echo 'pen 50 mm; stroke s { (0, 0); (0, 1); measure height from start to end shift 10000 }'
  echo 'figure f {'; repeat 999 'draw s'; echo '}; row f'
} > far.reed
code=0
timeout 60 "$PROGRAM" far.reed 2> err || code=$?
[ "$code" = 1 ]
grep -q "needs at least" err

# So is ink that would take half a minute to sweep, even though an indent goes by its edge.
{
  echo 'indent 100 mm; stroke s {'
  repeat 20 '(9000, 9000) heading 200 nib 360; (-9000, -3000) heading 90 nib -360'
  echo '}; figure f {'; repeat 999 'draw s'; echo '}; row f'
} > vast.reed
code=0
(ulimit -t 2; "$PROGRAM" vast.reed 2> err) || code=$?
[ "$code" = 1 ]
grep -q "needs at least 76469 by" err

# A line of 60 curved strokes is stretched within a second, whether its gaps are side by side or
# nested. Every stroke changes with the value. The limit is on processor time, so that a busy
# machine can't fail it.
curl='pen 0.5 mm; paper A3 landscape
stroke s(n) { (0, 2) nib 20; (-n / 8, 0) heading left nib 100; (-n / 5, 3) nib 10; (-1, -3) }'
{
  echo "$curl"
  echo 'figure f(n) { draw s(n)'; repeat 59 'draw s(n) gap 1'; echo '}; row f(3 to 15) width 380'
} > flat.reed
{
  echo "$curl"
  echo 'figure f0(n) { draw s(n) }; row f59(3 to 15) width 380'
  for i in $(seq 59); do echo "figure f$i(n) { draw s(n); draw f$((i - 1))(n) gap 1 }"; done
} > nested.reed
for line in flat nested; do
  (ulimit -t 1; "$PROGRAM" $line.reed -o $line.svg)
  [ "$(grep -c 'class="guide"' $line.svg)" = 60 ]
done

# The longest range, on the most strokes.
{
  echo 'pen 0.2 mm; paper A3 landscape; stroke s(n) { (0, 5); (-n / 100, 0) }'
  echo 'figure f(n) { draw s(n)'; repeat 998 'draw s(n) gap 0.1'; echo '}; row f(0 to 100) width 900'
} > longest.reed
timeout 60 "$PROGRAM" longest.reed -o longest.svg
[ "$(grep -c 'class="guide"' longest.svg)" = 999 ]
