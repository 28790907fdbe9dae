#!/bin/sh
# Runs very large sheets through the built program, $PROGRAM. Each takes a few seconds at most.
set -eu

repeat() { yes "$2" | head -n "$1"; }

# The most strokes that a figure can have, all in one place, so that their numbers crowd.
{
  echo 'pen 1 mm; paper A3'
  echo 'stroke s { (0, 0); (1, 2); (3, 0); measure width from start to end }'
  echo 'figure f {'; repeat 999 'draw s'; echo '}; row f'
} > crowd.reed
timeout 60 "$PROGRAM" crowd.reed -o crowd.svg
[ "$(grep -c 'class="guide"' crowd.svg)" = 999 ]
[ "$(grep -c 'class="dot"' crowd.svg)" = 2997 ]

# A book of 2,000 rows.
{
  echo 'stroke s { (0, 5); (1, 2); (0, 0); measure height from start to end shift 2 }'
  repeat 2000 'row s'
} > book.reed
timeout 60 "$PROGRAM" book.reed -o book.html
[ "$(grep -c 'class="dot"' book.html)" = 10000 ]

# Dots that are far off the paper are refused before they're drawn.
{
  echo 'pen 50 mm; stroke s { (0, 0); (0, 1); measure height from start to end shift 10000 }'
  echo 'figure f {'; repeat 999 'draw s'; echo '}; row f'
} > far.reed
code=0
timeout 60 "$PROGRAM" far.reed 2> err || code=$?
[ "$code" = 1 ]
grep -q "needs at least" err
