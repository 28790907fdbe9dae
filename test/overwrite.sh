#!/bin/sh
# However the source reaches $PROGRAM, and however the sheet leaves it, the sheet is refused if both
# are one file, and is written if they aren't.
set -eu

reed() { "$PROGRAM" --format svg "$@"; }
after_a_line() { read -r _; "$@"; }

printf '# A lesson.\nstroke s { (0, 5); (0, 0) }; row s\n' > kept
reed kept > sheet

for input in \
  'reed source' \
  'reed - < source' \
  'reed - <> source' \
  'after_a_line reed - < source' \
  'reed /dev/stdin < source'
do
  for output in \
    '-o $target' \
    '-o ./$target.soft' \
    '-o $target.hard' \
    '>> $target' \
    '1<> $target' \
    '-o /dev/stdout >> $target'
  do
    for target in source other; do
      rm -f source* other*
      cp kept source
      : > other
      ln -s $target $target.soft
      ln $target $target.hard

      code=0
      eval "$input $output" 2> err || code=$?

      cmp -s source kept && case $target in
        source) [ $code = 2 ] && grep -q "would overwrite its source" err ;;
        other) [ $code = 0 ] && { cmp -s other sheet || cmp -s other.hard sheet; } ;;
      esac || { echo "$input $output, with $target: exit code $code $(cat err)"; failed=1; }
    done
  done
done

[ -z "${failed-}" ]
