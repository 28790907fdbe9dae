#!/bin/sh
# Tests the output and exit codes of the built program, $PROGRAM. It runs in an empty folder.
set -eu

# Runs a command, saves what it prints in the files out and err, and checks its exit code.
expect_exit() {
  expected_code=$1
  shift
  code=0
  "$@" > out 2> err || code=$?
  if [ "$code" != "$expected_code" ]; then
    echo "$*: expected exit code $expected_code, but got $code: $(cat err)"
    exit 1
  fi
}

expect_text() {
  grep -qF -- "$2" "$1" || { echo "expected '$2' in $1, but got: $(cat "$1")"; exit 1; }
}

echo 'stroke s { (0, 5); (0, 0); measure height from end to start }; row s' > in.reed
cp in.reed kept.reed
expect_exit 0 "$PROGRAM" in.reed -o sheet.svg
[ "$(grep -c 'class="dot"' sheet.svg)" = 5 ]

# A link can lead to the source. If that's a .reed file, its name is refused first.
ln -s in.reed lesson.svg
expect_exit 2 "$PROGRAM" in.reed -o lesson.svg
expect_text err "ends in .reed"
cmp in.reed kept.reed

cp in.reed in.txt
ln -s in.txt link.svg
expect_exit 2 "$PROGRAM" in.txt -o link.svg
expect_text err "the sheet would overwrite its source"
cmp in.txt kept.reed

# Standard input can be the file that --out names. From another file or a pipe, it's accepted.
cp in.reed in.svg
for source in - /dev/stdin; do
  expect_exit 2 "$PROGRAM" "$source" -o in.svg < in.svg
  expect_text err "the sheet would overwrite its source"
  cmp in.svg kept.reed
done

# It's still that file if it's open for writing too.
expect_exit 2 "$PROGRAM" - -o in.svg <> in.svg
cmp in.svg kept.reed

echo old | tee redirected.svg > piped.svg
expect_exit 0 "$PROGRAM" - -o redirected.svg < in.reed
cat in.reed | expect_exit 0 "$PROGRAM" - -o piped.svg
cmp redirected.svg sheet.svg
cmp piped.svg sheet.svg

# A link to a stream has no file behind it.
if [ -e /proc/self/fd/1 ]; then
  "$PROGRAM" in.reed --format svg -o /proc/self/fd/1 | cmp - sheet.svg
fi

expect_exit 1 "$PROGRAM" in.reed --pen 50
expect_text err "in.reed:1:68: with a 50 mm pen, 's' needs at least"

expect_exit 0 "$PROGRAM" --help
expect_text out usage
