#!/bin/sh
# Tests the output and exit codes of the built program, $PROGRAM. It runs in an empty folder.
set -eu

# Runs a command, saves what it prints in the files out and err, and checks its exit code.
expect_exit() {
  expected_code=$1
  shift
  code=0
  "$@" > out 2> err || code=$?
  if [ "$code" != "$expected_code" ]; then
    echo "$*: expected exit code $expected_code, but got $code: $(cat err)"
    exit 1
  fi
}

expect_text() {
  grep -qF -- "$2" "$1" || { echo "expected '$2' in $1, but got: $(cat "$1")"; exit 1; }
}

printf 'motif twill\n##..\n.##.\n..##\n#..#\nweave twill\n' > twill
expect_exit 0 "$PROGRAM" twill --shafts 4 --pedals 4
expect_text out 'pedal 4 raises shafts 1 4'

expect_exit 2 "$PROGRAM" missing --shafts 4 --pedals 4
expect_text err 'no such file or folder'

expect_exit 0 "$PROGRAM" --help
expect_text out usage

expect_exit 1 "$PROGRAM" twill --shafts 3 --pedals 4
expect_text out 'DOES NOT FIT THE LOOM'

# Sheets that were lost aren't taken for a verdict, whether or not the design fits.
if [ -c /dev/full ]; then
  for shafts in 3 4; do
    expect_exit 3 sh -c '"$PROGRAM" twill --shafts "$1" --pedals 4 > /dev/full' sh "$shafts"
    expect_text err 'the sheets are incomplete'
  done
fi
