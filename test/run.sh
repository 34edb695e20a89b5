#!/bin/sh
# Tests the output and exit codes of the built program.
set -eu
. "$(dirname "$0")/helpers/expect.sh"

printf '##..\n.##.\n..##\n#..#\n' | write_design
expect_exit 0 "$PROGRAM" design --shafts 4 --pedals 4
expect_line out 'pedal 4 raises shafts 1 4'

expect_exit 2 "$PROGRAM" missing --shafts 4 --pedals 4
expect_line err 'no such file or folder'

expect_exit 0 "$PROGRAM" --help
expect_line out usage

expect_exit 1 "$PROGRAM" design --shafts 3 --pedals 4
expect_line out 'DOES NOT FIT THE LOOM'

# Sheets that were lost aren't taken for a verdict, whether or not the design fits.
if [ -c /dev/full ]; then
  for shafts in 3 4; do
    expect_exit 3 sh -c '"$PROGRAM" design --shafts "$1" --pedals 4 > /dev/full' sh "$shafts"
    expect_line err 'the sheets are incomplete'
  done
fi
