#!/bin/sh
# Runs the built program on the largest designs that it takes without --max-crossings.
set -eu
. "$(dirname "$0")/helpers/expect.sh"
. "$(dirname "$0")/helpers/noise.sh"

# Repeats a motif of four rows to 2,000 threads by 12,500 rows, which has to fit a loom with the
# given pedals and any other option. Its picture is compared with one that awk draws.
repeated() {
  printf '%s\n' $1 | write_design ', repeat 500 across, repeat 3125 down'
  awk -v rows="$1" 'BEGIN {
    split(rows, motif)
    for (row = 1; row <= 4; row++) for (i = 0; i < 500; i++) line[row] = line[row] motif[row]
    for (row = 0; row < 12500; row++) print line[row % 4 + 1]
  }' > rows
  expect_cloth 0 20 --shafts 4 --pedals "$2" ${3:-}
}

repeated '##.. .##. ..## #..#' 4
repeated '##.# #... .#.. ..#.' 3
expect_line out '^  face:   down'
repeated '..#. .### #.## ##.#' 3 --sinking
expect_line out '^  face:   down'
expect_line out '^  pedal 1 lowers shaft 3$'

noise 12 40

# This is about the most rows that are paired. The width decides how many pedals they share.
for threads in 16 18 20 22 24 26 28 32 64; do noise "$threads" 17000; done

noise 64 390625
noise 5000 5000
