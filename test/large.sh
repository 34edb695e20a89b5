#!/bin/sh
# Runs the built program on the largest designs that it takes without --max-crossings.
set -eu
. "$(dirname "$0")/noise.sh"

# Repeats a motif of four rows to 2,000 threads by 12,500 rows, which has to fit a loom with the
# given pedals and any other option. Its picture is compared with one that awk draws.
repeated() {
  { echo 'motif a'; printf '%s\n' $1; echo 'weave a, repeat 500 across, repeat 3125 down'; } > design
  "$PROGRAM" design --shafts 4 --pedals "$2" ${3:-} > out
  tail -n 12500 out | awk '{ print $2 }' > picture
  awk -v rows="$1" 'BEGIN {
    split(rows, motif)
    for (row = 1; row <= 4; row++) for (i = 0; i < 500; i++) line[row] = line[row] motif[row]
    for (row = 0; row < 12500; row++) print line[row % 4 + 1]
  }' | cmp - picture
}

repeated '##.. .##. ..## #..#' 4
repeated '##.# #... .#.. ..#.' 3
grep -q '^  face:   down' out
repeated '..#. .### #.## ##.#' 3 --sinking
grep -q '^  face:   down' out
grep -q '^  pedal 1 lowers shaft 3$' out

noise 12 40

# This is about the most rows that are paired. The width decides how many pedals they share.
for threads in 16 18 20 22 24 26 28 32 64; do noise "$threads" 17000; done

noise 64 390625
noise 5000 5000
