#!/bin/sh
# Runs the built program on satins, whose pedals the searches don't find in the time that they have.
set -eu
. "$(dirname "$0")/helpers/expect.sh"

# Writes so many rows, each with one # that's seven threads along from the last.
satin() {
  awk -v size="$1" 'BEGIN {
    for (row = 0; row < size; row++) {
      for (thread = 0; thread < size; thread++) printf "%s", (thread == row * 7 % size ? "#" : ".")
      print ""
    }
  }' > rows
}

satin 16
for pedals in 7 10 14; do expect_fit --shafts 16 --pedals "$pedals"; done
expect_fit --shafts 16 --pedals 7 --sinking

satin 20
expect_fit --shafts 20 --pedals 7
satin 24
expect_fit --shafts 24 --pedals 8 --sinking
satin 32
expect_fit --shafts 32 --pedals 9
satin 64
expect_fit --shafts 64 --pedals 12
