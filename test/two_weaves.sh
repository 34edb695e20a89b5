#!/bin/sh
# Runs the built program on designs with one weave on the odd threads and another on the even ones.
set -eu
. "$(dirname "$0")/helpers/expect.sh"

# Pairs each of the first rows, on the odd threads, with each of the second, on the even ones.
two_weaves() {
  awk -v odd="$1" -v even="$2" 'BEGIN {
    odd_count = split(odd, odds)
    even_count = split(even, evens)
    for (a = 1; a <= odd_count; a++) {
      for (b = 1; b <= even_count; b++) {
        for (at = 1; at <= length(odds[a]); at++) {
          printf "%s%s", substr(odds[a], at, 1), substr(evens[b], at, 1)
        }
        print ""
      }
    }
  }' > rows
}

# Prints the first so many ways that eight threads can cross a row, leaving out the one with no #.
ways() {
  awk -v count="$1" 'BEGIN {
    for (way = 1; way <= count; way++) {
      for (bit = 0; bit < 8; bit++) printf "%s", (int(way / 2 ^ bit) % 2 ? "#" : ".")
      printf " "
    }
  }'
}

two_weaves '..## #.#. #.## ..#. .#..' '.#.. #.#. #..# .##. #.## ##.# ###.'
expect_fit --shafts 8 --pedals 12
expect_fit --shafts 8 --pedals 12 --sinking

# These have too many rows to be searched. The last has every row that 16 shafts can weave.
two_weaves "$(ways 150)" "$(ways 130)"
expect_fit --shafts 16 --pedals 280 --sinking
two_weaves "........ $(ways 255)" "........ $(ways 255)"
expect_fit --shafts 16 --pedals 510
