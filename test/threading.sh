#!/bin/sh
# Runs the built program on 5,000 threads that are already on 64 shafts.
set -eu
. "$(dirname "$0")/helpers/expect.sh"

# Writes a design of so many rows, in which the threads go through 64 kinds in turn.
design() {
  awk -v rows="$1" 'BEGIN {
    for (bit = 0; bit < 6; bit++) {
      for (thread = 0; thread < 5000; thread++) {
        line[bit] = line[bit] (int(thread % 64 / 2 ^ bit) % 2 ? "#" : ".")
      }
    }
    for (row = 0; row < rows; row++) print line[row % 6]
  }' > rows
  write_design < rows
}

# Weaves the design on this threading, within so many seconds of processor time, and with any other
# option.
weave() {
  expect_cloth 0 "$2" --shafts 64 --pedals 6 --threading "$1" ${3:-}
}

expect_moves() {
  expect_line out "^  moves:  $1 threads$"
}

design 6

# The kinds are on scrambled shafts, and every 50th thread is on the wrong one.
awk 'BEGIN { for (at = 0; at < 5000; at++) print (at * 37 + (at % 50 == 0)) % 64 + 1 }' > slips
weave slips 1
expect_moves 100

# Only the commonest kind can stay on a single shaft, and it has 79 threads.
echo '64 x 5000' > single
weave single 1
expect_moves 4,921

# With no pattern, many kinds contend for each shaft. The answer then needs no more moves.
awk 'BEGIN { for (at = 0; at < 5000; at++) print int(rand() * 64) + 1 }' > noise
weave noise 1
mv out answer
weave answer 1
expect_moves 0

# This is as many crossings as a step may make.
design 5000
weave slips 20
expect_moves 100
weave slips 20 --sinking
expect_moves 100
expect_line out '^  pedal 6 lowers shafts '
