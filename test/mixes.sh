#!/bin/sh
# Times about the most rows that are paired. The mix of light and dark rows decides how many pedals
# lie within one row's lift.
set -eu
. "$(dirname "$0")/helpers/expect.sh"
. "$(dirname "$0")/helpers/noise.sh"

for threads in 32 44 64; do
  for light in 5 15; do
    for dark in 75 90 97; do noise "$threads" 17000 "$light" "$dark"; done
  done
done
