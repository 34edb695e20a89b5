#!/bin/sh
# Runs the built program on the largest designs that it takes without --max-crossings.
set -eu

# A twill of 2,000 threads by 12,500 rows, whose picture is compared with one that awk draws.
printf 'motif a\n##..\n.##.\n..##\n#..#\nweave a, repeat 500 across, repeat 3125 down\n' > twill
"$PROGRAM" twill --shafts 4 --pedals 4 > out
tail -n 12500 out | awk '{ print $2 }' > picture
awk 'BEGIN {
  split("##.. .##. ..## #..#", motif)
  for (row = 1; row <= 4; row++) for (i = 0; i < 500; i++) line[row] = line[row] motif[row]
  for (row = 0; row < 12500; row++) print line[row % 4 + 1]
}' | cmp - picture

# Designs with no pattern at all, for which the search for pedals has to give up in good time.
# That's about two seconds, and a run is killed after ten seconds of processor time.
# Half of the threads rise, unless two percentages follow the size. The rows then take those in turn.
noise() {
  awk -v threads="$1" -v rows="$2" -v even="${3:-50}" -v odd="${4:-50}" 'BEGIN {
    for (row = 0; row < rows; row++) {
      share = (row % 2 ? odd : even) / 100
      for (thread = 0; thread < threads; thread++) printf "%s", (rand() < share ? "#" : ".")
      print ""
    }
  }' > rows
  { echo 'motif noise'; cat rows; echo 'weave noise'; } > noise
  code=0
  (ulimit -t 10; exec "$PROGRAM" noise --shafts 8 --pedals 8) > out 2> err || code=$?
  [ "$code" = 1 ] || { echo "noise $*: exit code $code: $(cat err)"; exit 1; }
  tail -n "$2" out | awk '{ print $2 }' | cmp - rows
}

noise 12 40

# This is about the most rows that are paired. The width decides how many pedals they share, and the
# mix of light and dark rows decides how many pedals lie within one row's lift.
for threads in 16 18 20 22 24 26 28 32 64; do noise "$threads" 17000; done
for threads in 32 44 64; do
  for light in 5 15; do
    for dark in 75 90 97; do noise "$threads" 17000 "$light" "$dark"; done
  done
done

noise 64 390625
noise 5000 5000
