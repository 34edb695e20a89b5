# Tries a design with no pattern at all, for which the search for pedals has to give up in good time.
# That's about two seconds for each face, and a run is killed after 20 seconds of processor time.
# Half of the threads rise, unless two percentages follow the size. The rows then take those in turn.
noise() {
  awk -v threads="$1" -v rows="$2" -v even="${3:-50}" -v odd="${4:-50}" 'BEGIN {
    for (row = 0; row < rows; row++) {
      share = (row % 2 ? odd : even) / 100
      for (thread = 0; thread < threads; thread++) printf "%s", (rand() < share ? "#" : ".")
      print ""
    }
  }' > rows
  { echo 'motif noise'; cat rows; echo 'weave noise'; } > noise
  code=0
  (ulimit -t 20; exec "$PROGRAM" noise --shafts 8 --pedals 8) > out 2> err || code=$?
  [ "$code" = 1 ] || { echo "noise $*: exit code $code: $(cat err)"; exit 1; }
  tail -n "$2" out | awk '{ print $2 }' | cmp - rows
}
