# For the scripts that time the search. They source expect.sh too.

# Tries a design with no pattern at all, for which the search for pedals has to give up in good time.
# That's about two seconds for each face, and a run is killed after 20 seconds of processor time.
# Half of the crossings are #, unless two percentages follow the size. Rows then take those in turn.
noise() {
  awk -v threads="$1" -v rows="$2" -v even="${3:-50}" -v odd="${4:-50}" 'BEGIN {
    for (row = 0; row < rows; row++) {
      share = (row % 2 ? odd : even) / 100
      for (thread = 0; thread < threads; thread++) printf "%s", (rand() < share ? "#" : ".")
      print ""
    }
  }' > rows
  echo "noise $*"
  write_design < rows
  expect_cloth 1 20 --shafts 8 --pedals 8
}
