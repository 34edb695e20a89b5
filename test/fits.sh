# Expects the design in the file rows to fit a loom with these options, at the default --effort. A
# run is killed after 20 seconds of processor time.
fits() {
  { echo 'motif a'; cat rows; echo 'weave a'; } > design
  (ulimit -t 20; exec "$PROGRAM" design "$@") > out || { echo "$*: $(head -n 6 out)"; exit 1; }
  tail -n "$(wc -l < rows)" out | awk '{ print $2 }' | cmp - rows
}
