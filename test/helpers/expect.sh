# What the scripts in test/ share. Each of those runs in an empty folder, with the built program's
# path in $PROGRAM.

# Runs a command, saves what it prints in the files out and err, and checks its exit code.
expect_exit() {
  expected_code=$1
  shift
  code=0
  "$@" > out 2> err || code=$?
  if [ "$code" != "$expected_code" ]; then
    echo "$*: expected exit code $expected_code, but got $code: $(head -n 6 out; cat err)"
    exit 1
  fi
}

# Expects a line of this file to match this pattern of grep's.
expect_line() {
  grep -q -- "$2" "$1" || { echo "expected '$2' in $1, but got: $(head "$1")"; exit 1; }
}

# Runs a command, and kills it after so many seconds of processor time.
within() {
  (ulimit -t "$1"; shift; exec "$@")
}

# Writes the file design, with standard input as its one motif, and any steps for the weave line.
write_design() {
  { echo 'motif a'; cat; echo "weave a${1:-}"; } > design
}

# expect_cloth CODE SECONDS OPTION...
# Runs the program on the file design. Expects it to end in time with this exit code, and its
# picture to be the file rows.
expect_cloth() {
  cloth_code=$1
  seconds=$2
  shift 2
  expect_exit "$cloth_code" within "$seconds" "$PROGRAM" design "$@"
  tail -n "$(wc -l < rows)" out | awk '{ print $2 }' | cmp - rows
}

# Expects the file rows, as a design, to fit a loom with these options, at the default --effort.
expect_fit() {
  write_design < rows
  expect_cloth 0 20 "$@"
}
