# What the scripts that try the built program, $PROGRAM, have in common.

fail() { echo "$1"; exit 1; }

# Takes a number of seconds, an exit code and the marker's arguments. Runs the marker, saves what it
# prints in the files out and err, and checks that it exits with that code in that time.
expect_exit_within() {
  seconds=$1
  expected_code=$2
  shift 2
  code=0
  timeout "$seconds" "$PROGRAM" "$@" > out 2> err || code=$?
  [ "$code" = "$expected_code" ] || fail "$*: exit code $code, not $expected_code: $(cat err)"
}

# The same, for a run that only has to end.
expect_exit() { expect_exit_within 60 "$@"; }

# Takes a file, and some text that it has to have.
expect_text() {
  grep -qF -- "$2" "$1" || fail "expected '$2' in $1, which begins: $(head -n 80 "$1")"
}
