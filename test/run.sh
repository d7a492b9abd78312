#!/bin/sh
# Tests the output and exit codes of the built program, $PROGRAM. It runs in an empty folder.
set -eu
here=$(dirname "$0")
examples=$here/../examples

# Runs a command, saves what it prints in the files out and err, and checks its exit code.
expect_exit() {
  expected_code=$1
  shift
  code=0
  "$@" > out 2> err || code=$?
  if [ "$code" != "$expected_code" ]; then
    echo "$*: expected exit code $expected_code, but got $code: $(cat err)"
    exit 1
  fi
}

expect_text() {
  grep -qF -- "$2" "$1" || { echo "expected '$2' in $1, but got: $(cat "$1")"; exit 1; }
}

# Each right answer passes in every one of a million worlds.
for exercise in corridor room cave; do
  expect_exit 0 "$PROGRAM" -e "$exercise" --worlds 1000000 "$examples/$exercise.robot"
  expect_text out 'collected every token  1,000,000'
done

# The real vector instructions give the plain interpreter's counts.
while read -r name exercise expected; do
  "$PROGRAM" -e "$exercise" --worlds 3000 --steps 500 "$examples/$name.robot" > out || true
  counts=$(sed -n 4,7p out | tr -cd '0-9\n' | paste -sd ' ' -)
  [ "$counts" = "$expected" ] || { echo "$name in $exercise: $counts, not $expected"; exit 1; }
done < "$here/plain_counts.txt"

# The largest step limit, and a repeat that takes more steps than a smaller one allows.
printf 'repeat 100000\nend\nrepeat 8\nmove\nend\n' > slow
expect_exit 1 "$PROGRAM" --worlds 100 --steps 4294967295 slow
expect_text out 'CRASH'
expect_exit 3 "$PROGRAM" --worlds 100 slow

# The deepest program, and a very long one.
{ yes 'repeat 1' | head -n 200; echo move; yes end | head -n 200; } > deep
expect_exit 1 "$PROGRAM" deep
yes 'turn left' | head -n 1000000 > long
expect_exit 3 "$PROGRAM" long
expect_text out '=> 10000 | turn left'

expect_exit 2 "$PROGRAM" missing
expect_text err 'no such file or folder'

expect_exit 0 "$PROGRAM" --help
expect_text out usage
