#!/bin/sh
# The same program and options get the same whole report, on any number of cores and with any
# vector instructions. src/command/reports.tests expects the saved reports with no vectors at all.
set -eu
here=$(dirname "$0")
. "$here/helpers.sh"
stet build "$here/../src/main.stet" --no-avx512 -o narrower

# Takes a build, a number of cores, a piece of homework and a number of worlds.
report() {
  code=0
  STET_CORES=$2 "$1" -e "${3%%-*}" --worlds "$4" "$here/../bench/homework/$3.robot" || code=$?
  echo "exit code $code"
}

# Takes a file with the report that's expected, a piece of homework and a number of worlds.
expect_everywhere() {
  for build in "$PROGRAM" ./narrower; do
    for cores in 1 2 3 8; do
      report "$build" "$cores" "$2" "$3" > out
      diff "$1" out || fail "$2 differs with $build on $cores cores"
    done
  done
}

for saved in "$here"/reports/*.txt; do
  expect_everywhere "$saved" "$(basename "$saved" .txt)" 20000
done

# That's enough worlds for the most parts, and the last is shorter than the others.
for homework in "$here"/../bench/homework/*.robot; do
  name=$(basename "$homework" .robot)
  report "$PROGRAM" 1 "$name" 600001 > one_core
  grep -q '^exit code [013]$' one_core || fail "$name wasn't marked"
  expect_everywhere one_core "$name" 600001
done
