#!/bin/sh
# Tests the output and exit codes of the built program, $PROGRAM. It runs in an empty folder.
set -eu
here=$(dirname "$0")
. "$here/helpers.sh"
examples=$here/../examples
modest_steps=500  # limits.stet says why.

# Checks the count of each outcome in the report that's in the file out.
expect_counts() {
  counts=$(sed -n 4,7p out | tr -cd '0-9\n' | paste -sd ' ' -)
  [ "$counts" = "$2" ] || fail "$1: $counts, not $2"
}

# Each right answer passes in every one of a million worlds.
for exercise in corridor room cave; do
  expect_exit 0 -e "$exercise" --worlds 1000000 "$examples/$exercise.robot"
  expect_text out 'collected every token  1,000,000'
done

# That's at the default limit. A modest one is too low for some winding caves, and the report says so.
expect_exit 3 --steps "$modest_steps" --worlds 1000000 "$examples/cave.robot"
expect_counts "the right answer in $modest_steps steps" '999917 0 0 83'

# Even with one step, each exercise has a world to show. No world that one step solves can catch out
# a program that just takes, and that's only known once they've all been looked at.
echo take > just_take
for exercise in corridor room cave wild; do
  expect_exit 3 -e "$exercise" --steps 1 "$examples/cave.robot"
  expect_text out 'still going after 1 step.'
  expect_exit 1 -e "$exercise" --steps 1 --worlds 1000000 just_take
  expect_text out 'No world is shown, since no way was found to solve a failing one in 1 step.'
done

# The real vector instructions give the plain interpreter's counts.
while read -r name exercise expected; do
  "$PROGRAM" -e "$exercise" --worlds 3000 --steps "$modest_steps" "$examples/$name.robot" > out || true
  expect_counts "$name in $exercise" "$expected"
done < "$here/plain_counts.txt"

# These counts are from an earlier marker, which had the plain generator and ran every step. The
# winding cave's outcome has been put in place of the last cave's.
while read -r name expected; do
  homework=$here/../bench/homework/$name.robot
  "$PROGRAM" -e "${name%%-*}" --worlds 20000000 "$homework" > out || true
  expect_counts "$name" "$expected"
done < "$here/homework_counts.txt"

# Endless loops are spotted. Using up these steps would take hours.
printf 'while tokens remain\nif wall ahead\nturn right\nelse\nmove\nend\nend\n' > endless
expect_exit 3 -e wild --worlds 1000000 --steps 50000000 endless
expect_counts endless '0 0 0 1000000'

# The one that's shown isn't followed to the limit either.
expect_exit_within 20 3 --steps 4294967295 endless
expect_text out 'this loop never ends'

# They're spotted in a longer program too, whose robots spread out.
{
  echo 'while tokens remain'
  for way in left right right left left left right left right right; do
    printf 'if wall ahead\nturn %s\nelse\nmove\nend\n' "$way" right
    echo take
  done
  echo end
} > wandering
expect_exit_within 20 3 -e wild --steps 4294967295 wandering
expect_counts wandering '731 0 0 9269'

# The largest step limit, and a repeat that takes more steps than a smaller one allows.
printf 'repeat 100000\nend\nrepeat 8\nmove\nend\n' > slow
expect_exit 1 --worlds 100 --steps 4294967295 slow
expect_text out 'CRASH'
expect_exit 3 --worlds 100 slow

# The deepest program, and a very long one.
{ yes 'repeat 1' | head -n 200; echo move; yes end | head -n 200; } > deep
expect_exit 1 deep
yes 'turn left' | head -n 1000000 > long
expect_exit 3 long
expect_text out '=> 10000 | turn left'

# The long one gets the same report with a CR alone at the end of each line, and a slip at its end
# gets the right number.
mv out with_lf
tr '\n' '\r' < long > long_cr
expect_exit 3 long_cr
cmp with_lf out
printf 'move 3\r' >> long_cr
expect_exit 2 long_cr
expect_text err 'robot-marker: line 1000001: move goes one square'

# A real pipe, with "move" in UTF-16.
printf '\377\376m\000o\000v\000e\000' | expect_exit 2
expect_text err 'robot-marker: this program is in UTF-16. Save it as UTF-8'

# There are too many worlds to number.
expect_exit_within 20 2 --worlds 9223372036854775807 "$examples/hasty.robot"
expect_text err --worlds

expect_exit 2 missing
expect_text err 'no such file or folder'

expect_exit 0 --help
expect_text out usage
