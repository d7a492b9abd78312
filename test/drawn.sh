#!/bin/sh
# Tries files of worlds on the built program, $PROGRAM, with a real disk and real processes.
set -eu
here=$(dirname "$0")
. "$here/helpers.sh"
examples=$here/../examples
hasty=$examples/hasty.robot

# Prints the pictures, replay, listing and marked line of the report that's in this file.
replay_in() { sed -n '/^    At the start/,/^Line /p' "$1"; }

# Each piece of homework that fails does so in the same way in the world that it saved.
for homework in "$here"/../bench/homework/*.robot; do
  name=$(basename "$homework" .robot)
  "$PROGRAM" -e "${name%%-*}" --save "$name.txt" "$homework" > first && continue
  "$PROGRAM" -e "${name%%-*}" --in "$name.txt" "$homework" > again && fail "$name passed"
  expect_text again 'Here is world 1, where it'
  [ "$(replay_in first)" = "$(replay_in again)" ] || fail "$name has another replay"
done

# Sixteen runs save at once, two for each of eight worlds. Each is told where its world is.
: > empty.robot
for seed in 1 2 3 4 5 6 7 8; do
  for run in a b; do
    "$PROGRAM" -e room --worlds 1 --seed "$seed" --save class.txt empty.robot > "$seed$run" &
  done
done
wait
[ "$(cat ?a ?b | grep -c '^Saved as world')" = 8 ] || fail 'not eight worlds were saved'
for seed in 1 2 3 4 5 6 7 8; do
  expect_exit 1 -e room --worlds 1 --seed "$seed" --save class.txt empty.robot
  entry=$(tail -n 1 out | sed 's/^Already saved//')
  expect_text "${seed}a" "$entry"
  expect_text "${seed}b" "$entry"
done
expect_exit 0 -e room --in class.txt "$examples/room.robot"
expect_text out 'Marked in 8 room worlds from class.txt.'

# Only an ordinary file can be saved in. Anything else is refused before the marking, which here
# would take years.
expect_not_ordinary() {
  expect_exit 2 --save "$@"
  [ ! -s out ] || fail "$1 got a report"
  [ "$(cat err)" = "robot-marker: $1: worlds can only be saved in an ordinary file" ] ||
    fail "$1: $(cat err)"
}

mkfifo pipe
python3 -c 'import socket; socket.socket(socket.AF_UNIX).bind("socket")'
for name in socket pipe /dev/null; do
  ln -sf "$name" link
  for answer in "$examples/cave.robot" "$hasty"; do
    expect_not_ordinary "$name" --worlds 72057594037927936 "$answer"
    expect_not_ordinary link --worlds 72057594037927936 "$answer"
    expect_not_ordinary "$name" --in pipe "$answer"
  done
done
timeout 60 "$PROGRAM" --save /dev/stdout "$hasty" 2> err | cat > out
expect_text err 'robot-marker: /dev/stdout: worlds can only be saved in an ordinary file'

# A folder has its own message, a link to a file is followed, and --in reads a pipe.
mkdir folder
expect_exit 2 --save folder "$hasty"
expect_text err "robot-marker: folder: this file can't be read: it's a folder"
: > linked.txt
ln -sf linked.txt link
expect_exit 1 --save link "$hasty"
timeout 60 sh -c 'cat linked.txt > pipe' &
expect_exit 1 --in pipe --save link "$hasty"
expect_text out 'Already saved as world 1 in link.'
wait

# An endless loop isn't followed to the limit in a drawn world either.
printf 'while tokens remain\nturn left\nend\n' > endless.robot
expect_exit 3 -e room --in class.txt --steps 4294967295 endless.robot
expect_text out 'world 8: ran out of steps (4,294,967,295 steps)'

# Only the widest search solves this room in 104 steps.
cat > crowded.txt <<'END'
> o . o o . . o
o . o . . o o .
. o o . o . o o
o . . o o o . .
. o . . o . o o
o o . o . o . .
. . o o . o o o
o . o . o . . o
END
expect_exit 3 -e room --in crowded.txt --steps 104 endless.robot
expect_text out 'Here is world 1, where it ran out of steps.'
expect_exit 3 -e room --in crowded.txt --steps 90 endless.robot
expect_text out 'No world is shown'

# A large file, with no line end after its last row, is added to and marked.
printf '%s' "$(yes "$(cat "$examples/lesson.txt")
" | head -n 1800000)" > large.txt
cp large.txt before.txt
expect_exit 1 --save large.txt "$hasty"
expect_text out 'Saved as world 200001 in large.txt.'
head -c "$(wc -c < before.txt)" large.txt | cmp - before.txt
expect_exit 1 --in large.txt "$hasty"
expect_text out 'collected every token  200,000'
expect_text out 'Here is world 200001, where it crashed.'

# The lesson's cave takes 22 steps at best, so 21 pass over every copy of it.
expect_exit 3 --in large.txt --steps 21 "$hasty"
expect_text out 'Here is world 200001, where it ran out of steps.'

# A slip at its end gets the right line.
printf '. .\n' >> large.txt
expect_exit 2 --in large.txt "$hasty"
expect_text err 'robot-marker: large.txt, line 1800009: this row has 2 squares'
