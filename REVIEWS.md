# Reviews

## 2027-01-09, after the ticket for tight step limits
No bug was found.

### What was tried
All of it was on the built program.
- 35,000 random programs, at limits from 1 to 3,000, against an interpreter and a shortest-route
  search that were written for this review. With `--in`, they agreed on each outcome and step count,
  the exit code and which world is shown. There and in all four exercises, they agreed on the shown
  failure, its last picture and its marked line. Every saved world replayed alike.
- 150,000 worlds built round a known route, and 750 crowded ones with the best route that annealing
  found, each at just that route's length. See 1 below.
- The 21 homework programs against the build before the ticket, at 500, 777 and the largest limit,
  and on one core against four at 30 steps. The reports were the same.
- 20,000,000 worlds at limits from 1 to 441, loops 200 deep, 600,000 lines and huge repeats.
- Odd counts, spaces, control characters, line ends, byte-order marks, option values and file names.
- Files of worlds that were cut short, joined without a blank line, piped in or reached through a
  link, forty saves at once, a full standard output, and a report given back as a program.

Not tried: a file that its user may not write, since the review ran as root.

### For the owner to decide
README.md or NOTES.md names each of these, so they aren't counted as bugs. Each could hurt a user.

1. **The search does miss solutions, so a world that can be solved isn't shown or saved.** It missed
   5 of 264 crowded worlds with walls, all with 48 tokens, and none of 494 rooms. This is one:

   ```text
   >o o # o o o # .
   # o o o o o o .
   # o o # . o o o
   o o o o o o o o
   # o o o o o o o
   . o o o o # # .
   o o o o o o o #
   o o o o o # o #
   ```

   With `-e wild --in FILE --steps 122`, this program passes. Each letter is a line: `t` is take,
   `m` is move, and `l` and `r` are turns.

   ```text
   tmtrmtlmtrmtrmtlmtrmtrrmmtmtmtmtmtlmtlmtrmmtlmtmtlmtlmtmtmtmr
   mtmtmtrmtmtmtmtmtmtlmtlmtmtmtrmtmtrmtmtmtmtrmtrmtmtmtmmtmtrmt
   ```

   But at 122 and 123 steps, `move`, `move` is told "No world is shown, since no way was found to
   solve a failing one". At 124, its crash is shown. So a mentor who sets the class's record as the
   challenge can leave the others with no replay. Should a drawn world be shown anyway?
2. **A plain crash gets no picture or line if the world can't be solved in time.** `move`,
   `turn left`, `move` with `--in examples/lesson.txt --steps 21` crashes at step 3 and exits with 1,
   but shows nothing, and `--save` saves nothing. This is the open question in NOTES.md.
3. **A huge `repeat` at a high limit can take minutes, with no sign of progress.** A beginner may
   write one to mean "for ever", and "It might end if it had more" invites a higher limit.
   examples/cave.robot with `repeat 1000000` for its outer `while` takes 0.01 s by default, 22 s at
   `--steps 10000000` and 30 s at the largest. `repeat 1000000000`, `turn left`, `end` takes 108 s
   at the largest limit, in the one world of examples/lesson.txt.
4. **Each crowded drawn world that's passed over can cost a second.** A file with a hundred copies of
   one such room took 95 s at `--steps 117`, on a busy machine, and showed nothing. A hundred
   different crowded rooms took 1.3 s at most, at five limits.
5. **At a tight limit, the marked loop may be one that has finished.** Take `repeat 50`, `turn left`,
   `end`, `while tokens remain`, `turn left`, `end`, with `--in examples/lesson.txt --steps 105`. The
   robot is in the endless `while`, but the `repeat` went round most. So line 1 is marked, with "It
   might end if it had more". That follows README.md's rule, but points the learner at the wrong line.

## 2027-01-09, a second look, where the review above didn't
One small bug was found, in `--save`. None was found in the marking.

### Bug
**`--save` says "Already saved" of a world that the file no longer has, and doesn't save it.** This
happens if the file is replaced or moved away during the marking. So it takes a long run, such as
one with many worlds or a huge `repeat`. The last command here takes about 5 s on four cores:

```sh
cp examples/lesson.txt caught.txt
tmp/main --save caught.txt examples/hasty.robot    # Saved as world 2 in caught.txt.
(sleep 1; cp examples/lesson.txt caught.txt) &     # as if an editor saved its older copy
tmp/main --worlds 1000000000 --save caught.txt examples/hasty.robot
```

- **The right answer** is to add the world, and end with `Saved as world 2 in caught.txt.` README.md
  says that `--save` adds the world that's shown, and says "Already saved" if the file has it. By
  then, the file has gone four seconds without it.
- **The program** ends with `Already saved as world 2 in caught.txt.`, and no warning. The file has
  just one world, and hasty.robot passes `--in caught.txt`.

With `mv caught.txt week1.txt` in place of the second `cp`, it says the same of a file that isn't
there, and doesn't make one. If the file lacked the world when the run began, it's saved properly.

### What was tried
All of it was on the built program.
- The whole example in 34,000 reports, against a model written for this review: both pictures, each
  row of the replay, the listing, the last sentence, that the world is fair, and that nothing more
  can be stripped. The programs had mixed capitals, and comments that look like code or worlds.
- 34,000 random drawn worlds, of which 25,000 were unfair. Each refusal had the right fault, square
  and line.
- 63,000 random programs at the largest limit, to find an endless loop that isn't spotted. None hung.
  The slowest took 10 s and had 4,381 lines. Of those under 100 lines, the slowest took 3 s.
- 71,000 slightly changed right answers, to find a wrong one that passes. The 2,628 that passed were
  marked again in 3,000,000 worlds. In another such run, the 1,837 that passed were marked in drawn
  corridors, rooms and winding caves, 22,000 in all. See 1 below.
- The 14 failing homework programs at eight seeds. Each example had at most one more wall or token
  than the one from 20,000,000 worlds.
- Saving to a read-only file or folder (as root, without its right to override modes), past a limit
  on file size, through dangling links and links to other folders, with a 255-byte name, and sixty
  runs at once under three names for one file. No world was lost, and no stray file was left.
- The release build against the ordinary one, on the 21 homework programs at three limits, and two
  programs on valgrind's processor, which has no AVX-512. The reports were the same.

### For the owner to decide
These are besides the five above, which still stand.

1. **Long winding caves are hardly ever generated, so a guessed `repeat` can pass.** README.md says
   that a program which passes may fail in a world that wasn't tried. Only two of the changed answers
   did, both in such caves. This one passes at each of 200 seeds, and fails in 4 of 20,000,000 caves:
   `take`, `repeat 100`, `if not wall left`, `turn left`, `end`, `if wall ahead`, `turn right`,
   `turn right`, `else`, `move`, `take`, `end`, `end`. With `--in`, it leaves tokens here:

   ```text
   >o o o o # # o o
   o # # o o o # o
   o # o o # o o o
   # o o # o # o #
   o # o o o # o o
   o o o # o o # o
   o # # o o # o o
   o o o # o o # o
   ```

   Should every marking have a few such caves?
2. **`--save` waits without a word if it's given a pipe.** Both `--save /dev/stdout … | cat` and a
   named pipe with no writer had to be stopped. `--in` takes a pipe, so a mentor might try to pipe
   one run's world into another. README.md only offers to save in a file, so it isn't counted as a bug.
