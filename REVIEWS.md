# Reviews

## 2027-01-09, after the ticket for tight step limits
No bug was found.

### What was tried
All of it was on the built program.
- 35,000 random programs, at limits from 1 to 3,000, against an interpreter and a shortest-route
  search that were written for this review. With `--in`, they agreed on each outcome and step count,
  the exit code and which world is shown. There and in all four exercises, they agreed on the shown
  failure, its last picture and its marked line. Every saved world replayed alike.
- 150,000 worlds built round a known route, and 750 crowded ones with the best route that annealing
  found, each at just that route's length. See 1 below.
- The 21 homework programs against the build before the ticket, at 500, 777 and the largest limit,
  and on one core against four at 30 steps. The reports were the same.
- 20,000,000 worlds at limits from 1 to 441, loops 200 deep, 600,000 lines and huge repeats.
- Odd counts, spaces, control characters, line ends, byte-order marks, option values and file names.
- Files of worlds that were cut short, joined without a blank line, piped in or reached through a
  link, forty saves at once, a full standard output, and a report given back as a program.

Not tried: a file that its user may not write, since the review ran as root.

### For the owner to decide
README.md or NOTES.md names each of these, so they aren't counted as bugs. Each could hurt a user.

1. **The search does miss solutions, so a world that can be solved isn't shown or saved.** It missed
   5 of 264 crowded worlds with walls, all with 48 tokens, and none of 494 rooms. This is one:

   ```text
   >o o # o o o # .
   # o o o o o o .
   # o o # . o o o
   o o o o o o o o
   # o o o o o o o
   . o o o o # # .
   o o o o o o o #
   o o o o o # o #
   ```

   With `-e wild --in FILE --steps 122`, this program passes. Each letter is a line: `t` is take,
   `m` is move, and `l` and `r` are turns.

   ```text
   tmtrmtlmtrmtrmtlmtrmtrrmmtmtmtmtmtlmtlmtrmmtlmtmtlmtlmtmtmtmr
   mtmtmtrmtmtmtmtmtmtlmtlmtmtmtrmtmtrmtmtmtmtrmtrmtmtmtmmtmtrmt
   ```

   But at 122 and 123 steps, `move`, `move` is told "No world is shown, since no way was found to
   solve a failing one". At 124, its crash is shown. So a mentor who sets the class's record as the
   challenge can leave the others with no replay. Should a drawn world be shown anyway?
2. **A plain crash gets no picture or line if the world can't be solved in time.** `move`,
   `turn left`, `move` with `--in examples/lesson.txt --steps 21` crashes at step 3 and exits with 1,
   but shows nothing, and `--save` saves nothing. This is the open question in NOTES.md.
3. **A huge `repeat` at a high limit can take minutes, with no sign of progress.** A beginner may
   write one to mean "for ever", and "It might end if it had more" invites a higher limit.
   examples/cave.robot with `repeat 1000000` for its outer `while` takes 0.01 s by default, 22 s at
   `--steps 10000000` and 30 s at the largest. `repeat 1000000000`, `turn left`, `end` takes 108 s
   at the largest limit, in the one world of examples/lesson.txt.
4. **Each crowded drawn world that's passed over can cost a second.** A file with a hundred copies of
   one such room took 95 s at `--steps 117`, on a busy machine, and showed nothing. A hundred
   different crowded rooms took 1.3 s at most, at five limits.
5. **At a tight limit, the marked loop may be one that has finished.** Take `repeat 50`, `turn left`,
   `end`, `while tokens remain`, `turn left`, `end`, with `--in examples/lesson.txt --steps 105`. The
   robot is in the endless `while`, but the `repeat` went round most. So line 1 is marked, with "It
   might end if it had more". That follows README.md's rule, but points the learner at the wrong line.
