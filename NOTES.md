# Notes

## Open questions
There are none.

## Rules that must always hold
1. Every world's outcome and step count are exactly what a plain interpreter gives. So running out
   of steps is never reported as a crash or as leaving tokens, nor the other way round.
2. The world that I'm shown can be solved, within the steps that my program was allowed.
3. My program really fails in the world that I'm shown, in the way that the report says.
4. I'm never marked in a world that breaks my exercise's promise, so a right answer always passes
   if it's allowed enough steps. The default limit of 10,000 is always enough for the answers in
   examples/. A lower `--steps` may not be.
5. The same program, options and files of worlds get the same report, on any computer.
6. My program gets the same report, or the same message, whichever line ends I saved it with.
7. When my program is refused for a line, the message has that line's number, and is true of it.
8. A saved world, given back with the same program, exercise and step limit, fails with the same
   pictures, replay and marked line.
9. Saving never loses or changes what the file held, even when several runs save at once, and it
   leaves a file that `--in` accepts for that exercise.
10. "Saved" and "Already saved" mean that the file has that world, at that number, after the marking.
11. The step limit doesn't change which worlds are tried.
12. If my program passes, crashes or leaves tokens in a world, it does just the same at any higher
    limit, after the same number of steps.
13. With a limit of 442 or more, no failing world is passed over as unsolvable, and no time goes on
    looking for a solution.
14. I'm never told that a program might end, if 10,000 steps in that world would show that it can't.

## Other rules
Programs and options:
- The robot carries on after its last token, so it can still crash. A move that crashes is a step.
- A program that ends on its last allowed step hasn't run out of steps. One that needs another step
  has, even if it has taken every token or would finish in the end.
- Ifs and loops nest at most 200 deep, and a repeat's count goes up to 4,294,967,295.
- Only the first mistake in a program's text is reported. A line that can't be read gets its message
  by its first word, wherever it stands. `move`, `take`, `turn`, `else` and `end` each have their
  own, and an unknown word gets the list of commands.
- Any Unicode space, such as a no-break space, counts as a space.
- A comment can hold any bytes but LF and CR. Control characters in it are shown as U+FFFD.
- `--worlds` goes up to 2^56. A value that's out of range for it or for `--seed` is refused, even
  with `--in`.
- A negative or too large `--steps` gets the same message as 0, so long as it fits in 64 bits.

Reports:
- One example is shown, even if the program fails in several ways. The counts are of the worlds as
  they were generated, before any stripping.
- A replay has the first 3 steps, the last 9 up to the mistake, and 12 lines of the program on each
  side of the marked one. For an endless loop, it stops where the robot first repeats itself, if
  that's within the limit.
- The loop that went round most is found from just the steps that were allowed. A `repeat` is under
  way once its first round has begun. Its remaining rounds count for it alone, and not for the loops
  inside it. Of loops that tie, the one that went round first is marked.
- A world's number has no commas, like a line's.

Files of worlds:
- A bad row is one with an unknown square, or without eight squares. Too many or too few rows or
  robots is a mistake in the whole world.
- If a drawn world misses its exercise in several ways, the message is about the first of these: the
  robot's start, a wall, a token that can't be reached, a token in the wrong place, and having no
  token. Of several squares at fault, it names the first in reading order.
- `--in` and `--save` accept a file with a world that can't be solved within the limit. If that world
  fails and a later one is shown, the report doesn't say why.
- A world that's drawn twice is marked and counted twice.
- The file of `--in` is checked before that of `--save`. But if both are pipes, devices or sockets,
  `--save` is refused without waiting for `--in`.
- A `--save` file that goes bad during the marking is refused, even with no world to save.
- `--save` ends the lines that it adds with LF, whatever the file's other lines end with.
- A world that's already saved is reported as such, even if the file can't be written.
