# Notes

## Open questions
- If the file of `--save` goes bad during the marking, and there's no world to save, should it still
  be refused? For now it is, with no report, just as if it had been bad from the start.

## Rules that must always hold
1. Every world's outcome and step count are exactly what a plain interpreter gives.
2. The world that I'm shown can be solved, within the steps that my program was allowed.
3. My program really fails in the world that I'm shown, in the way that the report says.
4. Running out of steps is never reported as a crash or as leaving tokens, nor the other way round.
5. I'm never marked in a world that breaks my exercise's promise, so a right answer always passes
   if it's allowed enough steps. The default limit of 10,000 is always enough for the answers in
   examples/. A lower `--steps` may not be.
6. The same program, options and files of worlds get the same report, on any computer.
7. My program gets the same report, or the same message, whichever line ends I saved it with.
8. When my program is refused for a line, the message has that line's number, and is true of it.
9. A saved world, given back with the same program, exercise and step limit, fails with the same
   pictures, replay and marked line.
10. Saving never loses or changes what the file held, and leaves a file that `--in` accepts for
    that exercise.
11. If my program passes, crashes or leaves tokens in a world, it does just the same at any higher
    limit, after the same number of steps.
12. The step limit doesn't change which worlds are tried.
13. With a limit of 500 or more, no failing world is passed over as unsolvable, and no time goes on
    looking for a solution.
14. I'm never told that a program might end, if 10,000 steps in that world would show that it can't.
15. "Saved" and "Already saved" mean that the file has that world, at that number, after the marking.

## Other rules
- The robot carries on after its last token, so it can still crash or run out of steps.
- A program that ends on its last allowed step hasn't run out of steps. A move that crashes is a step.
  One that needs another step has run out, even if it has taken every token.
- Ifs and loops nest at most 200 deep. A repeat's count goes up to 4,294,967,295, and `--worlds` up
  to 2^56.
- A negative or too large `--steps` gets the same message as 0, so long as it fits in 64 bits.
- A world that can't be solved within the limit is counted like any other, but never shown or saved.
  `--in` and `--save` accept a file that has one.
- With `--in`, the report doesn't say why an earlier failing world was passed over.
- Only the first mistake in a program's text is reported, with its line.
- A line that can't be read gets its message by its first word, wherever it stands. `move`, `take`,
  `turn`, `else` and `end` each have their own, and an unknown word gets the list of commands.
- Any Unicode space, such as a no-break space, counts as a space.
- A comment can hold any bytes but LF and CR, which end it. Control characters in it are shown
  as U+FFFD.
- A replay has the first 3 steps, the last 9 up to the mistake, and 12 lines of the program on each
  side of the marked one. For an endless loop, it stops where the robot first repeats itself, if
  that's within the limit.
- One example is shown, even if the program fails in several ways. The counts are of the worlds as
  they were generated, before any stripping.
- SPEC.md's "solvable" worlds are those of the four exercises in README.md, and a mentor picks one.
- "Simplest" is the simplest that stripping finds, and not the simplest of all possible worlds.
- The "responsible line" is the one that README.md's rule picks.
- An answer that needs more steps than the limit runs out of steps like any other, even if it would
  finish in the end.
- Passing the worlds that were tried is enough. They're either the exercise's own, which can
  include the winding cave, or those of `--in`, and never a mix.
- Looking past a tight limit only finds endless loops. Any other marked line goes by the steps that
  were allowed.
- A `repeat` is under way once its first round has begun. Its remaining rounds count for it alone,
  and not for the loops inside it. Of loops that tie, the one that went round first is marked.
- In a file of worlds, a bad row is one with an unknown square, or without eight squares. Too many or
  too few rows or robots is a mistake in the whole world, so it's reported at the world's first line.
- If a drawn world misses its exercise in several ways, the message is about the first of these: the
  robot's start, a wall, a token that can't be reached, a token in the wrong place, and having no
  token. Of several squares at fault, it names the first in reading order.
- With `--in`, a value that's out of range for `--worlds` or `--seed` is still refused.
- The program is checked first, then the file of `--in`, and then that of `--save`. But if both are
  pipes, devices or sockets, `--save` is refused without waiting for `--in`.
- A world's number has no commas, like a line's.
- A world that's drawn twice is marked and counted twice.
- `--save` ends the lines that it adds with LF, whatever the file's other lines end with.
- Runs that save to one file at the same time take turns, so each one's world is kept.
- A world that's already saved is reported as such, even if the file can't be written.
