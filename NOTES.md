# Notes

## Open questions
- **Which worlds should homework have to work in?** SPEC.md only says "solvable". A robot with no
  memory has no short program for every solvable world, so every learner would fail. So a mentor
  picks an exercise, which makes a promise about its worlds. One of them promises nothing more.
- **Does "simplest" mean the simplest of all possible worlds?** Here it's the simplest that
  stripping finds, from the simplest of the worlds that failed.
- **Which line is responsible for tokens that were left, or for running out of steps?** SPEC.md
  doesn't say, and no one line need be wrong. README.md gives the rule that was chosen.
- **Is an answer "right" if it needs more than the default 10,000 steps?** No limit is enough for
  every program that would finish in the end. Here such an answer runs out of steps, like any other.
- **Is it enough to pass the worlds that were tried?** Here it is. A wall follower that stops after
  80 moves passes the default 10,000 caves, and leaves a token in one of the first ten million.
  Adding some hand-made hard worlds would catch more, but would change everyone's counts.
- **Should a huge `repeat` count as an endless loop?** Here it doesn't, so `repeat 1000000000` takes
  every step that it's allowed. With `--steps 10000000`, that's about 9 s for a robot that moves.

## Rules that must always hold
1. Every world's outcome and step count are exactly what a plain interpreter gives.
2. The world that I'm shown can be solved, within the steps that my program was allowed.
3. My program really fails in the world that I'm shown, in the way that the report says.
4. Running out of steps is never reported as a crash or as leaving tokens, nor the other way round.
5. I'm never marked in a world that breaks my exercise's promise, so a right answer always passes
   if it's allowed enough steps. The default limit of 10,000 is always enough for the answers in
   examples/. A lower `--steps` may not be.
6. The same program and options get the same report, on any computer.
7. My program gets the same report, or the same message, whichever line ends I saved it with.
8. When my program is refused for a line, the message has that line's number, and is true of it.

## Other rules
- The robot carries on after its last token, so it can still crash or run out of steps.
- A program that ends on its last allowed step hasn't run out of steps. A move that crashes is a step.
- Ifs and loops nest at most 200 deep. A repeat's count and `--steps` go up to 4,294,967,295,
  and `--worlds` up to 2^56.
- Only the first mistake in a program's text is reported, with its line.
- A line that can't be read gets its message by its first word, wherever it stands. `move`, `take`,
  `turn`, `else` and `end` each have their own, and an unknown word gets the list of commands.
- Any Unicode space, such as a no-break space, counts as a space.
- A comment can hold any bytes but LF and CR, which end it. Control characters in it are shown
  as U+FFFD.
- A replay has the first 3 steps, the last 9 up to the mistake, and 12 lines of the program on each
  side of the marked one. For an endless loop, it stops where the robot first repeats itself.
- One example is shown, even if the program fails in several ways. The counts are of the worlds as
  they were generated, before any stripping.
