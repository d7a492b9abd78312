# Robot Exercise Marker
Runs a beginner's robot program in thousands of eight-by-eight worlds, and shows the simplest one where it goes wrong.

    stet build -o tmp/robot-marker
    tmp/robot-marker --exercise room examples/room.robot
    tmp/robot-marker examples/hasty.robot

The first program passes. The second only worked on the example:

```text
Marked in 10,000 cave worlds.
Following the wall from the top left corner passes every token.

  collected every token   2,189
  crashed                 4,185
  left tokens behind          0
  ran out of steps        3,626

Here is the simplest world found where it crashed.

    At the start                      After step 33
      A  B  C  D  E  F  G  H            A  B  C  D  E  F  G  H
    +------------------------+        +------------------------+
  1 | >  .  .  .  .  .  .  . |      1 | *  *  *  *  *  *  *  v |
  2 | .  .  .  .  .  .  .  # |      2 | .  .  .  .  .  .  .  # |
  3 | .  .  .  .  .  .  .  . |      3 | .  .  .  .  .  .  .  . |
  4 | .  .  .  .  .  .  .  . |      4 | .  .  .  .  .  .  .  . |
  5 | .  .  .  .  .  .  .  o |      5 | .  .  .  .  .  .  .  o |
  6 | .  .  .  .  .  .  .  . |      6 | .  .  .  .  .  .  .  . |
  7 | .  .  .  .  .  .  .  . |      7 | .  .  .  .  .  .  .  . |
  8 | .  .  .  .  .  .  .  . |      8 | .  .  .  .  .  .  .  . |
    +------------------------+        +------------------------+
    ^ > v < robot    o token    # wall    * been here

   step  line
      1     2  take                     nothing here
      2     3  while tokens remain      yes
      3     4  if wall ahead            no
    ...
     25     8  take                     nothing here
     26     3  while tokens remain      yes
     27     4  if wall ahead            no
     28     7  move                     to H1
     29     8  take                     nothing here
     30     3  while tokens remain      yes
     31     4  if wall ahead            yes
     32     5  turn right               faces south
=>   33     7  move                     CRASH

      1 | # This worked on the example!
      2 | take
      3 | while tokens remain
      4 |   if wall ahead
      5 |     turn right
      6 |   end
=>    7 |   move
      8 |   take
      9 | end

Line 7: the robot moves south from H1, and hits a wall.
```

With no file, it reads standard input. `--worlds` (10,000) says how many worlds to try, `--steps` (10,000, and at least 500) how many steps the robot gets in each, and `--seed` (1) picks other worlds.

It exits with 0 if every world passed, 1 if the robot ever crashed or left tokens, 3 if its only trouble was running out of steps, and 2 if the program couldn't be marked.

## The language
Write one thing on each line. Capitals and indentation don't matter, and `#` starts a comment.

| Write | To |
|-|-|
| `move` | go forward a square. A wall or the edge is a crash |
| `turn left`, `turn right` | make a quarter turn |
| `take` | pick up the token on this square, if there is one |
| `repeat 3` … `end` | do the lines between that many times |
| `while QUESTION` … `end` | do them for as long as the answer is yes |
| `if QUESTION` … `else` … `end` | choose. The `else` is optional |

The questions are `wall ahead`, `wall left`, `wall right`, `token here` and `tokens remain`. Any of them can have `not` in front. The edge counts as a wall.

A program passes if it reaches its end with every token taken. A step is one action, one question or one round of a `repeat`.

## Exercises
Choose one with `--exercise`. Every world has at least one token, and the robot can walk to them all.

| Exercise | Its worlds |
|-|-|
| `corridor` | Every token is under the robot or straight ahead, before the first wall. |
| `room` | There are no walls but the edge. The robot and the tokens are anywhere. |
| `cave`, the default | The robot starts at the top left, facing east. Every wall is joined to the edge, and every token is beside a wall or the edge. |
| `wild` | Anything solvable. Don't expect a program to pass them all: see who gets the most. |

examples/ has a right answer to each of the first three.

## The example, and its marked line
The simplest world has the fewest walls and tokens, and then the fewest steps. The 32 simplest failures are each stripped, a wall or a token at a time, for as long as the world still fits the exercise and fails in the same way. The simplest result is shown.

| If the robot | The marked line is |
|-|-|
| crashed | that `move` |
| left tokens behind | the first `move` away from a token that's never taken. If there's none, it's the program's last action, `if` or loop that isn't inside another |
| ran out of steps | the `while` that came round with nothing changed, and so can never end. If there's none, it's the loop that went round most, or else the line that was reached |

## How it works
A world is two 64-bit masks. Sixty-four worlds run at once on each core, one in each byte-wide SIMD lane (src/fleet.stet). Each instruction has a mask of the lanes that are waiting at it, and a finished lane is given the next world (src/lanes.stet). That's 3 to 7 times as fast as the plain interpreter (src/interpreter.stet) on the longer examples with AVX-512, and 2.5 to 5 times with AVX2. On four cores, the example above takes about 10 ms, and examples/cave.robot passes a million worlds in under 0.1 s.

## What's proved, and what isn't
- **Proved:** every world that's generated, and the one that's picked to show, has a token, and a walk from the robot to each token that touches no wall and crosses no edge.
- **Checked on every run:** the plain interpreter runs the program again in the world that's shown. It has to fail in the same way after the same number of steps, or the marker stops without a report.
- **Only tested:** that the lanes give the plain interpreter's outcome and step count in every other world, on random programs and worlds and at the step limit. So are the parser, the exercises' promises, that 500 steps are enough for the world shown, that nothing more can be stripped from it, the choice of line, and the printing.
