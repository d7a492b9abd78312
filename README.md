# Robot Exercise Marker
This command marks robot homework for the mentors of a coding club. A learner writes a short program that moves a robot around an eight-by-eight world and collects its tokens. Such programs often work only on the lesson's example. So the marker runs the program in thousands of worlds, counts how it ends, and shows the simplest world it finds where the program goes wrong. The mentor can then go through the replay with the learner, who sees which line to look at.

It's proved that the counts are right, and that the program really fails in the world that's shown. Reading the files, choosing the marked line and printing the report are only tested. [The last section](#whats-proved-and-what-isnt) has the details.

## Marking a piece of homework
Build the marker once, from the top of this project. Then give it the file that has the learner's program:

    stet build -o tmp/robot-marker
    tmp/robot-marker examples/hasty.robot

That program worked in the lesson's cave, but it fails in most others. Here is its report:

```text
Marked in 10,000 cave worlds.
Following the wall from the top left corner passes every token.

  collected every token   2,188
  crashed                 4,186
  left tokens behind          0
  ran out of steps        3,626

Here is the simplest world found where it crashed.

    At the start                      After step 33
      A  B  C  D  E  F  G  H            A  B  C  D  E  F  G  H
    +------------------------+        +------------------------+
  1 | >  .  .  .  .  .  .  . |      1 | *  *  *  *  *  *  *  v |
  2 | .  .  .  .  .  .  .  # |      2 | .  .  .  .  .  .  .  # |
  3 | .  .  .  .  .  .  .  . |      3 | .  .  .  .  .  .  .  . |
  4 | .  .  .  .  .  .  .  . |      4 | .  .  .  .  .  .  .  . |
  5 | .  .  .  .  .  .  .  o |      5 | .  .  .  .  .  .  .  o |
  6 | .  .  .  .  .  .  .  . |      6 | .  .  .  .  .  .  .  . |
  7 | .  .  .  .  .  .  .  . |      7 | .  .  .  .  .  .  .  . |
  8 | .  .  .  .  .  .  .  . |      8 | .  .  .  .  .  .  .  . |
    +------------------------+        +------------------------+
    ^ > v < robot    o token    # wall    * been here

   step  line
      1     2  take                     nothing here
      2     3  while tokens remain      yes
      3     4  if wall ahead            no
    ...
     25     8  take                     nothing here
     26     3  while tokens remain      yes
     27     4  if wall ahead            no
     28     7  move                     to H1
     29     8  take                     nothing here
     30     3  while tokens remain      yes
     31     4  if wall ahead            yes
     32     5  turn right               faces south
=>   33     7  move                     CRASH

      1 | # This worked on the example!
      2 | take
      3 | while tokens remain
      4 |   if wall ahead
      5 |     turn right
      6 |   end
=>    7 |   move
      8 |   take
      9 | end

Line 7: the robot moves south from H1, and hits a wall.
```

The report begins with how many worlds ended in each way. Then it shows one failure: the world before and after, the steps that led to the mistake, and the program, with `=>` at the responsible line.

Homework is marked in caves unless you name another [exercise](#exercises). This program is a right answer for rooms, so its report has just the counts:

    tmp/robot-marker --exercise room examples/room.robot

If you name no file, the marker reads the program from standard input.

### Options
| Option | What it does | Default |
|-|-|-|
| `--exercise NAME`, or `-e NAME` | It chooses the [kind of world](#exercises): `corridor`, `room`, `cave` or `wild`. | `cave` |
| `--worlds N` | It says how many worlds to try. | 10,000 |
| `--steps N` | It says how many steps the robot gets in each world, from 1 to 4,294,967,295. A low limit [sets a challenge](#setting-a-challenge). | 10,000 |
| `--seed N` | Another seed gives other worlds. | 1 |
| `--in FILE` | It tries just [the worlds that you drew](#your-own-worlds) in FILE. | |
| `--save FILE` | It adds the world that's shown to FILE. | |

### Exit codes
| Code | What it means |
|-|-|
| 0 | The program passed in every world. |
| 1 | The robot crashed or left tokens behind in at least one world. |
| 2 | The program couldn't be marked, or its world couldn't be saved. |
| 3 | The robot's only trouble was running out of steps. |

## The language
Write one thing on each line. Capitals and indentation don't matter, and `#` starts a comment.

| Write | To |
|-|-|
| `move` | go forward a square. A wall or the edge is a crash |
| `turn left`, `turn right` | make a quarter turn |
| `take` | pick up the token on this square, if there is one |
| `repeat 3` … `end` | do the lines between that many times |
| `while QUESTION` … `end` | do them for as long as the answer is yes |
| `if QUESTION` … `else` … `end` | choose. The `else` is optional |

The questions are `wall ahead`, `wall left`, `wall right`, `token here` and `tokens remain`. Any of them can have `not` in front. The edge counts as a wall.

A program passes if it reaches its end with every token taken. A step is one action, one question or one round of a `repeat`.

Save programs as UTF-8. One that begins with the bytes FF FE or FE FF is refused as UTF-16. LF, CR LF and CR alone each end a line, and one file may mix them.

## Exercises
Choose one with `--exercise`. Every world has at least one token, and the robot can walk to them all. The report repeats the first sentence of each row.

| Exercise | Its worlds |
|-|-|
| `corridor` | Every token is under the robot or straight ahead, before the first wall. |
| `room` | There are no walls, apart from the edge. The robot and the tokens are anywhere. |
| `cave`, the default | Following the wall from the top left corner passes every token. The robot starts there, facing east. Every wall is joined to the edge, and every token is beside a wall or the edge. Walls that meet at a corner are joined, but a token has to share a side with one. |
| `wild` | Walls can be anywhere, but the robot can walk to every token. Don't expect a program to pass them all: see who gets the most. |

examples/ has a right answer to each of the first three. Each always passes at the default limit of 10,000 steps. A lower limit can be too few: with `--steps 500`, the cave's answer runs out in 83 of a million caves.

Long winding caves are hardly ever generated, so a guessed `repeat 100` could pass them all. When `--worlds` is 1,000 or more, this cave takes the place of the last one, at every seed and limit:

```text
>o o # o o o o o
o # o o # o # o
o o o # o # o o
o # o # o o # o
# o o o # o o #
o o # o o # o o
o # o # o o # o
o o o o # o o o
```

It's counted, stripped, shown and saved like any other, and isn't added to the worlds of `--in`. A pass is still no guarantee: a program may fail in a world that wasn't tried.

## Your own worlds
A world is eight lines of eight squares, with spaces between the squares. This is examples/lesson.txt:

```text
> . . o . . . .
. . . . . . . .
. . . . . . . o
. . . . . . . .
. . . . . . . .
. . . . . . . .
# # . . . . . .
# # . . o . . .
```

The squares are `.`, a wall `#`, a token `o`, and the robot, `^`, `>`, `v` or `<`. `>o` is a robot on a token, and likewise for the other three. Blank lines separate worlds, which are numbered from 1. Capitals, spaces, line ends and encodings are treated as in programs, but there are no comments.

    tmp/robot-marker --in examples/lesson.txt examples/hasty.robot
    tmp/robot-marker --save caught.txt examples/hasty.robot
    tmp/robot-marker --in caught.txt examples/cave.robot

**`--in FILE`** marks the program in just FILE's worlds, so `--worlds` and `--seed` have no effect. After the counts, each world gets a line, such as `world 3: crashed (33 steps)`. The first that fails, and [can be solved within the limit](#setting-a-challenge), is shown as you drew it, with nothing stripped.

Every world needs exactly one robot, and has to meet all that's said above of the exercise's worlds. Otherwise nothing is marked, and the first mistake is reported as `robot-marker: FILE, line N: MESSAGE`. The program is checked first, and then each world: its rows, and then the whole of it. N is the bad row's line, or else the world's first. A file that can't be read, is in UTF-16 or has no worlds is refused by name alone.

**`--save FILE`** adds the world that's shown to the end of FILE, and makes FILE if there's none. So a class's homework builds up a file of tricky worlds. The report ends with `Saved as world 3 in FILE.`, or `Already saved as world 2 in FILE.` if it has that world with the same robot. If no world is shown, FILE is left alone. `--in` may name the same file.

A FILE that exists has to be blank, or one that `--in` accepts for this exercise, even if the program would pass. It's checked before the marking and again after it, and the saving and the last line go by what it holds then. If a world has to be added and FILE can't be written, there's no report. It's replaced whole by a longer copy, so you need to be able to write in its folder too.

`--in` can read a pipe, but `--save` refuses a pipe, a device or a socket, or a link to one, before marking: `robot-marker: FILE: worlds can only be saved in an ordinary file`.

## Setting a challenge
Once a program works, lower `--steps`. These ask for the corridor in 25 steps, and the lesson's cave in 60:

    tmp/robot-marker --exercise corridor --steps 25 examples/corridor.robot
    tmp/robot-marker --in examples/lesson.txt --steps 60 examples/hasty.robot

The first passes, since it needs 23 steps at most. The second needs 72, so it runs out of steps. A program has to reach its end within the limit, and not just take its last token.

The same worlds are tried at every limit, so you can compare the counts. A program that passes, crashes or leaves tokens in a world does just the same at any higher limit.

A limit can be so tight that no program could solve some of the worlds. They're still counted, but the world that's shown or saved is always one that can be solved within the limit. If the program failed only in the others, the report may have no example, and then it ends like this:

```text
No world is shown, since no way was found to solve a failing one in 21 steps.
```

Any world can be solved in 442 steps. Below that, the marker searches for a solution, which has its [limits](#limits).

## The example, and its marked line
Among generated worlds, the simplest world has the fewest walls and tokens, and then the fewest steps. The 32 simplest failures are each stripped, a wall or a token at a time, for as long as the world still fits the exercise and fails in the same way. The simplest result that can be solved within the limit is shown. If there's none, the 32 simplest failures that can be solved are stripped instead.

| If the robot | The marked line is |
|-|-|
| crashed | that `move` |
| left tokens behind | the first `move` away from a token that's never taken. If there's none, it's the program's last action, `if` or loop that isn't inside another |
| ran out of steps | the `while` that came round with nothing changed, and so can never end. If there's none, it's the loop that went round most, or else the line that was reached. A `repeat` that's under way counts its remaining rounds too |

At a limit under 10,000, an endless `while` is also marked if 10,000 steps in that world would show it, even if the robot hasn't reached it. The pictures and replay still stop at the limit, and the report ends like this:

```text
Line 2: the program is still going after 60 steps. More wouldn't help, since this loop would never end.
```

## Limits
- **The search can miss a solution,** in a crowded world with a limit near the fewest steps possible. That world is then counted, but not shown or saved.
- **Each crowded world can take seconds** at such a limit: about 2 s and 400 MB. A file of many that are passed over can take minutes.
- **A huge `repeat` at a high limit can take minutes,** with no sign of progress. It isn't an endless loop, so the robot takes every step that it's allowed.

## How it works
A world is two 64-bit masks. Each core runs 1,024 worlds at once, one in each one-bit SIMD lane, and masks say which lanes take a branch and which have finished.

src/main.stet has the steps of a marking, and this table says where each part of the work is done.

| Step | What happens | In src/ |
|-|-|-|
| Read | The program and any files of worlds are read and checked. | program, world_io, world_file |
| Generate | Vector code makes 512 worlds at a time. The tests expect the worlds that the plain generator in exercise.stet makes, so the two have to change together. | supply, generator, drafts, floods, streams |
| Compile | The program becomes rules. Each is a path from one move to the next, such as "with a wall ahead and none to the left, take, turn left and move". | code, rules, plans |
| Run | In each turn, the robots look, follow their rules, and move together. | lanes, control, fleet, squad |
| Stop early | A robot that comes round with nothing changed has run out of steps, without having to take them. | lookout |
| Mark | Most worlds are screened, which finds the outcome without counting steps. A world is run again in full if its robot may be near the limit or was one of the last still going, or if it could be one of the simplest failures. | findings, marking, given_worlds |
| Pick the example | The simplest failures are stripped, and one that can be solved within the limit is picked. | example, stripping, solution_search |
| Report | The plain interpreter replays that failure, to find its line. Then its world is saved, if that was asked for. | report, replay, blame, world_io |

A module's tests are beside it, in a .tests file. src/command/ has the tests of the whole command, with a file for each subject, and the replays that they expect are in test/replays/. The scripts in test/ try the built program. `.ci/run` proves the claims and runs all of the tests.

`bench/time.py tmp/robot-marker` times a club's homework: 21 programs, in 20,000,000 worlds each. On four cores with AVX-512, each takes 35 to 250 ms and about 3 MB. Together they take under 2 s, or about 5 s with AVX2. The example above takes about 2 ms. It's tuned for short programs: one of 3,000 random lines takes 0.3 s and 12 MB for a million worlds. A file of worlds is read whole: two million of them take 3 to 5 s and under 900 MB.

## What's proved, and what isn't
The proofs rest on two definitions. src/meaning.stet says what a program does, step by step, and `Exercise.is_kept_by` in src/exercise.stet says which worlds are fair. A fair world has a token, lets the robot walk to every token, and fits its [exercise](#exercises). The longer arguments are in src/proofs/.

### Proved
| What | Where it's claimed |
|-|-|
| For any program, world and step limit, the marker gets the same outcome and step count as a plain interpreter that takes one step at a time. None of its shortcuts changes an answer. | `Machine.run`, `Machine.screen`, `interpreter.run` |
| If a program passes, crashes or leaves tokens in a world, it does the same at any higher limit, after the same number of steps. | src/higher_limits.stet |
| Each world that's tried is counted once, under the right outcome. | `marking.mark`, `given_worlds.mark` |
| Every world that's counted or shown is fair. | `marking.mark`, `example.of_generated`, `world_file.parse`, `given_worlds.mark`, `example.of_drawn` |
| A drawn world is refused for not fitting its exercise only if it really isn't fair. | `Exercise.misfit` |
| With `--in`, just the worlds that were read are tried. The one that's shown is unchanged, and is the first that fails. Below 442 steps, it's the first that fails and for which the marker finds a solution. | `Findings.of`, `example.of_drawn` |
| Once the report is written, the exit code is 0 if every world passed, 1 if the robot crashed or left tokens in any, and otherwise 3. | `main.exit_code` |
| The program really fails in the world that's shown, with that outcome and after that many steps. | `example.of_generated`, `example.of_drawn` |
| The world that's shown can be solved within the limit, though perhaps only by a program that's written for that world alone. Below 442 steps, this is checked on every run. | `example.of_generated`, `example.of_drawn`, `solution_search.finds_solution`, src/solvability_proof.stet |
| With 10,000 steps or more, each of the three right answers in examples/ passes in every fair world of its exercise. | src/answers.stet |
| The copy of a file that `--save` makes begins with all that was read from the file, unchanged. | `world_file.with_world` |

### Where the proofs stop
- They cover the marking, and not what comes before or after it. Reading the program, the options and the worlds, handing the example to the report, choosing the marked line, printing the replay and the report, and writing the file are only tested.
- They say that the world that's shown is a real failure, but not that it's the simplest. Nor do they say that a program which fails is shown a world at all, except with `--in` and 442 steps or more.
- They don't say which fair worlds are generated. A generator that made one world over and over would meet them. So a program that passes may still fail in a world that wasn't tried.
- They say what's true if the marker finishes. They don't rule out a hang, or a panic such as an index out of range, which would stop it without a report.
- They take Stet's compiler and the processor on trust.

### Checked on every run
If a check fails, the marker stops without a report.
- For generated worlds, the counts add up to the number that was asked for.
- The plain interpreter runs the program again in the world that's shown, and has to fail in the same way after the same number of steps. For an endless loop, it stops once the robot comes round with nothing changed.
- Below 442 steps, the marker searches for a solution to that world. The plain interpreter runs it, and it has to collect every token within the limit.

### Only tested
**Reading the input.** The parser is compared with a model that reads a line at a time, to check that a refused program is told the line of its first mistake, and what's wrong there. Random programs have to get the same report or message, whichever line ends they were saved with. Other tests check that a file's worlds are read as they were drawn, and that a refusal names the right line, fault and square. The rest of the parser, the options and the spotting of UTF-16 are only tested too.

**Which worlds are tried.** The generated worlds are compared with those of a slow, plain generator, and tests check that they're varied and are the same at every limit. They also check that the winding cave takes the place of the last of 1,000 caves or more, and that no other world changes.

**Running on a real processor.** test/vectors.sh checks that real vector instructions do as the source says. It runs 3,000 random programs on them, with repeats up to the largest and limits from 1 to about a million steps, and compares each world's outcome and steps with the plain interpreter's. test/reports.sh checks that the report is the same on any computer. It compares whole reports with saved ones, on one core and on several, and with and without AVX-512. Tests also check that an endless loop is spotted soon after it comes round, however high the limit.

**Choosing the example.** Tests check that the 32 simplest failures are the ones kept, and that nothing more can be stripped from the one that's shown. They check that a program is shown an example if it fails in a generated world that can be solved within the limit. The search for a solution is compared with a model that tries everything, in worlds of up to six tokens, and in crowded ones at limits of up to 12 steps. There it finds a solution whenever there is one. In crowded worlds at higher limits, it does sometimes miss one.

**The report.** The replay, the choice of line and the printing are tested by comparing whole reports with the expected ones. Random programs check that a learner is never told that a program might end, if 10,000 steps in that world would show an endless loop.

**Saving.** Random programs, and the homework in bench/, check that a saved world fails again with the same pictures, replay and marked line. Saving has to leave a file that `--in` accepts, with its old worlds and then the new one. Simulations try that with two runs at once, a kill, a power cut and a failing disk, and test/drawn.sh has sixteen real runs save at once. Tests also check that "Saved" and "Already saved" mean that the file has the world at that number, even if the file was changed or removed during the marking. Lastly, they check that `--save` refuses a pipe, a device or a socket without waiting.
