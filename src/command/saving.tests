// What --save adds to a file of worlds, and when it refuses.
import server/scenarios {
  CommandResult, main_host, read_file, read_file_bytes, run_command, write_file,
}
import ../answers { cave_source }
import ../drawings { in_full }
import ../exercise { Exercise }
import ../../test/limits { TightLimit, modest_steps }
import ../main { expected_replay, hasty_crash, with_tool }
import ../quickest { fewest_steps }
import ../../test/random_programs { any_program }
import ../sources { hasty_source, lesson }
import ../world_file

const forgetful = "while tokens remain\n  turn left\n  while wall ahead\n    turn right\n  end\n"
  + "  move\nend\ntake\n"

test "a class's homework builds up a file of tricky worlds" with scenarios {
  first = """
    Marked in 300 cave worlds.
    Following the wall from the top left corner passes every token.

      collected every token   69
      crashed                112
      left tokens behind       0
      ran out of steps       119

    Here is the simplest world found where it crashed.

    {hasty_crash("C8")}

    Saved as world 1 in caught.txt.

    """
  second = """
    Marked in 100 cave worlds.
    Following the wall from the top left corner passes every token.

      collected every token    0
      crashed                  0
      left tokens behind       0
      ran out of steps       100

    Here is the simplest world found where it ran out of steps.

    {expected_replay("forgetful")}

    Line 1: this loop never ends. At step 183, everything is as it was at step 7.

    Saved as world 2 in caught.txt.

    """
  third = """
    Marked in 2 cave worlds from caught.txt.
    Following the wall from the top left corner passes every token.

      collected every token  1
      crashed                1
      left tokens behind     0
      ran out of steps       0

      world 1: crashed (33 steps)
      world 2: collected every token (93 steps)

    Here is world 1, where it crashed.

    {hasty_crash("C8")}

    Already saved as world 1 in caught.txt.

    """
  with_tool(() => {
    expect run_command("--worlds 300 --save caught.txt", input: hasty_source)
      == CommandResult { exit_code: 1, stdout: first }
    expect run_command("--worlds 100 --steps {modest_steps} --save caught.txt", input: forgetful)
      == CommandResult { exit_code: 3, stdout: second }
    expect run_command("--in caught.txt --save caught.txt", input: hasty_source)
      == CommandResult { exit_code: 1, stdout: third }
    expect read_file("caught.txt") == "{in_full(">/.......#//////..o")}\n{in_full(">//////o")}"
  })
}

test "a world is already saved only if its robot is the same, and has its first number"
    with scenarios {
  others = "{in_full("v.o")}\n{in_full(".>o")}"
  held = "{others}\n{in_full(">.o").upper_ascii()}\n{in_full(">.o")}"
  (before, line, after) = each(
    (held, "Already saved as world 3", held),
    (others, "Saved as world 3", "{others}\n{in_full(">.o")}"),
    (" \n", "Saved as world 1", " \n\n{in_full(">.o")}"),
  )
  with_tool(() => {
    write_file("one.txt", in_full(">.o"))
    write_file("kept.txt", before)
    report = run_command("-e room --in one.txt").stdout
    expect run_command("-e room --in one.txt --save kept.txt")
      == CommandResult { exit_code: 1, stdout: "{report}\n{line} in kept.txt.\n" }
    expect read_file("kept.txt") == after
  })
}

test "a program that passes neither makes nor changes the file" with scenarios {
  with_tool(() => {
    write_file("lesson.txt", lesson)
    expected = run_command("cave.robot --worlds 50")
    for name in ["new.txt", "lesson.txt", "nowhere/new.txt", "lesson.txt/new.txt"] {
      expect run_command("cave.robot --worlds 50 --save {name}") == expected
    }

    expect read_file("new.txt") is none and read_file("lesson.txt") == lesson
  })
}

test "a file that --in refuses isn't saved in, whether or not the program passes" with scenarios {
  source = each(hasty_source, cave_source)
  files: List<List<u8>> = [concat([forgetful]), concat([in_full("o<")]), [0xFF, 0xFE]]
  with_tool(() => {
    for held in files {
      write_file("amina.robot", held)
      result = run_command("--save amina.robot", input: source)
      expect result.exit_code == 2 and result.stderr.starts_with("robot-marker: amina.robot")
      expect result == run_command("--in amina.robot", input: source)
      expect read_file_bytes("amina.robot") == held
      expect run_command("--in x --save amina.robot", input: source)
        == run_command("--in x", input: source)
    }
  })
}

test "a file that can't be written gets no report, and stays as it was" with scenarios {
  with_tool(() => {
    expect run_command("--worlds 1 --save nowhere/new.txt") == CommandResult {
      exit_code: 2,
      stderr: "robot-marker: nowhere/new.txt: this file can't be written: no such file or folder\n",
    }

    write_file("lesson.txt", lesson)
    main_host().edit_disk(disk => { disk.free_bytes = 0 })
    result = run_command("--worlds 1 --save lesson.txt")
    expect result.exit_code == 2 and result.stdout == ""
    expect result.stderr.starts_with("robot-marker: lesson.txt: this file can't be written: ")
    expect read_file("lesson.txt") == lesson

    // There's nothing to write for a world that's there.
    expect run_command("--in lesson.txt --save lesson.txt").stdout
      .ends_with("Already saved as world 1 in lesson.txt.\n")
  })
}

test "a folder can't be saved in" with scenarios {
  with_tool(() => {
    write_file("club/week1.txt", in_full(">o.o/o"))
    write_file("step.robot", "move\n")
    expect run_command("--save club step.robot") == CommandResult {
      exit_code: 2,
      stderr: "robot-marker: club: this file can't be read: it's a folder\n",
    }
  })
}

// Returns a report from the end of the heading "Here is …" on, or none if it shows no world.
fn replay_in(report: Str) -> Str? { report.cut_text(" where it ").1 }

// Marks a random program with --save. A world has to be saved just if it's shown, and then to give
// the same pictures, replay and marked line with --in. Returns both runs' exit codes.
fn save_and_mark_again(seed: u64, exercise: Exercise, worlds: Int, max_steps: u32) -> (Int, Int?) {
  source = any_program(seed).source
  options = "-e {exercise.name} --steps {max_steps}"
  first = run_command("{options} --worlds {worlds} --seed {seed} --save kept.txt", input: source)
  is_saved = read_file_bytes("kept.txt") is not none
  expect is_saved == (replay_in(first.stdout) is not none)
  expect first.stdout.contains("No world is shown") == (not is_saved and first.exit_code != 0)
  if not is_saved { return (first.exit_code, none) }

  again = run_command("{options} --in kept.txt", input: source)
  replay = replay_in(again.stdout) else panic("the program has to fail again")
  expect replay_in(first.stdout) == "{replay}\nSaved as world 1 in kept.txt.\n"
  (first.exit_code, again.exit_code)
}

test "a world that fails is saved, and fails again with the same replay and exit code" (
  seed: u64,
  exercise: Exercise,
) with scenarios {
  with_tool(() => {
    (first, again) = save_and_mark_again(seed, exercise, 1, modest_steps)
    expect again == if first == 0 { none } else { some(first) }
  })
}

test "at a tight limit, a saved world can be solved, and fails again with the same replay" (
  seed: u64,
  exercise: Exercise,
  max_steps: TightLimit,
) with scenarios {
  with_tool(() => {
    _ = save_and_mark_again(seed, exercise, 3, max_steps)
    saved = read_file_bytes("kept.txt") else return
    expect fewest_steps(world_file.parse(saved, exercise)[0], max_steps) is not none
  })
}
