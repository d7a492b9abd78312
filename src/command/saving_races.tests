// Saving while the file changes: by another run, by hand during the marking, or by a fault.
import sim
import server/scenarios {
  CommandResult, check_all_or_nothing, check_concurrent, main_host, read_file, remove_file,
  run_command, write_file,
}
import ../drawings { drawn, in_full }
import ../main { with_tool }
import ../sources { hasty_source, lesson }
import ../world_file

test "two runs that save at once keep both worlds, or one of two that are alike" with scenarios {
  set_time_limit(120s)
  (other, is_there) = (each("one.txt", "two.txt"), each(false, true))
  with_tool(() => {
    write_file("one.txt", in_full(">o"))
    write_file("two.txt", in_full(">.o"))
    if is_there { write_file("kept.txt", lesson) }
    check_concurrent("--in one.txt --save kept.txt", "--in {other} --save kept.txt")
  })
}

test "a kill, a power cut or a failing disk leaves the old file or the new one" with scenarios {
  set_time_limit(120s)
  with_tool(() => {
    write_file("one.txt", in_full(">o"))
    write_file("kept.txt", lesson)
    check_all_or_nothing("--in one.txt --save kept.txt")
  })
}

// Makes kept.txt hold this, or not be there.
fn set_kept(contents: Text?) {
  if contents is some(text) {
    write_file("kept.txt", text)
  } else if read_file("kept.txt") is not none {
    remove_file("kept.txt")
  }
}

// Saves in kept.txt, which holds `before`, and becomes `during` as the marking goes on.
fn run_as_kept_changes(options: Str, source: Str, before: Text?, during: Text?) -> CommandResult {
  // Marking uses no files. So it comes after the operations of a run that refuses the file. A
  // folder stands in for one that's missing, since neither is opened.
  set_kept("no world")
  refused = "{options} --save {if before is none { "." } else { "kept.txt" }}"
  var operation = 0
  loop {
    operation += 1
    (_, paused) =
      sim.pause_at_file_operation(operation, 1m, () => run_command(refused, input: source), _ => {})
    if paused is none { break }
  }

  command = "{options} --save kept.txt"
  set_kept(before)
  (result, changed) = sim.pause_at_file_operation(
    operation,
    1m,
    () => run_command(command, input: source),
    _ => set_kept(during),
  )
  if changed is none { set_kept(during) }  // It never looked again.
  result
}

test "a world that's lost from the file during the marking is saved again" with scenarios {
  caught = in_full(">/.......#//////..o")
  older: Text? = each(some("{lesson}"), none)
  (number, expected) = if older is none { (1, caught) } else { (2, "{lesson}\n{caught}") }
  with_tool(() => {
    result =
      run_as_kept_changes("--worlds 300", hasty_source.utf8_lossy(), "{lesson}\n{caught}", older)
    expect result.stdout.lines().last() == "Saved as world {number} in kept.txt."
    expect read_file("kept.txt") == expected
  })
}

type Piece = shown | other | no_world

fn file_of(pieces: List<Piece>?) -> Text? {
  (try pieces)
    .map(piece => match piece {
      :shown => in_full(">o")
      :other => in_full(">.o")
      :no_world => "take\n"
    })
    .join("\n")
}

test "whatever a file held at first, saving goes by what it holds when the marking ends" (
  before: List<Piece>?,
  during: List<Piece>?,
  passes: Bool,
) with scenarios {
  source = if passes { "move\ntake" } else { "" }
  accepted = file_of(before.map(pieces => pieces.filter(piece => piece != :no_world)))
  with_tool(() => {
    write_file("one.txt", in_full(">o"))
    result = run_as_kept_changes("--in one.txt", source, accepted, file_of(during))
    kept = read_file("kept.txt")
    if result.stdout.cut_text("aved as world ").1 is some(rest) {
      number = rest.cut(' ').0.to_int() else panic("the world has no number")
      expect world_file.parse(kept else "", :cave).get(number - 1) == drawn(">o")
    }

    // It's just as if the file had been like that all along.
    set_kept(file_of(during))
    expect result == run_command("--in one.txt --save kept.txt", input: source)
    expect kept == read_file("kept.txt")
  })
}

test "nothing at all is written for a world that was added during the marking" with scenarios {
  with_tool(() => {
    write_file("one.txt", in_full(">o"))
    changes = main_host().edit_disk(disk => disk.changes_tried)
    result = run_as_kept_changes("--in one.txt", "", lesson, in_full(">o"))
    expect result.stdout.ends_with("Already saved as world 1 in kept.txt.\n")
    expect main_host().edit_disk(disk => disk.changes_tried) == changes
  })
}
