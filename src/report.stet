// Words the results for a learner.
import ./exercise { Exercise }
import ./findings { Findings }
import ./interpreter { Ending, Outcome }
import ./marking { Marks, Settings }
import ./program { Statement }
import ./replay
import ./world_io { Entry }

// Returns the whole report, apart from its line on saving.
pub fn of(found: Findings, source: Str, statements: [Statement], settings: Settings) -> Text {
  var text = summary(found.marks, settings.exercise, found.in_file?.file_name)
  if found.in_file is some(results) { text.add("\n{each_world(results.endings)}") }

  if found.example is some(shown) {
    text.add("\n{replay.text(source, statements, shown.failure, shown.number)}")
  } else if found.marks.count(:collected) < found.marks.total() {
    text.add("\n{no_example(settings.max_steps)}")
  }

  text
}

// `file` names the file of worlds, if they weren't generated.
fn summary(marks: Marks, exercise: Exercise, file: Str?) -> Text {
  total = marks.total().with_commas()
  noun = if marks.total() == 1 { "world" } else { "worlds" }
  origin = if file is some(name) { " from {name}" } else { "" }
  var text = "Marked in {total} {exercise.name} {noun}{origin}.\n{exercise.promise}\n\n"
  for outcome in Outcome.all {
    count = marks.count(outcome).with_commas()
    text.add("  {outcome.words.pad_end(22)} {count.pad_start(total.size)}\n")
  }

  text
}

fn each_world(endings: [Ending]) -> Text {
  var text = ""
  for index, ending in endings {
    text.add(
      "  world {index + 1}: {ending.outcome.words} ({Int(ending.steps).with_noun("step")})\n"
    )
  }

  text
}

// This takes the place of the example, if the program only failed in worlds that can't be shown.
fn no_example(max_steps: u32) -> Text {
  steps = Int(max_steps).with_noun("step")
  "No world is shown, since no way was found to solve a failing one in {steps}.\n"
}

pub fn saved_as(entry: Entry) -> Text {
  verb = if entry.is_new { "Saved" } else { "Already saved" }
  "{verb} as world {entry.number} in {entry.file_name}.\n"
}
