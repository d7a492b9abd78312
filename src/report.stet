// Words the results for a learner.
import ./exercise { Exercise }
import ./interpreter { Ending, Outcome }
import ./marking { Marks }
import ./world_io { Entry }

// `file` names the file of worlds, if they weren't generated.
pub fn summary(marks: Marks, exercise: Exercise, file: Str? = none) -> Text {
  total = marks.total().with_commas()
  noun = if marks.total() == 1 { "world" } else { "worlds" }
  origin = if file is some(name) { " from {name}" } else { "" }
  var text = "Marked in {total} {exercise.name} {noun}{origin}.\n{exercise.promise}\n\n"
  for outcome in Outcome.all {
    count = marks.count(outcome).with_commas()
    text.add("  {outcome.words.pad_end(22)} {count.pad_start(total.size)}\n")
  }

  text
}

pub fn each_world(endings: [Ending]) -> Text {
  var text = ""
  for index, ending in endings {
    text.add(
      "  world {index + 1}: {ending.outcome.words} ({Int(ending.steps).with_noun("step")})\n"
    )
  }

  text
}

// This takes the place of the example, if the program only failed in worlds that can't be shown.
pub fn no_example(max_steps: u32) -> Text {
  steps = Int(max_steps).with_noun("step")
  "No world is shown, since no way was found to solve a failing one in {steps}.\n"
}

pub fn saved_as(entry: Entry) -> Text {
  verb = if entry.is_new { "Saved" } else { "Already saved" }
  "{verb} as world {entry.number} in {entry.file_name}.\n"
}
