// Words the results for a learner.
import ./interpreter { Outcome }
import ./marking { Marks, Settings }

pub fn summary(marks: Marks, settings: Settings) -> Text {
  total = settings.world_count.with_commas()
  noun = if settings.world_count == 1 { "world" } else { "worlds" }
  var text = "Marked in {total} {settings.exercise.name} {noun}.\n{settings.exercise.promise}\n\n"
  for outcome in Outcome.all {
    count = marks.count(outcome).with_commas()
    text.add("  {outcome.words.pad_end(22)} {count.pad_start(total.size)}\n")
  }

  text
}
