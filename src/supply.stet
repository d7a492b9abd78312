// The worlds that a marking tries. They're the generator's, but the last may be the winding cave.
import ./batch { Batch }
import ./exercise { winding_cave }
import ./generator { Generator }
import ./marking { Settings }

// With this many caves or more, the winding cave takes the place of the last.
const min_caves_for_winding = 1000

pub type Supply {
  pub readonly generator: Generator,
  winding_cave_number: Size?,  // if that's still to come
}
  claim @winding_cave_number is none or @generator.exercise == :cave
  claim every method { @generator.exercise == old @generator.exercise }

// Returns a supply of the worlds whose numbers are in first..end.
pub fn Supply.new(settings: Settings, first: Int, end: Int) -> Supply {
  claim result.generator.exercise == settings.exercise

  Settings { exercise, world_count, seed, .. } = settings
  has_winding_cave =
    exercise == :cave and end == world_count and world_count >= min_caves_for_winding
  winding_cave_number: Size? = if has_winding_cave { end - 1 } else { none }
  Supply {
    generator: Generator.new(exercise, seed, first, winding_cave_number else end),
    winding_cave_number,
  }
}

// Adds worlds until the batch is full, or there are no more. They come in no particular order.
pub fn Supply.fill(edit self, edit batch: Batch) {
  claim if (old batch).is_fair(@generator.exercise) { batch.is_fair(@generator.exercise) }

  // The winding cave comes first, so that it shares a batch and needs no run of its own.
  if @winding_cave_number.take() is some(number) { batch.push(winding_cave, number) }
  @generator.fill(edit batch)
}
