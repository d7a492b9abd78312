// Says plainly which worlds a marking has to try, for tests to compare the marker with.
import /src/marking { Settings }
import /src/world { World }
import /src/world_file

const last_cave = """
  >o o # o o o o o
  o # o o # o # o
  o o o # o # o o
  o # o # o o # o
  # o o o # o o #
  o o # o o # o o
  o # o # o o # o
  o o o o # o o o
  """

// Worlds are numbered from 0.
pub fn tried_world(settings: Settings, number: Size) -> World {
  is_last = number == settings.world_count - 1
  if settings.exercise == :cave and settings.world_count >= 1000 and is_last {
    return world_file.parse(last_cave, :cave)[0] catch _ { panic("the last cave isn't fair") }
  }

  settings.exercise.generate(settings.seed, number)
}
