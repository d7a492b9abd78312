// Reads the file of --in, and adds to the file of --save. The module world_file has their format.
import cli
import file_details
import io
import ./exercise { Exercise }
import ./world { World }
import ./world_file { Mistake }

// Why the command gives up, in the words that its user is told.
pub data Refusal { message: Text }

// The worlds of --in.
pub data Drawn { file_name: Text, worlds: List<World> }

// The file of --save, with what it held when it was read.
pub type SaveFile {
  file: cli.File,
  exercise: Exercise,
  bytes: List<u8> = [],
  worlds: List<World> = [],
}

// The number that a world has in that file, or will have once it's added.
pub data Entry { file_name: Text, number: Int, is_new: Bool }

// Checks whichever of the two files are given, so that a mistake shows before anything is marked.
pub fn open(to_mark: cli.File?, to_save: cli.File?, exercise: Exercise) -> (Drawn?, SaveFile?) {
  claim if succeeds and result.0 is some(drawn) {
    every world in drawn.worlds { exercise.is_kept_by(world) }
  }

  refuse_two_pipes(to_mark, to_save)
  drawn = to_mark.map(file => read_drawn(file, exercise))
  (drawn, to_save.map(file => SaveFile { file, exercise }.as_it_is_now()))
}

// Reading a pipe can wait for ever, and the refusal of one to save in mustn't wait for that.
fn refuse_two_pipes(to_mark: cli.File?, to_save: cli.File?) {
  (some(source), some(target)) = (to_mark, to_save) else return
  if is_pipe_or_device(source) and is_pipe_or_device(target) { fail refusal(target, not_ordinary) }
}

// Any other trouble with the file shows when it's read.
fn is_pipe_or_device(file: cli.File) -> Bool {
  stat = io.stat(file.path()) catch _ { return false }
  stat?.kind is some(:pipe | :socket | :char_device | :block_device)
}

fn read_drawn(file: cli.File, exercise: Exercise) -> Drawn {
  claim if succeeds {
    every world in result.worlds { exercise.is_kept_by(world) }
  }

  bytes = io.read(file.path()) catch e { fail refusal(file, unreadable(e)) }
  worlds = worlds_in(file, bytes, exercise)
  if worlds.is_empty() { fail refusal(file, no_worlds) }
  Drawn { file_name: file.text(), worlds }
}

// Goes by the file as it is now, since anything may have become of it during the marking. So it may
// be refused even if no world is shown, and there's nothing to save.
pub fn SaveFile.save(take self, shown: World?) -> Entry? {
  now = @as_it_is_now()
  world = try shown

  // A world that's there needs no right to write.
  entry = entry_for(world, now.file, now.worlds)
  if entry.is_new { now.add(world, entry) } else { entry }
}

// The file may be blank, or not there yet. A large one takes seconds to parse, so that's only done
// if it has changed.
fn SaveFile.as_it_is_now(take self) -> SaveFile {
  bytes = (file_details.open_regular_file(@file.path()).read_all()) catch e {
    if e.reason is :not_file { fail refusal(@file, not_ordinary) }
    if e.reason is not :missing | :not_folder { fail refusal(@file, unreadable(e)) }
    []
  }

  if bytes == @bytes { return self }
  worlds = worlds_in(@file, bytes, @exercise)
  SaveFile { file: @file, exercise: @exercise, bytes, worlds }
}

// Another run may be saving too, so the file is read again while others wait.
fn SaveFile.add(take self, world: World, take planned: Entry) -> Entry {
  SaveFile { file, exercise, bytes, .. } = take self
  var entry = planned, expected: List<u8>? = bytes
  io.update(file.path(), contents => {
    held = contents else []

    // Taking the old bytes frees them, so a large file is never in memory three times over.
    is_unchanged = expected.take() == held
    if not is_unchanged {
      entry = entry_for(world, file, worlds_in(file, held, exercise))
    }

    if entry.is_new { world_file.with_world(held, world) } else { copy held }
  }) catch io.Error(e) {
    fail refusal(file, unwritable(e))
  }

  entry
}

fn entry_for(world: World, file: cli.File, saved: [World]) -> Entry {
  index = saved.find(world) else saved.size
  Entry { file_name: file.text(), number: index + 1, is_new: index == saved.size }
}

fn worlds_in(file: cli.File, bytes: [u8], exercise: Exercise) -> List<World> {
  claim if succeeds {
    every world in result { exercise.is_kept_by(world) }
  }

  world_file.parse(bytes, exercise) catch mistake { fail refusal(file, mistake) }
}

const not_ordinary = Mistake { message: "worlds can only be saved in an ordinary file" }

const no_worlds = Mistake {
  message: "this file has no worlds. Draw one as eight lines of eight squares",
}

fn unreadable(e: io.Error) -> Mistake { Mistake { message: "this file can't be read: {e.reason}" } }

fn unwritable(e: io.Error) -> Mistake {
  Mistake { message: "this file can't be written: {e.reason}" }
}

fn refusal(file: cli.File, mistake: Mistake) -> Refusal {
  line = if mistake.line is some(number) { ", line {number}" } else { "" }
  Refusal { message: "{file.text()}{line}: {mistake.message}" }
}
