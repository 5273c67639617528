// Puts a new store or log in the place of one that a command is using.
import file_details
import io
import sim
import server/scenarios { main_host, run_command }
import ./commands { output, state_of }

pub fn rename(from: Path, to: Path) {
  main_host().run_function(() => io.rename(from, to) catch e { panic("{e}") })
}

pub fn remove(path: Path) {
  main_host().run_function(() => io.remove(path) catch e { panic("{e}") })
}

pub fn point_link(at: Path, target: Path) {
  main_host().run_function(() => file_details.make_symlink(target, "link") catch e { panic("{e}") })
  rename("link", at)
}

pub fn move_files(from: Path, to: Path) {
  for name in ["manifest", "segments"] { rename("{from}/{name}", "{to}/{name}") }
}

pub type Rotation = move_folder | point_link

// Gets the store in s ready to be replaced by an empty one, which this makes in new.
pub fn Rotation.prepare(self) {
  _ = output("init new")
  if self is :point_link {
    rename("s", "old")
    point_link("s", "old")
  }
}

// Leaves the store that was s in old, and the new one in s.
pub fn Rotation.happen(self) {
  match self {
    :move_folder => {
      rename("s", "old")
      rename("new", "s")
    }
    :point_link => point_link("s", "new")
  }
}

// Gives an empty store something for every command to do. Each word makes a different store.
fn fill(store: Str, word: Str) {
  _ = output("add {store}", "fan {word.size} of unit {word} stopped\n")
  _ = output("mark {store} v1")
  _ = output("add {store}", "fan {word.size} of unit {word} started\n")
}

// Rotates s just before the command's file operation with this number. The command has to do to one
// store just what it does to an undisturbed twin, and leave the other alone. Returns false if it
// ended before that operation.
pub fn check_during(command: Str, operands: Str, way: Rotation, operation: Int) -> Bool {
  way.prepare()
  fill("s", "east")
  fill("new", "north")
  _ = output("init twin")

  // A command that has yet to touch a file starts with the new store.
  has_started = operation > 1
  fill("twin", if has_started { "east" } else { "north" })
  untouched = state_of(if has_started { "new" } else { "s" })
  expected = run_command("{command} twin {operands}")
  (answer, rotated) = sim.pause_at_file_operation(
    operation,
    1m,
    () => run_command("{command} s {operands}"),
    _ => way.happen(),
  )

  expect answer == expected and answer.exit_code == 0
  if rotated is none { return false }
  (own, other) = if has_started { ("old", "s") } else { ("s", "old") }
  expect state_of(own) == state_of("twin") and state_of(other) == untouched
  true
}
