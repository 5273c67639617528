// Puts a new store or log in the place of one that a command is using.
import file_details
import io
import sim
import server/scenarios { main_host, run_command, write_file }
import ./commands { output, start_and_pause, state_of }
import ./operations { Operation }
import ./stores { morning, remove, store_files, with_morning, with_store }

fn rename(from: Path, to: Path) {
  main_host().run_function(() => io.rename(from, to) catch e { panic("{e}") })
}

fn point_link(at: Path, target: Path) {
  main_host().run_function(() => file_details.make_symlink(target, "link") catch e { panic("{e}") })
  rename("link", at)
}

type Rotation = move_folder | point_link

// Gets the store in s ready to be replaced by an empty one, which this makes in new.
fn Rotation.prepare(self) {
  _ = output("init new")
  if self is :point_link {
    rename("s", "old")
    point_link("s", "old")
  }
}

// Leaves the store that was s in old, and the new one in s.
fn Rotation.happen(self) {
  match self {
    :move_folder => {
      rename("s", "old")
      rename("new", "s")
    }
    :point_link => point_link("s", "new")
  }
}

test "an add finishes on its own store, and leaves alone the one that replaced it" with scenarios {
  with_store("", () => {
    (way, earlier) = (each(Rotation.all), each("", "boot 1\n"))
    way.prepare()
    _ = output("add s", earlier)
    adding = start_and_pause("add s")
    way.happen()
    _ = output("add s", "fan stopped 1\n")
    _ = output("mark s v2")
    _ = output("add s", "fan stopped 2\n")
    adding.type_text("slow feed 1\n")
    adding.close_input()

    expect adding.wait_for_exit(1m) == 0
    expect output("cat s") == "fan stopped 1\nfan stopped 2\n"
    expect output("info s").ends_with("mark v2: before line 2\n")
    expect output("cat old") == "{earlier}slow feed 1\n"
  })
}

// Gives an empty store what every operation needs. Each word makes a different store.
fn fill(store: Str, word: Str) {
  _ = output("add {store}", "fan {word.size} of unit {word} stopped\nbeam lost\n")
  _ = output("mark {store} v1")
  _ = output("add {store}", "fan {word.size} of unit {word} started\n")
}

// Rotates s just before a step of the command, where each use of a file is a step. The command has
// to do to one store just what it does to an undisturbed twin, and leave the other alone. Returns
// false if it ended before that step.
fn check_during(operation: Operation, way: Rotation, step: Int) -> Bool {
  way.prepare()
  fill("s", "east")
  fill("new", "north")
  _ = output("init twin")

  // A command that has yet to touch a file starts with the new store.
  has_started = step > 1
  fill("twin", if has_started { "east" } else { "north" })
  untouched = state_of(if has_started { "new" } else { "s" })
  expected = run_command(operation.arguments("twin"))
  (answer, rotated) = sim.pause_at_file_operation(
    step,
    1m,
    () => run_command(operation.arguments("s")),
    _ => way.happen(),
  )

  expect answer == expected and answer.exit_code == 0
  if rotated is none { return false }
  (own, other) = if has_started { ("old", "s") } else { ("s", "old") }
  expect state_of(own) == state_of("twin") and state_of(other) == untouched
  true
}

test "whenever a store is rotated, each command finishes on the one that it started with"
    with scenarios {
  (operation, way) = (each(Operation.all), each(Rotation.all))
  var step = 1, was_rotated = true
  while was_rotated {
    with_store("", () => { was_rotated = check_during(operation, way, step) })
    step += 1
  }
}

fn move_files(from: Path, to: Path) {
  for name in ["manifest", "segments"] { rename("{from}/{name}", "{to}/{name}") }
}

test "if a store's files are moved out of its folder, its writers fail and change nothing"
    with scenarios {
  with_morning(() => {
    adding = start_and_pause("add s")
    waiting = start_and_pause(each("add s morning", "mark s v2", "merge s"))
    for other in ["old", "new"] { _ = output("init {other}") }
    move_files("s", "old")
    _ = output("add old", "fan 1\n")
    _ = output("add new", "fan 2\n")
    move_files("new", "s")
    before = store_files()
    adding.type_text(each("", "slow feed 1\n"))
    adding.close_input()

    expect adding.wait_for_exit(1m) == 1 and waiting.wait_for_exit(1m) == 1
    expect waiting.stderr() == "radiolog: the store's files were moved out of s, or removed\n"
    expect store_files() == before and output("cat old") == morning + "fan 1\n"
  })
}

test "a waiting add stores the file that it was given, and not its successor" with scenarios {
  with_store("", () => {
    slow = start_and_pause("add s")
    adding = start_and_pause("add s morning")
    rename("morning", "morning.1")
    write_file("morning", "log opened\n")
    slow.close_input()
    expect adding.wait_for_exit(1m) == 0
    expect output("cat s") == morning
  })
}

type LogEvent = renamed | removed | replaced | linked_elsewhere

fn LogEvent.happen(self) {
  write_file("other", "log opened\n")
  match self {
    :renamed => rename("log", "log.1")
    :removed => remove("log")
    :replaced => rename("other", "log")
    :linked_elsewhere => point_link("log", "other")
  }
}

test "a waiting add stores all of its file, whatever becomes of the name" with scenarios {
  with_store("", () => {
    (is_link, more) = (each(false, true), each("", "fan 1\n"))
    if is_link { point_link("log", "morning") } else { rename("morning", "log") }
    slow = start_and_pause("add s")
    adding = start_and_pause("add s log")
    main_host().run_function(() => io.append_lines("log", more) catch e { panic("{e}") })
    each(LogEvent.all).happen()
    slow.close_input()
    expect adding.wait_for_exit(1m) == 0
    expect output("cat s") == morning + more
  })
}
