// Commands that run at the same time. Writers take turns, and readers don't wait.
import io
import sim
import tasks
import server/scenarios {
  HostProcess, check_concurrent, main_host, run_command, start_command, write_file,
}
import ./commands { output, refusal, start_and_pause, state_commands, state_of }
import ./operations { Operation, with_marked_morning }
import ./stores { morning, with_morning, with_store }

test "two commands at once act as if one ran after the other" with scenarios {
  (first, second) = (each(Operation.all), each(Operation.all))

  // A mark gives way to an add, and to nothing else.
  busy: List<Text> = if first is :add or second is :add { ["while this mark waited"] } else { [] }
  with_marked_morning(() => {
    check_concurrent(first.arguments(), second.arguments(), reads: state_commands("s"), busy: busy)
  })
}

test "of two inits at once, only one makes the store" with scenarios {
  with_store("", () => check_concurrent("init t --share 50", "init t --share 90", reads: [
    "info t",
  ]))
}

test "a store can be read while an add waits for its input" with scenarios {
  with_morning(() => {
    adding = start_and_pause("add s", morning.repeat(20))
    expect output("cat s") == morning
    adding.close_input()
    expect adding.wait_for_exit(1m) == 0
    expect output("cat s") == morning.repeat(21)
  })
}

test "an add whose file can't be opened fails without waiting" with scenarios {
  with_store("", () => {
    _ = start_and_pause("add s")
    main_host().edit_disk(disk => { disk.denied = ["morning"] })
    (file, reason) = each(
      ("absent.log", "no such file or folder"),
      ("morning", "access is denied"),
      ("s", "it's a folder"),
    )

    adding = start_and_pause("add s {file}")
    expect adding.exit_code() == 1 and adding.stderr() == "radiolog: \"{file}\": {reason}\n"
  })
}

test "a mark is refused if an add stored lines while it waited" with scenarios {
  with_morning(() => {
    adding = start_and_pause("add s")
    marking = start_and_pause("mark s v2")
    adding.type_text("watchdog reset 2\n")
    adding.close_input()
    expect adding.wait_for_exit(1m) == 0
    expect marking.wait_for_exit(1m) == 1
    expect marking.stderr()
      == "radiolog: lines were added while this mark waited, from line 5 on. To place it, give --line\n"

    expect run_command("kinds s --new-after v2") == refusal("there's no mark v2")
    _ = output("mark s v2 --line 5")
    expect output("search s --new-after v2") == "watchdog reset 2\n"
  })
}

test "a mark that waits goes where it was given, or is refused" with scenarios {
  with_morning(() => {
    (before, after) = (each("", "fan 1\n"), each("", "watchdog reset 2\n"))
    (position, is_killed) = (each("", "--line 5"), each(false, true))
    adding = start_and_pause("add s", before)
    other = start_command(each("info s", "merge s", "mark s v1 --line 1"))
    marking = start_and_pause("mark s v2 {position}")
    adding.type_text(after)
    if is_killed { adding.signal(:kill) } else { adding.close_input() }

    is_refused = position == "" and not is_killed and before + after != ""
    expect marking.wait_for_exit(1m) == if is_refused { 1 } else { 0 }
    expect other.wait_for_exit(1m) == 0
    marks = output("info s").lines().filter(line => line.starts_with("mark v2"))
    expect marks.join("") == if is_refused { "" } else { "mark v2: before line 5" }
  })
}

test "waiting adds keep their order, and a later mark doesn't go before them" with scenarios {
  with_store("", () => {
    slow = start_and_pause("add s")
    for number in 1..=4 {
      adding = start_and_pause("add s")
      adding.type_text("part {number}\n")
      adding.close_input()
    }

    marking = start_and_pause("mark s v2")
    slow.close_input()
    expect tasks.sleep(5s) is :woke
    expect output("cat s") == "part 1\npart 2\npart 3\npart 4\n"
    expect marking.exit_code() == 1
  })
}

test "two writers that start at once both go before a later one, and leave no tickets"
    with scenarios {
  with_store("", () => {
    for name in ["a", "b", "c"] { write_file(name, "{name}\n") }
    slow = start_and_pause("add s")
    (_, second) = sim.pause_at_file_operation(
      each(1..=30),
      1m,
      () => start_and_pause("add s a"),
      _ => start_and_pause("add s b"),
    )

    expect second is not none and tasks.sleep(5s) is :woke
    last = start_command("add s c")
    slow.close_input()
    expect last.wait_for_exit(1m) == 0
    expect output("cat s") is "a\nb\nc\n" | "b\na\nc\n"
    names = main_host().run_function(() => io.list_names("s") catch e { panic("{e}") })
    expect names == ["manifest", "segments"]
  })
}

// An add of nothing lets a mark through. Whether a mark at a line or a unify fails depends on what
// came before it.
type Action = add | add_nothing | mark | mark_at_line | merge | unify

type Fate = lives | killed_at_once | killed_once_all_wait

data Writer { action: Action, fate: Fate }

type Writers = List<Writer> where it.size <= 8

fn Action.arguments(self, store: Str, index: Size) -> Text {
  match self {
    :add => "add {store} part{index}"
    :add_nothing => "add {store} empty"
    :mark => "mark {store} m{index}"
    :mark_at_line => "mark {store} m{index} --line 3"
    :merge => "merge {store}"
    :unify => "unify {store} 1 2"
  }
}

// Lines up writers behind a slow add, and checks that they do just what they do to a twin store,
// one after the other. The store in s has to be empty.
fn check_order(writers: Writers, slow_text: Str, kills_slow: Bool) {
  _ = output("init twin")
  for store in ["s", "twin"] { _ = output("add {store}", "user ann logged in\n") }
  write_file("empty", "")
  write_file("last", "the end\n")
  slow = start_and_pause("add s")
  slow.type_text(slow_text)

  var started = List<HostProcess>()
  for index, writer in writers {
    write_file("part{index}", "user guest{index} logged in\n")
    started.push(start_and_pause(writer.action.arguments("s", index)))
    if writer.fate is :killed_at_once { started[index].signal(:kill) }
  }

  for index, writer in writers {
    if writer.fate is :killed_once_all_wait { started[index].signal(:kill) }
  }

  // Readers don't wait.
  expect state_of("s") == state_of("twin")

  // This one comes when the store is free, before any of the others has noticed.
  if kills_slow { slow.signal(:kill) } else { slow.close_input() }
  expect slow.wait_for_exit(1m) is not none
  expect start_command("add s last").wait_for_exit(1m) == 0

  if not kills_slow { _ = output("add twin", slow_text) }
  for index, writer in writers {
    if writer.fate is not :lives { continue }
    exit_code = started[index].wait_for_exit(1m)
    if writer.action is :mark and output("cat twin").lines().size > 1 {
      expect exit_code == 1 and started[index].stderr().contains("mark waited, from line 2 on")
    } else {
      expected = run_command(writer.action.arguments("twin", index))
      expect exit_code == expected.exit_code and started[index].stdout() == expected.stdout
    }
  }

  _ = output("add twin last")
  expect state_of("s") == state_of("twin")
}

test "writers take effect in the order that they started, whichever fail or are killed" (
  writers: Writers,
) with scenarios {
  with_store("", () => check_order(writers, each("", "fan 1\n"), each(false, true)))
}
