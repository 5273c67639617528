// These tests run the real main on a simulated machine.
import io
import sim
import tasks
import server/scenarios {
  check_all_or_nothing, check_concurrent, main_host, run_command, start_command, write_file,
}
import ./scenarios/commands { counts, output, refusal, start_and_pause }
import ./scenarios/operations { Operation }
import ./scenarios/stores {
  after_rewording, morning, saved_file, segment_files, with_morning, with_rewording, with_store,
}
import ./scenarios/waiting_writers

// Runs a test on a machine that has the program and these files.
pub fn with_machine(files: [(Str, [u8])], scene: fn()) {
  scenarios.run(main, autostart: false, files: files, scene)
}

const state: List<Text> = ["cat s", "kinds s", "info s"]

test "two commands at once act as if one ran after the other" (first: Operation, second: Operation)
    with scenarios {
  // A mark gives way to an add, and to nothing else.
  busy: List<Text> = if first is :add or second is :add { ["while this mark waited"] } else { [] }
  with_morning(() => check_concurrent(first.arguments, second.arguments, reads: state, busy: busy))
}

test "whatever fails, all of the lines are added or none" with scenarios {
  with_morning(() => check_all_or_nothing("add s morning", reads: state))
}

test "whatever fails, a mark is made or isn't" with scenarios {
  with_morning(() => check_all_or_nothing("mark s v2", reads: state))
}

test "whatever fails, a merge happens completely or not at all" with scenarios {
  with_morning(() => {
    for _ in 0..2 { _ = output("add s", "10:00:05 RU-0042 fan speed 0 rpm\n") }
    check_all_or_nothing("merge s", reads: state)
  })
}

test "whatever fails, two kinds are unified completely or not at all" with scenarios {
  with_rewording(() => {
    _ = output("add s", after_rewording)

    // A crash can leave the replaced files. Running it again is refused, so doesn't remove them.
    replaced: List<Text> = ["s/segments/2.segment", "s/segments/3.segment"]
    check_all_or_nothing("unify s 1 3", reads: state, ignored_files: replaced)
  })
}

test "a segment that unify replaced and a crash left isn't read, and goes at the next change"
    with scenarios {
  with_rewording(() => {
    replaced = saved_file("s/segments/2.segment")
    _ = output("unify s 1 3")
    write_file("s/segments/2.segment", replaced)
    expect counts("kinds s") == [(1, 4), (2, 1), (4, 1)]
    _ = output("mark s v2")
    expect segment_files() == [1, 3]
  })
}

test "whatever fails, a store is made or can still be made" with scenarios {
  with_store("", () => check_all_or_nothing("init t", reads: ["cat t"]))
}

test "of two inits at once, only one makes the store" with scenarios {
  with_store("", () => check_concurrent("init t --share 50", "init t --share 90", reads: [
    "info t",
  ]))
}

test "a store can be read while an add waits for its input" with scenarios {
  with_morning(() => {
    adding = start_command("add s")
    adding.type_text(morning.repeat(20))
    expect tasks.sleep(1s) is :woke
    expect output("cat s") == morning
    adding.close_input()
    expect adding.wait_for_exit(1m) == 0
    expect output("cat s") == morning.repeat(21)
  })
}

test "a mark is refused if an add stored lines while it waited" with scenarios {
  with_morning(() => {
    adding = start_command("add s")
    expect tasks.sleep(1s) is :woke
    marking = start_command("mark s v2")
    expect tasks.sleep(1s) is :woke
    adding.type_text("watchdog reset 2\n")
    adding.close_input()
    expect adding.wait_for_exit(1m) == 0
    expect marking.wait_for_exit(1m) == 1
    expect marking.stderr()
      == "radiolog: lines were added while this mark waited, from line 5 on. To place it, give --line\n"

    expect run_command("kinds s --new-after v2") == refusal("there's no mark v2")
    _ = output("mark s v2 --line 5")
    expect output("search s --new-after v2") == "watchdog reset 2\n"
  })
}

test "a mark that waits goes where it was given, or is refused" with scenarios {
  with_morning(() => {
    (before, after) = (each("", "fan 1\n"), each("", "watchdog reset 2\n"))
    (position, is_killed) = (each("", "--line 5"), each(false, true))
    adding = start_command("add s")
    adding.type_text(before)
    expect tasks.sleep(1s) is :woke
    other = start_command(each("info s", "merge s", "mark s v1 --line 1"))
    marking = start_command("mark s v2 {position}")
    expect tasks.sleep(1s) is :woke
    adding.type_text(after)
    if is_killed { adding.signal(:kill) } else { adding.close_input() }

    is_refused = position == "" and not is_killed and before + after != ""
    expect marking.wait_for_exit(1m) == if is_refused { 1 } else { 0 }
    expect other.wait_for_exit(1m) == 0
    marks = output("info s").lines().filter(line => line.starts_with("mark v2"))
    expect marks.join("") == if is_refused { "" } else { "mark v2: before line 5" }
  })
}

test "an add whose file can't be opened fails without waiting" with scenarios {
  with_store("", () => {
    _ = start_and_pause("add s")
    main_host().edit_disk(disk => { disk.denied = ["morning"] })
    (file, reason) = each(
      ("absent.log", "no such file or folder"),
      ("morning", "access is denied"),
      ("s", "it's a folder"),
    )

    adding = start_and_pause("add s {file}")
    expect adding.exit_code() == 1 and adding.stderr() == "radiolog: \"{file}\": {reason}\n"
  })
}

test "waiting adds keep their order, and a later mark doesn't go before them" with scenarios {
  with_store("", () => {
    slow = start_and_pause("add s")
    for number in 1..=4 {
      adding = start_and_pause("add s")
      adding.type_text("part {number}\n")
      adding.close_input()
    }

    marking = start_and_pause("mark s v2")
    slow.close_input()
    expect tasks.sleep(5s) is :woke
    expect output("cat s") == "part 1\npart 2\npart 3\npart 4\n"
    expect marking.exit_code() == 1
  })
}

test "writers take effect in the order that they started, whichever fail or are killed" (
  writers: waiting_writers.Writers,
) with scenarios {
  with_store("", () => waiting_writers.check(writers, each("", "fan 1\n"), each(false, true)))
}

test "two writers that start at once both go before a later one, and leave no tickets"
    with scenarios {
  with_store("", () => {
    for name in ["a", "b", "c"] { write_file(name, "{name}\n") }
    slow = start_and_pause("add s")
    (_, second) = sim.pause_at_file_operation(
      each(1..=30),
      1m,
      () => start_and_pause("add s a"),
      _ => start_and_pause("add s b"),
    )

    expect second is not none and tasks.sleep(5s) is :woke
    last = start_command("add s c")
    slow.close_input()
    expect last.wait_for_exit(1m) == 0
    expect output("cat s") is "a\nb\nc\n" | "b\na\nc\n"
    names = main_host().run_function(() => io.list_names("s") catch e { panic("{e}") })
    expect names == ["manifest", "segments"]
  })
}
