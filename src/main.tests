// These tests run the real main on a simulated machine.
import io
import sim
import tasks
import server/scenarios {
  check_all_or_nothing, check_concurrent, main_host, run_command, start_command, write_file,
}
import ./scenarios/commands { counts, numbers_found, output, refusal, start_and_pause }
import ./scenarios/older_store
import ./scenarios/operations { Operation }
import ./scenarios/rotation { Rotation }
import ./scenarios/stores {
  after_rewording, morning, saved_file, segment_files, store_files, with_morning, with_rewording,
  with_store,
}
import ./scenarios/waiting_writers

// Runs a test on a machine that has the program and these files.
pub fn with_machine(files: [(Str, [u8])], scene: fn()) {
  scenarios.run(main, autostart: false, files: files, scene)
}

test "a store that an earlier build saved can be read and added to" with scenarios {
  with_machine([], () => {
    older_store.install()
    older_store.check_reading()
    older_store.check_adding_again()
  })
}

test "a kind that an earlier build saved can be unified" with scenarios {
  with_machine([], () => {
    older_store.install()
    _ = output("add s", "terms X2AP eth0 A3 face e7 -9 +2 5ms RU-0042\n")
    before = output("cat s")
    expect run_command("unify s 5 6") == refusal("kind 6 has already been unified into another")
    expect output("unify s 8 3") == "unified kind 8 into kind 3\n"
    expect counts("kinds s") == [(4, 12), (1, 3), (3, 3), (2, 2), (5, 2), (7, 1)]
    expect output("cat s") == before
  })
}

test "an older store goes on taking hex words as fixed, and a copy of it doesn't" with scenarios {
  with_machine([], () => {
    older_store.install()
    for change in ["add s", "mark s v3", "merge s"] { _ = output(change, "rx ff 00\n") }
    _ = output("add s", "rx ff 01\n")
    expect counts("kinds s --new-after v3") == []
    expect output("kinds s 'rx '").ends_with("  rx ff <1>\n")
    expect output("compare s v3 'rx '").ends_with("  rx ff <*>\n")

    _ = output("init t")
    _ = output("add t", output("cat s"))
    expect output("kinds t 'rx '").ends_with("  rx <1> <2>\n")
  })
}

test "a store from before months were slots goes on taking them as fixed" with scenarios {
  with_machine([], () => {
    older_store.install_undated()
    _ = output("mark s v2")
    _ = output("add s", "Jan 31 23:59:02 fan 7 00 ok\nFeb  1 00:00:01 fan NA ff ok\n")
    expect numbers_found("--new-after v2") == "3"
    expect output("compare s v2") == """
      lines: 1 -> 2
      before  after  change  wording
           0      1     new  Feb  <*> <*>:<*>:<*> fan <*> <*> ok
           1      1   x0.50  Jan <*> <*>:<*>:<*> fan <*> <*> ok

      """
  })
}

const state: List<Text> = ["cat s", "kinds s", "info s"]

test "two commands at once act as if one ran after the other" (first: Operation, second: Operation)
    with scenarios {
  // A mark gives way to an add, and to nothing else.
  busy: List<Text> = if first is :add or second is :add { ["while this mark waited"] } else { [] }
  with_morning(() => check_concurrent(first.arguments, second.arguments, reads: state, busy: busy))
}

test "whatever fails, all of the lines are added or none" with scenarios {
  with_morning(() => check_all_or_nothing("add s morning", reads: state))
}

test "whatever fails, a mark is made or isn't" with scenarios {
  with_morning(() => check_all_or_nothing("mark s v2", reads: state))
}

test "whatever fails, a merge happens completely or not at all" with scenarios {
  with_morning(() => {
    for _ in 0..2 { _ = output("add s", "10:00:05 RU-0042 fan speed 0 rpm\n") }
    check_all_or_nothing("merge s", reads: state)
  })
}

test "whatever fails, two kinds are unified completely or not at all" with scenarios {
  with_rewording(() => {
    _ = output("add s", after_rewording)

    // A crash can leave the replaced files. Running it again is refused, so doesn't remove them.
    replaced: List<Text> = ["s/segments/2.segment", "s/segments/3.segment"]
    check_all_or_nothing("unify s 1 3", reads: state, ignored_files: replaced)
  })
}

test "a segment that unify replaced and a crash left isn't read, and goes at the next change"
    with scenarios {
  with_rewording(() => {
    replaced = saved_file("s/segments/2.segment")
    _ = output("unify s 1 3")
    write_file("s/segments/2.segment", replaced)
    expect counts("kinds s") == [(1, 4), (2, 1), (4, 1)]
    _ = output("mark s v2")
    expect segment_files() == [1, 3]
  })
}

test "whatever fails, a store is made or can still be made" with scenarios {
  with_store("", () => check_all_or_nothing("init t", reads: ["cat t"]))
}

test "of two inits at once, only one makes the store" with scenarios {
  with_store("", () => check_concurrent("init t --share 50", "init t --share 90", reads: [
    "info t",
  ]))
}

test "a store can be read while an add waits for its input" with scenarios {
  with_morning(() => {
    adding = start_command("add s")
    adding.type_text(morning.repeat(20))
    expect tasks.sleep(1s) is :woke
    expect output("cat s") == morning
    adding.close_input()
    expect adding.wait_for_exit(1m) == 0
    expect output("cat s") == morning.repeat(21)
  })
}

test "a mark is refused if an add stored lines while it waited" with scenarios {
  with_morning(() => {
    adding = start_command("add s")
    expect tasks.sleep(1s) is :woke
    marking = start_command("mark s v2")
    expect tasks.sleep(1s) is :woke
    adding.type_text("watchdog reset 2\n")
    adding.close_input()
    expect adding.wait_for_exit(1m) == 0
    expect marking.wait_for_exit(1m) == 1
    expect marking.stderr()
      == "radiolog: lines were added while this mark waited, from line 5 on. To place it, give --line\n"

    expect run_command("kinds s --new-after v2") == refusal("there's no mark v2")
    _ = output("mark s v2 --line 5")
    expect output("search s --new-after v2") == "watchdog reset 2\n"
  })
}

test "a mark that waits goes where it was given, or is refused" with scenarios {
  with_morning(() => {
    (before, after) = (each("", "fan 1\n"), each("", "watchdog reset 2\n"))
    (position, is_killed) = (each("", "--line 5"), each(false, true))
    adding = start_command("add s")
    adding.type_text(before)
    expect tasks.sleep(1s) is :woke
    other = start_command(each("info s", "merge s", "mark s v1 --line 1"))
    marking = start_command("mark s v2 {position}")
    expect tasks.sleep(1s) is :woke
    adding.type_text(after)
    if is_killed { adding.signal(:kill) } else { adding.close_input() }

    is_refused = position == "" and not is_killed and before + after != ""
    expect marking.wait_for_exit(1m) == if is_refused { 1 } else { 0 }
    expect other.wait_for_exit(1m) == 0
    marks = output("info s").lines().filter(line => line.starts_with("mark v2"))
    expect marks.join("") == if is_refused { "" } else { "mark v2: before line 5" }
  })
}

test "an add finishes on its own store, and leaves alone the one that replaced it" with scenarios {
  with_store("", () => {
    (way, earlier) = (each(Rotation.all), each("", "boot 1\n"))
    way.prepare()
    _ = output("add s", earlier)
    adding = start_and_pause("add s")
    way.happen()
    _ = output("add s", "fan stopped 1\n")
    _ = output("mark s v2")
    _ = output("add s", "fan stopped 2\n")
    adding.type_text("slow feed 1\n")
    adding.close_input()

    expect adding.wait_for_exit(1m) == 0
    expect output("cat s") == "fan stopped 1\nfan stopped 2\n"
    expect output("info s").ends_with("mark v2: before line 2\n")
    expect output("cat old") == "{earlier}slow feed 1\n"
  })
}

test "whenever a store is rotated, each command finishes on the one that it started with"
    with scenarios {
  (command, operands) = each(
    ("add", "morning"),
    ("mark", "v2"),
    ("merge", ""),
    ("unify", "1 2"),
    ("cat", ""),
    ("search", "fan"),
    ("kinds", ""),
    ("values", "1 --kind 1"),
    ("compare", "v1"),
    ("info", ""),
  )

  way = each(Rotation.all)
  var operation = 1, was_rotated = true
  while was_rotated {
    with_store("", () => {
      was_rotated = rotation.check_during(command, operands, way, operation)
    })

    operation += 1
  }
}

test "if a store's files are moved out of its folder, its writers fail and change nothing"
    with scenarios {
  with_morning(() => {
    adding = start_and_pause("add s")
    waiting = start_and_pause(each("add s morning", "mark s v2", "merge s"))
    for other in ["old", "new"] { _ = output("init {other}") }
    rotation.move_files("s", "old")
    _ = output("add old", "fan 1\n")
    _ = output("add new", "fan 2\n")
    rotation.move_files("new", "s")
    before = store_files()
    adding.type_text(each("", "slow feed 1\n"))
    adding.close_input()

    expect adding.wait_for_exit(1m) == 1 and waiting.wait_for_exit(1m) == 1
    expect waiting.stderr() == "radiolog: the store's files were moved out of s, or removed\n"
    expect store_files() == before and output("cat old") == morning + "fan 1\n"
  })
}

test "a waiting add stores the file that it was given, and not its successor" with scenarios {
  with_store("", () => {
    slow = start_and_pause("add s")
    adding = start_and_pause("add s morning")
    rotation.rename("morning", "morning.1")
    write_file("morning", "log opened\n")
    slow.close_input()
    expect adding.wait_for_exit(1m) == 0
    expect output("cat s") == morning
  })
}

type LogEvent = renamed | removed | replaced | linked_elsewhere

fn LogEvent.happen(self) {
  write_file("other", "log opened\n")
  match self {
    :renamed => rotation.rename("log", "log.1")
    :removed => rotation.remove("log")
    :replaced => rotation.rename("other", "log")
    :linked_elsewhere => rotation.point_link("log", "other")
  }
}

test "a waiting add stores all of its file, whatever becomes of the name" with scenarios {
  with_store("", () => {
    (is_link, more) = (each(false, true), each("", "fan 1\n"))
    if is_link { rotation.point_link("log", "morning") } else { rotation.rename("morning", "log") }
    slow = start_and_pause("add s")
    adding = start_and_pause("add s log")
    main_host().run_function(() => io.append_lines("log", more) catch e { panic("{e}") })
    each(LogEvent.all).happen()
    slow.close_input()
    expect adding.wait_for_exit(1m) == 0
    expect output("cat s") == morning + more
  })
}

test "an add whose file can't be opened fails without waiting" with scenarios {
  with_store("", () => {
    _ = start_and_pause("add s")
    main_host().edit_disk(disk => { disk.denied = ["morning"] })
    (file, reason) = each(
      ("absent.log", "no such file or folder"),
      ("morning", "access is denied"),
      ("s", "it's a folder"),
    )

    adding = start_and_pause("add s {file}")
    expect adding.exit_code() == 1 and adding.stderr() == "radiolog: \"{file}\": {reason}\n"
  })
}

test "waiting adds keep their order, and a later mark doesn't go before them" with scenarios {
  with_store("", () => {
    slow = start_and_pause("add s")
    for number in 1..=4 {
      adding = start_and_pause("add s")
      adding.type_text("part {number}\n")
      adding.close_input()
    }

    marking = start_and_pause("mark s v2")
    slow.close_input()
    expect tasks.sleep(5s) is :woke
    expect output("cat s") == "part 1\npart 2\npart 3\npart 4\n"
    expect marking.exit_code() == 1
  })
}

test "writers take effect in the order that they started, whichever fail or are killed" (
  writers: waiting_writers.Writers,
) with scenarios {
  with_store("", () => waiting_writers.check(writers, each("", "fan 1\n"), each(false, true)))
}

test "two writers that start at once both go before a later one, and leave no tickets"
    with scenarios {
  with_store("", () => {
    for name in ["a", "b", "c"] { write_file(name, "{name}\n") }
    slow = start_and_pause("add s")
    (_, second) = sim.pause_at_file_operation(
      each(1..=30),
      1m,
      () => start_and_pause("add s a"),
      _ => start_and_pause("add s b"),
    )

    expect second is not none and tasks.sleep(5s) is :woke
    last = start_command("add s c")
    slow.close_input()
    expect last.wait_for_exit(1m) == 0
    expect output("cat s") is "a\nb\nc\n" | "b\na\nc\n"
    names = main_host().run_function(() => io.list_names("s") catch e { panic("{e}") })
    expect names == ["manifest", "segments"]
  })
}
