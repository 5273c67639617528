// These tests run the real main on a simulated machine.
import io
import sim
import tasks
import server/scenarios {
  CommandResult, check_all_or_nothing, check_concurrent, main_host, read_file_bytes, run_command,
  start_command, write_file,
}
import ./scenarios/commands { counts, numbers_found, output, refusal, start_and_pause }
import ./scenarios/damaged_store
import ./scenarios/older_store
import ./scenarios/rotation { Rotation }
import ./scenarios/stores {
  after_rewording, morning, saved_file, segment_files, store_files, with_morning, with_rewording,
  with_store, with_upgrade,
}
import ./scenarios/waiting_writers

// Runs a test on a machine that has the program and these files.
pub fn with_machine(files: [(Str, [u8])], scene: fn()) {
  scenarios.run(main, autostart: false, files: files, scene)
}

// The size stays the same, so the damage only shows when the file is read.
fn damage(path: Str) { write_file(path, saved_file(path).reversed()) }

test "a merge that meets a damaged segment changes nothing" with scenarios {
  with_morning(() => {
    before = output("info s")
    damage("s/segments/2.segment")
    expect run_command("merge s") == refusal("\"s/segments/2.segment\" is damaged")
    expect output("info s") == before and segment_files() == [1, 2]
  })
}

test "any damaged segment stops unify, even one that has neither kind" with scenarios {
  with_rewording(() => {
    _ = output("add s", "fan on\n")
    path = "s/segments/{each(1..=3)}.segment"
    damage(path)
    before = store_files()
    expect run_command("unify s 1 3") == refusal("\"{path}\" is damaged")
    expect store_files() == before
  })
}

test "a store that an earlier build saved can be read and added to" with scenarios {
  with_machine([], () => {
    older_store.install()
    older_store.check_reading()
    older_store.check_adding_again()
  })
}

test "a kind that an earlier build saved can be unified" with scenarios {
  with_machine([], () => {
    older_store.install()
    _ = output("add s", "terms X2AP eth0 A3 face e7 -9 +2 5ms RU-0042\n")
    before = output("cat s")
    expect run_command("unify s 5 6") == refusal("kind 6 has already been unified into another")
    expect output("unify s 8 3") == "unified kind 8 into kind 3\n"
    expect counts("kinds s") == [(4, 12), (1, 3), (3, 3), (2, 2), (5, 2), (7, 1)]
    expect output("cat s") == before
  })
}

test "an older store goes on taking hex words as fixed, and a copy of it doesn't" with scenarios {
  with_machine([], () => {
    older_store.install()
    for change in ["add s", "mark s v3", "merge s"] { _ = output(change, "rx ff 00\n") }
    _ = output("add s", "rx ff 01\n")
    expect counts("kinds s --new-after v3") == []
    expect output("kinds s 'rx '").ends_with("  rx ff <1>\n")
    expect output("compare s v3 'rx '").ends_with("  rx ff <*>\n")

    _ = output("init t")
    _ = output("add t", output("cat s"))
    expect output("kinds t 'rx '").ends_with("  rx <1> <2>\n")
  })
}

test "a store from before months were slots goes on taking them as fixed" with scenarios {
  with_machine([], () => {
    older_store.install_undated()
    _ = output("mark s v2")
    _ = output("add s", "Jan 31 23:59:02 fan 7 00 ok\nFeb  1 00:00:01 fan NA ff ok\n")
    expect numbers_found("--new-after v2") == "3"
    expect output("compare s v2") == """
      lines: 1 -> 2
      before  after  change  wording
           0      1     new  Feb  <*> <*>:<*>:<*> fan <*> <*> ok
           1      1   x0.50  Jan <*> <*>:<*>:<*> fan <*> <*> ok

      """
  })
}

// Commands for a store that holds `morning` in two segments.
table Operation | arguments: Str {
  add           | "add s morning"
  mark          | "mark s v2"
  merge         | "merge s"
  unify         | "unify s 1 3"
  cat           | "cat s"
  search        | "search s -n fan"
  values        | "values s 1 --kind 1"
}

const state: List<Text> = ["cat s", "kinds s", "info s"]

test "two commands at once act as if one ran after the other" (first: Operation, second: Operation)
    with scenarios {
  // A mark gives way to an add, and to nothing else.
  busy: List<Text> = if first is :add or second is :add { ["while this mark waited"] } else { [] }
  with_morning(() => check_concurrent(first.arguments, second.arguments, reads: state, busy: busy))
}

test "whatever fails, all of the lines are added or none" with scenarios {
  with_morning(() => check_all_or_nothing("add s morning", reads: state))
}

test "whatever fails, a mark is made or isn't" with scenarios {
  with_morning(() => check_all_or_nothing("mark s v2", reads: state))
}

test "whatever fails, a merge happens completely or not at all" with scenarios {
  with_morning(() => {
    for _ in 0..2 { _ = output("add s", "10:00:05 RU-0042 fan speed 0 rpm\n") }
    check_all_or_nothing("merge s", reads: state)
  })
}

test "whatever fails, two kinds are unified completely or not at all" with scenarios {
  with_rewording(() => {
    _ = output("add s", after_rewording)

    // A crash can leave the replaced files. Running it again is refused, so doesn't remove them.
    replaced: List<Text> = ["s/segments/2.segment", "s/segments/3.segment"]
    check_all_or_nothing("unify s 1 3", reads: state, ignored_files: replaced)
  })
}

test "a segment that unify replaced and a crash left isn't read, and goes at the next change"
    with scenarios {
  with_rewording(() => {
    replaced = saved_file("s/segments/2.segment")
    _ = output("unify s 1 3")
    write_file("s/segments/2.segment", replaced)
    expect counts("kinds s") == [(1, 4), (2, 1), (4, 1)]
    _ = output("mark s v2")
    expect segment_files() == [1, 3]
  })
}

test "whatever fails, a store is made or can still be made" with scenarios {
  with_store("", () => check_all_or_nothing("init t", reads: ["cat t"]))
}

test "of two inits at once, only one makes the store" with scenarios {
  with_store("", () => check_concurrent("init t --share 50", "init t --share 90", reads: [
    "info t",
  ]))
}

test "a merge that fails leaves no segments behind, and other people's files are kept"
    with scenarios {
  with_store("--segment-bytes 12", () => {
    write_file("s/segments/notes.txt", "mine")

    // The first two are joined and saved some batches before the last is read.
    for line in ["a", "b"] { _ = output("add s", "{line}\n") }
    _ = output("add s", "long enough\n".repeat(2 * store.segments_at_once()))
    for line in ["c", "d"] { _ = output("add s", "{line}\n") }
    last = 2 * store.segments_at_once() + 4
    damage("s/segments/{last}.segment")
    expect run_command("merge s") == refusal("\"s/segments/{last}.segment\" is damaged")
    expect read_file_bytes("s/segments/{last + 1}.segment") is none
    expect read_file_bytes("s/segments/notes.txt") == "mine".bytes
  })
}

test "a store can be read while an add waits for its input" with scenarios {
  with_morning(() => {
    adding = start_command("add s")
    adding.type_text(morning.repeat(20))
    expect tasks.sleep(1s) is :woke
    expect output("cat s") == morning
    adding.close_input()
    expect adding.wait_for_exit(1m) == 0
    expect output("cat s") == morning.repeat(21)
  })
}

test "a mark is refused if an add stored lines while it waited" with scenarios {
  with_morning(() => {
    adding = start_command("add s")
    expect tasks.sleep(1s) is :woke
    marking = start_command("mark s v2")
    expect tasks.sleep(1s) is :woke
    adding.type_text("watchdog reset 2\n")
    adding.close_input()
    expect adding.wait_for_exit(1m) == 0
    expect marking.wait_for_exit(1m) == 1
    expect marking.stderr()
      == "radiolog: lines were added while this mark waited, from line 5 on. To place it, give --line\n"

    expect run_command("kinds s --new-after v2") == refusal("there's no mark v2")
    _ = output("mark s v2 --line 5")
    expect output("search s --new-after v2") == "watchdog reset 2\n"
  })
}

test "a mark that waits goes where it was given, or is refused" with scenarios {
  with_morning(() => {
    (before, after) = (each("", "fan 1\n"), each("", "watchdog reset 2\n"))
    (position, is_killed) = (each("", "--line 5"), each(false, true))
    adding = start_command("add s")
    adding.type_text(before)
    expect tasks.sleep(1s) is :woke
    other = start_command(each("info s", "merge s", "mark s v1 --line 1"))
    marking = start_command("mark s v2 {position}")
    expect tasks.sleep(1s) is :woke
    adding.type_text(after)
    if is_killed { adding.signal(:kill) } else { adding.close_input() }

    is_refused = position == "" and not is_killed and before + after != ""
    expect marking.wait_for_exit(1m) == if is_refused { 1 } else { 0 }
    expect other.wait_for_exit(1m) == 0
    marks = output("info s").lines().filter(line => line.starts_with("mark v2"))
    expect marks.join("") == if is_refused { "" } else { "mark v2: before line 5" }
  })
}

test "an add finishes on its own store, and leaves alone the one that replaced it" with scenarios {
  with_store("", () => {
    (way, earlier) = (each(Rotation.all), each("", "boot 1\n"))
    way.prepare()
    _ = output("add s", earlier)
    adding = start_and_pause("add s")
    way.happen()
    _ = output("add s", "fan stopped 1\n")
    _ = output("mark s v2")
    _ = output("add s", "fan stopped 2\n")
    adding.type_text("slow feed 1\n")
    adding.close_input()

    expect adding.wait_for_exit(1m) == 0
    expect output("cat s") == "fan stopped 1\nfan stopped 2\n"
    expect output("info s").ends_with("mark v2: before line 2\n")
    expect output("cat old") == "{earlier}slow feed 1\n"
  })
}

test "whenever a store is rotated, each command finishes on the one that it started with"
    with scenarios {
  (command, operands) = each(
    ("add", "morning"),
    ("mark", "v2"),
    ("merge", ""),
    ("unify", "1 2"),
    ("cat", ""),
    ("search", "fan"),
    ("kinds", ""),
    ("values", "1 --kind 1"),
    ("compare", "v1"),
    ("info", ""),
  )

  way = each(Rotation.all)
  var operation = 1, was_rotated = true
  while was_rotated {
    with_store("", () => {
      was_rotated = rotation.check_during(command, operands, way, operation)
    })

    operation += 1
  }
}

test "if a store's files are moved out of its folder, its writers fail and change nothing"
    with scenarios {
  with_morning(() => {
    adding = start_and_pause("add s")
    waiting = start_and_pause(each("add s morning", "mark s v2", "merge s"))
    for other in ["old", "new"] { _ = output("init {other}") }
    rotation.move_files("s", "old")
    _ = output("add old", "fan 1\n")
    _ = output("add new", "fan 2\n")
    rotation.move_files("new", "s")
    before = store_files()
    adding.type_text(each("", "slow feed 1\n"))
    adding.close_input()

    expect adding.wait_for_exit(1m) == 1 and waiting.wait_for_exit(1m) == 1
    expect waiting.stderr() == "radiolog: the store's files were moved out of s, or removed\n"
    expect store_files() == before and output("cat old") == morning + "fan 1\n"
  })
}

test "a waiting add stores the file that it was given, and not its successor" with scenarios {
  with_store("", () => {
    slow = start_and_pause("add s")
    adding = start_and_pause("add s morning")
    rotation.rename("morning", "morning.1")
    write_file("morning", "log opened\n")
    slow.close_input()
    expect adding.wait_for_exit(1m) == 0
    expect output("cat s") == morning
  })
}

type LogEvent = renamed | removed | replaced | linked_elsewhere

fn LogEvent.happen(self) {
  write_file("other", "log opened\n")
  match self {
    :renamed => rotation.rename("log", "log.1")
    :removed => rotation.remove("log")
    :replaced => rotation.rename("other", "log")
    :linked_elsewhere => rotation.point_link("log", "other")
  }
}

test "a waiting add stores all of its file, whatever becomes of the name" with scenarios {
  with_store("", () => {
    (is_link, more) = (each(false, true), each("", "fan 1\n"))
    if is_link { rotation.point_link("log", "morning") } else { rotation.rename("morning", "log") }
    slow = start_and_pause("add s")
    adding = start_and_pause("add s log")
    main_host().run_function(() => io.append_lines("log", more) catch e { panic("{e}") })
    each(LogEvent.all).happen()
    slow.close_input()
    expect adding.wait_for_exit(1m) == 0
    expect output("cat s") == morning + more
  })
}

test "an add whose file can't be opened fails without waiting" with scenarios {
  with_store("", () => {
    _ = start_and_pause("add s")
    main_host().edit_disk(disk => { disk.denied = ["morning"] })
    (file, reason) = each(
      ("absent.log", "no such file or folder"),
      ("morning", "access is denied"),
      ("s", "it's a folder"),
    )

    adding = start_and_pause("add s {file}")
    expect adding.exit_code() == 1 and adding.stderr() == "radiolog: \"{file}\": {reason}\n"
  })
}

test "waiting adds keep their order, and a later mark doesn't go before them" with scenarios {
  with_store("", () => {
    slow = start_and_pause("add s")
    for number in 1..=4 {
      adding = start_and_pause("add s")
      adding.type_text("part {number}\n")
      adding.close_input()
    }

    marking = start_and_pause("mark s v2")
    slow.close_input()
    expect tasks.sleep(5s) is :woke
    expect output("cat s") == "part 1\npart 2\npart 3\npart 4\n"
    expect marking.exit_code() == 1
  })
}

test "writers take effect in the order that they started, whichever fail or are killed" (
  writers: waiting_writers.Writers,
) with scenarios {
  with_store("", () => waiting_writers.check(writers, each("", "fan 1\n"), each(false, true)))
}

test "two writers that start at once both go before a later one, and leave no tickets"
    with scenarios {
  with_store("", () => {
    for name in ["a", "b", "c"] { write_file(name, "{name}\n") }
    slow = start_and_pause("add s")
    (_, second) = sim.pause_at_file_operation(
      each(1..=30),
      1m,
      () => start_and_pause("add s a"),
      _ => start_and_pause("add s b"),
    )

    expect second is not none and tasks.sleep(5s) is :woke
    last = start_command("add s c")
    slow.close_input()
    expect last.wait_for_exit(1m) == 0
    expect output("cat s") is "a\nb\nc\n" | "b\na\nc\n"
    names = main_host().run_function(() => io.list_names("s") catch e { panic("{e}") })
    expect names == ["manifest", "segments"]
  })
}

// What a report gives if the first of `with_morning`'s segments can't be read.
fn without_first_segment(report: Str, reason: Str) -> CommandResult {
  stdout = match report {
    "cat s" => morning.lines()[2..].map(line => "{line}\n").join("")
    "search s fan" => "{morning.lines()[3]}\n"
    else => """
      kind  lines  first line  wording
         2      1           2  <1>:<2>:<3> <4> fan speed  <5> rpm
         3      1           3  <1>:<2>:<3> <4> cell=<5> attach accepted for bob

      """
  }

  CommandResult { ..refusal("left out lines 1 to 2: {reason}"), stdout }
}

test "a changed or truncated file is reported" (position: u16, flipped: u8) with scenarios {
  with_morning(() => {
    path = each("s/manifest", "s/segments/1.segment")
    var saved = saved_file(path)
    at = Int(position) % saved.size
    if flipped == 0 { saved.truncate(at) } else { saved[at] ^= flipped }
    write_file(path, saved)
    report = each("cat s", "search s fan", "kinds s")
    reason = "\"{path}\" is damaged"
    expect run_command(report)
      == if path == "s/manifest" { refusal(reason) } else { without_first_segment(report, reason) }
  })
}

test "a segment in another's place is reported" with scenarios {
  with_morning(() => {
    write_file("s/segments/1.segment", saved_file("s/segments/2.segment"))
    expect run_command("cat s")
      == without_first_segment("cat s", "\"s/segments/1.segment\" is damaged")
  })
}

test "a missing segment is reported" with scenarios {
  with_morning(() => {
    main_host().edit_disk(disk => { _ = disk.files.swap_remove("s/segments/1.segment") })
    reason = "\"s/segments/1.segment\": no such file or folder"
    report = each("cat s", "search s fan", "kinds s")
    expect run_command(report) == without_first_segment(report, reason)
    expect run_command("merge s") == refusal(reason)
  })
}

test "the segments around a missing one can still be read" with scenarios {
  with_store("", () => {
    for text in ["fan 1\n", "fan 2\nbeam lost\n", "beam lost\nfan 3"] { _ = output("add s", text) }
    main_host().edit_disk(disk => { _ = disk.files.swap_remove("s/segments/2.segment") })
    (arguments, printed) = each(
      ("cat s", "fan 1\nbeam lost\nfan 3"),
      ("search s -n fan", "1:fan 1\n5:fan 3\n"),
      ("kinds s beam", "kind  lines  first line  wording\n   2      1           3  beam lost\n"),
    )

    answer = run_command(arguments)
    expect answer.stdout == printed and answer.exit_code == 1
    expect answer.stderr
      == "radiolog: left out lines 2 to 3: \"s/segments/2.segment\": no such file or folder\n"
  })
}

test "damage costs only the lines of the damaged segments" (
  parts: damaged_store.Parts,
  ends_mid_line: Bool,
) with scenarios {
  with_store("", () => damaged_store.check_reading(parts, ends_mid_line))
}

test "damage is ignored just if its segment has no line within the limits" with scenarios {
  with_store("", () => {
    for _ in 0..3 { _ = output("add s", "fan 1\nfan 2\n") }
    (start, end) = (each(1..=7), each(1..=7))
    _ = output("mark s start --line {start}")
    _ = output("mark s end --line {end}")
    damage("s/segments/2.segment")

    within = [1, 2, 3, 4, 5, 6].filter(number => start <= number < end)
    kept = within.filter(number => number is not 3 | 4)
    ending = if kept == within {
      CommandResult {}
    } else {
      refusal("left out lines 3 to 4: \"s/segments/2.segment\" is damaged")
    }

    stdout = kept.map(number => "{number}:fan {2 - number % 2}\n").join("")
    expect run_command("search s -n --after start --before end")
      == CommandResult { ..ending, stdout }

    row = if kept.is_empty() { "" } else { "   1      {kept.size}           1  fan <1>\n" }
    expect run_command("kinds s --after start --before end")
      == CommandResult { ..ending, stdout: "kind  lines  first line  wording\n{row}" }

    counted = run_command("values s 1 --kind 1 --after start --before end")
    expect CommandResult { ..counted, stdout: "" } == ending
  })
}

test "if the whole folder of segments is gone, each of them is named" with scenarios {
  with_morning(() => {
    main_host().edit_disk(disk => {
      disk.files.retain((path, _) => not path.starts_with("s/segments/"))
      _ = disk.folders.swap_remove("s/segments")
    })

    answer = run_command("cat s")
    expect answer.stdout == "" and answer.exit_code == 1
    expect answer.stderr == """
      radiolog: left out lines 1 to 2: "s/segments/1.segment": no such file or folder
      radiolog: left out lines 3 to 4: "s/segments/2.segment": no such file or folder

      """
  })
}

test "a store of dumps and placeholders is listed and searched, even after damage" with scenarios {
  with_store("--segment-bytes 1 --slot-word NA", () => {
    text = """
      rx pdu 0a ff be 17
      rx pdu C3 AB 00 FF
      counters 12 NA 7 NA
      counters NA 3 NA 9
      event A3 could not be sent at 12 dB
      peer aa:bb:cc:dd:ee:ff added
      peer 00:1b:44:11:3a:b7 added
      iq beef ABC1
      rx pdu de ad be ef

      """
    expect output("add s", text) == "added 9 lines from line 1, with 5 new kinds\n"
    expect output("kinds s") == """
      kind  lines  first line  wording
         1      3           1  rx pdu <1> <2> <3> <4>
         2      2           3  counters <1> <2> <3> <4>
         4      2           6  peer <1>:<2>:<3>:<4>:<5>:<6> added
         3      1           5  event A3 could not be sent at <1> dB
         5      1           8  iq <1> <2>

      """
    expect output("search s -n --kind 1 --slot 3=be")
      == "1:rx pdu 0a ff be 17\n9:rx pdu de ad be ef\n"

    write_file("s/segments/3.segment", "damaged")
    partial = refusal("left out lines 3 to 3: \"s/segments/3.segment\" is damaged")
    expect run_command("search s -n --value NA")
      == CommandResult { ..partial, stdout: "4:counters NA 3 NA 9\n" }
    expect run_command("cat s")
      == CommandResult { ..partial, stdout: text.replace("counters 12 NA 7 NA\n", "") }
  })
}

test "with damage before the mark, a comparison calls nothing new" with scenarios {
  with_upgrade(() => {
    write_file("s/segments/2.segment", "damaged")
    expect output("search s -n --after v2 calibration") == """
      8:RU-01 calibration of branch 3 failed in 95 ms
      12:RU-01 calibration of branch 2 passed in 41 ms

      """
    stdout = """
      lines: 3 -> 8
      before  after  change  wording
           0      2       ?  <*> watchdog  reset <*>
           0      1       ?  <*> calibration of branch <*> failed in <*> ms
           0      1       ?  <*> calibration of branch <*> passed in <*> ms
           1      3   x1.13  <*> handover of ue=<*> to cell=<*> failed
           1      1   x0.38  <*> handover of ue=<*> to cell=<*> completed
           1      0    gone  <*> sleep mode entered for <*> s

      """
    partial = refusal("left out lines 4 to 6: \"s/segments/2.segment\" is damaged")
    expect run_command("compare s v2") == CommandResult { ..partial, stdout }
  })
}

test "a message from before --after isn't new, and damage there is reported" with scenarios {
  with_upgrade(() => {
    _ = output("mark s v1 --line 4")
    top = "lines: 3 -> 8\nbefore  after  change  wording\n"
    wording = "<*> handover of ue=<*> to cell=<*> failed\n"
    arguments = "compare s v2 --after v1 handover failed"
    expect output(arguments) == "{top}     0      3   again  {wording}"

    damage("s/segments/1.segment")
    partial = refusal("left out lines 1 to 3: \"s/segments/1.segment\" is damaged")
    expect run_command(arguments)
      == CommandResult { ..partial, stdout: "{top}     0      3       ?  {wording}" }
  })
}

test "a damaged manifest stops every command, and nothing is written over" with scenarios {
  with_morning(() => {
    saved = saved_file("s/manifest")

    // Four zeros are the right checksum for nothing at all.
    damaged = copy saved[..each(0, saved.size - 1)] + List.filled(each(0, 4), u8(0))
    write_file("s/manifest", damaged)
    expect run_command(each(Operation.all).arguments) == refusal("\"s/manifest\" is damaged")
    expect read_file_bytes("s/manifest") == damaged

    write_file("s/manifest", saved)
    expect output("cat s") == morning
  })
}

test "a manifest from before a merge doesn't get the merged segment removed" with scenarios {
  with_morning(() => {
    stale = saved_file("s/manifest")
    _ = output("merge s")
    write_file("s/manifest", stale)
    marked = run_command("mark s v2")
    expect segment_files() == [1, 3]
    expect marked == refusal("\"s/segments/2.segment\": no such file or folder")
  })
}

type Mishap = segment_lost | segment_cut_short | stale_manifest | foreign_manifest

// Leaves s with a manifest that doesn't go with its segments.
fn Mishap.happen(self) {
  match self {
    :segment_lost => {
      path = "s/segments/{each(1, 2)}.segment"
      main_host().edit_disk(disk => { _ = disk.files.swap_remove(path) })
    }
    :segment_cut_short => {
      path = "s/segments/{each(1, 2)}.segment"
      write_file(path, saved_file(path)[..10])
    }
    :stale_manifest => {
      stale = saved_file("s/manifest")
      _ = output("merge s")
      write_file("s/manifest", stale)
    }
    :foreign_manifest => {
      _ = output("init t")
      _ = output("add t", "another store's line 1\n")
      write_file("s/manifest", saved_file("t/manifest"))
    }
  }
}

test "if the manifest and the segments disagree, commands fail and touch nothing" with scenarios {
  with_morning(() => {
    each(Mishap.all).happen()
    before = store_files()
    operation = each(Operation.all)
    failed = run_command(operation.arguments)
    start = if operation is :cat | :search | :values { "left out lines " } else { "\"s/segments/" }
    expect failed.exit_code == 1 and failed.stderr.starts_with("radiolog: {start}")
    expect failed.stderr.contains(": \"s/segments/")
    expect store_files() == before
  })
}

test "segments that have lost their manifest aren't written over" with scenarios {
  with_store("", () => {
    write_file("t/segments/1.segment", "lines")
    expect run_command("init t") == refusal("there's already a store in t")
  })
}
