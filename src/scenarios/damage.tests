// What each command does when a store's files are damaged, missing or from another store.
// damage_model.tests and comparing_model.tests damage generated stores.
import server/scenarios { CommandResult, read_file_bytes, run_command, write_file }
import ../store
import ./commands { output, refusal }
import ./harm { damage, junk }
import ./operations { Operation, with_marked_morning }
import ./stores {
  morning, remove, saved_file, segment_files, store_files, with_morning, with_rewording, with_store,
  with_upgrade,
}

// What a report gives if the first of `with_morning`'s segments can't be read.
fn without_first_segment(report: Str, reason: Str) -> CommandResult {
  stdout = match report {
    "cat s" => morning.lines()[2..].map(line => "{line}\n").join("")
    "search s fan" => "{morning.lines()[3]}\n"
    else => """
      kind  lines  first line  wording
         2      1           2  <1>:<2>:<3> <4> fan speed  <5> rpm
         3      1           3  <1>:<2>:<3> <4> cell=<5> attach accepted for bob

      """
  }

  CommandResult { ..refusal("left out lines 1 to 2: {reason}"), stdout }
}

test "a changed or truncated file is reported" (position: u16, bits: u8) with scenarios {
  with_morning(() => {
    path = each("s/manifest", "s/segments/1.segment")
    damage(path, if bits == 0 { :cut_at(position) } else { :flipped(position, bits) })
    report = each("cat s", "search s fan", "kinds s")
    reason = "\"{path}\" is damaged"
    expect run_command(report)
      == if path == "s/manifest" { refusal(reason) } else { without_first_segment(report, reason) }
  })
}

test "a segment in another's place is reported" with scenarios {
  with_morning(() => {
    damage("s/segments/1.segment", :replaced_by(saved_file("s/segments/2.segment")))
    expect run_command("cat s")
      == without_first_segment("cat s", "\"s/segments/1.segment\" is damaged")
  })
}

test "a missing segment is reported" with scenarios {
  with_morning(() => {
    damage("s/segments/1.segment", :missing)
    reason = "\"s/segments/1.segment\": no such file or folder"
    report = each("cat s", "search s fan", "kinds s")
    expect run_command(report) == without_first_segment(report, reason)
    expect run_command("merge s") == refusal(reason)
  })
}

test "the segments around a missing one can still be read" with scenarios {
  with_store("", () => {
    for text in ["fan 1\n", "fan 2\nbeam lost\n", "beam lost\nfan 3"] { _ = output("add s", text) }
    damage("s/segments/2.segment", :missing)
    (arguments, printed) = each(
      ("cat s", "fan 1\nbeam lost\nfan 3"),
      ("search s -n fan", "1:fan 1\n5:fan 3\n"),
      ("kinds s beam", "kind  lines  first line  wording\n   2      1           3  beam lost\n"),
    )

    answer = run_command(arguments)
    expect answer.stdout == printed and answer.exit_code == 1
    expect answer.stderr
      == "radiolog: left out lines 2 to 3: \"s/segments/2.segment\": no such file or folder\n"
  })
}

test "if the whole folder of segments is gone, each of them is named" with scenarios {
  with_morning(() => {
    for number in segment_files() { damage("s/segments/{number}.segment", :missing) }
    remove("s/segments")

    answer = run_command("cat s")
    expect answer.stdout == "" and answer.exit_code == 1
    expect answer.stderr == """
      radiolog: left out lines 1 to 2: "s/segments/1.segment": no such file or folder
      radiolog: left out lines 3 to 4: "s/segments/2.segment": no such file or folder

      """
  })
}

test "damage is ignored just if its segment has no line within the limits" with scenarios {
  with_store("", () => {
    for _ in 0..3 { _ = output("add s", "fan 1\nfan 2\n") }
    (start, end) = (each(1..=7), each(1..=7))
    _ = output("mark s start --line {start}")
    _ = output("mark s end --line {end}")
    damage("s/segments/2.segment", :reversed)

    within = [1, 2, 3, 4, 5, 6].filter(number => start <= number < end)
    kept = within.filter(number => number is not 3 | 4)
    ending = if kept == within {
      CommandResult {}
    } else {
      refusal("left out lines 3 to 4: \"s/segments/2.segment\" is damaged")
    }

    stdout = kept.map(number => "{number}:fan {2 - number % 2}\n").join("")
    expect run_command("search s -n --after start --before end")
      == CommandResult { ..ending, stdout }

    row = if kept.is_empty() { "" } else { "   1      {kept.size}           1  fan <1>\n" }
    expect run_command("kinds s --after start --before end")
      == CommandResult { ..ending, stdout: "kind  lines  first line  wording\n{row}" }

    counted = run_command("values s 1 --kind 1 --after start --before end")
    expect CommandResult { ..counted, stdout: "" } == ending
  })
}

test "a store of dumps and placeholders is listed and searched, even after damage" with scenarios {
  with_store("--segment-bytes 1 --slot-word NA", () => {
    text = """
      rx pdu 0a ff be 17
      rx pdu C3 AB 00 FF
      counters 12 NA 7 NA
      counters NA 3 NA 9
      event A3 could not be sent at 12 dB
      peer aa:bb:cc:dd:ee:ff added
      peer 00:1b:44:11:3a:b7 added
      iq beef ABC1
      rx pdu de ad be ef

      """
    expect output("add s", text) == "added 9 lines from line 1, with 5 new kinds\n"
    expect output("kinds s") == """
      kind  lines  first line  wording
         1      3           1  rx pdu <1> <2> <3> <4>
         2      2           3  counters <1> <2> <3> <4>
         4      2           6  peer <1>:<2>:<3>:<4>:<5>:<6> added
         3      1           5  event A3 could not be sent at <1> dB
         5      1           8  iq <1> <2>

      """
    expect output("search s -n --kind 1 --slot 3=be")
      == "1:rx pdu 0a ff be 17\n9:rx pdu de ad be ef\n"

    damage("s/segments/3.segment", junk)
    partial = refusal("left out lines 3 to 3: \"s/segments/3.segment\" is damaged")
    expect run_command("search s -n --value NA")
      == CommandResult { ..partial, stdout: "4:counters NA 3 NA 9\n" }
    expect run_command("cat s")
      == CommandResult { ..partial, stdout: text.replace("counters 12 NA 7 NA\n", "") }
  })
}

test "with damage before the mark, a comparison calls nothing new" with scenarios {
  with_upgrade(() => {
    damage("s/segments/2.segment", junk)
    expect output("search s -n --after v2 calibration") == """
      8:RU-01 calibration of branch 3 failed in 95 ms
      12:RU-01 calibration of branch 2 passed in 41 ms

      """
    stdout = """
      lines: 3 -> 8
      before  after  change  wording
           0      2       ?  <*> watchdog  reset <*>
           0      1       ?  <*> calibration of branch <*> failed in <*> ms
           0      1       ?  <*> calibration of branch <*> passed in <*> ms
           1      3   x1.13  <*> handover of ue=<*> to cell=<*> failed
           1      1   x0.38  <*> handover of ue=<*> to cell=<*> completed
           1      0    gone  <*> sleep mode entered for <*> s

      """
    partial = refusal("left out lines 4 to 6: \"s/segments/2.segment\" is damaged")
    expect run_command("compare s v2") == CommandResult { ..partial, stdout }
  })
}

test "a message from before --after isn't new, and damage there is reported" with scenarios {
  with_upgrade(() => {
    _ = output("mark s v1 --line 4")
    top = "lines: 3 -> 8\nbefore  after  change  wording\n"
    wording = "<*> handover of ue=<*> to cell=<*> failed\n"
    arguments = "compare s v2 --after v1 handover failed"
    expect output(arguments) == "{top}     0      3   again  {wording}"

    damage("s/segments/1.segment", :reversed)
    partial = refusal("left out lines 1 to 3: \"s/segments/1.segment\" is damaged")
    expect run_command(arguments)
      == CommandResult { ..partial, stdout: "{top}     0      3       ?  {wording}" }
  })
}

test "a merge that meets a damaged segment changes nothing" with scenarios {
  with_morning(() => {
    before = output("info s")
    damage("s/segments/2.segment", :reversed)
    expect run_command("merge s") == refusal("\"s/segments/2.segment\" is damaged")
    expect output("info s") == before and segment_files() == [1, 2]
  })
}

test "a merge that fails leaves no segments behind, and other people's files are kept"
    with scenarios {
  with_store("--segment-bytes 12", () => {
    write_file("s/segments/notes.txt", "mine")

    // The first two are joined and saved some batches before the last is read.
    for line in ["a", "b"] { _ = output("add s", "{line}\n") }
    _ = output("add s", "long enough\n".repeat(2 * store.segments_at_once()))
    for line in ["c", "d"] { _ = output("add s", "{line}\n") }
    last = 2 * store.segments_at_once() + 4
    damage("s/segments/{last}.segment", :reversed)
    expect run_command("merge s") == refusal("\"s/segments/{last}.segment\" is damaged")
    expect read_file_bytes("s/segments/{last + 1}.segment") is none
    expect read_file_bytes("s/segments/notes.txt") == "mine".bytes
  })
}

test "any damaged segment stops unify, even one that has neither kind" with scenarios {
  with_rewording(() => {
    _ = output("add s", "fan on\n")
    path = "s/segments/{each(1..=3)}.segment"
    damage(path, :reversed)
    before = store_files()
    expect run_command("unify s 1 3") == refusal("\"{path}\" is damaged")
    expect store_files() == before
  })
}

test "a damaged manifest stops every command, and nothing is written over" with scenarios {
  with_marked_morning(() => {
    saved = saved_file("s/manifest")

    // Four zeros are the right checksum for nothing at all.
    damaged = copy saved[..each(0, saved.size - 1)] + List.filled(each(0, 4), u8(0))
    damage("s/manifest", :replaced_by(damaged))
    expect run_command(each(Operation.all).arguments()) == refusal("\"s/manifest\" is damaged")
    expect read_file_bytes("s/manifest") == damaged

    write_file("s/manifest", saved)
    expect output("cat s") == morning
  })
}

// Merges s, and returns the manifest that it had until then.
fn stale_manifest() -> List<u8> {
  stale = saved_file("s/manifest")
  _ = output("merge s")
  stale
}

fn foreign_manifest() -> List<u8> {
  _ = output("init t")
  _ = output("add t", "another store's line 1\n")
  _ = output("mark t v1")
  saved_file("t/manifest")
}

test "a manifest from before a merge doesn't get the merged segment removed" with scenarios {
  with_morning(() => {
    damage("s/manifest", :replaced_by(stale_manifest()))
    marked = run_command("mark s v2")
    expect segment_files() == [1, 3]
    expect marked == refusal("\"s/segments/2.segment\": no such file or folder")
  })
}

// The file that doesn't go with the rest of its store.
type Misfit = segment | stale_manifest | foreign_manifest

test "if the manifest and the segments disagree, commands fail and touch nothing" with scenarios {
  with_marked_morning(() => {
    match each(Misfit.all) {
      :segment => damage("s/segments/{each(1, 2)}.segment", each(:missing, :cut_at(10)))
      :stale_manifest => damage("s/manifest", :replaced_by(stale_manifest()))
      :foreign_manifest => damage("s/manifest", :replaced_by(foreign_manifest()))
    }

    before = store_files()
    operation = each(Operation.all)
    answer = run_command(operation.arguments())
    if operation.access is :reads_manifest {
      expect answer.exit_code == 0
    } else {
      start = if operation.access is :reads_segments { "left out lines " } else { "\"s/segments/" }
      expect answer.exit_code == 1 and answer.stderr.starts_with("radiolog: {start}")
      expect answer.stderr.contains(": \"s/segments/")
    }

    expect store_files() == before
  })
}

test "segments that have lost their manifest aren't written over" with scenarios {
  with_store("", () => {
    write_file("t/segments/1.segment", "lines")
    expect run_command("init t") == refusal("there's already a store in t")
  })
}
