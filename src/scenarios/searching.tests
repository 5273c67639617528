// `search`, and the conditions that it shares with the other reports. marks.tests has those that
// name a mark.
import server/scenarios { run_command }
import ./commands { counts, numbers_found, output, refusal }
import ./stores { morning, with_morning, with_store }

test "a search prints the matching lines exactly, in order" with scenarios {
  with_store("--segment-bytes {each(1, 100, 1000)}", () => {
    expect output("search s fan") == ""
    _ = output("add s morning")
    expect output("search s") == morning
    expect output("search s 'eed  9'") == "10:00:02 RU-0042 fan speed  900 rpm\n"
    expect output("search s -n RU-01 fan") == "4:10:00:04 RU-0107 fan speed 1200 rpm\n"
    expect numbers_found("--value RU-0042") == "1 2"
    expect numbers_found("--value RU-004") == ""
    expect numbers_found("'eed 9'") == ""
  })
}

test "a slot is searched, even in a segment where its value never varies" with scenarios {
  with_store("--segment-bytes {each(1, 1000)}", () => {
    _ = output("add s", "gain 1 to -2\nloss 1 to -2\ngain -2 to 1\ngain 01 to -2\n")
    expect numbers_found("--kind 1") == "1 3 4"
    expect numbers_found("--kind 1 --slot 1=1") == "1"
    expect numbers_found("--kind 1 --slot 2=-2") == "1 4"
    expect numbers_found("--kind 1 --slot 2=-2 --slot 1=01") == "4"
    expect numbers_found("--value -2") == "1 2 3 4"
  })
}

test "a line has to meet each of many conditions" with scenarios {
  with_store("", () => {
    // Each of the first three lines fails just one of the conditions.
    _ = output("add s", "set 90 22 33\nset 11 90 33\nset 11 22 90\nset 11 22 33\n")
    conditions = each(
      "11 22 33",
      "--value 11 --value 22 --value 33",
      "--kind 1 --slot 1=11 --slot 2=22 --slot 3=33",
      "11 --value 22 --kind 1 --slot 3=33",
    )

    expect numbers_found(conditions) == "4"
    expect counts("kinds s {conditions}") == [(1, 1)]
  })
}

test "a second --kind, --new-after, --before or --after is refused" with scenarios {
  with_store("", () => {
    _ = output("mark s v1")
    _ = output("add s morning")
    _ = output("mark s v2")
    repeated = each(
      "--kind 1 --kind 2",
      "--new-after v2 --new-after v1",
      "--before v2 --before v1",
      "--after v2 --after v2",
    )

    refused = run_command("{each("search", "kinds")} s {repeated}")
    expect refused.exit_code == 2 and refused.stdout == ""
    expect refused.stderr.contains("was given twice")
  })
}

test "a search says how little it rebuilt" with scenarios {
  with_store("", () => {
    _ = output("add s morning")
    expect run_command("search s --value bob --stats").stderr
      == "templates skipped: 1 of 2\ncolumns searched: 1\nlines rebuilt: 1 of 4\n"
  })
}

test "a search that makes no sense is refused" with scenarios {
  with_morning(() => {
    expect run_command("search s --kind 9") == refusal("there's no kind 9")
    slot = each(0, 6)
    expect run_command("search s --kind 2 --slot {slot}=1") == refusal("kind 2 has no slot {slot}")
    for wrong in ["--slot 1=10", "--value ''", "--value cell=007", "--kind 1 --slot '1=a b'"] {
      expect run_command("search s {wrong}").exit_code == 2
    }
  })
}
