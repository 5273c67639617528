// `kinds` and `values`.
import server/scenarios { run_command }
import ./commands { counts, output, refusal, values_heading }
import ./stores { with_morning, with_store }

test "lines are counted by kind, commonest first" with scenarios {
  with_store("", () => {
    expect output("kinds s") == "kind  lines  first line  wording\n"
    _ = output("add s morning")
    _ = output("add s", "10:00:05 RU-0042 fan speed 0 rpm\n")
    expect output("kinds s") == """
      kind  lines  first line  wording
         2      3           2  <1>:<2>:<3> <4> fan speed  <5> rpm
         1      2           1  <1>:<2>:<3> <4> cell=<5> attach accepted for <6>

      """
    expect counts("kinds s --value RU-0042") == [(2, 2), (1, 1)]
    expect counts("kinds s --kind 1 --slot 6=bob") == [(1, 1)]
    expect counts("kinds s nothing") == []
  })
}

test "copies of a line are counted under one kind, whichever segments they're in" with scenarios {
  // The last line is like both of the kinds before it, and more like the newer.
  text = """
    INFO cell went from idle to active cause load
    INFO cell went from locked to failed cause load
    WARN cell went from blocked to idle cause load
    INFO cell went from blocked to idle cause load

    """
  with_store("--segment-bytes {text.size}", () => {
    _ = output("add s", text.repeat(2))
    _ = output("merge s")
    expect counts("kinds s 'INFO cell went from blocked'") == [(1, 2)]
  })
}

test "a wording shows tabs and carriage returns as spaces" with scenarios {
  with_store("", () => {
    _ = output("add s", "fan\t900\rrpm\r\n")
    expect output("kinds s").ends_with("  fan <1> rpm\n")
  })
}

test "a wording can't send escapes to the terminal" with scenarios {
  with_store("", () => {
    _ = output("add s", "red\u{1b}c\n")
    expect output("kinds s").ends_with("  red\u{fffd}c\n")
  })
}

test "lines are counted by a slot's value, commonest first and then earliest" with scenarios {
  with_store("--segment-bytes {each(1, 30, 1000)}", () => {
    _ = output("add s", "gain 2 to 9\nloss 7 to 9\ngain 02 to 9\ngain 7 to 8\ngain 7 to 9\n")
    _ = output("mark s v2 --line 5")
    expect output("values s 1 --kind 1") == """
      lines  first line  value
          2           4  7
          1           1  2
          1           3  02

      """
    for conditions in ["--after v2", "'7 to 9'", "--slot 1=7 --value 9"] {
      expect output("values s 1 --kind 1 {conditions}") == "{values_heading}    1           5  7\n"
    }

    expect output("values s 2 --kind 2") == "{values_heading}    1           2  9\n"
    expect output("values s 1 --kind 1 nothing") == values_heading
  })
}

test "a slot that a merge made has the values of each kind that went into it" with scenarios {
  with_morning(() => {
    expect run_command("values s 6 --kind 1") == refusal("kind 1 has no slot 6")
    _ = output("merge s")
    expect output("values s 6 --kind 1")
      == "{values_heading}    1           1  ann\n    1           3  bob\n"
  })
}

test "values are told apart by their bytes, and can't send escapes to the terminal" with scenarios {
  with_store("", () => {
    _ = output("add s", concat(["fan 1", [u8(0xff)], "\nfan 1", [u8(0xfe)], "\nfan 1\u{1b}\n"]))
    expect output("values s 1 --kind 1")
      == values_heading + [1, 2, 3].map(line => "    1           {line}  1\u{fffd}\n").join("")
  })
}

test "values needs a kind, and one of its slots" with scenarios {
  with_morning(() => {
    refused = run_command("values s 1 {each("", "fan")}")
    expect refused.exit_code == 2 and refused.stdout == ""
    expect refused.stderr.contains("--kind is needed")
    expect run_command("values s 1 --kind 9") == refusal("there's no kind 9")
    slot = each(0, 6)
    expect run_command("values s {slot} --kind 2") == refusal("kind 2 has no slot {slot}")
  })
}
