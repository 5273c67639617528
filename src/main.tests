// These tests run the real main on a simulated machine.
import server/scenarios { run_command, start_command }
import ./commands { output, refusal }

const morning = """
  10:00:01 RU-0042 cell=007 attach accepted for ann
  10:00:02 RU-0042 fan speed  900 rpm
  10:00:03 RU-0107 cell=012 attach accepted for bob
  10:00:04 RU-0107 fan speed 1200 rpm

  """

// Runs a test on a machine that has an empty store in s, and the file `morning`.
fn with_store(settings: Str, scene: fn()) {
  scenarios.run(main, autostart: false, files: [("morning", morning)], () => {
    expect output("init s {settings}") == ""
    scene()
  })
}

test "lines come back as they were added, whatever the size of a segment" with scenarios {
  with_store("--segment-bytes {each(1, 50, 86, 1000)}", () => {
    expect output("cat s") == ""
    expect output("add s morning").starts_with("added 4 lines from line 1, with ")
    odd = "\u{feff}marked\r\n\n\n \t\n\0 nul\n"
    expect output("add s -", odd).starts_with("added 5 lines from line 5, with ")
    expect output("cat s") == morning + odd
  })
}

test "a last line with no line feed gets one only when more lines follow" with scenarios {
  with_store("--segment-bytes {each(1, 3, 1000)}", () => {
    expect output("add s", "a\nb") == "added 2 lines from line 1, with 2 new kinds\n"
    expect output("add s", "") == "added no lines\n"
    expect output("cat s") == "a\nb"
    expect output("add s", "a\n") == "added 1 line from line 3, with 0 new kinds\n"
    expect output("cat s") == "a\nb\na\n"
  })
}

test "mistakes are refused, and change nothing" with scenarios {
  with_store("", () => {
    _ = output("add s morning")
    expect run_command("init s") == refusal("there's already a store in s")
    expect run_command("add t morning")
      == refusal("there's no store in t. `radiolog init` makes one")
    expect run_command("add s evening") == refusal("\"evening\": no such file or folder")
    expect run_command("init t --share {each(0, 101)}").exit_code == 2
    expect output("cat s") == morning
  })
}

test "a reader that goes away ends the tool with 141" with scenarios {
  with_store("", () => {
    _ = output("add s morning")
    process = start_command("cat s")
    process.close_output()
    expect process.wait_for_exit(1m) == 141
  })
}
