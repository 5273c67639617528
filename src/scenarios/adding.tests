// Making a store, adding lines to it, and getting them back with `cat` and `info`.
import file_details
import server/scenarios { main_host, run_command, start_command, write_file }
import ./commands { numbers_found, output, refusal }
import ./stores { morning, saved_file, with_morning, with_store }

test "lines come back as they were added, whatever the size of a segment" with scenarios {
  with_store("--segment-bytes {each(1, 50, 86, 1000)}", () => {
    expect output("cat s") == ""
    expect output("add s morning").starts_with("added 4 lines from line 1, with ")
    odd = "\u{feff}marked\r\n\n\n \t\n\0 nul\n"
    expect output("add s -", odd).starts_with("added 5 lines from line 5, with ")
    expect output("cat s") == morning + odd
  })
}

test "a last line with no line feed gets one only when more lines follow" with scenarios {
  with_store("--segment-bytes {each(1, 3, 1000)}", () => {
    expect output("add s", "a\nb") == "added 2 lines from line 1, with 2 new kinds\n"
    expect output("add s", "") == "added no lines\n"
    expect output("cat s") == "a\nb"
    expect output("add s", "a\n") == "added 1 line from line 3, with 0 new kinds\n"
    expect output("cat s") == "a\nb\na\n"
  })
}

test "a line that takes many reads to arrive stays one line" with scenarios {
  with_store("--segment-bytes {each(10, 50_000)}", () => {
    text = "first\n{"long ".repeat(40_000)}{each("", "\nlast\n")}"
    write_file("long", text)
    _ = output(each("add s", "add s long"), text)
    expect output("cat s") == text
    expect numbers_found("long") == "2"
  })
}

test "info shows what a store holds" with scenarios {
  with_store("--share 80 --segment-bytes 500", () => {
    _ = output("add s", "fan 1\nfan 2")
    _ = output("mark s v2")
    saved = saved_file("s/segments/1.segment")
    expect output("info s") == """
      lines: 2
      kinds: 1
      segments: 1
      bytes of text: 11
      bytes in segments: {saved.size}
      settings: --share 80 --segment-bytes 500
      mark v2: before line 3

      """
  })
}

test "mistakes are refused, and change nothing" with scenarios {
  with_store("", () => {
    _ = output("add s morning")
    expect run_command("init s") == refusal("there's already a store in s")
    expect run_command("add t morning")
      == refusal("there's no store in t. `radiolog init` makes one")
    expect run_command("add s evening") == refusal("\"evening\": no such file or folder")
    expect run_command("init t --share {each(0, 101)}").exit_code == 2
    expect output("cat s") == morning
  })
}

test "a store with no lines isn't made again" with scenarios {
  with_store("--share 80", () => {
    _ = output("mark s v1")
    before = output("info s")
    expect run_command("init s") == refusal("there's already a store in s")
    expect output("info s") == before
  })
}

test "a store can be read by someone who can't change it" with scenarios {
  with_morning(() => {
    main_host().run_function(() => {
      paths: List<Path> = ["s/manifest", "s/segments", "s"]
      for path in paths {
        file_details.chmod(path, 0o555) catch e { panic("{e}") }
      }
    })

    expect output("cat s") == morning
    expect run_command("mark s v2").exit_code == 1
  })
}

test "a reader that goes away ends the tool with 141" with scenarios {
  with_store("", () => {
    _ = output("add s morning")
    process = start_command("cat s")
    process.close_output()
    expect process.wait_for_exit(1m) == 141
  })
}

test "an add that stored its lines succeeds, even if nobody reads its summary" with scenarios {
  with_store("", () => {
    process = start_command("add s morning")
    process.close_output()
    exit_code = process.wait_for_exit(1m)
    expect output("cat s") == morning
    expect exit_code == 0
  })
}
