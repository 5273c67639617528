// `mark`, and the conditions that name a mark. waiting_writers.tests has the marks that wait.
import server/scenarios { run_command, write_file }
import ../manifest
import ./commands { counts, numbers_found, output, refusal }
import ./stores { morning, saved_file, with_morning, with_store }

test "only the kinds that first appeared after an upgrade are new" with scenarios {
  with_store("", () => {
    expect output("mark s v1") == "marked v1 before line 1\n"
    _ = output("add s morning")
    expect output("mark s v2") == "marked v2 before line 5\n"
    expect counts("kinds s --new-after v2") == []

    _ = output("add s", "beam 3 lost\n{morning}beam 4 lost\n")
    expect counts("kinds s --new-after v2") == [(3, 2)]
    expect counts("kinds s --new-after v1") == [(1, 4), (2, 4), (3, 2)]
    expect counts("kinds s --new-after v2 --kind 1") == []
    expect counts("kinds s --new-after v1 --kind 1") == [(1, 4)]
    expect output("search s --new-after v2 --value 4") == "beam 4 lost\n"
    expect run_command("kinds s --new-after v3") == refusal("there's no mark v3")
  })
}

test "--before and --after keep the lines on their sides of a mark" with scenarios {
  with_store("--segment-bytes {each(1, 100, 1000)}", () => {
    _ = output("add s morning")
    for line in 1..=5 { _ = output("mark s at{line} --line {line}") }
    expect numbers_found("--before at3") == "1 2"
    expect numbers_found("--after at3") == "3 4"
    expect numbers_found("--after at2 --before at4") == "2 3"
    expect numbers_found("--after at2 --before at4 fan") == "2"
    for nothing in ["--before at1", "--after at5", "--after at2 --before at2"] {
      expect numbers_found(nothing) == "" and counts("kinds s {nothing}") == []
    }

    expect numbers_found("--after at4 --before at2") == ""
    expect output("kinds s --after at3 fan") == """
      kind  lines  first line  wording
         2      1           2  <1>:<2>:<3> <4> fan speed  <5> rpm

      """
    for unknown in ["search s --before v9", "kinds s --after v9"] {
      expect run_command(unknown) == refusal("there's no mark v9")
    }
  })
}

test "a mark can be put among earlier lines, and only moves on purpose" with scenarios {
  with_store("", () => {
    _ = output("add s morning")
    expect output("mark s v2 --line 2") == "marked v2 before line 2\n"
    expect run_command("mark s v2")
      == refusal("mark v2 is already before line 2. To move it, give --line")
    expect run_command("mark s v2 --line 6") == refusal("--line can be at most 5, the next line")
    expect counts("kinds s --new-after v2") == [(2, 2)]

    _ = output("mark s v2 --line 3")
    expect counts("kinds s --new-after v2") == []
  })
}

test "a mark's name can't be empty or have a line feed" with scenarios {
  with_store("", () => {
    before = output("info s")
    expect run_command("mark s '{each("", "v2\nv3")}'").exit_code == 2
    expect output("info s") == before
  })
}

test "a mark's name may have any character but a control character" with scenarios {
  with_store("", () => {
    before = output("info s")
    code = each(1..0xa2)
    character = Char.of(u32(code)) else panic("these are all characters")
    name = "v{character}2"
    quoted = if character == '\'' { "\"{name}\"" } else { "'{name}'" }
    is_control = code < 0x20 or 0x7f <= code <= 0x9f
    marked = run_command("mark s {quoted} {each("", "--line 1")}")
    expect marked.exit_code == if is_control { 2 } else { 0 }
    expect output("info s")
      == if is_control { before } else { before + "mark {name}: before line 1\n" }
  })
}

test "a saved mark can be used, whatever its name" with scenarios {
  with_morning(() => {
    name = each("", "v2\nv3")
    var saved = manifest.decode(saved_file("s/manifest"))
    saved.marks[name] = 3
    write_file("s/manifest", saved.encode())
    _ = output("mark s v4")
    expect counts("kinds s --new-after '{name}'") == [(3, 1)]
    expect numbers_found("--after '{name}'") == "3 4"
    expect output("compare s '{name}'").starts_with("lines: 2 -> 2\n")
  })
}
