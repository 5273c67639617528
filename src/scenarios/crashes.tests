// A change happens completely or not at all, under kills, power cuts and disk failures.
import server/scenarios { check_all_or_nothing, write_file }
import ./commands { counts, output, state_commands }
import ./stores {
  after_rewording, saved_file, segment_files, with_morning, with_rewording, with_store,
}

test "whatever fails, a store is made or can still be made" with scenarios {
  with_store("", () => check_all_or_nothing("init t", reads: ["cat t"]))
}

test "whatever fails, all of the lines are added or none" with scenarios {
  with_morning(() => check_all_or_nothing("add s morning", reads: state_commands("s")))
}

test "whatever fails, a mark is made or isn't" with scenarios {
  with_morning(() => check_all_or_nothing("mark s v2", reads: state_commands("s")))
}

test "whatever fails, a merge happens completely or not at all" with scenarios {
  with_morning(() => {
    for _ in 0..2 { _ = output("add s", "10:00:05 RU-0042 fan speed 0 rpm\n") }
    check_all_or_nothing("merge s", reads: state_commands("s"))
  })
}

test "whatever fails, two kinds are unified completely or not at all" with scenarios {
  with_rewording(() => {
    _ = output("add s", after_rewording)

    // A crash can leave the replaced files. Running it again is refused, so doesn't remove them.
    replaced: List<Text> = ["s/segments/2.segment", "s/segments/3.segment"]
    check_all_or_nothing("unify s 1 3", reads: state_commands("s"), ignored_files: replaced)
  })
}

test "a segment that unify replaced and a crash left isn't read, and goes at the next change"
    with scenarios {
  with_rewording(() => {
    replaced = saved_file("s/segments/2.segment")
    _ = output("unify s 1 3")
    write_file("s/segments/2.segment", replaced)
    expect counts("kinds s") == [(1, 4), (2, 1), (4, 1)]
    _ = output("mark s v2")
    expect segment_files() == [1, 3]
  })
}
