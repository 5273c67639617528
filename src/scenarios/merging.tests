// `merge` and `unify`.
import server/scenarios { run_command }
import ./commands { counts, numbers_found, output, refusal }
import ./stores {
  after_rewording, before_rewording, morning, segment_files, store_files, with_morning,
  with_rewording, with_store,
}

test "a merge unifies kinds and joins segments, and the lines stay as they were" with scenarios {
  with_store("", () => {
    _ = output("add s", "user ann logged in at 09\n")
    _ = output("mark s v2")
    _ = output("add s", "fan on\nuser  bob logged in at 9")
    expect counts("kinds s --new-after v2") == [(2, 1), (3, 1)]

    expect output("merge s") == "kinds: 3 -> 2\nsegments: 2 -> 1\n"
    expect output("cat s") == "user ann logged in at 09\nfan on\nuser  bob logged in at 9"
    expect counts("kinds s") == [(1, 2), (2, 1)]
    expect counts("kinds s --new-after v2") == [(2, 1)]
    expect numbers_found("--kind 1 --slot 1=bob") == "3"
    expect output("merge s") == "kinds: 2 -> 2\nsegments: 1 -> 1\n"
  })
}

test "a kind remembers its wordiest line from one command to the next" with scenarios {
  with_store("", () => {
    for line in ["g h i j k l m 1 2 3", "g h i j k l m x y z", "g h i j k p q 1 2 3"] {
      _ = output("add s", "{line}\n")
    }

    // The kinds share five of their seven fixed words, but the second line had ten.
    expect output("merge s").starts_with("kinds: 2 -> 2\n")
    expect counts("kinds s") == [(1, 2), (2, 1)]
  })
}

test "a merge replaces only the segments that it has to" with scenarios {
  with_morning(() => {
    expect output("merge s") == "kinds: 3 -> 2\nsegments: 2 -> 2\n"
    expect segment_files() == [1, 3]
    expect output("cat s") == morning
  })
}

test "unify makes just the named kinds one, in either order" with scenarios {
  with_rewording(() => {
    expect output("unify s {each("3 1", "1 3")}") == "unified kind 3 into kind 1\n"
    expect run_command("unify s 1 3") == refusal("kind 3 has already been unified into another")
    expect output("kinds s") == """
      kind  lines  first line  wording
         1      4           1  <1> pdcp buffer <2> bearer=<3> bytes=<4>
         2      1           2  <1> calibration of branch <2> passed in <3> ms
         4      1           5  <1> calibration of branch <2> failed in <3> ms

      """
    expect output("search s -n --kind 1 --slot 2=state") == """
      4:RU-02 pdcp buffer  state bearer=2 bytes=007
      6:RU-01 pdcp buffer state bearer=1 bytes=64

      """
    expect output("cat s") == before_rewording + after_rewording
    expect output("merge s") == "kinds: 3 -> 2\nsegments: 2 -> 1\n"
  })
}

test "unify replaces only the newer kind's segments, and joins none and moves no mark"
    with scenarios {
  with_rewording(() => {
    _ = output("mark s v2 --line 4")
    _ = output("add s", "fan on")
    _ = output("unify s 1 3")
    expect segment_files() == [1, 3, 4]
    expect output("cat s") == before_rewording + after_rewording + "fan on"
    expect output("info s").ends_with("mark v2: before line 4\n")
    expect counts("kinds s --new-after v2") == [(4, 1), (5, 1)]
  })
}

test "a unified kind takes later lines and a third kind, and no id is used again" with scenarios {
  with_store("--share 50", () => {
    for line in ["a b c d", "a b c x"] { _ = output("add s", line) }
    _ = output("unify s 1 2")
    expect output("add s", "a b c y\na b z d\n") == "added 2 lines from line 3, with 1 new kind\n"
    expect output("unify s 3 1") == "unified kind 3 into kind 1\n"
    expect output("kinds s").lines()[1..] == ["   1      4           1  a b <1> <2>"]
  })
}

test "a pair that can't be unified is refused, and nothing changes" with scenarios {
  with_rewording(() => {
    _ = output("unify s 1 3")
    _ = output("add s", "link is up\nlink is down\n")
    before = store_files()
    (ids, reason) = each(
      ("1 7", "there's no kind 7"),
      ("4 3", "kind 3 has already been unified into another"),
      ("5 1", "kinds 1 and 5 have different numbers of words"),
      ("5 6", "kinds 5 and 6 share less than the 70% of fixed words that this store requires"),
    )

    expect run_command("unify s {ids}") == refusal(reason)
    expect store_files() == before
  })
}

test "--kind refuses a retired or unknown id in the words that unify does" with scenarios {
  with_rewording(() => {
    _ = output(each("unify s 1 3", "merge s"))
    _ = output("mark s v2 --line 4")
    (id, reason) =
      each((3, "kind 3 has already been unified into another"), (5, "there's no kind 5"))
    report = each("search s", "kinds s", "values s 1", "compare s v2")
    expect run_command("{report} --kind {id}") == refusal(reason)
    expect run_command("unify s 1 {id}") == refusal(reason)
  })
}

test "unify needs two different ids, as the help says" with scenarios {
  with_rewording(() => {
    before = store_files()
    refused = run_command("unify s {each("", "1", "1 3 4", "1 1", "1 01", "9 9", "1 x", "0 1")}")
    expect refused.exit_code == 2 and refused.stdout == "" and refused.stderr != ""
    expect store_files() == before
    expect output("--help").contains("  unify STORE ID ID ")
  })
}
