// Checks that the stores which earlier builds saved, in samples/, still mean what they did. If
// these tests fail, people's stores would be misread, so don't mend them by saving the samples
// again. The comment on `SlotRule` says what the generations are.
import server/scenarios { run_command, write_file }
import ../main { with_machine }
import ./commands { counts, numbers_found, output, refusal }

const added: [u8] = embed "samples/lines.txt"
const before_hex_manifest: [u8] = embed "samples/before_hex/manifest"
const before_hex_segments = embed "samples/before_hex/segments/"

// Puts the store in s. Its build added the first 20 lines of samples/lines.txt, marked v2, added
// the rest and merged.
fn install_before_hex() {
  write_file("s/manifest", before_hex_manifest)
  for (name, contents) in before_hex_segments { write_file("s/segments/{name}", contents) }
}

const before_dates_manifest: [u8] = embed "samples/before_dates/manifest"
const before_dates_segment: [u8] = embed "samples/before_dates/segments/1.segment"

// Puts the store in s. It has the slot word NA, and the line "Jan 31 23:59:01 fan NA ff ok".
fn install_before_dates() {
  write_file("s/manifest", before_dates_manifest)
  write_file("s/segments/1.segment", before_dates_segment)
}

fn check_reading() {
  expect output("cat s").bytes == added
  expect counts("kinds s") == [(4, 12), (1, 3), (2, 2), (3, 2), (5, 2), (7, 1)]
  expect output("search s --new-after v2") == "beam 03 lost\n"
  expect output("search s --kind 5 --slot 1=bob") == "user bob logged in at 9\n"
  expect counts("kinds s --kind 4 --slot 1=09 --slot 2=0900") == [(4, 5)]

  expect output("values s 2 --kind 4")
    == "lines  first line  value\n    6           8  900\n    6           9  0900\n"

  // Kind 1 has every byte that separates words, and kind 2 has the other punctuation.
  expect counts("kinds s --kind 1 --slot 18=i10") == [(1, 1)]
  expect counts("kinds s --kind 1 ',41;51:61(71)81[91]a10\{b10}c10<d10>e10'") == [(1, 1)]
  expect counts("kinds s --value '11.a-b/c_d+e*f#g@h!i?j$k%l&m\\n^o`p~q'") == [(2, 1)]
}

// Each line has to be cut and worded as it was then, or it would get a new kind.
fn check_adding_again() {
  _ = output("mark s v3")
  expect output("add s", added) == "added 22 lines from line 23, with 0 new kinds\n"
  expect output("merge s").starts_with("kinds: 6 -> 6\n")
  expect counts("kinds s") == [(4, 24), (1, 6), (2, 4), (3, 4), (5, 4), (7, 2)]
  expect counts("kinds s --new-after v3") == []
  expect output("cat s").bytes == concat([added, "\n", added])
}

test "a store that an earlier build saved can be read and added to" with scenarios {
  with_machine([], () => {
    install_before_hex()
    check_reading()
    check_adding_again()
  })
}

test "a kind that an earlier build saved can be unified" with scenarios {
  with_machine([], () => {
    install_before_hex()
    _ = output("add s", "terms X2AP eth0 A3 face e7 -9 +2 5ms RU-0042\n")
    before = output("cat s")
    expect run_command("unify s 5 6") == refusal("kind 6 has already been unified into another")
    expect output("unify s 8 3") == "unified kind 8 into kind 3\n"
    expect counts("kinds s") == [(4, 12), (1, 3), (3, 3), (2, 2), (5, 2), (7, 1)]
    expect output("cat s") == before
  })
}

test "an older store goes on taking hex words as fixed, and a copy of it doesn't" with scenarios {
  with_machine([], () => {
    install_before_hex()
    for change in ["add s", "mark s v3", "merge s"] { _ = output(change, "rx ff 00\n") }
    _ = output("add s", "rx ff 01\n")
    expect counts("kinds s --new-after v3") == []
    expect output("kinds s 'rx '").ends_with("  rx ff <1>\n")
    expect output("compare s v3 'rx '").ends_with("  rx ff <*>\n")

    _ = output("init t")
    _ = output("add t", output("cat s"))
    expect output("kinds t 'rx '").ends_with("  rx <1> <2>\n")
  })
}

test "a store from before months were slots goes on taking them as fixed" with scenarios {
  with_machine([], () => {
    install_before_dates()
    _ = output("mark s v2")
    _ = output("add s", "Jan 31 23:59:02 fan 7 00 ok\nFeb  1 00:00:01 fan NA ff ok\n")
    expect numbers_found("--new-after v2") == "3"
    expect output("compare s v2") == """
      lines: 1 -> 2
      before  after  change  wording
           0      1     new  Feb  <*> <*>:<*>:<*> fan <*> <*> ok
           1      1   x0.50  Jan <*> <*>:<*>:<*> fan <*> <*> ok

      """
  })
}
