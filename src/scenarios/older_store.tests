// Checks that a store which an earlier build saved still means what it did. That build added the
// first 20 lines of samples/lines.txt, marked v2, added the rest and merged. If these checks fail,
// people's stores would be misread, so don't mend them by saving samples/store again.
import server/scenarios { write_file }
import ./commands { counts, output }

const added: [u8] = embed "samples/lines.txt"
const manifest: [u8] = embed "samples/store/manifest"
const segments = embed "samples/store/segments/"

// Puts the store in s.
pub fn install() {
  write_file("s/manifest", manifest)
  for (name, contents) in segments { write_file("s/segments/{name}", contents) }
}

const undated_manifest: [u8] = embed "samples/undated_store/manifest"
const undated_segment: [u8] = embed "samples/undated_store/segments/1.segment"

// Puts in s a store from a later build, which had hex words but not months as slots. It has the
// slot word NA, and the line "Jan 31 23:59:01 fan NA ff ok".
pub fn install_undated() {
  write_file("s/manifest", undated_manifest)
  write_file("s/segments/1.segment", undated_segment)
}

pub fn check_reading() {
  expect output("cat s").bytes == added
  expect counts("kinds s") == [(4, 12), (1, 3), (2, 2), (3, 2), (5, 2), (7, 1)]
  expect output("search s --new-after v2") == "beam 03 lost\n"
  expect output("search s --kind 5 --slot 1=bob") == "user bob logged in at 9\n"
  expect counts("kinds s --kind 4 --slot 1=09 --slot 2=0900") == [(4, 5)]

  expect output("values s 2 --kind 4")
    == "lines  first line  value\n    6           8  900\n    6           9  0900\n"

  // Kind 1 has every byte that separates words, and kind 2 has the other punctuation.
  expect counts("kinds s --kind 1 --slot 18=i10") == [(1, 1)]
  expect counts("kinds s --kind 1 ',41;51:61(71)81[91]a10\{b10}c10<d10>e10'") == [(1, 1)]
  expect counts("kinds s --value '11.a-b/c_d+e*f#g@h!i?j$k%l&m\\n^o`p~q'") == [(2, 1)]
}

// Each line has to be cut and worded as it was then, or it would get a new kind.
pub fn check_adding_again() {
  _ = output("mark s v3")
  expect output("add s", added) == "added 22 lines from line 23, with 0 new kinds\n"
  expect output("merge s").starts_with("kinds: 6 -> 6\n")
  expect counts("kinds s") == [(4, 24), (1, 6), (2, 4), (3, 4), (5, 4), (7, 2)]
  expect counts("kinds s --new-after v3") == []
  expect output("cat s").bytes == concat([added, "\n", added])
}
