// Every command that works on an existing store, for the scenarios that try each in turn.
import server/scenarios
import ./commands { output }
import ./stores { with_morning }

pub type Access = changes | reads_segments | reads_manifest

// These succeed if there's a file `morning`, and the store has lines on both sides of a mark v1,
// and kinds 1 and 3 that can be unified.
pub table Operation | operands: Str | access: Access {
  add               | "morning"     | :changes
  mark              | "v2"          | :changes
  merge             | ""            | :changes
  unify             | "1 3"         | :changes
  cat               | ""            | :reads_segments
  search            | "-n fan"      | :reads_segments
  kinds             | ""            | :reads_segments
  values            | "1 --kind 1"  | :reads_segments
  compare           | "v1"          | :reads_segments
  info              | ""            | :reads_manifest
}

pub fn Operation.arguments(self, store: Str = "s") -> Text { "{@name} {store} {@operands}" }

// Runs a test with a store in s on which every operation succeeds.
pub fn with_marked_morning(scene: fn()) {
  with_morning(() => {
    _ = output("mark s v1 --line 3")
    scene()
  })
}

test "the operations are all of the commands but init, and each succeeds" with scenarios {
  with_marked_morning(() => {
    listed = output("--help").lines().filter(line => line.contains(" STORE"))
    expect listed.filter_map(line => line.words().first()).join(" ")
      == "init {Operation.all.map(operation => operation.name).join(" ")}"
    _ = output(each(Operation.all).arguments())
  })
}
