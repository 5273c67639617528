// The commands to try, for the scenarios that try each in turn.

// Commands for a store that holds `morning` in two segments.
pub table Operation | arguments: Str {
  add               | "add s morning"
  mark              | "mark s v2"
  merge             | "merge s"
  unify             | "unify s 1 3"
  cat               | "cat s"
  search            | "search s -n fan"
  values            | "values s 1 --kind 1"
}
