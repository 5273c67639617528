import sim
import tasks

test "lines of a kind that the catalog has lost aren't quietly skipped" {
  opened = segment.open(segment.seal("fan on\nbeam lost\n", [1, 2]).contents)
  query = Query { kinds: Set.of([1]), probes: [], lines: Interval { start: 1, end: 3 } }
  expect matches_in(opened, 1, query, Set.of([1, 2])).count_by_kind.keys() == [1]

  sim.allow_panics(1)
  expect tasks.isolated(() => matches_in(opened, 1, query, Set.of([1]))) fails tasks.StopReport {
    ..,
  }
}
