// Reads a store's segments for a report, several at once, and leaves out those that are damaged.
import cores
import ./catalog { KindId, LineNumber }
import ./interval { Interval }
import ./manifest { Entry, Manifest }
import ./numbers { Damaged }
import ./search { Matches, Query }
import ./segment { Segment }
import ./store { Store, segments_at_once }

// Whether an answer came from all of the segments that it needed.
pub type Coverage = whole | partial

type Reading<R> = intact(R) | lost(LogLine)

// Passes `handle` what `read` makes of each segment whose lines are needed, in order. `read` is
// given the number of the segment's first line, and runs for several segments at once. A needed
// segment that can't be read is reported on standard error, and left out.
pub fn scan<R: Copy + Owned, E>(
  store: Store,
  held: Manifest,
  is_needed: fn(Interval) -> Bool,
  read: pure fn(Segment, LineNumber) -> R fails Damaged,
  handle: fn(R) fails E,
) -> Coverage {
  var numbered = List<(Entry, LineNumber)>(), next_line: LineNumber = 1
  for entry in held.segments {
    end = next_line + entry.line_count
    if is_needed(Interval { start: next_line, end }) { numbered.push((entry, next_line)) }
    next_line = end
  }

  var coverage = Coverage.whole
  for batch in numbered.chunks(segments_at_once()) {
    readings: List<Reading<R>> = cores.map(batch, ((entry, first_line)) => {
      :intact(store.read_segment(entry, opened => read(opened, first_line))) catch e {
        :lost("{e}")
      }
    })

    for index, (entry, first_line) in batch {
      match readings[index] {
        :intact(result) => handle(result)
        :lost(reason) => {
          last_line = first_line + entry.line_count - 1
          Log.line("radiolog: left out lines {first_line} to {last_line}: {reason}")
          coverage = :partial
        }
      }
    }
  }

  coverage
}

// Like `scan`, but gives `read` each segment with its matches. It reads the segments that have
// any of the query's lines, or of `also_needed`.
pub fn scan_matches<R: Copy + Owned, E>(
  store: Store,
  held: Manifest,
  query: Query,
  also_needed: Interval? = none,
  read: pure fn(Segment, LineNumber, Matches) -> R fails Damaged,
  handle: fn(R) fails E,
) -> Coverage {
  known = held.catalog.ids()
  scan(
    store,
    held,
    lines => lines.overlaps(query.lines) or (also_needed is some(more) and lines.overlaps(more)),
    (opened, first_line) => read(opened, first_line, matches_in(opened, first_line, query, known)),
    handle,
  )
}

// A query only has kinds from the catalog, so the lines of any other would quietly be left out.
fn matches_in(
  opened: Segment,
  first_line: LineNumber,
  query: Query,
  known: Set<KindId>,
) -> Matches {
  if not opened.groups.all(group => known.has(group.kind)) {
    panic("a segment has a kind that isn't in the catalog")
  }

  search.find(opened, first_line, query)
}
