// Finds a segment's matching lines from its templates and columns, without rebuilding any.
import ./catalog { KindId }
import ./column { Column }
import ./probe { Probe }
import ./segment { Group, Place, Segment }

// A line matches if it's of one of the kinds, and all of the probes hold.
pub data Query { kinds: Set<KindId>, probes: List<Probe> }

// How much a search had to look at.
pub data Effort { templates: Size = 0, templates_skipped: Size = 0, columns_read: Size = 0 }

pub fn Effort.add(edit self, more: Effort) {
  @templates += more.templates
  @templates_skipped += more.templates_skipped
  @columns_read += more.columns_read
}

pub type Matches {
  // Only the kinds that have a matching line are here.
  pub readonly count_by_kind: Map<KindId, Size> = Map(),
  pub readonly effort: Effort = Effort {},

  // Whether each row matches, for each group in which any does.
  rows_by_group: List<List<Bool>?> = [],
}

pub fn find(within: Segment, query: Query) -> Matches {
  var found = Matches { rows_by_group: List.filled(within.groups.size, none) }
  for index, group in within.groups {
    found.effort.templates += 1
    if not query.kinds.has(group.kind) or probe.rules_out(query.probes, group.template) {
      found.effort.templates_skipped += 1
      continue
    }

    var scan = Scan { group }, rows = List.filled(group.line_count, true)
    for wanted in query.probes { rows = scan.narrow(rows, wanted) }
    found.effort.columns_read += scan.unpacked.size

    count = rows.count(is_match => is_match)
    if count > 0 {
      found.count_by_kind[group.kind] = count
      found.rows_by_group[index] = rows
    }
  }

  found
}

// Returns where the matching lines are, in order, given the segment that was searched.
pub fn Matches.places(self, within: Segment) -> List<Place> {
  if @count_by_kind.is_empty() { return [] }
  within.places().filter(place => @rows_by_group[place.group] is some(rows) and rows[place.row])
}

// A group, with the columns that have been needed so far, by their positions.
type Scan { group: read Group, unpacked: Map<Size, Column> = Map() }

// Returns those of the candidate rows in which the probe holds, wherever it starts.
fn Scan.narrow(edit self, candidates: [Bool], wanted: Probe) -> List<Bool> {
  var kept = List.filled(candidates.size, false)
  for start in wanted.starts(@group.template) {
    var rows = List<Size>()
    for row, is_candidate in candidates {
      if is_candidate and not kept[row] { rows.push(row) }
    }

    @keep_passing(edit rows, wanted, start)
    for row in rows { kept[row] = true }
  }

  kept
}

// The fixed pieces have already passed their tests, or this wouldn't be one of the probe's starts.
fn Scan.keep_passing(edit self, edit rows: List<Size>, wanted: Probe, start: Size) {
  for offset, test in wanted.tests {
    at = start + offset
    if rows.is_empty() { return }
    if @group.template.pieces[at] is :fixed(_) or test.always_passes() { continue }
    values = @unpacked.get_or_insert_by(at, () => @group.values_at(at))
    rows.retain(row => test.passes(values.value(row)))
  }
}
