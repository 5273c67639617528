// Finds a segment's matching lines from its templates and columns, without rebuilding any.
import ./catalog { KindId, LineNumber }
import ./column { Column }
import ./interval { Interval }
import ./pieces
import ./probe { Probe, Test }
import ./segment { Group, Place, Segment }

pub data Query { kinds: Set<KindId>, probes: List<Probe>, lines: Interval }

// Whether a line of this kind, with these pieces, matches if it's among `lines`.
pub spec fn Query.accepts(self, kind: KindId, line: [[u8]]) -> Bool {
  @kinds.has(kind) and every wanted in @probes { probe.holds(wanted, line) }
}

// How much a search had to look at.
pub data Effort { templates: Size = 0, templates_skipped: Size = 0, columns_read: Size = 0 }

pub fn Effort.add(edit self, more: Effort) {
  @templates += more.templates
  @templates_skipped += more.templates_skipped
  @columns_read += more.columns_read
}

pub type Matches {
  // Only the kinds that have a matching line are here.
  pub readonly count_by_kind: Map<KindId, Size> = Map(),
  pub readonly effort: Effort = Effort {},

  // Whether each row matches, for each group in which any does.
  rows_by_group: List<List<Bool>?> = [],
}
  claim if @count_by_kind.is_empty() {
    every rows in @rows_by_group { rows is none }
  }

pub spec fn Matches.has(self, group: Int, row: Int) -> Bool {
  @rows_by_group.get(group) is some(some(rows)) and 0 <= row < rows.size and rows[row]
}

pub spec fn Matches.count_in(self, group: Int) -> Int {
  if @rows_by_group.get(group) is some(some(rows)) { rows.count(is_match => is_match) } else { 0 }
}

// `first_line` is the number of the segment's first line.
pub fn find(within: Segment, first_line: LineNumber, query: Query) -> Matches {
  // It finds every line that matches, and no other.
  claim if succeeds and within.rows_among(query.lines, first_line) returns rows {
    every index, group in within.groups {
      every row in 0..group.line_count {
        every line: [[u8]] {
          if group.has_line(row, line) {
            result.has(index, row) == (rows[index].covers(row) and query.accepts(group.kind, line))
          }
        }
      }
    }
  }

  // The same, by the lines' numbers.
  claim if succeeds and within.places() returns all {
    every place in all {
      group = within.groups[place.group]
      every line: [[u8]] {
        if group.has_line(place.row, line) {
          result.has(place.group, place.row)
            == (query.lines.covers(first_line + place.line) and query.accepts(group.kind, line))
        }
      }
    }
  }

  claim if succeeds {
    every index, group in within.groups {
      every row: Size {
        if result.has(index, row) { row < group.line_count }
      }
    }
  }

  // Each of those is counted once, under its template's kind.
  claim if succeeds {
    every kind: KindId {
      (result.count_by_kind.get(kind) else 0) == range_list(0, within.groups.size).sum(index => {
        if within.groups[index].kind == kind { result.count_in(index) } else { 0 }
      })
    }
  }

  candidates = within.rows_among(query.lines, first_line)
  var found = Matches { rows_by_group: List.filled(within.groups.size, none) }
  for index, group in within.groups {
    invariant found.rows_by_group.size == within.groups.size

    // The prover can find this by itself, but only by a long search.
    invariant every done, searched in within.groups {
      every row in 0..searched.line_count {
        every line: [[u8]] {
          if searched.has_line(row, line) {
            found.has(done, row)
              == (done < index
                and candidates[done].covers(row)
                and query.accepts(searched.kind, line))
          }
        }
      }
    }

    invariant every kind: KindId {
      (found.count_by_kind.get(kind) else 0) == range_list(0, index).sum(done => {
        if within.groups[done].kind == kind { found.count_in(done) } else { 0 }
      })
    }

    found.effort.templates += 1
    if not query.kinds.has(group.kind) or probe.rules_out(query.probes, group.template) {
      found.effort.templates_skipped += 1
      continue
    }

    var scan = Scan { group }
    rows = scan.rows_where_all_hold(candidates[index], query.probes)
    found.effort.columns_read += scan.unpacked.size

    count = rows.count(is_match => is_match)
    if count > 0 {
      found.count_by_kind.get_or_insert(group.kind, 0) += count
      found.rows_by_group[index] = rows
    }
  }

  found
}

// Returns where the matching lines are, in order, given the segment that was searched.
pub fn Matches.places(self, within: Segment) -> List<Place> {
  claim if succeeds and within.places() returns all {
    result == all.filter(place => @has(place.group, place.row))
  }

  if @count_by_kind.is_empty() { return [] }
  within.places().filter(place => @includes(place))
}

// Whether the line at this place, in the segment that was searched, matches.
pub fn Matches.includes(self, place: Place) -> Bool {
  claim result == @has(place.group, place.row)

  @rows_by_group[place.group] is some(rows) and rows[place.row]
}

// In a sealed segment, a search finds every line that matches, and no other.
pub proof fn finds_the_matches(
  within: Segment,
  first_line: LineNumber,
  query: Query,
  lines: [[u8]],
  kinds: [KindId],
) {
  require within.holds(lines, kinds)

  claim if within.places() returns _
      and find(within, first_line, query) returns found
      and found.places(within) returns places {
    every index, text in lines {
      any line: [[u8]] {
        pieces.is_cut(line)
          and pieces.joined(line) == text
          and places.any(place => place.line == index)
            == (query.lines.covers(first_line + index) and query.accepts(kinds[index], line))
      }
    }
  }
}

// A group, with the columns that have been needed so far, by their positions.
type Scan { group: read Group, unpacked: Map<Size, Column> = Map() }
  claim every at, values in @unpacked { @group.has_column(at, values) }

fn Scan.rows_where_all_hold(edit self, candidates: Interval, probes: [Probe]) -> List<Bool> {
  claim if succeeds {
    result.size == @group.line_count and every row in 0..result.size {
      every line: [[u8]] {
        if @group.has_line(row, line) {
          result[row]
            == (candidates.covers(row) and every wanted in probes { probe.holds(wanted, line) })
        }
      }
    }
  }

  var rows = List.filled_by(@group.line_count, row => candidates.has(row))
  for wanted in probes { rows = @narrow(rows, wanted) }
  rows
}

// Returns those of the candidate rows in which the probe holds, wherever it starts.
fn Scan.narrow(edit self, candidates: [Bool], wanted: Probe) -> List<Bool> {
  claim if succeeds {
    result.size == candidates.size and every row in 0..result.size {
      every line: [[u8]] {
        if @group.has_line(row, line) {
          result[row] == (candidates[row] and probe.holds(wanted, line))
        }
      }
    }
  }

  var kept = List.filled(candidates.size, false)
  starts = wanted.starts(@group.template)
  for done, start in starts {
    invariant kept.size == candidates.size and every row in 0..kept.size {
      every line: [[u8]] {
        if @group.has_line(row, line) {
          kept[row]
            == (candidates[row]
              and any earlier in starts[..done] { probe.holds_at(wanted, line, earlier) })
        }
      }
    }

    var rows = rows_left(candidates, kept)
    @keep_passing(edit rows, wanted, start)
    mark_rows(rows, edit kept)
  }

  kept
}

fn rows_left(candidates: [Bool], kept: [Bool]) -> List<Size> {
  require kept.size == candidates.size

  claim every row: Size {
    result.has(row) == (row < kept.size and candidates[row] and not kept[row])
  }

  var rows = List<Size>()
  for row, is_candidate in candidates {
    if is_candidate and not kept[row] { rows.push(row) }
  }

  rows
}

fn mark_rows(rows: [Size], edit kept: [Bool]) {
  claim every row in 0..kept.size { kept[row] == ((old kept)[row] or rows.has(row)) }

  for row in rows { kept[row] = true }
}

// Keeps the rows in which the probe holds at one of its starts.
fn Scan.keep_passing(edit self, edit rows: List<Size>, wanted: Probe, start: Size) {
  proved require probe.is_up_to_slots(wanted, @group.template, start)

  claim if succeeds {
    every row in 0..@group.line_count {
      every line: [[u8]] {
        if @group.has_line(row, line) {
          rows.has(row) == ((old rows).has(row) and probe.holds_at(wanted, line, start))
        }
      }
    }
  }

  for offset, test in wanted.tests {
    invariant every row in 0..@group.line_count {
      every line: [[u8]] {
        if @group.has_line(row, line) {
          rows.has(row)
            == ((old rows).has(row) and every earlier in 0..offset {
              wanted.tests[earlier].allows(line[start + earlier])
            })
        }
      }
    }

    at = start + offset
    if rows.is_empty() { return }
    if @group.template.pieces[at] is :fixed(_) or test.always_passes() { continue }
    @test_slot(edit rows, test, at)
  }
}

// Keeps the rows in which the slot at this position passes the test.
fn Scan.test_slot(edit self, edit rows: List<Size>, test: Test, at: Size) {
  proved require at < @group.template.pieces.size and @group.template.pieces[at] is :slot(_)

  claim if succeeds {
    every row in 0..@group.line_count {
      every line: [[u8]] {
        if @group.has_line(row, line) {
          rows.has(row) == ((old rows).has(row) and test.allows(line[at]))
        }
      }
    }
  }

  values = @unpacked.get_or_insert_by(at, () => @group.values_at(at))
  rows.retain(row => test.passes(values.value(row)))
}
