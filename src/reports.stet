// The commands that only read a store.
import error
import io
import unicode
import ./catalog { KindId, LineNumber }
import ./comparison { Comparison, Scope }
import ./filter { Filter, FilterWithKind }
import ./manifest { Manifest }
import ./scanning { Coverage, scan, scan_matches }
import ./search { Effort, Matches }
import ./segment { Segment }
import ./slot_values
import ./store { Store }

pub fn cat(store: Store, held: Manifest) -> Coverage {
  last_segment_start = held.next_line() - (held.segments.last()?.line_count else 0)
  print_as_read(print => {
    scan(
      store,
      held,
      _ => true,
      (opened, first_line) => {
        var text = opened.text()
        if held.ends_mid_line and first_line == last_segment_start { text.pop() }
        text
      },
      text => print(text),
    )
  })
}

// Runs a report that may be too long to hold, and so prints as it reads.
fn print_as_read(report: fn(fn([u8]) fails io.Error) -> Coverage fails io.Error) -> Coverage {
  // `with_stdout` doesn't pass on its function's result.
  var coverage: Coverage? = none
  io.with_stdout(print => { coverage = report(print) })
  coverage else panic("the report has run")
}

// The matching lines of one segment.
data Excerpt { text: List<u8>, line_count: Size, effort: Effort }

fn Excerpt.of(within: Segment, first_line: LineNumber, found: Matches, numbered: Bool) -> Excerpt {
  places = found.places(within)
  var text = List<u8>()
  within.rebuild(places, edit text, (place, edit out) => {
    if numbered { out.extend("{first_line + place.line}:") }
  })

  Excerpt { text, line_count: places.size, effort: found.effort }
}

pub fn print_matches(
  store: Store,
  held: Manifest,
  wanted: Filter,
  numbered: Bool,
  stats: Bool,
) -> Coverage {
  query = wanted.query(held)
  var effort = Effort {}, rebuilt = 0
  coverage = print_as_read(print => {
    scan_matches(
      store,
      held,
      query,
      (opened, first_line, found) => Excerpt.of(opened, first_line, found, numbered),
      excerpt => {
        print(excerpt.text)
        rebuilt += excerpt.line_count
        effort.add(excerpt.effort)
      },
    )
  })

  if stats {
    io.print_error("""
      templates skipped: {effort.templates_skipped} of {effort.templates}
      columns searched: {effort.columns_read}
      lines rebuilt: {rebuilt} of {held.line_count()}
      """)
  }

  coverage
}

// Lists the kinds that have matching lines, commonest first. No line is rebuilt for this.
pub fn print_kinds(store: Store, held: Manifest, wanted: Filter) -> Coverage {
  query = wanted.query(held)
  var counts = Map<KindId, Size>()
  coverage = scan_matches(
    store,
    held,
    query,
    (_, _, found) => found.count_by_kind,
    more => {
      for kind, count in more { counts.get_or_insert(kind, 0) += count }
    },
  )

  found = held.catalog.kinds.filter_map(kind => (kind, try counts.get(kind.id)))
  var rows: List<List<Text>> = [["kind", "lines", "first line", "wording"]]
  for (kind, count) in found.sorted_by(((_, count)) => -count) {
    rows.push(["{kind.id}", "{count}", "{kind.first_line}", kind.wording.text(kind.example)])
  }

  io.with_stdout(print => print(unicode.format_table(rows, [:right, :right, :right])))
  coverage
}

// Lists the values that the matching lines have in a slot of their kind, commonest first.
pub fn print_values(store: Store, held: Manifest, slot: Size, wanted: FilterWithKind) -> Coverage {
  query = wanted.query(held)
  at = held.catalog.kind(wanted.kind else never).position_of_slot(slot)
  var tally = slot_values.Tally()
  coverage = scan_matches(
    store,
    held,
    query,
    (opened, first_line, found) => {
      slot_values.Tally.of(opened, first_line, found.places(opened), at)
    },
    more => tally.add(more),
  )

  var rows: List<List<Text>> = [["lines", "first line", "value"]]
  for (value, count) in tally.into_rows() {
    rows.push(["{count.lines}", "{count.first_line}", value.utf8_lossy()])
  }

  io.with_stdout(print => print(unicode.format_table(rows, [:right, :right])))
  coverage
}

// Lists the messages that have matching lines, by how they changed at the mark.
pub fn print_comparison(store: Store, held: Manifest, name: Str, wanted: Filter) -> Coverage {
  mark = held.line_of_mark(name)
  query = wanted.query(held)
  scope = Scope { mark, limits: query.lines, rule: held.slot_rule }
  var compared = Comparison()
  coverage = scan_matches(
    store,
    held,
    query,
    also_needed: scope.earlier_lines(),
    (opened, first_line, found) => Comparison.of(opened, first_line, found, scope),
    more => compared.add(more),
  )

  if compared.empty_side() is some(side) {
    fail error.other("there are no lines to compare {side.name} mark {name}")
  }

  sizes = compared.sizes
  var rows: List<List<Text>> = [["before", "after", "change", "wording"]]
  for row in compared.rows(scope) {
    rows.push(["{row.counts.before}", "{row.counts.after}", row.change_text(sizes), row.wording])
  }

  io.with_stdout(print => {
    print("lines: {sizes.before} -> {sizes.after}\n")
    print(unicode.format_table(rows, [:right, :right, :right]))
  })

  coverage
}

pub fn print_info(held: Manifest) {
  text_bytes = held.segments.sum(entry => entry.text_bytes) - Int(held.ends_mid_line)
  summary = """
    lines: {held.line_count()}
    kinds: {held.catalog.kinds.size}
    segments: {held.segments.size}
    bytes of text: {text_bytes}
    bytes in segments: {held.segments.sum(entry => entry.saved_bytes)}
    settings: --share {held.catalog.share} --segment-bytes {held.segment_bytes}
    """

  io.with_stdout(print => {
    print(summary)
    for word in held.slot_rule.slot_words { print(concat([" --slot-word ", word])) }
    print("\n")
    for name, line in held.marks { print("mark {name}: before line {line}\n") }
  })
}
