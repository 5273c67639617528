// Why a line that contains a text has pieces that line up with the text's, and no other has.
part of probe

// Whether nothing but an empty gap comes before this piece.
spec fn is_first(wanted: [[u8]], at: Int) -> Bool {
  at == 0 or (at == 1 and wanted.size > 0 and wanted[0].size == 0)
}

// Whether nothing but an empty gap comes after this piece.
spec fn is_last(wanted: [[u8]], at: Int) -> Bool {
  at == wanted.size - 1
    or (at == wanted.size - 2 and wanted.size > 0 and wanted[wanted.size - 1].size == 0)
}

spec fn lines_up(row: [[u8]], wanted: [[u8]], start: Int) -> Bool {
  0 <= start <= row.size - wanted.size and every at in 0..wanted.size {
    is_anchored(wanted[at], anchor_for(is_first(wanted, at), is_last(wanted, at)), row[start + at])
  }
}

// The same, for a text that's at the very start of the line.
spec fn leads(row: [[u8]], wanted: [[u8]]) -> Bool {
  wanted.size <= row.size and every at in 0..wanted.size {
    if is_last(wanted, at) { appears_at(row[at], wanted[at], 0) } else { row[at] == wanted[at] }
  }
}

spec fn is_empty_or_begins(rest: [u8], in_word: Bool) -> Bool {
  rest.size == 0 or is_word_byte(rest[0]) == in_word
}

// A run in the text can't go past the end of the line's, and if the text goes on, both end
// together.
proof fn runs_agree(run: [u8], rest: [u8], wanted: [u8], wanted_rest: [u8], in_word: Bool) {
  require is_run(run, in_word), is_run(wanted, in_word)
  require is_empty_or_begins(rest, not in_word), is_empty_or_begins(wanted_rest, not in_word)
  require appears_at(run + rest, wanted + wanted_rest, 0)

  claim appears_at(run, wanted, 0)
  claim if wanted_rest.size > 0 { run == wanted and appears_at(rest, wanted_rest, 0) }
}

proof fn first_piece(row: [[u8]]) {
  require row.size > 0

  claim joined(row) == row[0] + joined(row[1..])
}

// A line is a gap alone, or else a gap, a word and a shorter line.
proof fn first_word(row: [[u8]]) {
  require is_cut(row)

  claim is_run(row[0], false)
  claim if row.size == 1 { joined(row) == row[0] }
  claim if row.size > 1 {
    joined(row) == row[0] + (row[1] + joined(row[2..]))
      and is_run(row[1], true)
      and row[1].size > 0
      and is_cut(row[2..])
      and is_empty_or_begins(joined(row[2..]), false)
      and (joined(row[2..]).size == 0) == is_last(row, 1)
  }

  first_piece(row)
}

proof fn prefix_leads(row: [[u8]], wanted: [[u8]]) {
  require is_cut(row), is_cut(wanted), appears_at(joined(row), joined(wanted), 0)
  decreases wanted.size

  claim leads(row, wanted)

  first_word(row)
  first_word(wanted)
  rest = if row.size > 1 { row[1] + joined(row[2..]) } else { [] }
  wanted_rest = if wanted.size > 1 { wanted[1] + joined(wanted[2..]) } else { [] }
  runs_agree(row[0], rest, wanted[0], wanted_rest, false)
  if wanted.size > 1 {
    // The first words agree as the first gaps did, and the rest is a shorter case of the same.
    runs_agree(row[1], joined(row[2..]), wanted[1], joined(wanted[2..]), true)
    prefix_leads(row[2..], wanted[2..])
  }
}

proof fn begins_in_gap(row: [[u8]], wanted: [[u8]], offset: Int) {
  require is_cut(row), is_cut(wanted), appears_at(joined(row), joined(wanted), offset)
  require offset <= row[0].size

  claim lines_up(row, wanted, 0)

  shorter = row.with_item_at(0, row[0][offset..])

  // With what comes before the text cut off, the text is at the very start of a line.
  prove joined(shorter) == joined(row)[offset..]
  prefix_leads(shorter, wanted)
}

proof fn begins_in_word(row: [[u8]], wanted: [[u8]], offset: Int) {
  require is_cut(row), is_cut(wanted), appears_at(joined(row), joined(wanted), offset)
  require row.size > 1, row[0].size < offset < row[0].size + row[1].size

  claim lines_up(row, wanted, 0)

  inside = offset - row[0].size
  shorter = row.with_item_at(0, []).with_item_at(1, row[1][inside..])
  first_word(row)
  first_word(shorter)
  prefix_leads(shorter, wanted)
}

proof fn occurrence_lines_up(row: [[u8]], wanted: [[u8]], offset: Int) {
  require is_cut(row), is_cut(wanted), appears_at(joined(row), joined(wanted), offset)
  decreases row.size

  claim any start in 0..row.size { lines_up(row, wanted, start) }

  first_word(row)
  if offset <= row[0].size {
    begins_in_gap(row, wanted, offset)
  } else if offset < row[0].size + row[1].size {
    begins_in_word(row, wanted, offset)
  } else {
    occurrence_lines_up(row[2..], wanted, offset - row[0].size - row[1].size)
    prove every start in 0..row.size - 2 {
      if lines_up(row[2..], wanted, start) { lines_up(row, wanted, start + 2) }
    }
  }
}

spec fn tests_for(probe: Probe, wanted: [[u8]]) -> Bool {
  probe.only_start is none and probe.tests.size == wanted.size and every at, test in probe.tests {
    test.text == wanted[at] and test.anchor == anchor_for(is_first(wanted, at), is_last(wanted, at))
  }
}

proof fn finds_text(probe: Probe, wanted: [[u8]]) {
  require is_cut(wanted), tests_for(probe, wanted)

  claim every row: [[u8]] {
    if is_cut(row) and joined(row).contains(joined(wanted)) { holds(probe, row) }
  } by {
    prove every offset in 0..joined(row).size + 1 {
      if appears_at(joined(row), joined(wanted), offset) {
        any start in 0..row.size { lines_up(row, wanted, start) }
      }
    } by {
      occurrence_lines_up(row, wanted, offset)
    }
  }
}

proof fn split_at_piece(row: [[u8]], at: Int) {
  require 0 <= at < row.size

  claim joined(row) == joined(row[..at]) + row[at] + joined(row[at + 1..])
}

proof fn split_at_pieces(row: [[u8]], first: Int, last: Int) {
  require 0 <= first < last < row.size

  claim joined(row)
    == joined(row[..first])
      + (row[first] + joined(row[first + 1..last]) + row[last])
      + joined(row[last + 1..])
}

proof fn lined_up_text_occurs(row: [[u8]], wanted: [[u8]], start: Int) {
  require is_cut(wanted), lines_up(row, wanted, start)

  claim joined(row).contains(joined(wanted))

  // The text is all in the pieces from `first` to `last`.
  first = if wanted.size > 1 and wanted[0].size == 0 { 1 } else { 0 }
  last = wanted.size - if wanted.size > 1 and wanted[wanted.size - 1].size == 0 { 2 } else { 1 }
  prove joined(wanted[..first]) == [] and joined(wanted[last + 1..]) == []

  // The wanted text and the row are split at the same pieces.
  if first == last {
    split_at_piece(wanted, first)
    split_at_piece(row, start + first)
  } else {
    split_at_pieces(wanted, first, last)
    split_at_pieces(row, start + first, start + last)
    middle = joined(wanted[first + 1..last])
    prove joined(wanted) == wanted[first] + middle + wanted[last]
  }
}

proof fn finds_only_text(probe: Probe, wanted: [[u8]]) {
  require is_cut(wanted), tests_for(probe, wanted)

  claim every row: [[u8]] {
    every start in 0..row.size {
      if holds_at(probe, row, start) { joined(row).contains(joined(wanted)) }
    }
  } by {
    lined_up_text_occurs(row, wanted, start)
  }
}
