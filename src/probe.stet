// Turns a condition on a line into tests of its pieces. A template can then answer for its fixed
// pieces, and a column for its slot, so that no line has to be rebuilt to see whether it matches.
part proofs/probe

import ./pieces { is_cut, is_run, is_word_byte, joined }
import ./template { Piece, Template }

pub type Condition =
  | text(List<u8>)                      // The line contains this.
  | value(List<u8>)                     // One of the line's words is this.
  | value_at(position: Size, List<u8>)  // The piece at this position is this.

// Whether the line with these pieces meets the condition.
pub spec fn meets(row: [[u8]], condition: Condition) -> Bool {
  match condition {
    :text(text) => joined(row).contains(text)
    :value(word) => any at in 0..row.size { row[at] == word }
    :value_at(position, word) => position < row.size and row[position] == word
  }
}

// A search skips a template only when none of its lines could match.
pub proof fn skips_no_match(conditions: [Condition], of: Template, line: [u8]) {
  claim if rules_out(probes_for(conditions), of) and template.fits(of, pieces.cut(line)) {
    any condition in conditions { not meets(pieces.cut(line), condition) }
  }
}

type Anchor = whole | start | end | anywhere

pub type Test { anchor: Anchor, text: List<u8> }

spec fn is_anchored(text: [u8], anchor: Anchor, value: [u8]) -> Bool {
  match anchor {
    :whole => value == text
    :start => appears_at(value, text, 0)
    :end => appears_at(value, text, value.size - text.size)
    :anywhere => value.contains(text)
  }
}

pub spec fn Test.allows(self, value: [u8]) -> Bool { is_anchored(@text, @anchor, value) }

pub fn Test.passes(self, value: [u8]) -> Bool {
  claim result == is_anchored(@text, @anchor, value)

  match @anchor {
    :whole => value == @text
    :start => value.starts_with(@text)
    :end => value.ends_with(@text)
    :anywhere => value.contains(@text)
  }
}

pub fn Test.always_passes(self) -> Bool {
  claim if result {
    every value: [u8] { is_anchored(@text, @anchor, value) }
  }

  @text.is_empty() and @anchor is not :whole
}

// For a fixed piece this is the exact answer.
fn Test.may_pass(self, piece: Piece) -> Bool {
  claim if piece is :fixed(text) { result == is_anchored(@text, @anchor, text) }
  claim every value: [u8] {
    if template.admits(piece, value) and is_anchored(@text, @anchor, value) { result }
  }

  match piece {
    :fixed(text) => @passes(text)
    :slot(alphabet) => @text.all(byte => alphabet.has(byte))
  }
}

// A line meets the condition if some of its pieces in a row pass these tests, one each. If there's
// an `only_start`, they have to begin there.
pub type Probe { pub readonly tests: List<Test>, only_start: Size? = none }

pub spec fn holds_at(probe: Probe, row: [[u8]], start: Int) -> Bool {
  (probe.only_start is none or probe.only_start == start)
    and 0 <= start <= row.size - probe.tests.size
    and every offset, test in probe.tests {
      is_anchored(test.text, test.anchor, row[start + offset])
    }
}

pub spec fn holds(probe: Probe, row: [[u8]]) -> Bool {
  any start in 0..row.size { holds_at(probe, row, start) }
}

// Whether the probe holds in each line that meets the condition, and in no other.
pub spec fn finds(probe: Probe, condition: Condition) -> Bool {
  every row: [[u8]] {
    if is_cut(row) { holds(probe, row) == meets(row, condition) }
  }
}

pub fn probes_for(conditions: [Condition]) -> List<Probe> {
  claim result.size == conditions.size
  claim every index, probe in result { finds(probe, conditions[index]) }

  conditions.map(condition => Probe.of(condition))
}

fn Probe.of(condition: Condition) -> Probe {
  claim finds(result, condition)

  match condition {
    :text(text) => Probe.of_text(text)
    :value(word) => Probe.of_value(word, none)
    :value_at(position, word) => Probe.of_value(word, position)
  }
}

fn Probe.of_value(word: [u8], only_start: Size?) -> Probe {
  claim every row: [[u8]] {
    every at in 0..row.size {
      holds_at(result, row, at) == (row[at] == word and (only_start is none or only_start == at))
    }
  }

  Probe { tests: [Test { anchor: :whole, text: copy word }], only_start }
}

// A text's inner pieces are whole pieces of any line that contains it. Only where it begins and
// ends can the line's piece go on.
fn Probe.of_text(text: [u8]) -> Probe {
  claim every row: [[u8]] {
    if is_cut(row) { holds(result, row) == joined(row).contains(text) }
  }

  wanted = pieces.cut(text)
  var tests = List<Test>()
  last = wanted.size - 1
  for at, piece in wanted {
    begins = at == 0 or (at == 1 and wanted[0].is_empty())
    ends = at == last or (at == last - 1 and wanted[last].is_empty())
    tests.push(Test { anchor: anchor_for(begins, ends), text: copy piece })
  }

  probe = Probe { tests }
  proof finds_text(probe, wanted)
  proof finds_only_text(probe, wanted)
  probe
}

table anchor_for(begins: Bool, ends: Bool) -> Anchor {
  true  | true  => :anywhere
  true  | false => :end
  false | true  => :start
  false | false => :whole
}

// Whether a search can skip the template.
pub fn rules_out(probes: [Probe], of: Template) -> Bool {
  claim if result {
    any probe in probes {
      every row: [[u8]] {
        every start in 0..row.size { not (template.fits(of, row) and holds_at(probe, row, start)) }
      }
    }
  }

  probes.any(probe => probe.starts(of).is_empty())
}

// Whether the probe holds at `start` in any line of the template whose slots pass their tests.
pub spec fn is_up_to_slots(probe: Probe, of: Template, start: Int) -> Bool {
  (probe.only_start is none or probe.only_start == start)
    and 0 <= start <= of.pieces.size - probe.tests.size
    and every offset, test in probe.tests {
      if of.pieces[start + offset] is :fixed(text) { is_anchored(test.text, test.anchor, text) }
    }
}

// Returns the positions at which the tests could begin in one of the template's lines.
pub fn Probe.starts(self, of: Template) -> List<Size> {
  claim every start in result { start < of.pieces.size and is_up_to_slots(self, of, start) }
  claim every row: [[u8]] {
    every start in 0..row.size {
      if template.fits(of, row) and holds_at(self, row, start) { result.has(start) }
    }
  }

  var starts = List<Size>()
  for start in 0..of.pieces.size {
    if @may_start_at(of, start) { starts.push(start) }
  }

  starts
}

fn Probe.may_start_at(self, of: Template, start: Size) -> Bool {
  claim if result { is_up_to_slots(self, of, start) }
  claim every row: [[u8]] {
    if template.fits(of, row) and holds_at(self, row, start) { result }
  }

  if @only_start is some(only) and start != only { return false }
  if start + @tests.size > of.pieces.size { return false }
  for offset, test in @tests {
    if not test.may_pass(of.pieces[start + offset]) { return false }
  }

  true
}
