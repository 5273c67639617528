// Turns a condition on a line into tests of its pieces. A template can then answer for its fixed
// pieces, and a column for its slot, so that no line has to be rebuilt to see whether it matches.
import ./pieces
import ./template { Piece, Template }

pub type Condition =
  | text(List<u8>)                      // The line contains this.
  | value(List<u8>)                     // One of the line's words is this.
  | value_at(position: Size, List<u8>)  // The piece at this position is this.

type Anchor = whole | start | end | anywhere

pub type Test { anchor: Anchor, text: List<u8> }

pub fn Test.passes(self, value: [u8]) -> Bool {
  match @anchor {
    :whole => value == @text
    :start => value.starts_with(@text)
    :end => value.ends_with(@text)
    :anywhere => value.contains(@text)
  }
}

// For a fixed piece this is the exact answer.
fn Test.may_pass(self, piece: Piece) -> Bool {
  match piece {
    :fixed(text) => @passes(text)
    :slot(alphabet) => @text.all(byte => alphabet.has(byte))
  }
}

// A line meets the condition if some of its pieces in a row pass these tests, one each. If there's
// an `only_start`, they have to begin there.
pub type Probe { pub readonly tests: List<Test>, only_start: Size? = none }

pub fn Probe.of(condition: Condition) -> Probe {
  match condition {
    :text(text) => Probe { tests: tests_for(pieces.cut(text)) }
    :value(word) => Probe { tests: [Test { anchor: :whole, text: word }] }
    :value_at(position, word) => {
      Probe { tests: [Test { anchor: :whole, text: word }], only_start: position }
    }
  }
}

// A text's inner pieces are whole pieces of any line that contains it. Only where it begins and
// ends can the line's piece go on.
fn tests_for(wanted: [[u8]]) -> List<Test> {
  var tests = List<Test>()
  last = wanted.size - 1
  for at, text in wanted {
    is_first = at == 0 or (at == 1 and wanted[0].is_empty())
    is_last = at == last or (at == last - 1 and wanted[last].is_empty())
    tests.push(Test { anchor: anchor_for(is_first, is_last), text: copy text })
  }

  tests
}

table anchor_for(is_first: Bool, is_last: Bool) -> Anchor {
  true  | true  => :anywhere
  true  | false => :end
  false | true  => :start
  false | false => :whole
}

// Returns the positions at which the tests could begin in one of the template's lines. If there are
// none, a search skips the template.
pub fn Probe.starts(self, of: Template) -> List<Size> {
  var starts = List<Size>()
  for start in 0..of.pieces.size {
    if @may_start_at(of, start) { starts.push(start) }
  }

  starts
}

fn Probe.may_start_at(self, of: Template, start: Size) -> Bool {
  if @only_start is some(only) and start != only { return false }
  if start + @tests.size > of.pieces.size { return false }
  for offset, test in @tests {
    if not test.may_pass(of.pieces[start + offset]) { return false }
  }

  true
}
