// Counts lines by the value that they have in one slot.
import ./catalog { LineNumber }
import ./segment { Place, Segment }

pub data Count { lines: Size, first_line: LineNumber }

// The values are in the order of their first lines.
pub type Tally { pub readonly counts: Map<List<u8>, Count> = Map() }

pub fn Tally.new() -> Tally { Tally {} }

// Counts the lines at these places by the piece at one position. `first_line` is the number of the
// segment's first line.
pub fn Tally.of(within: Segment, first_line: LineNumber, places: [Place], at: Size) -> Tally {
  var tally = Tally()
  within.read_piece(places, at, (place, value) => {
    tally.count(value, Count { lines: 1, first_line: first_line + place.line })
  })

  tally
}

// Adds a tally of lines that come after this one's.
pub fn Tally.add(edit self, later: Tally) {
  for value, more in later.counts { @count(value, more) }
}

fn Tally.count(edit self, value: [u8], more: Count) {
  @counts.get_or_insert(value, Count { ..more, lines: 0 }).lines += more.lines
}

// The commonest value comes first, and then the earliest.
pub fn Tally.into_rows(take self) -> List<(List<u8>, Count)> {
  var rows = @counts.into_list()
  rows.sort_by_int(((_, count)) => -count.lines)
  rows
}
