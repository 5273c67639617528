// A sealed run of lines. It has a template for each kind in it, a column of values for each of a
// template's slots, and each line's template number, in the order of the lines.
import bytes { Bytes }
import ./catalog { KindId, LineNumber }
import ./column { Block, Column }
import ./delimited { none_has }
import ./interval { Interval }
import ./numbers { Damaged, Numbers }
import ./pieces
import ./template { Template }

// The lines of one kind. `columns` has a block for each slot, by its position among the pieces.
pub data Group { kind: KindId, line_count: Size, template: Template, columns: Map<Size, Block> }

// Whether the group's template and columns have a line with these pieces in this row.
pub spec fn Group.has_line(self, row: Int, line: [[u8]]) -> Bool {
  0 <= row < @line_count
    and pieces.is_cut(line)
    and template.fits(@template, line)
    and every at in 0..line.size {
      if @template.pieces[at] is :slot(_) { @has_value(row, at, line[at]) }
    }
}

pub spec fn Group.has_value(self, row: Int, at: Size, value: [u8]) -> Bool {
  @columns.get(at) is some(block) and any values: [[u8]] {
    block.holds(values)
      and values.size == @line_count
      and 0 <= row < values.size
      and values[row] == value
  }
}

// Whether the column is the one for the slot at this position.
pub spec fn Group.has_column(self, at: Size, values: Column) -> Bool {
  every row in 0..@line_count {
    every value: [u8] {
      if @has_value(row, at, value) { values.has_value(row, value) }
    }
  }
}

// Whether the pieces in this row add up to the text.
pub spec fn Group.has_text(self, row: Int, text: [u8]) -> Bool {
  any line: [[u8]] { @has_line(row, line) and pieces.joined(line) == text }
}

pub type Segment { pub readonly groups: List<Group>, order: Numbers }

Segment is Bytes { is_saved = true }

// Where a line's values are. `line` is its index in the segment.
pub data Place { line: Size, group: Size, row: Size }

// Whether the segment has just these lines, in this order and with these kinds.
pub spec fn Segment.holds(self, lines: [[u8]], kinds: [KindId]) -> Bool {
  any order: [u32] {
    @order.holds(order) and order.size == lines.size == kinds.size and every line, group in order {
      @has_line(group, row_of(order, line), kinds[line], lines[line])
    }
  }
}

pub spec fn Segment.has_line(self, group: Int, row: Int, kind: KindId, text: [u8]) -> Bool {
  0 <= group < @groups.size and @groups[group].kind == kind and @groups[group].has_text(row, text)
}

// Splits a text in which every line, including the last, ends with a line feed.
pub fn lines_of(text: [u8]) -> List<[u8]> {
  claim none_has(result, '\n')

  var lines = text.split('\n').list()
  lines.pop()
  lines
}

// `contents` is the bytes to save.
pub data Sealed { contents: List<u8>, line_count: Size, text_bytes: Size }

// Seals a text's lines, given the kind of each. The lines of one kind must have the same number of
// words.
pub fn seal(text: [u8], kinds: [KindId]) -> Sealed {
  claim if succeeds { text_of(result.contents) == text }

  // A search sees each line as it is, in its place and under its kind.
  claim if succeeds {
    any sealed: Segment {
      bytes.spells(result.contents, sealed) and sealed.holds(lines_of(text), kinds)
    }
  }

  contents = bytes.encode(Segment.of(lines_of(text), kinds))

  // The store may soon have the only copy, so this is checked every time.
  if text_of(contents) != text { panic("a sealed segment doesn't give back its lines") }
  Sealed { contents, line_count: kinds.size, text_bytes: text.size }
}

pub fn open(sealed: [u8]) -> Segment {
  claim every saved: Segment {
    if bytes.spells(sealed, saved) { succeeds and identical(result, saved) }
  }

  proof maps_go_by_entries()
  bytes.try_decode<Segment>(sealed) else fail Damaged {}
}

fn text_of(sealed: [u8]) -> List<u8> { open(sealed).text() }

fn Segment.of(lines: [[u8]], kinds: [KindId]) -> Segment {
  require lines.size == kinds.size

  claim if none_has(lines, '\n') { result.holds(lines, kinds) }

  var lines_by_kind = Map<KindId, List<[u8]>>(), order = List<u32>()
  for index, kind in kinds {
    spec entries = lines_by_kind.entry_list()

    invariant order.size == index
    invariant every group, entry in entries {
      entry.value.size == order.count(each => each == group)
        and (if none_has(lines, '\n') { none_has(entry.value, '\n') })
    }

    invariant every done, group in order {
      group < entries.size
        and entries[group].key == kinds[done]
        and row_of(order, done) < entries[group].value.size
        and entries[group].value[row_of(order, done)] == lines[done]
    }

    group = lines_by_kind.position_or_insert(kind, [])
    lines_by_kind.value_at(group).push(lines[index])
    order.push(u32(group))
  }

  Segment {
    groups: lines_by_kind.map((kind, own) => Group.of(kind, own)),
    order: numbers.pack(order),
  }
}

// How many of the lines before this one are in its group.
spec fn row_of(order: [u32], line: Int) -> Int {
  require 0 <= line < order.size

  order[..line].count(group => group == order[line])
}

fn Group.of(kind: KindId, lines: [[u8]]) -> Group {
  claim result.kind == kind and result.line_count == lines.size
  claim if none_has(lines, '\n') {
    every row, line in lines { result.has_text(row, line) }
  }

  rows = lines.map(line => pieces.cut(line))
  found = Template.of(rows)
  var columns = Map<Size, Block>()
  for at, piece in found.pieces {
    invariant every done in 0..at {
      if found.pieces[done] is :slot(_) and none_has(lines, '\n') {
        columns.get(done) is some(block) and block.holds(rows.map(row => row[done]))
      }
    }

    if piece is :slot(_) { columns[at] = column.pack(rows.map(row => row[at])) }
  }

  group = Group { kind, line_count: lines.size, template: found, columns }
  prove every index, row in rows {
    if none_has(lines, '\n') { group.has_line(index, row) }
  }

  group
}

// Unpacks the values of the slot at this position.
pub fn Group.values_at(self, at: Size) -> Column {
  claim if succeeds { @has_column(at, result) }

  column.unpack(@columns.get(at) else fail Damaged {}, @line_count)
}

pub fn Segment.line_count(self) -> Size { @groups.sum(group => group.line_count) }

// Returns the place of every line, in order.
pub fn Segment.places(self) -> List<Place> {
  claim every lines: [[u8]] {
    every kinds: [KindId] {
      if succeeds and @holds(lines, kinds) {
        result.size == lines.size == kinds.size and every line, place in result {
          place.line == line and @has_line(place.group, place.row, kinds[line], lines[line])
        }
      }
    }
  }

  claim every order: [u32] {
    if succeeds and @order.holds(order) {
      result.size == order.size and every line, place in result {
        place.group == order[line] and place.row == row_of(order, line)
      }
    }
  }

  // Each group's rows are in the order of their lines, and none is left out.
  claim if succeeds {
    result.size == @groups.sum(group => group.line_count) and every line, place in result {
      place.line == line
        and place.group < @groups.size
        and place.row < @groups[place.group].line_count
        and place.row == result[..line].count(earlier => earlier.group == place.group)
    }
  }

  var rows = List.filled(@groups.size, 0), places = List<Place>()
  unpacked = @order.unpack()
  for line, group in unpacked {
    invariant places.size == line and rows.sum() == line
    invariant every index, count in rows { count == unpacked[..line].count(each => each == index) }
    invariant every done, place in places {
      place.line == done and place.group == unpacked[done] and place.row == row_of(unpacked, done)
    }

    if group >= rows.size { fail Damaged {} }
    places.push(Place { line, group, row: rows[group] })
    rows[group] += 1
  }

  if rows != @groups.map(group => Int(group.line_count)) { fail Damaged {} }
  places
}

// Returns each group's rows that are among these lines, given the number of the segment's first.
pub fn Segment.rows_among(self, lines: Interval, first_line: LineNumber) -> List<Interval> {
  claim if succeeds and @places() returns all {
    result.size == @groups.size and every place in all {
      result[place.group].covers(place.row) == lines.covers(first_line + place.line)
    }
  }

  starts = @rows_before(lines.start - first_line)
  ends = @rows_before(lines.end - first_line)
  List.filled_by(@groups.size, group => Interval { start: starts[group], end: ends[group] })
}

// Returns how many of each group's rows come before the line at this index, which may be outside
// the segment. If it is, the order isn't unpacked.
fn Segment.rows_before(self, line: Int) -> List<Size> {
  claim if succeeds { result.size == @groups.size }
  claim if succeeds and @places() returns all {
    every place in all { (place.row < result[place.group]) == (place.line < line) }
  }

  if line >= @line_count() { return @groups.map(group => group.line_count) }

  var counts: List<Size> = List.filled(@groups.size, 0)
  if line <= 0 { return counts }
  places = @places()
  for done, place in places[..line] {
    invariant every group, count in counts {
      count == places[..done].count(earlier => earlier.group == group)
    }

    counts[place.group] += 1
  }

  counts
}

// Appends the lines at these places, each with its line feed, and with whatever `prefix` adds
// before it. Only the groups that they're in are unpacked.
pub fn Segment.rebuild(
  self,
  places: [Place],
  edit out: List<u8>,
  prefix: fn(Place, edit List<u8>),
) {
  var unpacked = Map<Size, List<Column>>()
  for place in places {
    group = @groups[place.group]
    columns = unpacked.get_or_insert_by(place.group, () => group.all_values())
    prefix(place, edit out)
    group.write_line(columns, place.row, edit out)
  }
}

// Passes `handle` the piece at one position in each of the lines at these places. No other column
// is unpacked.
pub fn Segment.read_piece(self, places: [Place], at: Size, handle: fn(Place, [u8])) {
  var unpacked = Map<Size, Column>()
  for place in places {
    group = @groups[place.group]
    match group.template.pieces[at] {
      :fixed(text) => handle(place, text)
      :slot(_) => {
        values = unpacked.get_or_insert_by(place.group, () => group.values_at(at))
        handle(place, values.value(place.row))
      }
    }
  }
}

pub fn Segment.text(self) -> List<u8> {
  var text = List<u8>()
  @rebuild(@places(), edit text, (_, edit _out) => {})
  text
}

fn Group.all_values(self) -> List<Column> {
  var columns = List<Column>()
  for at, piece in @template.pieces {
    if piece is :slot(_) { columns.push(@values_at(at)) }
  }

  columns
}

fn Group.write_line(self, columns: [Column], row: Size, edit out: List<u8>) {
  var slot = 0
  for piece in @template.pieces {
    match piece {
      :fixed(text) => out.extend(text)
      :slot(_) => {
        out.extend(columns[slot].value(row))
        slot += 1
      }
    }
  }

  out.push('\n')
}
