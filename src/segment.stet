// A sealed run of lines. It has a template for each kind in it, a column of values for each of a
// template's slots, and each line's template number, in the order of the lines.
import bytes { Bytes }
import ./catalog { KindId }
import ./column { Block, Column }
import ./numbers { Damaged, Numbers }
import ./pieces
import ./template { Template }

// The lines of one kind. `columns` has a block for each slot, by its position among the pieces.
pub data Group { kind: KindId, line_count: Size, template: Template, columns: Map<Size, Block> }

// Whether the group's template and columns have a line with these pieces in this row.
pub spec fn Group.has_line(self, row: Int, line: [[u8]]) -> Bool {
  0 <= row < @line_count
    and pieces.is_cut(line)
    and template.fits(@template, line)
    and every at in 0..line.size {
      if @template.pieces[at] is :slot(_) { @has_value(row, at, line[at]) }
    }
}

pub spec fn Group.has_value(self, row: Int, at: Size, value: [u8]) -> Bool {
  if @values_at(at) returns values { values.has_value(row, value) } else { true }
}

pub type Segment { pub readonly groups: List<Group>, order: Numbers }

Segment is Bytes { is_saved = true }

// Where a line's values are. `line` is its index in the segment.
pub data Place { line: Size, group: Size, row: Size }

// Splits a text in which every line, including the last, ends with a line feed.
pub fn lines_of(text: [u8]) -> List<[u8]> {
  var lines = text.split('\n').list()
  lines.pop()
  lines
}

// `contents` is the bytes to save.
pub data Sealed { contents: List<u8>, line_count: Size, text_bytes: Size }

// Seals a text's lines, given the kind of each. The lines of one kind must have the same number of
// words.
pub fn seal(text: [u8], kinds: [KindId]) -> Sealed {
  claim if succeeds { text_of(result.contents) == text }

  contents = bytes.encode(Segment.of(lines_of(text), kinds))

  // The store may soon have the only copy, so this is checked every time.
  if text_of(contents) != text { panic("a sealed segment doesn't give back its lines") }
  Sealed { contents, line_count: kinds.size, text_bytes: text.size }
}

pub fn open(sealed: [u8]) -> Segment { bytes.try_decode<Segment>(sealed) else fail Damaged {} }

fn text_of(sealed: [u8]) -> List<u8> { open(sealed).text() }

fn Segment.of(lines: [[u8]], kinds: [KindId]) -> Segment {
  require lines.size == kinds.size

  var lines_by_kind = Map<KindId, List<[u8]>>(), order = List<u32>()
  for index, kind in kinds {
    group = lines_by_kind.position_or_insert(kind, [])
    lines_by_kind.value_at(group).push(lines[index])
    order.push(u32(group))
  }

  Segment {
    groups: lines_by_kind.map((kind, own) => Group.of(kind, own)),
    order: numbers.pack(order),
  }
}

fn Group.of(kind: KindId, lines: [[u8]]) -> Group {
  rows = lines.map(line => pieces.cut(line))
  found = Template.of(rows)
  var columns = Map<Size, Block>()
  for at, piece in found.pieces {
    if piece is :slot(_) { columns[at] = column.pack(rows.map(row => row[at])) }
  }

  Group { kind, line_count: lines.size, template: found, columns }
}

// Unpacks the values of the slot at this position.
pub fn Group.values_at(self, at: Size) -> Column {
  column.unpack(@columns.get(at) else fail Damaged {}, @line_count)
}

// Returns the place of every line, in order.
pub fn Segment.places(self) -> List<Place> {
  var rows = List.filled(@groups.size, 0), places = List<Place>()
  for group in @order.unpack() {
    if group >= rows.size { fail Damaged {} }
    places.push(Place { line: places.size, group, row: rows[group] })
    rows[group] += 1
  }

  if rows != @groups.map(group => Int(group.line_count)) { fail Damaged {} }
  places
}

// Appends the lines at these places, each with its line feed, and with whatever `prefix` adds
// before it. Only the groups that they're in are unpacked.
pub fn Segment.rebuild(
  self,
  places: [Place],
  edit out: List<u8>,
  prefix: fn(Place, edit List<u8>),
) {
  var unpacked = Map<Size, List<Column>>()
  for place in places {
    group = @groups[place.group]
    columns = unpacked.get_or_insert_by(place.group, () => group.all_values())
    prefix(place, edit out)
    group.write_line(columns, place.row, edit out)
  }
}

pub fn Segment.text(self) -> List<u8> {
  var text = List<u8>()
  @rebuild(@places(), edit text, (_, edit _out) => {})
  text
}

fn Group.all_values(self) -> List<Column> {
  var columns = List<Column>()
  for at, piece in @template.pieces {
    if piece is :slot(_) { columns.push(@values_at(at)) }
  }

  columns
}

fn Group.write_line(self, columns: [Column], row: Size, edit out: List<u8>) {
  var slot = 0
  for piece in @template.pieces {
    match piece {
      :fixed(text) => out.extend(text)
      :slot(_) => {
        out.extend(columns[slot].value(row))
        slot += 1
      }
    }
  }

  out.push('\n')
}
