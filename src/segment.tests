const sample = "cell=007 up\nfan on\ncell=0  up\r\n\n cell=-0.50 up\n"

fn sealed_sample() -> Segment { open(seal(sample, [4, 9, 4, 2, 4]).contents) }

test "each line is a template number and a row of values" {
  segment = sealed_sample()
  expect segment.groups.map(group => (group.kind, group.line_count)) == [(4, 3), (9, 1), (2, 1)]
  expect segment.places().map(place => (place.group, place.row))
    == [(0, 0), (1, 0), (0, 1), (2, 0), (0, 2)]
  expect segment.groups[0].values_at(3).value(0) == "007".bytes
  expect segment.groups[1].columns.is_empty()
}

test "spacing, leading zeros and order are kept" { expect sealed_sample().text() == sample.bytes }

test "a few lines can be rebuilt alone" {
  segment = sealed_sample()
  var out = List<u8>()
  segment.rebuild(segment.places()[1..3], edit out, (place, edit to) => to.extend("{place.line}:"))
  expect out == "1:fan on\n2:cell=0  up\r\n".bytes
}

test "any bytes come back, even with unrelated lines in one template" (lines: List<List<u8>>) {
  text = lines.flat_map(line => concat([line, "\n"]))
  kinds: List<KindId> = lines_of(text).map(line => pieces.cut(line).size)
  expect open(seal(text, kinds).contents).text() == text
}

test "an order that doesn't match the groups is refused" {
  order: List<u32> = each([0, 1, 0, 2], [0, 1, 0, 3, 0], [0, 1, 0, 2, 0x80])
  expect Segment { ..sealed_sample(), order: numbers.pack(order) }.places() fails Damaged {}
}
