import ./probe { Condition }

const sample =
  "cell=007 up by ann\nfan 7 on\ncell=7 down by bob\nfan 007 on\ncell=007 down by bob\n"

fn sealed_sample() -> Segment { segment.open(segment.seal(sample, [1, 2, 1, 2, 1]).contents) }

fn text(wanted: Str) -> Condition { :text(copy wanted.bytes) }

fn value(wanted: Str) -> Condition { :value(copy wanted.bytes) }

fn query(conditions: [Condition], kinds: [KindId]) -> Query {
  every_line = Interval { start: 1, end: 1 << 48 }
  Query { kinds: Set.of(kinds), probes: probe.probes_for(conditions), lines: every_line }
}

fn lines_found(within: Segment, wanted: Query) -> List<Size> {
  find(within, 1, wanted).places(within).map(place => place.line)
}

test "a value is matched whole, with its leading zeros" {
  expect lines_found(sealed_sample(), query([value("007")], [1, 2])) == [0, 3, 4]
  expect lines_found(sealed_sample(), query([value("7")], [1, 2])) == [1, 2]
  expect lines_found(sealed_sample(), query([value("07")], [1, 2])) == []
}

test "a line has to meet every condition, and be of a wanted kind" {
  expect lines_found(sealed_sample(), query([value("007"), text("n by b")], [1, 2])) == [4]
  expect lines_found(sealed_sample(), query([value("007")], [2])) == [3]
  expect lines_found(sealed_sample(), query([], [])) == []
}

test "only the lines within the limits are found and counted, wherever the segment begins" {
  (start, end) = (each(9..=16), each(9..=16))
  wanted = Query { ..query([value("007")], [1, 2]), lines: Interval { start, end } }
  found = find(sealed_sample(), 10, wanted)
  expected = [10, 13, 14].filter(number => start <= number < end)
  expect found.places(sealed_sample()).map(place => 10 + place.line) == expected
  expect found.count_by_kind.values().sum() == expected.size
}

test "only the columns that could hold a match are read" {
  expect find(sealed_sample(), 1, query([value("bob")], [1, 2])).effort
    == Effort { templates: 2, templates_skipped: 1, columns_read: 1 }

  by_wording = find(sealed_sample(), 1, query([text("cell=")], [1, 2]))
  expect by_wording.count_by_kind == Map.of_pairs([(1, 3)])
  expect by_wording.effort == Effort { templates: 2, templates_skipped: 1, columns_read: 0 }
}

// With only two word bytes and two gap bytes, generated texts often match or nearly match.
table Symbol | byte: u8 {
  letter     | 'a'
  digit      | '0'
  space      | ' '
  equals     | '='
}

type Phrase = List<Symbol> where it.size <= 5

test "a search finds the lines that contain both texts, and no others" (
  phrases: List<Phrase>,
  first: Phrase,
  second: Phrase,
) {
  lines = phrases.map(phrase => phrase.map(symbol => symbol.byte))
  wanted = [first, second].map(phrase => phrase.map(symbol => symbol.byte))
  kinds: List<KindId> = lines.map(line => pieces.cut(line).size)
  sealed = segment.seal(lines.flat_map(line => concat([line, "\n"])), kinds)

  var expected = List<Size>()
  for index, line in lines {
    if wanted.all(part => line.contains(part)) { expected.push(index) }
  }

  conditions: List<Condition> = wanted.map(part => :text(part))
  expect lines_found(segment.open(sealed.contents), query(conditions, kinds)) == expected
}
