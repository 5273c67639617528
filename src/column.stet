// The values that one slot takes, in the order of their lines, and how they're packed for saving.
import ./delimited { ended, none_has }
import ./numbers { Damaged, Numbers }

// Values are kept as text, which keeps their leading zeros. None has a line feed, so that ends
// each. `letters` has the position of each of the text's bytes in `alphabet`, so a digit usually
// takes four bits. If there are `choices`, each value is in the text once, and they say which each
// row has.
pub data Block { alphabet: List<u8>, letters: Numbers, choices: Numbers? }

// Whether these values are the ones that were packed.
pub spec fn Block.holds(self, values: [[u8]]) -> Bool {
  opaque
  any listed: [[u8]] {
    @lists(listed) and match @choices {
      some(choices) => picks(choices, listed, values)
      none => listed == values
    }
  }
}

spec fn Block.lists(self, listed: [[u8]]) -> Bool {
  none_has(listed, '\n') and picks(@letters, @alphabet, ended(listed, '\n'))
}

// Whether the numbers are the positions of `picked` among the items.
spec fn picks<T: Exact>(positions: Numbers, items: [T], picked: [T]) -> Bool {
  any all: [u32] { positions.holds(all) and are_positions(all, items, picked) }
}

spec fn are_positions<T: Exact>(all: [u32], items: [T], picked: [T]) -> Bool {
  all.size == picked.size and every at, position in all {
    position < items.size and identical(items[position], picked[at])
  }
}

pub fn pack(values: [[u8]]) -> Block {
  claim if none_has(values, '\n') { result.holds(values) }

  var distinct = Map<[u8], u32>(), choices = List<u32>()
  for done, value in values {
    invariant every at, entry in distinct.entry_list() {
      entry.value == at and values.has(entry.key)
    }

    invariant are_positions(choices, distinct.keys(), values[..done])

    choices.push(distinct.get_or_insert(value, u32(distinct.size)))

    // With so few repeats, the choices would cost about all that they save.
    if 2 * distinct.size > values.size { return Block.of(values, none) }
  }

  Block.of(distinct.keys(), numbers.pack(choices))
}

fn Block.of(values: [[u8]], take choices: Numbers?) -> Block {
  claim result.choices == choices
  claim if none_has(values, '\n') { result.lists(values) }

  var text = List<u8>()
  for done, value in values {
    invariant text == ended(values[..done], '\n')

    text.extend(value)
    text.push('\n')
  }

  var occurs = [false; 256], positions = [u32(0); 256], alphabet = List<u8>()
  for done, byte in text {
    invariant every earlier in text[..done] { occurs[earlier] }
    invariant every known: u8 {
      if occurs[known] {
        positions[known] < alphabet.size and alphabet[positions[known]] == known
      }
    }

    if not occurs[byte] {
      occurs[byte] = true
      positions[byte] = u32(alphabet.size)
      alphabet.push(byte)
    }
  }

  Block { alphabet, letters: numbers.pack(text.map(byte => positions[byte])), choices }
}

data Span { start: Size, end: Size }

// `spans` says where each row's value is in the text.
pub type Column { text: List<u8>, spans: List<Span> }

pub spec fn Column.has_value(self, row: Int, value: [u8]) -> Bool {
  0 <= row < @spans.size and is_at(@text, @spans[row], value)
}

spec fn is_at(text: [u8], span: Span, value: [u8]) -> Bool {
  span.start <= span.end <= text.size and text[span.start..span.end] == value
}

pub fn unpack(block: Block, count: Size) -> Column {
  claim every values: [[u8]] {
    if block.holds(values) and values.size == count {
      succeeds and every row, value in values { result.has_value(row, value) }
    }
  }

  text = chosen(block.alphabet, block.letters)
  var spans = spans_in(text)
  if block.choices is some(choices) { spans = chosen(spans, choices) }
  if spans.size != count { fail Damaged {} }
  Column { text, spans }
}

fn spans_in(text: [u8]) -> List<Span> {
  claim every listed: [[u8]] {
    if none_has(listed, '\n') and ended(listed, '\n') == text {
      result.size == listed.size and every at, span in result { is_at(text, span, listed[at]) }
    }
  }

  var spans = List<Span>(), start = 0
  spec var found: List<[u8]> = []
  for at, byte in text {
    invariant 0 <= start <= at and not text[start..at].has('\n')
    invariant none_has(found, '\n') and ended(found, '\n') == text[..start]
    invariant spans.size == found.size
      and every index, span in spans { is_at(text, span, found[index]) }

    if byte == '\n' {
      spec found = found + [text[start..at]]
      spans.push(Span { start, end: at })
      start = at + 1
    }
  }

  prove every listed: [[u8]] {
    if none_has(listed, '\n') and ended(listed, '\n') == text { listed == found }
  } by {
    delimited.divides_one_way(listed, found, '\n')
  }

  spans
}

// Returns the item at each of the positions.
fn chosen<T: Plain>(items: [T], positions: Numbers) -> List<T> {
  claim every all: [u32] {
    if positions.holds(all) and every position in all { position < items.size } {
      succeeds and are_positions(all, items, result)
    }
  }

  positions.unpack().map(position => {
    if position >= items.size { fail Damaged {} }
    items[position]
  })
}

pub fn Column.value(self, row: Size) -> [u8] { @text[@spans[row].start..@spans[row].end] }
