// The values that one slot takes, in the order of their lines, and how they're packed for saving.
import ./numbers { Damaged, Numbers }

// Values are kept as text, which keeps their leading zeros. None has a line feed, so that ends
// each. `letters` has the position of each of the text's bytes in `alphabet`, so a digit usually
// takes four bits. If there are `choices`, each value is in the text once, and they say which each
// row has.
pub data Block { alphabet: List<u8>, letters: Numbers, choices: Numbers? }

pub fn pack(values: [[u8]]) -> Block {
  var distinct = Map<[u8], u32>(), choices = List<u32>()
  for value in values {
    choices.push(distinct.get_or_insert(value, u32(distinct.size)))

    // With so few repeats, the choices would cost about all that they save.
    if 2 * distinct.size > values.size { return Block.of(values, none) }
  }

  Block.of(distinct.keys(), numbers.pack(choices))
}

fn Block.of(values: [[u8]], take choices: Numbers?) -> Block {
  var text = List<u8>()
  for value in values {
    text.extend(value)
    text.push('\n')
  }

  var occurs = [false; 256], positions = [u32(0); 256], alphabet = List<u8>()
  for byte in text {
    if not occurs[byte] {
      occurs[byte] = true
      positions[byte] = u32(alphabet.size)
      alphabet.push(byte)
    }
  }

  Block { alphabet, letters: numbers.pack(text.map(byte => positions[byte])), choices }
}

data Span { start: Size, end: Size }

// `spans` says where each row's value is in the text.
pub type Column { text: List<u8>, spans: List<Span> }

pub spec fn Column.has_value(self, row: Int, value: [u8]) -> Bool {
  0 <= row < @spans.size
    and @spans[row].start <= @spans[row].end <= @text.size
    and @text[@spans[row].start..@spans[row].end] == value
}

pub fn unpack(block: Block, count: Size) -> Column {
  text = chosen(block.alphabet, block.letters)
  var spans = List<Span>(), start = 0
  for at, byte in text {
    if byte == '\n' {
      spans.push(Span { start, end: at })
      start = at + 1
    }
  }

  if block.choices is some(choices) { spans = chosen(spans, choices) }
  if spans.size != count { fail Damaged {} }
  Column { text, spans }
}

// Returns the item at each of the positions.
fn chosen<T: Plain>(items: [T], positions: Numbers) -> List<T> {
  positions.unpack().map(position => {
    if position >= items.size { fail Damaged {} }
    items[position]
  })
}

pub fn Column.value(self, row: Size) -> [u8] { @text[@spans[row].start..@spans[row].end] }
