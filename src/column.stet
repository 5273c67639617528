// The values that one slot takes, in the order of their lines, and how they're packed for saving.
import zstd

// Saved bytes aren't what this program wrote.
pub data Damaged {}

pub type Block = plain(List<u8>) | compressed(List<u8>)

// Below this, zstd's framing takes about all that it would save.
const min_bytes_to_compress = 64

pub fn Block.of(take contents: List<u8>) -> Block {
  if contents.size < min_bytes_to_compress { return :plain(contents) }

  // The segment's file has a checksum of its own.
  :compressed(zstd.compress(contents, checksum: false))
}

pub fn Block.contents(self) -> List<u8> {
  match self {
    :plain(contents) => contents
    :compressed(packed) => zstd.decompress(packed) catch _ { fail Damaged {} }
  }
}

// Values are kept as text, which keeps their leading zeros. None has a line feed, so that ends
// each.
pub fn pack(values: [[u8]]) -> Block {
  var text = List<u8>()
  for value in values {
    text.extend(value)
    text.push('\n')
  }

  Block.of(text)
}

// `starts` has one more item than there are values.
pub type Column { text: List<u8>, starts: List<Size> }

pub fn unpack(block: Block, count: Size) -> Column {
  text = block.contents()
  var starts: List<Size> = [0]
  for at, byte in text {
    if byte == '\n' { starts.push(at + 1) }
  }

  if starts.size - 1 != count { fail Damaged {} }
  Column { text, starts }
}

pub fn Column.value(self, row: Size) -> [u8] { @text[@starts[row]..@starts[row + 1] - 1] }
