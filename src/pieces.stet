// Cuts a line into pieces: gaps at the even positions, and words at the odd ones. A line begins and
// ends with a gap, which may be empty, so padding at either end doesn't move its words.

// Gaps are made of these, and words of every other byte. `.`, `-` and `/` are left in words, so
// that -97.5, RU-0042 and 10.0.0.1/24 each stay whole. Saved segments rely on this set.
const gap_bytes = ascii_set(" \t\r=,;:()[]\{}<>\"'|")

pub fn is_word_byte(byte: u8) -> Bool { not gap_bytes.has(byte) }

pub fn is_word(text: [u8]) -> Bool { not text.is_empty() and text.all(is_word_byte) }

// The position of a line's word among its pieces, if words are counted from 0.
pub fn position_of_word(word: Size) -> Int { 2 * word + 1 }

pub spec fn joined(pieces: [[u8]]) -> [u8] { pieces.flat_map(piece => piece) }

pub fn cut(line: [u8]) -> List<[u8]> {
  claim joined(result) == line

  var pieces = List<[u8]>(), at = 0
  loop {
    word_start = run_end(line, at, false)
    pieces.push(line[at..word_start])
    if word_start == line.size { return pieces }
    at = run_end(line, word_start, true)
    pieces.push(line[word_start..at])
  }
}

// Returns where the word, or else the gap, that begins at `start` ends.
inline fn run_end(line: [u8], start: Size, in_word: Bool) -> Size {
  require start <= line.size

  var end = start
  while end < line.size and is_word_byte(line[end]) == in_word { end += 1 }
  end
}
