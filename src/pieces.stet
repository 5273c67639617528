// Cuts a line into pieces: gaps at the even positions, and words at the odd ones. A line begins and
// ends with a gap, which may be empty, so padding at either end doesn't move its words.

// Gaps are made of these, and words of every other byte. `.`, `-` and `/` are left in words, so
// that -97.5, RU-0042 and 10.0.0.1/24 each stay whole. Saved segments rely on this set.
const gap_bytes = ascii_set(" \t\r=,;:()[]\{}<>\"'|")

pub fn is_word_byte(byte: u8) -> Bool { not gap_bytes.has(byte) }

pub fn is_word(text: [u8]) -> Bool { not text.is_empty() and text.all(is_word_byte) }

// The position of a line's word among its pieces, if words are counted from 0.
pub fn position_of_word(word: Size) -> Int { 2 * word + 1 }

pub spec fn joined(pieces: [[u8]]) -> [u8] { pieces.flat_map(piece => piece) }

// Whether the piece is all word bytes, or else all gap bytes.
pub spec fn is_run(piece: [u8], in_word: Bool) -> Bool {
  every byte in piece { is_word_byte(byte) == in_word }
}

// Whether gaps and words take turns, and only the gaps at the ends are ever empty.
pub spec fn is_cut(pieces: [[u8]]) -> Bool {
  pieces.size % 2 == 1
    and (every at in 0..pieces.size { is_run(pieces[at], at % 2 == 1) })
    and (every at in 1..pieces.size - 1 { pieces[at].size > 0 })
}

pub fn cut(line: [u8]) -> List<[u8]> {
  claim joined(result) == line
  claim is_cut(result)

  var pieces = List<[u8]>(), at = 0
  loop {
    invariant pieces.size % 2 == 0
    invariant every done in 0..pieces.size { is_run(pieces[done], done % 2 == 1) }
    invariant every done in 1..pieces.size { pieces[done].size > 0 }
    invariant pieces.size == 0 or at == line.size or not is_word_byte(line[at])

    word_start = run_end(line, at, false)
    pieces.push(line[at..word_start])
    if word_start == line.size { return pieces }
    at = run_end(line, word_start, true)
    pieces.push(line[word_start..at])
  }
}

// Returns where the word, or else the gap, that begins at `start` ends.
inline fn run_end(line: [u8], start: Size, in_word: Bool) -> Size {
  require start <= line.size

  claim start <= result <= line.size and is_run(line[start..result], in_word)
  claim result == line.size or is_word_byte(line[result]) != in_word

  var end = start
  while end < line.size and is_word_byte(line[end]) == in_word { end += 1 }
  end
}
