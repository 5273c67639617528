// What the lines of one kind have in common within a segment, piece by piece. It's worked out from
// the lines themselves, so a poor choice of kinds can cost space but never changes a line.

// A gap is a slot too if its spacing varies. A slot keeps the bytes that occur in its values, so
// that a search for a name can pass over slots that only hold numbers.
pub type Piece = fixed(List<u8>) | slot(alphabet: List<u8>)

pub data Template { pieces: List<Piece> }

pub spec fn admits(piece: Piece, value: [u8]) -> Bool {
  match piece {
    :fixed(text) => value == text
    :slot(alphabet) => every byte in value { alphabet.has(byte) }
  }
}

// Whether a line with these pieces could be one of the template's.
pub spec fn fits(template: Template, row: [[u8]]) -> Bool {
  row.size == template.pieces.size
    and every at in 0..row.size { admits(template.pieces[at], row[at]) }
}

// Each row is the pieces of one line.
pub fn Template.of(rows: [List<[u8]>]) -> Template {
  require rows.size > 0, every row in rows { row.size == rows[0].size }

  claim every row in rows { fits(result, row) }

  var pieces = List<Piece>()
  for at in 0..rows[0].size { pieces.push(piece_for(rows.map(row => row[at]))) }
  Template { pieces }
}

fn piece_for(values: [[u8]]) -> Piece {
  require values.size > 0

  claim every value in values { admits(result, value) }

  if values.all(value => value == values[0]) { return :fixed(copy values[0]) }

  var occurs = [false; 256]
  for index, value in values {
    invariant every earlier in values[..index] {
      every byte in earlier { occurs[byte] }
    }

    mark_bytes(value, edit occurs)
  }

  var alphabet = List<u8>()
  for byte in 0..256 {
    invariant every earlier: u8 {
      if earlier < byte and occurs[earlier] { alphabet.has(earlier) }
    }

    if occurs[byte] { alphabet.push(u8(byte)) }
  }

  :slot(alphabet)
}

fn mark_bytes(value: [u8], edit occurs: [Bool; 256]) {
  claim every byte: u8 { occurs[byte] == ((old occurs)[byte] or value.has(byte)) }

  for byte in value { occurs[byte] = true }
}
