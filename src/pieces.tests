fn shown(line: Str) -> Text { cut(line).map(piece => piece.utf8_lossy()).join("~") }

test "gaps and words take turns" {
  expect shown("cell=007  rsrp: -97.5") == "~cell~=~007~  ~rsrp~: ~-97.5~"
  expect shown("  [RU-0042] up\r") == "  [~RU-0042~] ~up~\r"
  expect shown("Växjö \{x}") == "~Växjö~ \{~x~}"
}

test "the bytes that separate words are just those that README.md lists" {
  listed = "= , ; : ( ) [ ] \{ } < > \" ' |"
  for number in 0..256 {
    byte = u8(number)
    separates = byte is ' ' | '\t' | '\r' or listed.bytes.has(byte)
    expect cut(['a', byte, 'b']).size == if separates { 5 } else { 3 }
  }
}

test "a line with no words is one gap" {
  expect cut("").size == 1
  expect shown(" == ") == " == "
}

test "the pieces of any bytes add up to them" (line: List<u8>) {
  pieces = cut(line)
  expect concat(pieces) == line
  for at, piece in pieces { expect is_word(piece) == (at % 2 == 1) }
}
