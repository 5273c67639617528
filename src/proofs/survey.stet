// Why two lines have the same key exactly when they have the same wording.
part of survey

// Each of the line's words, or nothing in its place if it's a slot.
spec fn fixed_texts(row: [[u8]]) -> [[u8]] {
  range_list(0, row.size / 2).map(word => {
    if is_variable(row[2 * word + 1]) { [] } else { row[2 * word + 1] }
  })
}

spec fn spaced(texts: [[u8]]) -> [u8] { texts.flat_map(text => text + [' ']) }

spec fn key_of(row: [[u8]]) -> [u8] {
  opaque
  spaced(fixed_texts(row))
}

spec fn is_among(key: [u8], seen: Map<List<u8>, Size>) -> Bool {
  any known, _ in seen { known == key }
}

spec fn is_key_of(key: [u8], of: Wording) -> Bool {
  every row: [[u8]] {
    if is_cut(row) { (key_of(row) == key) == is_wording_of(of, row) }
  }
}

proof fn first_text(texts: [[u8]]) {
  require texts.size > 0

  claim spaced(texts) == texts[0] + [' '] + spaced(texts[1..])
}

proof fn first_space(a: [u8], after_a: [u8], b: [u8], after_b: [u8]) {
  require not a.has(' '), not b.has(' '), a + [' '] + after_a == b + [' '] + after_b

  claim a == b and after_a == after_b

  prove (a + [' '] + after_a)[a.size] == ' ' and (b + [' '] + after_b)[b.size] == ' '
  prove a.size == b.size
}

proof fn spaces_divide(a: [[u8]], b: [[u8]]) {
  require every text in a { not text.has(' ') }, every text in b { not text.has(' ') }
  require spaced(a) == spaced(b)
  decreases a.size

  claim a == b

  if a.size > 0 { first_text(a) }
  if b.size > 0 { first_text(b) }
  if a.size > 0 and b.size > 0 {
    first_space(a[0], spaced(a[1..]), b[0], spaced(b[1..]))
    spaces_divide(a[1..], b[1..])
  }
}

proof fn words_have_no_spaces(row: [[u8]]) {
  require is_cut(row)

  claim every text in fixed_texts(row) { not text.has(' ') }
}

proof fn texts_tell_wording(of: Wording, own: [[u8]], row: [[u8]]) {
  require is_cut(own), is_cut(row), is_wording_of(of, own)

  claim (fixed_texts(row) == fixed_texts(own)) == is_wording_of(of, row)
}

proof fn key_tells_wording(of: Wording, own: [[u8]]) {
  require is_cut(own), is_wording_of(of, own)

  claim is_key_of(key_of(own), of)

  prove every row: [[u8]] {
    if is_cut(row) { (key_of(row) == key_of(own)) == is_wording_of(of, row) }
  } by {
    texts_tell_wording(of, own, row)
    words_have_no_spaces(own)
    words_have_no_spaces(row)
    unfold key_of(row)
    unfold key_of(own)
    if key_of(row) == key_of(own) { spaces_divide(fixed_texts(row), fixed_texts(own)) }
  }
}
