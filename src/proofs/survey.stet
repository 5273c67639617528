// Why two lines have the same key exactly when they have the same wording.
part of survey

// Each of the line's words, or nothing in its place if it's a slot.
spec fn fixed_texts(row: [[u8]]) -> [[u8]] {
  range_list(0, row.size / 2).map(word => {
    if is_variable(row[2 * word + 1]) { [] } else { row[2 * word + 1] }
  })
}

spec fn key_of(row: [[u8]]) -> [u8] {
  opaque
  ended(fixed_texts(row), ' ')
}

spec fn is_among(key: [u8], seen: Map<List<u8>, Size>) -> Bool {
  any known, _ in seen { known == key }
}

spec fn is_key_of(key: [u8], of: Wording) -> Bool {
  every row: [[u8]] {
    if is_cut(row) { (key_of(row) == key) == is_wording_of(of, row) }
  }
}

proof fn words_have_no_spaces(row: [[u8]]) {
  require is_cut(row)

  claim delimited.none_has(fixed_texts(row), ' ')
}

proof fn key_tells_wording(of: Wording, own: [[u8]]) {
  require is_cut(own), is_wording_of(of, own)

  claim is_key_of(key_of(own), of)

  prove every row: [[u8]] {
    if is_cut(row) { (key_of(row) == key_of(own)) == is_wording_of(of, row) }
  } by {
    // Only a space ends each text, so equal keys come from equal texts.
    words_have_no_spaces(own)
    if key_of(row) == key_of(own) {
      delimited.divides_one_way(fixed_texts(row), fixed_texts(own), ' ')
    }
  }
}
