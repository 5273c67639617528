// Why two lines have the same key exactly when they have the same wording.
part of survey

// Each of the line's words, or nothing in its place if it's a slot.
spec fn fixed_texts(row: [[u8]], rule: SlotRule) -> [[u8]] {
  range_list(0, row.size / 2).map(word => {
    if rule.starts_as_slot(row, 2 * word + 1) { [] } else { row[2 * word + 1] }
  })
}

pub spec fn key_of(row: [[u8]], rule: SlotRule) -> [u8] {
  opaque
  ended(fixed_texts(row, rule), ' ')
}

spec fn is_among(key: [u8], seen: Map<List<u8>, Size>) -> Bool {
  any known, _ in seen { known == key }
}

spec fn is_key_of(key: [u8], of: Wording, rule: SlotRule) -> Bool {
  every row: [[u8]] {
    if is_cut(row) { (key_of(row, rule) == key) == is_wording_of(of, row, rule) }
  }
}

proof fn words_have_no_spaces(row: [[u8]], rule: SlotRule) {
  require is_cut(row)

  claim delimited.none_has(fixed_texts(row, rule), ' ')
}

proof fn key_tells_wording(of: Wording, own: [[u8]], rule: SlotRule) {
  require is_cut(own), is_wording_of(of, own, rule)

  claim is_key_of(key_of(own, rule), of, rule)

  prove every row: [[u8]] {
    if is_cut(row) {
      (key_of(row, rule) == key_of(own, rule)) == is_wording_of(of, row, rule)
    }
  } by {
    // Only a space ends each text, so equal keys come from equal texts.
    words_have_no_spaces(own, rule)
    if key_of(row, rule) == key_of(own, rule) {
      delimited.divides_one_way(fixed_texts(row, rule), fixed_texts(own, rule), ' ')
    }
  }
}
