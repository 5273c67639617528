// For proofs about texts that are put together with a byte after each.

pub spec fn ended(texts: [[u8]], end: u8) -> [u8] { texts.flat_map(text => text + [end]) }

pub spec fn none_has(texts: [[u8]], end: u8) -> Bool {
  every text in texts { not text.has(end) }
}

// If none of the texts has that byte, no other such texts give the same bytes.
pub proof fn divides_one_way(a: [[u8]], b: [[u8]], end: u8) {
  require none_has(a, end), none_has(b, end), ended(a, end) == ended(b, end)
  decreases a.size

  claim a == b

  if a.size > 0 { first_text(a, end) }
  if b.size > 0 { first_text(b, end) }
  if a.size > 0 and b.size > 0 {
    first_end(a[0], ended(a[1..], end), b[0], ended(b[1..], end), end)
    divides_one_way(a[1..], b[1..], end)
  }
}

proof fn first_text(texts: [[u8]], end: u8) {
  require texts.size > 0

  claim ended(texts, end) == texts[0] + [end] + ended(texts[1..], end)
}

proof fn first_end(a: [u8], after_a: [u8], b: [u8], after_b: [u8], end: u8) {
  require not a.has(end), not b.has(end), a + [end] + after_a == b + [end] + after_b

  claim a == b and after_a == after_b

  prove (a + [end] + after_a)[a.size] == end and (b + [end] + after_b)[b.size] == end
  prove a.size == b.size
}

pub proof fn ends_with_end(texts: [[u8]], end: u8) {
  claim if ended(texts, end).last() is some(last) { last == end }

  if texts.size > 0 {
    prove texts == texts[..texts.size - 1] + [texts[texts.size - 1]]
  }
}
