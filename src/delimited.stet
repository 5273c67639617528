// For proofs about texts that are put together with a byte after each.

pub spec fn ended(texts: [[u8]], end: u8) -> [u8] { texts.flat_map(text => text + [end]) }

pub spec fn none_has(texts: [[u8]], end: u8) -> Bool {
  every text in texts { not text.has(end) }
}

// If none of the texts has that byte, no other such texts give the same bytes.
pub proof fn divides_one_way(a: [[u8]], b: [[u8]], end: u8) {
  require none_has(a, end), none_has(b, end), ended(a, end) == ended(b, end)
  decreases a.size

  claim a == b

  // Both sides begin with a text and its end byte.
  if a.size > 0 { first_text(a, end) }
  if b.size > 0 { first_text(b, end) }
  if a.size > 0 and b.size > 0 { divides_one_way(a[1..], b[1..], end) }
}

proof fn first_text(texts: [[u8]], end: u8) {
  require texts.size > 0

  claim ended(texts, end) == texts[0] + [end] + ended(texts[1..], end)
}
