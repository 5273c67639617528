// A Bloom filter of a wording's fixed words and their positions. A line can only fit a wording if
// its signature has all of that wording's bits.
import xxh
import ./wording { Word, generalizes }

pub data Signature { low: u64 = 0, high: u64 = 0 }

fn of_word(word: Word, at: Size) -> Signature {
  :fixed(text) = word else return Signature {}
  hash = xxh.xxh64(text, u64(at))
  Signature { low: u64(1) << (hash & 63), high: u64(1) << (hash >> 58) }
}

fn Signature.union(self, other: Signature) -> Signature {
  Signature { low: @low | other.low, high: @high | other.high }
}

// The signature of the first `count` words.
pub spec fn of_first(words: [Word], count: Int) -> Signature {
  if 0 < count <= words.size {
    of_first(words, count - 1).union(of_word(words[count - 1], count - 1))
  } else {
    Signature {}
  }
}

pub fn Signature.of(words: [Word]) -> Signature {
  claim result == of_first(words, words.size)

  var signature = Signature {}
  for at, word in words { signature = signature.union(of_word(word, at)) }

  signature
}

pub fn Signature.is_within(self, other: Signature) -> Bool {
  ((@low & ~other.low) | (@high & ~other.high)) == 0
}

pub proof fn general_is_within(general: [Word], special: [Word], count: Size) {
  require generalizes(general, special), count <= special.size

  claim of_first(general, count).is_within(of_first(special, count))

  if count > 0 {
    last = count - 1
    general_is_within(general, special, last)
    stays_within(of_first(general, last), of_first(special, last), of_word(special[last], last))
  }
}

proof fn stays_within(part: Signature, whole: Signature, more: Signature) {
  require part.is_within(whole)

  claim part.is_within(whole.union(more)) and part.union(more).is_within(whole.union(more))
}
