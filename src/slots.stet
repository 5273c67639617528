// Which of a line's words are slots from the start, before it's compared with any other line.

// A store keeps the rule that it was made with. Under another, a message that it already has could
// get a new wording, and be listed as new. So there are three generations of stores, which the
// tests call by these names:
//
//   generation    takes_hex  slot_words  takes_dates  its build saved
//   before_hex    false      none        false        no rule at all
//   before_dates  true       any         false        no takes_dates
//   current       true       any         true         the whole rule
//
// The defaults, here and in `Manifest`, stand for what an earlier build didn't save, so they can't
// change. A new store's rule comes from `SlotRule.current`.
pub data SlotRule {
  // Whether a hex word, such as ff, is a slot when it's beside another or beside a value.
  takes_hex: Bool,

  // Placeholders such as NA, in the order that they were given.
  slot_words: Set<List<u8>> = Set(),

  // Whether the names of months and weekdays are slot words too.
  takes_dates: Bool = false,
}

pub fn SlotRule.current(slot_words: [List<u8>] = []) -> SlotRule {
  SlotRule { takes_hex: true, slot_words: Set.of(slot_words), takes_dates: true }
}

// Whether the word is like 0042, -97.5, 12ms, RU-0042 or e7. Terms such as S1AP, X2 and eth0 stay
// fixed until similar lines show that they vary.
spec fn is_variable(word: [u8]) -> Bool {
  digits = word.count(byte => byte is '0'..='9')
  digits >= 2
    or (digits == 1
      and word.size > 0
      and (word[0] is '0'..='9' | '+' | '-'
        or every byte in word { byte is '0'..='9' | 'a'..='f' }))
}

fn is_number_like(word: [u8]) -> Bool {
  claim result == is_variable(word)

  digits = word.count(byte => byte.is_digit())
  if digits != 1 { return digits > 1 }
  word[0] is '0'..='9' | '+' | '-' or word.all(byte => byte is '0'..='9' | 'a'..='f')
}

spec fn is_hex_word(word: [u8]) -> Bool {
  word.size % 2 == 0
    and ((every byte in word { byte is '0'..='9' | 'a'..='f' })
      or every byte in word { byte is '0'..='9' | 'A'..='F' })
}

fn is_hex(word: [u8]) -> Bool {
  claim result == is_hex_word(word)

  word.size % 2 == 0
    and (word.all(byte => byte is '0'..='9' | 'a'..='f')
      or word.all(byte => byte is '0'..='9' | 'A'..='F'))
}

fn is_date_name(word: [u8]) -> Bool {
  // This only saves time.
  if word.size != 3 or word[0] is not 'A'..='Z' { return false }
  word is "Jan" | "Feb" | "Mar" | "Apr" | "May" | "Jun"
    or word is "Jul" | "Aug" | "Sep" | "Oct" | "Nov" | "Dec"
    or word is "Mon" | "Tue" | "Wed" | "Thu" | "Fri" | "Sat" | "Sun"
}

// Whether the word is a slot wherever it stands.
spec fn SlotRule.always_takes(self, word: [u8]) -> Bool {
  is_variable(word) or @slot_words.has(word) or (@takes_dates and is_date_name(word))
}

fn SlotRule.is_value(self, word: [u8]) -> Bool {
  claim result == @always_takes(word)

  is_number_like(word) or @slot_words.has(word) or (@takes_dates and is_date_name(word))
}

// Whether the word at this position among a line's pieces is a slot from the start. A hex word
// alone may well be English, as `be` is, so it needs a value beside it.
pub spec fn SlotRule.starts_as_slot(self, row: [[u8]], at: Int) -> Bool {
  require 0 <= at < row.size

  @always_takes(row[at])
    or (@takes_hex
      and is_hex_word(row[at])
      and (@may_be_value(row, at - 2) or @may_be_value(row, at + 2)))
}

spec fn SlotRule.may_be_value(self, row: [[u8]], at: Int) -> Bool {
  0 <= at < row.size and (is_hex_word(row[at]) or @always_takes(row[at]))
}

pub fn SlotRule.is_slot_from_start(self, row: [[u8]], at: Size) -> Bool {
  require at < row.size

  claim result == @starts_as_slot(row, at)

  if @is_value(row[at]) { return true }
  @takes_hex and is_hex(row[at]) and [at - 2, at + 2].any(near => {
    row.get(near) is some(word) and (is_hex(word) or @is_value(word))
  })
}

// Though a word's neighbors count, other numbers or slot words in a message never give it other
// slots, which could make it look new.
pub proof fn values_keep_the_slots(rule: SlotRule, row: [[u8]], other: [[u8]]) {
  require row.size == other.size
  require every at in 0..row.size {
    at % 2 == 0
      or row[at] == other[at]
      or (rule.always_takes(row[at]) and rule.always_takes(other[at]))
  }

  claim every at in 0..row.size {
    at % 2 == 0 or rule.starts_as_slot(row, at) == rule.starts_as_slot(other, at)
  }
}
