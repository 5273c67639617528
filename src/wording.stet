// The wording of a message: which of its words are fixed, and which are slots. This module has the
// rule for when two wordings may be unified, and no other can make a wording more general.
import bytes { Bytes }
import ./pieces
import ./slots { SlotRule }

// The percentage of fixed words that two wordings have to share.
pub type Share = Int where 1 <= it <= 100

pub type Word = fixed(List<u8>) | slot

pub type Wording {
  pub readonly words: List<Word>,

  // The most fixed words in any line that went into this wording. The share is measured against
  // this, or else each unification could take its part of what the last one left.
  most_fixed: Size,
}
  claim fixed_count(@words) <= @most_fixed

pub Wording is Bytes

pub fn fixed_count(words: [Word]) -> Size { words.count(word => word is :fixed(_)) }

// Whether this is the wording of the line with these pieces, before any unification.
pub spec fn is_wording_of(wording: Wording, row: [[u8]], rule: SlotRule) -> Bool {
  wording.most_fixed == fixed_count(wording.words)
    and wording.words.size == row.size / 2
    and every at, word in wording.words {
      if rule.starts_as_slot(row, 2 * at + 1) {
        word is :slot
      } else {
        word is :fixed(text) and text == row[2 * at + 1]
      }
    }
}

pub fn Wording.of_line(line: [u8], rule: SlotRule) -> Wording {
  claim is_wording_of(result, pieces.cut(line), rule)

  row = pieces.cut(line)
  var words = List<Word>()
  for at, piece in row {
    if at % 2 == 1 {
      words.push(if rule.is_slot_from_start(row, at) { :slot } else { :fixed(copy piece) })
    }
  }

  most_fixed = fixed_count(words)
  Wording { words, most_fixed }
}

// How many fixed words a wording has to have in common with this one, at the least.
pub fn Wording.words_to_share(self, share: Share) -> Int { (@most_fixed * share).ceil_div(100) }

// The number of positions at which both have the same fixed word.
pub spec fn shared_count(a: [Word], b: [Word]) -> Int {
  range_list(0, min(a.size, b.size)).count(at => a[at] is :fixed(_) and a[at] == b[at])
}

// Whether `general` is `special`, with none or some of its fixed words turned into slots.
pub spec fn generalizes(general: [Word], special: [Word]) -> Bool {
  general.size == special.size
    and every at in 0..general.size { general[at] is :slot or general[at] == special[at] }
}

// Whether `common` has a slot wherever the two differ, and their word wherever they don't.
pub spec fn is_common_part(common: [Word], a: [Word], b: [Word]) -> Bool {
  common.size == a.size == b.size and every at, word in common {
    if a[at] == b[at] { word == a[at] } else { word is :slot }
  }
}

// Whether `original` could be one of the wordings that went into `unified`.
pub spec fn stands_for(unified: Wording, original: Wording) -> Bool {
  generalizes(unified.words, original.words) and original.most_fixed <= unified.most_fixed
}

// Whether it has the required proportion of the fixed words of every line that it stands for.
pub spec fn keeps_share(wording: Wording, share: Share) -> Bool {
  100 * fixed_count(wording.words) >= share * wording.most_fixed
}

// Whether the two may be unified.
pub fn are_similar(a: Wording, b: Wording, share: Share) -> Bool {
  claim result
    == (a.words.size == b.words.size
      and 100 * shared_count(a.words, b.words) >= share * max(a.most_fixed, b.most_fixed))

  if a.words.size != b.words.size { return false }
  var shared = 0
  for at, word in a.words {
    if word is :fixed(_) and word == b.words[at] { shared += 1 }
  }

  100 * shared >= share * max(a.most_fixed, b.most_fixed)
}

// Whether a wording with the words `known` can take the added one without gaining a slot.
pub spec fn fits_in(added: Wording, known: [Word], share: Share) -> Bool {
  generalizes(known, added.words) and 100 * fixed_count(known) >= share * added.most_fixed
}

pub fn Wording.fits(self, known: [Word], share: Share) -> Bool {
  claim result == fits_in(self, known, share)

  if known.size != @words.size { return false }
  for at, word in known {
    if word is :fixed(_) and word != @words[at] { return false }
  }

  100 * fixed_count(known) >= share * @most_fixed
}

// Returns the wording that has a slot wherever the two differ, or none if they share too little.
pub fn unify(a: Wording, b: Wording, share: Share) -> Wording? {
  claim (result is not none) == are_similar(a, b, share)
  claim if result is some(unified) { is_common_part(unified.words, a.words, b.words) }

  // They share the required proportion of each one's fixed words.
  claim if result is not none {
    100 * shared_count(a.words, b.words) >= share * fixed_count(a.words)
      and 100 * shared_count(a.words, b.words) >= share * fixed_count(b.words)
  }

  // However many unifications came before, the result still fits every line that went into them,
  // and still has the required proportion of that line's fixed words.
  claim if result is some(unified) {
    every original: Wording {
      if stands_for(a, original) or stands_for(b, original) {
        stands_for(unified, original)
          and 100 * fixed_count(unified.words) >= share * fixed_count(original.words)
      }
    }
  }

  claim if result is some(unified) { keeps_share(unified, share) }

  // A wording takes any line that it already stands for, or that fits it, and gains no slot by it.
  claim if (stands_for(a, b) or fits_in(b, a.words, share)) and keeps_share(a, share) {
    result is some(unified) and unified.words == a.words
  }

  if not are_similar(a, b, share) { return none }
  var words = List<Word>()
  for at, word in a.words {
    words.push(if word == b.words[at] { word } else { :slot })
  }

  Wording { words, most_fixed: max(a.most_fixed, b.most_fixed) }
}

// Whether the word at this position is the slot with this number. Words are counted from 0, and
// slots from 1.
pub spec fn Wording.has_slot_number(self, at: Int, slot: Int) -> Bool {
  0 <= at < @words.size
    and @words[at] is :slot
    and @words[..at].count(word => word is :slot) == slot - 1
}

// Returns which word is the slot with this number.
pub fn Wording.word_of_slot(self, slot: Size) -> Size? {
  claim every at in 0..@words.size { @has_slot_number(at, slot) == (result == at) }
  claim if result is some(at) { at < @words.size }

  var slots = 0
  for at, word in @words {
    if word is :slot {
      slots += 1
      if slots == slot { return at }
    }
  }

  none
}

// Shows the wording with the gaps of one of its lines, and with its slots numbered from 1 or else
// as <*>. Tabs and carriage returns become spaces, since a table can't hold them.
pub fn Wording.text(self, example: [u8], numbered: Bool = true) -> Text {
  var shown = List<u8>(), slots = 0
  for at, piece in pieces.cut(example) {
    if at % 2 == 1 and @words[at / 2] is :slot {
      slots += 1
      if numbered { shown.extend("<{slots}>") } else { shown.extend("<*>") }
    } else {
      shown.extend(piece)
    }
  }

  shown.trim().utf8_lossy().replace("\t", " ").replace("\r", " ")
}
