// A store's saved list of kinds, and the unifying of them. classifier.stet gives lines their kinds.
import bytes { Bytes }
import error
import ./grouping { Groups }
import ./pieces
import ./wording { Share, Wording }

pub type KindId = Int where it >= 1

// Lines are numbered from 1, across the whole store.
pub type LineNumber = Int where it >= 1

// `example` is the text of the kind's first line.
pub data Kind { id: KindId, wording: Wording, first_line: LineNumber, example: List<u8> }

// Returns where the slot is among the pieces of the kind's lines.
pub fn Kind.position_of_slot(self, slot: Size) -> Size {
  word = @wording.word_of_slot(slot) else fail error.other("kind {@id} has no slot {slot}")
  pieces.position_of_word(word)
}

pub type Catalog {
  pub readonly share: Share,
  pub readonly kinds: List<Kind> = [],
  pub readonly next_id: KindId = 1,
}
  claim is_oldest_first(@kinds)
  claim every kind in @kinds {
    kind.id < @next_id and wording.keeps_share(kind.wording, @share)
  }

pub Catalog is Bytes

// This only compares neighbors, since it's tested whenever a manifest is read.
pub spec fn is_oldest_first(kinds: [Kind]) -> Bool {
  every at in 1..kinds.size {
    kinds[at - 1].id < kinds[at].id and kinds[at - 1].first_line < kinds[at].first_line
  }
}

pub proof fn all_in_order(kinds: [Kind]) {
  require is_oldest_first(kinds)

  claim every later in 0..kinds.size {
    every earlier in 0..later {
      kinds[earlier].id < kinds[later].id and kinds[earlier].first_line < kinds[later].first_line
    }
  }
}

// Whether the kind with this id stands for the message, and had first appeared by this line.
pub spec fn Catalog.has_message(self, id: Int, message: Wording, line: Int) -> Bool {
  any kind in @kinds {
    kind.id == id and wording.stands_for(kind.wording, message) and kind.first_line <= line
  }
}

// A kind has the required proportion of the fixed words of each of its messages.
pub proof fn kinds_keep_share(of: Catalog, id: KindId, message: Wording, line: LineNumber) {
  require of.has_message(id, message, line)

  claim every kind in of.kinds {
    if kind.id == id {
      100 * wording.fixed_count(kind.wording.words) >= of.share * wording.fixed_count(message.words)
    }
  }

  all_in_order(of.kinds)
}

pub proof fn ids_are_unique(of: Catalog) {
  claim every first in 0..of.kinds.size {
    every second in 0..of.kinds.size {
      if of.kinds[first].id == of.kinds[second].id { first == second }
    }
  }
}

pub fn Catalog.new(share: Share) -> Catalog { Catalog { share } }

pub fn Catalog.ids(self) -> Set<KindId> { Set.of(@kinds.map(kind => kind.id)) }

pub fn Catalog.kind(self, id: KindId) -> read Kind { @kinds[@position_of(id)] }

fn Catalog.position_of(self, id: KindId) -> Size {
  if id >= @next_id { fail error.other("there's no kind {id}") }
  @kinds.find_where(kind => kind.id == id)
    else fail error.other("kind {id} has already been unified into another")
}

pub fn Catalog.add_kind(edit self, take added: Wording, first_line: LineNumber, example: [u8]) {
  proved require wording.keeps_share(added, @share)
  proved require @kinds.is_empty() or @kinds[@kinds.size - 1].first_line < first_line

  @kinds.push(Kind { id: @next_id, wording: added, first_line, example: copy example })
  @next_id += 1
}

// Records that the kind at this position has a line with this wording. It gains no slot by that.
pub fn Catalog.add_to_kind(edit self, position: Size, added: Wording) {
  proved require position < @kinds.size
  proved require wording.fits_in(added, @kinds[position].wording.words, @share)

  edit kind = @kinds[position]
  kind.wording = wording.unify(kind.wording, added, @share) else never
}

// Unifies the kinds that have turned out to be the same. Returns, for each id that's gone, the id
// of the kind that now has its lines.
pub fn Catalog.unify_kinds(edit self) -> Map<KindId, KindId> {
  // No message is lost, and none comes out looking newer than it was.
  claim every id: KindId {
    every message: Wording {
      every line: LineNumber {
        if (old self).has_message(id, message, line) {
          @has_message(result.get(id) else id, message, line)
        }
      }
    }
  }

  proof all_in_order(@kinds)
  UnifiedKinds { kept, positions } = unified_kinds(@kinds, @share)
  var successors = Map<KindId, KindId>()
  for at, kind in @kinds {
    invariant every done in 0..at {
      (successors.get(@kinds[done].id) else @kinds[done].id) == kept[positions[done]].id
    }

    invariant every later in at..@kinds.size { not successors.has(@kinds[later].id) }

    successor = kept[positions[at]].id
    if successor != kind.id { successors[kind.id] = successor }
  }

  @kinds = kept
  successors
}

// The kinds that are left, and the position among them that each of the earlier kinds went to.
data UnifiedKinds { kept: List<Kind>, positions: List<Size> }

// The oldest kind in each group gives it its id and its first line.
fn unified_kinds(kinds: [Kind], share: Share) -> UnifiedKinds {
  proved require is_oldest_first(kinds)
  proved require every kind in kinds { wording.keeps_share(kind.wording, share) }

  claim is_oldest_first(result.kept) and every kind in result.kept {
    wording.keeps_share(kind.wording, share)
      and kinds.size > 0
      and kind.id <= kinds[kinds.size - 1].id
  }

  // No kind is lost, and none comes out looking newer than it was.
  claim result.positions.size == kinds.size and every at, position in result.positions {
    position < result.kept.size
      and wording.stands_for(result.kept[position].wording, kinds[at].wording)
      and result.kept[position].first_line <= kinds[at].first_line
  }

  var groups = Groups.new(share), kept = List<Kind>(), positions = List<Size>()
  for at, kind in kinds {
    invariant kept.size == groups.wordings.size and positions.size == at
    invariant every group, earlier in kept {
      earlier.wording == groups.wordings[group]
        and at > 0
        and earlier.id <= kinds[at - 1].id
        and earlier.first_line <= kinds[at - 1].first_line
    }

    group = groups.add(kind.wording)
    if group == kept.size { kept.push(kind) } else { kept[group].wording = groups.wordings[group] }
    positions.push(group)
  }

  UnifiedKinds { kept, positions }
}

// Unifies just these two kinds, into the older one. Naming them doesn't waive the required share.
pub fn Catalog.unify_pair(edit self, older: KindId, newer: KindId) {
  require older < newer

  spec known = old @kinds
  claim @share == old @share and @next_id == old @next_id
  claim if fails { @kinds == known }

  // The pair is taken just if both are there and a merge could have unified them.
  claim succeeds == any a in known {
    any b in known {
      a.id == older and b.id == newer and wording.are_similar(a.wording, b.wording, @share)
    }
  }

  // The older keeps its first line, and gets a slot wherever they differ. The newer is gone.
  claim every a in known {
    every b in known {
      if succeeds and a.id == older and b.id == newer {
        any kind in @kinds {
          kind.id == older
            and kind.first_line == a.first_line
            and wording.is_common_part(kind.wording.words, a.wording.words, b.wording.words)
        }
      }
    }
  }

  claim if succeeds {
    @kinds.size == known.size - 1 and every kind in @kinds { kind.id != newer }
  }

  // A kind that wasn't named stays just as it was.
  claim every kind in known {
    if kind.id != older and kind.id != newer { @kinds.has(kind) }
  }

  // No message is lost, and none comes out looking newer than it was.
  claim every id: KindId {
    every message: Wording {
      every line: LineNumber {
        if succeeds and (old self).has_message(id, message, line) {
          @has_message(if id == newer { older } else { id }, message, line)
        }
      }
    }
  }

  proof all_in_order(@kinds)
  (kept, gone) = (@position_of(older), @position_of(newer))
  (first, second) = (@kinds[kept].wording, @kinds[gone].wording)
  if first.words.size != second.words.size {
    fail error.other("kinds {older} and {newer} have different numbers of words")
  }

  unified = wording.unify(first, second, @share) else fail error.other(
    "kinds {older} and {newer} share less than the {@share}% of fixed words that this store requires"
  )

  @kinds[kept].wording = unified
  _ = @kinds.remove(gone)
}
