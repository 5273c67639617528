// The kinds of message in a store, and the choice of a kind for each line that's added.
import bytes { Bytes }
import xxh
import ./grouping { Groups }
import ./survey { Survey }
import ./wording { Share, Word, Wording }

pub type KindId = Int where it >= 1

// Lines are numbered from 1, across the whole store.
pub type LineNumber = Int where it >= 1

// `example` is the text of the kind's first line.
pub data Kind { id: KindId, wording: Wording, first_line: LineNumber, example: List<u8> }

// The kinds are in the order of their ids, which is that of their first lines.
pub type Catalog {
  pub readonly share: Share,
  pub readonly kinds: List<Kind> = [],
  next_id: KindId = 1,
}

pub Catalog is Bytes

pub fn Catalog.new(share: Share) -> Catalog { Catalog { share } }

// Unifies the kinds that have turned out to be the same. Returns, for each id that's gone, the id
// of the kind that now has its lines.
pub fn Catalog.unify_kinds(edit self) -> Map<KindId, KindId> {
  (kept, positions) = unified_kinds(@kinds, @share)
  var successors = Map<KindId, KindId>()
  for at, kind in @kinds {
    successor = kept[positions[at]].id
    if successor != kind.id { successors[kind.id] = successor }
  }

  @kinds = kept
  successors
}

// Returns the kinds that are left, and the position among them that each went to. The oldest kind
// in each group gives it its id and its first line.
fn unified_kinds(kinds: [Kind], share: Share) -> (List<Kind>, List<Size>) {
  require every at in 1..kinds.size { kinds[at - 1].first_line < kinds[at].first_line }

  // No kind is lost, and none comes out looking newer than it was.
  claim result.1.size == kinds.size and every at, position in result.1 {
    position < result.0.size
      and wording.stands_for(result.0[position].wording, kinds[at].wording)
      and result.0[position].first_line <= kinds[at].first_line
  }

  var groups = Groups.new(share), kept = List<Kind>(), positions = List<Size>()
  for at, kind in kinds {
    invariant kept.size == groups.wordings.size and positions.size == at
    invariant every group, earlier in kept {
      earlier.wording == groups.wordings[group]
        and at > 0
        and earlier.first_line <= kinds[at - 1].first_line
    }

    group = groups.add(kind.wording)
    if group == kept.size { kept.push(kind) } else { kept[group].wording = groups.wordings[group] }
    positions.push(group)
  }

  (kept, positions)
}

// A catalog, with the index that adding lines needs. The index is a trie of the kinds' wordings, in
// which a node is the hash of the words that lead to it. A collision only proposes an extra kind.
pub type Classifier {
  pub readonly catalog: Catalog,
  nodes: Set<u64> = Set(),
  kinds_at: Map<u64, List<Size>> = Map(),
}

const root: u64 = 0

// A word is never empty, so no fixed word hashes as a slot does.
fn child(node: u64, word: Word) -> u64 {
  match word {
    :fixed(text) => xxh.xxh64(text, node)
    :slot => xxh.xxh64("", node)
  }
}

pub fn Classifier.new(take catalog: Catalog) -> Classifier {
  var classifier = Classifier { catalog }
  for position in 0..classifier.catalog.kinds.size { classifier.index_kind(position) }
  classifier
}

// Returns the kind of each line in a batch that begins at line `first_line`. A line that fits a
// known kind gets it, and the rest are grouped into new kinds. No known kind gains a slot here.
pub fn Classifier.classify(
  edit self,
  lines: [[u8]],
  found: Survey,
  first_line: LineNumber,
) -> List<KindId> {
  var groups = Groups.new(@catalog.share), kind_of_sample = List<KindId>(), firsts = List<Size>()
  for sample in found.samples {
    if @join_known_kind(sample.wording) is some(id) {
      kind_of_sample.push(id)
    } else {
      group = groups.add(sample.wording)
      if group == firsts.size { firsts.push(sample.line) }
      kind_of_sample.push(@catalog.next_id + group)
    }
  }

  for group, first in firsts {
    @catalog.kinds.push(Kind {
      id: @catalog.next_id,
      wording: groups.wordings[group],
      first_line: first_line + first,
      example: copy lines[first],
    })

    @catalog.next_id += 1
    @index_kind(@catalog.kinds.size - 1)
  }

  found.sample_of_line.map(sample => kind_of_sample[sample])
}

// The oldest kind that fits is chosen, so a wording that was seen before never moves to a newer
// one.
fn Classifier.join_known_kind(edit self, added: Wording) -> KindId? {
  for position in @kinds_that_may_fit(added) {
    edit kind = @catalog.kinds[position]
    if wording.unify(kind.wording, added, @catalog.share) is some(unified)
        and unified.words == kind.wording.words {
      kind.wording = unified
      return kind.id
    }
  }

  none
}

// Returns the positions of all the kinds that have, for each word, either that word or a slot.
fn Classifier.kinds_that_may_fit(self, added: Wording) -> List<Size> {
  var reached: List<u64> = [root], next = List<u64>()
  for word in added.words {
    next.clear()
    for node in reached {
      next.push(child(node, :slot))
      if word is :fixed(_) { next.push(child(node, word)) }
    }

    next.retain(node => @nodes.has(node))
    swap(edit reached, edit next)
  }

  var positions = List<Size>()
  for node in reached {
    if @kinds_at.get(node) is some(here) { positions.extend(here) }
  }

  positions.sorted()
}

fn Classifier.index_kind(edit self, position: Size) {
  var node = root
  for word in @catalog.kinds[position].wording.words {
    node = child(node, word)
    @nodes.add(node)
  }

  @kinds_at.get_or_insert(node, []).push(position)
}
