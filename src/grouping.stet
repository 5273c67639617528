// Groups similar wordings, without comparing each with all the others. The index here only proposes
// candidates, and `wording.unify` decides.
import xxh
import ./wording { Share, Wording }

// Keeps the time linear when the lines are all different but are made of the same few words. Going
// over it can only leave two similar wordings in separate groups.
const max_candidates = 128

pub type Groups {
  pub readonly share: Share,
  pub readonly wordings: List<Wording> = [],

  // For each of `index_keys`, the groups that had it when they began.
  index: Map<u64, List<Size>> = Map(),

  // Each group's `sketch_of`.
  sketches: List<List<u8>> = [],
}
  claim every group in @wordings { wording.keeps_share(group, @share) }

pub fn Groups.new(share: Share) -> Groups { Groups { share } }

// Unifies the wording with the oldest group that can take it, or else begins a group with it.
// Returns the group's number. Groups are numbered in the order that they began.
//
// It has to be the oldest, since that's where later copies of the line will go. A group only loses
// fixed words, so one that can't take the wording now never comes to fit it.
pub fn Groups.add(edit self, added: Wording) -> Size {
  proved require wording.keeps_share(added, @share)

  claim result < @wordings.size and wording.stands_for(@wordings[result], added)

  // Either it's alone in a new group, or one group was unified with it. No other group changes.
  claim if result == old @wordings.size {
    @wordings == old @wordings + [added]
  } else {
    wording.unify((old @wordings)[result], added, @share) is some(unified)
      and @wordings == (old @wordings).with_item_at(result, unified)
  }

  keys = index_keys(added)
  sketch = sketch_of(added, keys)
  if @oldest_similar(added, keys, sketch) is some(group)
      and wording.unify(@wordings[group], added, @share) is some(unified) {
    for at, word in unified.words {
      if word is :slot { @sketches[group][at] = 0 }
    }

    @wordings[group] = unified
    return group
  }

  group = @wordings.size
  @wordings.push(added)
  @sketches.push(sketch)
  for key in keys { @index.get_or_insert(key, []).push(group) }
  group
}

fn Groups.oldest_similar(self, added: Wording, keys: [u64], sketch: [u8]) -> Size? {
  needed = added.words_to_share(@share)
  likely = @candidates(added, keys).filter(group => most_shared(@sketches[group], sketch) >= needed)
  for group in likely.sorted() {
    if wording.are_similar(@wordings[group], added, @share) { return group }
  }

  none
}

// A group that may lack only n of the wording's fixed words has at least one of any n + 1 of them,
// so it's enough to look up that many of the rarest.
fn Groups.candidates(self, added: Wording, keys: [u64]) -> List<Size> {
  may_lack = keys.size - added.words_to_share(@share)
  rarest = keys.sorted_by(key => @index.get(key)?.size else 0).first_items(may_lack + 1)

  var found = Set<Size>()
  for key in rarest {
    groups = @index.get(key) else continue
    for group in reverse groups {
      if found.size == max_candidates { break }
      found.add(group)
    }
  }

  found.keys()
}

// A hash of each fixed word, with its position and the wording's length. A wording that's all slots
// has one key, for its length alone. `sketch_of` needs these to be in the order of the words.
fn index_keys(of: Wording) -> List<u64> {
  length = u64(of.words.size) <<% 32
  var keys = List<u64>()
  for at, word in of.words {
    if word is :fixed(text) { keys.push(xxh.xxh64(text, length +% u64(at))) }
  }

  if keys.is_empty() { keys.push(length) }
  keys
}

// A byte for each word, which is 0 just for a slot. These are far quicker to compare than words.
// `keys` has to be the wording's `index_keys`, in their order: the nth fixed word takes its byte
// from the nth key, which saves hashing it again.
fn sketch_of(of: Wording, keys: [u64]) -> List<u8> {
  var sketch = List.filled(of.words.size, u8(0)), fixed = 0
  for at, word in of.words {
    if word is :fixed(_) {
      sketch[at] = u8(1 + keys[fixed] % 255)
      fixed += 1
    }
  }

  sketch
}

// The most fixed words that the wordings with these sketches could share.
fn most_shared(a: [u8], b: [u8]) -> Size {
  if a.size != b.size { return 0 }
  var shared = 0
  for at in 0..a.size { shared += Int((a[at] == b[at]) & (a[at] != 0)) }
  shared
}
