// Finds the oldest wording that a line fits, without comparing it with each. A node is the hash of
// the words that lead to it, so a collision only proposes an extra wording.
//
// Where one wording has a slot and another has the line's word, a search has to go both ways. With
// rows of flags, that happens at every word. So a wording that has passed such a fork is listed at
// the first node that has room, and its signature stands in for the rest of its words.
import xxh
import ./signature { Signature }
import ./wording { Word, generalizes }

// This only changes how long a search takes.
const room_in_node = 128

data Listed { signature: Signature, position: Size }

// Wordings are numbered from 0, in the order that they were added.
pub type Trie {
  pub readonly size: Size = 0,
  nodes: Set<u64> = Set(),
  listed_at: Map<u64, List<Listed>> = Map(),
}
  claim every _, here in @listed_at {
    is_in_order(here) and every listed in here { listed.position < @size }
  }

spec fn is_in_order(here: [Listed]) -> Bool {
  every later in 0..here.size {
    every earlier in 0..later { here[earlier].position < here[later].position }
  }
}

pub fn Trie.new() -> Trie { Trie {} }

// Each number of words has its own root.
fn root(word_count: Int) -> u64 { u64.wrap(word_count) }

// A word is never empty, so no fixed word hashes as a slot does.
fn child(node: u64, word: Word) -> u64 {
  match word {
    :fixed(text) => xxh.xxh64(text, node)
    :slot => xxh.xxh64("", node)
  }
}

// The node that the first `count` words lead to.
spec fn node_after(words: [Word], count: Int) -> u64 {
  if 0 < count <= words.size {
    child(node_after(words, count - 1), words[count - 1])
  } else {
    root(words.size)
  }
}

// Whether the words were added with this position.
pub spec fn Trie.has(self, words: [Word], position: Int) -> Bool {
  any depth in 0..words.size + 1 { @lists(words, position, depth) }
}

// Whether they're listed at the node that the first `depth` of them lead to.
spec fn Trie.lists(self, words: [Word], position: Int, depth: Int) -> Bool {
  (every count in 1..depth + 1 { @nodes.has(node_after(words, count)) })
    and @listed_at.get(node_after(words, depth)) is some(here)
    and any listed in here {
      listed.position == position and listed.signature == signature.of_first(words, words.size)
    }
}

pub fn Trie.add(edit self, words: [Word]) {
  claim @size == old @size + 1 and @has(words, old @size)
  claim every other: [Word] {
    every at: Size {
      if (old self).has(other, at) { @has(other, at) }
    }
  }

  var node = root(words.size), depth = 0, has_forked = false
  while depth < words.size {
    invariant node == node_after(words, depth)
    invariant every count in 1..depth + 1 { @nodes.has(node_after(words, count)) }
    invariant every earlier in old @nodes { @nodes.has(earlier) }

    if words[depth] is :fixed(_) and @nodes.has(child(node, :slot)) { has_forked = true }
    node = child(node, words[depth])
    @nodes.add(node)
    depth += 1
    if has_forked and (@listed_at.get(node)?.size else 0) < room_in_node { break }
  }

  @listed_at.get_or_insert(node, [])
    .push(Listed { signature: Signature.of(words), position: @size })
  @size += 1
  prove @lists(words, old @size, depth)
  prove every other: [Word] {
    every at: Size {
      every count: Size {
        if (old self).lists(other, at, count) { @lists(other, at, count) }
      }
    }
  }
}

// Returns the first position that `fits` accepts. It only has to ask about the wordings that have,
// for each word, either that word or a slot.
pub fn Trie.first_fit(self, words: [Word], fits: pure fn(Size) -> Bool) -> Size? {
  claim if result is some(first) { first < @size and fits(first) }
  claim every general: [Word] {
    every position: Size {
      if @has(general, position) and generalizes(general, words) and fits(position) {
        result is some(first) and first <= position
      }
    }
  }

  own = Signature.of(words)
  prove every general: [Word] {
    if generalizes(general, words) { signature.of_first(general, general.size).is_within(own) }
  } by {
    signature.general_is_within(general, words, words.size)
  }

  var reached: List<u64> = [root(words.size)], next = List<u64>()
  var first = @first_among(reached, own, @size, fits)
  for done, word in words {
    invariant first == @size or (first < @size and fits(first))
    invariant every general: [Word] {
      every position: Size {
        every depth: Size {
          if @lists(general, position, depth) and generalizes(general, words) and fits(position) {
            if depth <= done { first <= position } else { reached.has(node_after(general, done)) }
          }
        }
      }
    }

    @step(reached, word, edit next)
    swap(edit reached, edit next)
    first = @first_among(reached, own, first, fits)
  }

  if first < @size { first } else { none }
}

// Returns the first position that's listed at these nodes and fits, or `limit` if that's earlier.
fn Trie.first_among(
  self,
  reached: [u64],
  own: Signature,
  limit: Size,
  fits: pure fn(Size) -> Bool,
) -> Size {
  claim result == limit or (result < limit and fits(result))
  claim every node in reached {
    if @listed_at.get(node) is some(here) {
      every listed in here {
        if listed.signature.is_within(own) and fits(listed.position) { result <= listed.position }
      }
    }
  }

  var first = limit
  for node in reached {
    if @listed_at.get(node) is some(here) { first = first_in(here, own, first, fits) }
  }

  first
}

fn first_in(here: [Listed], own: Signature, limit: Size, fits: pure fn(Size) -> Bool) -> Size {
  proved require is_in_order(here)

  claim result == limit or (result < limit and fits(result))
  claim every listed in here {
    if listed.signature.is_within(own) and fits(listed.position) { result <= listed.position }
  }

  for listed in here {
    if listed.signature.is_within(own) {
      if listed.position >= limit { break }
      if fits(listed.position) { return listed.position }
    }
  }

  limit
}

// Replaces `next` with the nodes that the word, or a slot, leads to.
fn Trie.step(self, reached: [u64], word: Word, edit next: List<u64>) {
  claim every node in reached {
    every taken: Word {
      if (taken is :slot or taken == word) and @nodes.has(child(node, taken)) {
        next.has(child(node, taken))
      }
    }
  }

  next.clear()
  for node in reached {
    next.push(child(node, :slot))
    if word is :fixed(_) { next.push(child(node, word)) }
  }

  next.retain(node => @nodes.has(node))
}
