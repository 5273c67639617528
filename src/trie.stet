// Finds the wordings that a line fits, without comparing it with each. A node is the hash of the
// words that lead to it, so a collision only proposes an extra wording.
import xxh
import ./wording { Word, generalizes }

pub type Trie { nodes: Set<u64> = Set(), positions_at: Map<u64, List<Size>> = Map() }

pub fn Trie.new() -> Trie { Trie {} }

const root: u64 = 0

// A word is never empty, so no fixed word hashes as a slot does.
fn child(node: u64, word: Word) -> u64 {
  match word {
    :fixed(text) => xxh.xxh64(text, node)
    :slot => xxh.xxh64("", node)
  }
}

// The node that the first `count` words lead to.
spec fn node_after(words: [Word], count: Int) -> u64 {
  if 0 < count <= words.size { child(node_after(words, count - 1), words[count - 1]) } else { root }
}

// Whether the words were added with this position.
pub spec fn Trie.has(self, words: [Word], position: Int) -> Bool {
  (every count in 1..words.size + 1 { @nodes.has(node_after(words, count)) })
    and @positions_at.get(node_after(words, words.size)) is some(here)
    and any listed in here { listed == position }
}

pub fn Trie.add(edit self, words: [Word], position: Size) {
  claim @has(words, position)
  claim every other: [Word] {
    every at: Size {
      if (old self).has(other, at) { @has(other, at) }
    }
  }

  var node = root
  for done, word in words {
    invariant node == node_after(words, done)
    invariant every count in 1..done + 1 { @nodes.has(node_after(words, count)) }
    invariant every earlier in old @nodes { @nodes.has(earlier) }

    node = child(node, word)
    @nodes.add(node)
  }

  @positions_at.get_or_insert(node, []).push(position)
}

// Returns the positions of all the wordings that have, for each word, either that word or a slot.
pub fn Trie.may_fit(self, words: [Word]) -> List<Size> {
  claim every at in 1..result.size { result[at - 1] <= result[at] }
  claim every general: [Word] {
    every position: Size {
      if @has(general, position) and generalizes(general, words) { result.has(position) }
    }
  }

  var reached: List<u64> = [root], next = List<u64>()
  for done, word in words {
    invariant every general: [Word] {
      every position: Size {
        if @has(general, position) and generalizes(general, words) {
          reached.has(node_after(general, done))
        }
      }
    }

    @step(reached, word, edit next)
    swap(edit reached, edit next)
  }

  @positions_of(reached).sorted()
}

fn Trie.positions_of(self, reached: [u64]) -> List<Size> {
  claim every node in reached {
    if @positions_at.get(node) is some(here) {
      every position in here { result.has(position) }
    }
  }

  var positions = List<Size>()
  for node in reached {
    if @positions_at.get(node) is some(here) { positions.extend(here) }
  }

  positions
}

// Replaces `next` with the nodes that the word, or a slot, leads to.
fn Trie.step(self, reached: [u64], word: Word, edit next: List<u64>) {
  claim every node in reached {
    every taken: Word {
      if (taken is :slot or taken == word) and @nodes.has(child(node, taken)) {
        next.has(child(node, taken))
      }
    }
  }

  next.clear()
  for node in reached {
    next.push(child(node, :slot))
    if word is :fixed(_) { next.push(child(node, word)) }
  }

  next.retain(node => @nodes.has(node))
}
