import ./wording { wording_of }

fn Trie.proposed(self, line: Str) -> List<Size> {
  var found = List<Size>()
  while @first_fit(wording_of(line).words, at => not found.has(at)) is some(position) {
    found.push(position)
  }

  found
}

test "only the wordings that a line fits are proposed, oldest first" {
  var trie = Trie()
  for line in ["a 1 c", "a b", "a b c", "1 b 2", "a x c", "a b c d", ""] {
    trie.add(wording_of(line).words)
  }

  expect trie.proposed("a b c") == [0, 2, 3]
  expect trie.proposed("a 7 c") == [0]
  expect trie.proposed("a") == []
  expect trie.proposed("") == [6]
}
