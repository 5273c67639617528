import ./wording { Wording }

test "only the wordings that a line fits are proposed, oldest first" {
  var trie = Trie()
  for position, line in ["a 1 c", "a b", "a b c", "1 b 2", "a x c", "a b c d", ""] {
    trie.add(Wording.of_line(line).words, position)
  }

  expect trie.may_fit(Wording.of_line("a b c").words) == [0, 2, 3]
  expect trie.may_fit(Wording.of_line("a 7 c").words) == [0]
  expect trie.may_fit(Wording.of_line("a").words) == []
  expect trie.may_fit([]) == [6]
}
