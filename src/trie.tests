import ./slots { SlotRule }
import ./wording { Wording }

fn wording_of(line: Str) -> Wording { Wording.of_line(line, SlotRule()) }

test "only the wordings that a line fits are proposed, oldest first" {
  var trie = Trie()
  for position, line in ["a 1 c", "a b", "a b c", "1 b 2", "a x c", "a b c d", ""] {
    trie.add(wording_of(line).words, position)
  }

  expect trie.may_fit(wording_of("a b c").words) == [0, 2, 3]
  expect trie.may_fit(wording_of("a 7 c").words) == [0]
  expect trie.may_fit(wording_of("a").words) == []
  expect trie.may_fit([]) == [6]
}
