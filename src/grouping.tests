import ./wording { wording_of }

fn groups_of(lines: [Str], share: Share) -> List<Size> {
  var groups = Groups.new(share)
  lines.map(line => groups.add(wording_of(line)))
}

test "similar lines share a group" {
  lines = ["user ann logged in", "fan 1 stopped", "user bob logged in", "", "fan 2 stopped", " "]
  expect groups_of(lines, 70) == [0, 1, 0, 2, 1, 2]
  expect groups_of(lines, 100) == [0, 1, 2, 3, 1, 3]
}

test "a line joins the oldest group that can take it, even if another is more similar" {
  expect groups_of(["a b c x y", "p q c d e", "a q c d e"], 40) == [0, 1, 0]
  expect groups_of(["a b c x y", "p q c d e", "a q c d e"], 50) == [0, 1, 1]
  expect groups_of(["a b x y", "p q c d", "a b c d"], 50) == [0, 1, 0]
}

test "a group is found among many that have its common words" {
  var groups = Groups.new(80)
  names = List.filled_by(3 * max_candidates, n => "x".repeat(n + 1))
  for name in names { _ = groups.add(wording_of("unit info {name} {name} on")) }

  expect groups.wordings.size == names.size
  expect groups.add(wording_of("unit info x x off")) == 0
}

type Token = a | b | c | number

// Each token stands for `width` words.
fn line_of(tokens: [Token], width: Size) -> Text {
  tokens.map(token => "{if token is :number { "7" } else { token.name }} ".repeat(width)).join("")
}

test "the index misses no group that could take a wording" (lines: List<[Token; 4]>, share: Share) {
  width = each(1, 10, max_candidates)
  var groups = Groups.new(share)
  for tokens in lines.first_items(max_candidates + 1) {
    added = wording_of(line_of(tokens, width))
    oldest = groups.wordings.find_where(group => wording.unify(group, added, share) is not none)
    expected = oldest else groups.wordings.size
    expect groups.add(added) == expected
  }
}
