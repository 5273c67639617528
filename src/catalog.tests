import ./classifier { Classifier, kinds_of }

pub fn shown(known: Catalog) -> List<Text> {
  known.kinds.map(kind => "{kind.id} from {kind.first_line}: {kind.wording.text(kind.example)}")
}

// Each line comes in a batch of its own, so none is grouped with another.
fn catalog_of(lines: [Str], share: Share) -> Catalog {
  var classifier = Classifier(Catalog(share))
  for index, line in lines { _ = kinds_of(edit classifier, [line], index + 1) }
  classifier.catalog
}

test "kinds that turn out to be the same are unified into the oldest" {
  var known = catalog_of(["fan on", "user ann logged in", "fan off", "user bob logged in"], 70)
  expect known.unify_kinds() == Map.of_pairs([(4, 2)])
  expect shown(known) == ["1 from 1: fan on", "2 from 2: user <1> logged in", "3 from 3: fan off"]
  expect known.unify_kinds().is_empty()

  // An id that's gone is never used again.
  var classifier = Classifier(known)
  expect kinds_of(edit classifier, ["user cy logged in", "bye"], 5) == [2, 5]
}

test "kinds aren't unified through a third that's like both" {
  var known = catalog_of(["a b c d", "a b c x", "a b y x"], 75)
  expect known.unify_kinds() == Map.of_pairs([(2, 1)])
  expect known.unify_kinds().is_empty()
  expect shown(known) == ["1 from 1: a b c <1>", "3 from 3: a b y x"]
}

test "long kinds are unified, even if another begins as one of them does" {
  var known = catalog_of(
    [
      "on ".repeat(150) + "idle ".repeat(350),
      "off ".repeat(150) + "busy ".repeat(350),
      "on ".repeat(150) + "busy ".repeat(350),
    ],
    70,
  )

  expect known.unify_kinds() == Map.of_pairs([(3, 2)])
}

// Returns why the pair was refused, having checked that nothing changed.
fn Catalog.refusal(edit self, older: KindId, newer: KindId) -> Text? {
  before = self
  @unify_pair(older, newer) catch e {
    expect self == before
    return "{e}"
  }

  none
}

test "a named pair is unified, and a kind that's just as similar is left alone" {
  var known = catalog_of(["a b c d 1", "a b c x 2", "a b c y 3", "fan on"], 70)
  known.unify_pair(2, 3)
  expect shown(known) == ["1 from 1: a b c d <1>", "2 from 2: a b c <1> <2>", "4 from 4: fan on"]
  known.unify_pair(1, 2)
  expect shown(known) == ["1 from 1: a b c <1> <2>", "4 from 4: fan on"]
}

test "a named pair has to exist, and to have the required share of each line's words" {
  var known = catalog_of(["a b c d", "a b c x", "a b y x", "a b c d e"], 75)
  known.unify_pair(1, 2)
  expect known.refusal(1, 5) == "there's no kind 5"
  expect known.refusal(1, 2) == "kind 2 has already been unified into another"
  expect known.refusal(2, 3) == "kind 2 has already been unified into another"
  expect known.refusal(1, 4) == "kinds 1 and 4 have different numbers of words"
  expect known.refusal(1, 3)
    == "kinds 1 and 3 share less than the 75% of fixed words that this store requires"
}
