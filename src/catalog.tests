import random
import ./slots { SlotRule }

fn Classifier.kinds_of(edit self, lines: [[u8]], first_line: LineNumber = 1) -> List<KindId> {
  @classify(lines, Survey.of(lines, SlotRule()), first_line)
}

fn Catalog.shown(self) -> List<Text> {
  @kinds.map(kind => "{kind.id} from {kind.first_line}: {kind.wording.text(kind.example)}")
}

test "a batch's similar lines become kinds" {
  var classifier = Classifier(Catalog(70))
  expect classifier.kinds_of(["user ann logged in", "fan 1 on", "user bob logged in"]) == [1, 2, 1]
  expect classifier.catalog.shown() == ["1 from 1: user <1> logged in", "2 from 2: fan <1> on"]
}

test "a later line gets a known kind that it fits, even in another run" {
  var first_run = Classifier(Catalog(70))
  _ = first_run.kinds_of(["user ann logged in", "user bob logged in", ""])

  var second_run = Classifier(first_run.catalog)
  expect second_run.kinds_of(["user cy logged in", "user 7 logged in", " ", "bye"], 4)
    == [1, 1, 2, 3]
  expect second_run.catalog.shown()[2] == "3 from 7: bye"
}

test "a line that's only similar to a known kind gets a new one" {
  var classifier = Classifier(Catalog(70))
  expect classifier.kinds_of(["user ann logged in"]) == [1]
  expect classifier.kinds_of(["user bob logged in"], 2) == [2]
}

test "a kind with many slots doesn't swallow wordier lines" {
  var classifier = Classifier(Catalog(70))
  expect classifier.kinds_of(["alarm 1 2 3"]) == [1]
  expect classifier.kinds_of(["alarm fan has stopped"], 2) == [2]
}

test "a line that fits two kinds gets the older" {
  var classifier = Classifier(Catalog(70))
  expect classifier.kinds_of(["a b c d"]) == [1]
  expect classifier.kinds_of(["a b c 1"], 2) == [2]
  expect classifier.kinds_of(["a b c d", "a b c e"], 3) == [1, 2]
}

table Token | spelling: Str {
  up        | "up"
  down      | "down"
  number    | "7"
}

// These never make more kinds than a wording is compared with.
type Batch = List<[Token; 5]> where it.size <= 30

test "until a merge, a message always gets the same kind" (batches: [Batch; 3], share: Share) {
  var classifier = Classifier(Catalog(share)), first_kinds = Map<Text, KindId>(), next_line = 1
  for _ in 0..2 {
    for batch in batches {
      lines = batch.map(tokens => tokens.map(token => token.spelling).join(" "))
      for index, kind in classifier.kinds_of(lines.map(line => line.bytes), next_line) {
        expect first_kinds.get_or_insert(lines[index], kind) == kind
      }

      next_line += lines.size
    }
  }
}

test "among many like kinds, a line gets the oldest that it fits" {
  (width, odds, share) = each((12, 2, 80), (20, 4, 90), (30, 12, 95))
  other = each("off", "7")
  var rng = random.new(1), classifier = Classifier(Catalog(share))
  for batch in 0..10 {
    lines = List.filled_by(200, _ => {
      List.filled_by(width, _ => if rng.below(odds) == 0 { other } else { "on" }).join(" ")
    })

    known = classifier.catalog
    for index, id in classifier.kinds_of(lines.map(line => line.bytes), 200 * batch + 1) {
      added = Wording.of_line(lines[index], SlotRule())
      oldest = known.kinds.first_where(kind => {
        wording.unify(kind.wording, added, share)?.words == kind.wording.words
      })

      expect if oldest is some(kind) { id == kind.id } else { id >= known.next_id }
    }
  }
}

// Each line comes in a batch of its own, so none is grouped with another.
fn catalog_of(lines: [Str], share: Share) -> Catalog {
  var classifier = Classifier(Catalog(share))
  for index, line in lines { _ = classifier.kinds_of([line], index + 1) }
  classifier.catalog
}

test "kinds that turn out to be the same are unified into the oldest" {
  var known = catalog_of(["fan on", "user ann logged in", "fan off", "user bob logged in"], 70)
  expect known.unify_kinds() == Map.of_pairs([(4, 2)])
  expect known.shown() == ["1 from 1: fan on", "2 from 2: user <1> logged in", "3 from 3: fan off"]
  expect known.unify_kinds().is_empty()

  // An id that's gone is never used again.
  var classifier = Classifier(known)
  expect classifier.kinds_of(["user cy logged in", "bye"], 5) == [2, 5]
}

test "kinds aren't unified through a third that's like both" {
  var known = catalog_of(["a b c d", "a b c x", "a b y x"], 75)
  expect known.unify_kinds() == Map.of_pairs([(2, 1)])
  expect known.unify_kinds().is_empty()
  expect known.shown() == ["1 from 1: a b c <1>", "3 from 3: a b y x"]
}

test "long kinds are unified, even if another begins as one of them does" {
  var known = catalog_of(
    [
      "on ".repeat(150) + "idle ".repeat(350),
      "off ".repeat(150) + "busy ".repeat(350),
      "on ".repeat(150) + "busy ".repeat(350),
    ],
    70,
  )

  expect known.unify_kinds() == Map.of_pairs([(3, 2)])
}

// Returns why the pair was refused, having checked that nothing changed.
fn Catalog.refusal(edit self, older: KindId, newer: KindId) -> Text? {
  before = self
  @unify_pair(older, newer) catch e {
    expect self == before
    return "{e}"
  }

  none
}

test "a named pair is unified, and a kind that's just as similar is left alone" {
  var known = catalog_of(["a b c d 1", "a b c x 2", "a b c y 3", "fan on"], 70)
  known.unify_pair(2, 3)
  expect known.shown() == ["1 from 1: a b c d <1>", "2 from 2: a b c <1> <2>", "4 from 4: fan on"]
  known.unify_pair(1, 2)
  expect known.shown() == ["1 from 1: a b c <1> <2>", "4 from 4: fan on"]
}

test "a named pair has to exist, and to have the required share of each line's words" {
  var known = catalog_of(["a b c d", "a b c x", "a b y x", "a b c d e"], 75)
  known.unify_pair(1, 2)
  expect known.refusal(1, 5) == "there's no kind 5"
  expect known.refusal(1, 2) == "kind 2 has already been unified into another"
  expect known.refusal(2, 3) == "kind 2 has already been unified into another"
  expect known.refusal(1, 4) == "kinds 1 and 4 have different numbers of words"
  expect known.refusal(1, 3)
    == "kinds 1 and 3 share less than the 75% of fixed words that this store requires"
}
