import random
import ./catalog { shown }
import ./slots { SlotRule }

pub fn kinds_of(
  edit classifier: Classifier,
  lines: [[u8]],
  first_line: LineNumber = 1,
) -> List<KindId> {
  classifier.classify(lines, Survey.of(lines, SlotRule.current()), first_line)
}

test "a batch's similar lines become kinds" {
  var classifier = Classifier(Catalog(70))
  expect kinds_of(edit classifier, ["user ann logged in", "fan 1 on", "user bob logged in"])
    == [1, 2, 1]
  expect shown(classifier.catalog) == ["1 from 1: user <1> logged in", "2 from 2: fan <1> on"]
}

test "a later line gets a known kind that it fits, even in another run" {
  var first_run = Classifier(Catalog(70))
  _ = kinds_of(edit first_run, ["user ann logged in", "user bob logged in", ""])

  var second_run = Classifier(first_run.catalog)
  expect kinds_of(edit second_run, ["user cy logged in", "user 7 logged in", " ", "bye"], 4)
    == [1, 1, 2, 3]
  expect shown(second_run.catalog)[2] == "3 from 7: bye"
}

test "a line that's only similar to a known kind gets a new one" {
  var classifier = Classifier(Catalog(70))
  expect kinds_of(edit classifier, ["user ann logged in"]) == [1]
  expect kinds_of(edit classifier, ["user bob logged in"], 2) == [2]
}

test "a kind with many slots doesn't swallow wordier lines" {
  var classifier = Classifier(Catalog(70))
  expect kinds_of(edit classifier, ["alarm 1 2 3"]) == [1]
  expect kinds_of(edit classifier, ["alarm fan has stopped"], 2) == [2]
}

test "a line that fits two kinds gets the older" {
  var classifier = Classifier(Catalog(70))
  expect kinds_of(edit classifier, ["a b c d"]) == [1]
  expect kinds_of(edit classifier, ["a b c 1"], 2) == [2]
  expect kinds_of(edit classifier, ["a b c d", "a b c e"], 3) == [1, 2]
}

table Token | spelling: Str {
  up        | "up"
  down      | "down"
  number    | "7"
}

// These never make more kinds than a wording is compared with.
type Batch = List<[Token; 5]> where it.size <= 30

test "until a merge, a message always gets the same kind" (batches: [Batch; 3], share: Share) {
  var classifier = Classifier(Catalog(share)), first_kinds = Map<Text, KindId>(), next_line = 1
  for _ in 0..2 {
    for batch in batches {
      lines = batch.map(tokens => tokens.map(token => token.spelling).join(" "))
      for index, kind in kinds_of(edit classifier, lines.map(line => line.bytes), next_line) {
        expect first_kinds.get_or_insert(lines[index], kind) == kind
      }

      next_line += lines.size
    }
  }
}

test "among many like kinds, a line gets the oldest that it fits" {
  (width, odds, share) = each((12, 2, 80), (20, 4, 90), (30, 12, 95))
  other = each("off", "7")
  var rng = random.new(1), classifier = Classifier(Catalog(share))
  for batch in 0..10 {
    lines = List.filled_by(200, _ => {
      List.filled_by(width, _ => if rng.below(odds) == 0 { other } else { "on" }).join(" ")
    })

    known = classifier.catalog
    for index, id in kinds_of(edit classifier, lines.map(line => line.bytes), 200 * batch + 1) {
      added = Wording.of_line(lines[index], SlotRule.current())
      oldest = known.kinds.first_where(kind => {
        wording.unify(kind.wording, added, share)?.words == kind.wording.words
      })

      expect if oldest is some(kind) { id == kind.id } else { id >= known.next_id }
    }
  }
}
