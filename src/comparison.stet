// Counts the lines on each side of a mark by message, and says how each message changed. Nothing
// here looks at kinds, which depend on merges, the share and the size of a segment.
import ./slots { SlotRule }
import ./survey
import ./wording { Wording }

pub type Side = before | after

// A number of lines on each side of the mark.
pub data Counts { before: Size = 0, after: Size = 0 }

pub data Line { text: [u8], side: Side, is_match: Bool }

// A message's matching lines, and the wording of the first.
pub data Message { counts: Counts = Counts {}, wording: Text }

// Each message goes by its `survey.write_key`.
pub type Tally {
  // In the order of their first matching lines.
  matched: Map<List<u8>, Message> = Map(),

  // The messages that have a line before the mark which doesn't match.
  passed_over: Set<List<u8>> = Set(),
}

pub fn Tally.new() -> Tally { Tally {} }

pub fn Tally.of(lines: [Line], rule: SlotRule) -> Tally {
  var tally = Tally(), key = List<u8>()
  for line in lines {
    survey.write_key(line.text, rule, edit key)
    if line.is_match {
      edit message = tally.matched.get_or_insert_by(key, () => {
        Message { wording: Wording.of_line(line.text, rule).text(line.text, numbered: false) }
      })

      match line.side {
        :before => message.counts.before += 1
        :after => message.counts.after += 1
      }
    } else if line.side is :before {
      tally.passed_over.add(key)
    }
  }

  tally
}

// Adds a tally of lines that come after this one's.
pub fn Tally.add(edit self, later: Tally) {
  for key, more in later.matched {
    edit message = @matched.get_or_insert_by(key, () => Message { wording: more.wording })
    message.counts.before += more.counts.before
    message.counts.after += more.counts.after
  }

  @passed_over.add_all(later.passed_over)
}

// In the order that they're listed.
pub type Change = new | maybe_new | again | ratio | gone

// `hides_earlier` says whether damage hides any line before the mark.
fn change_of(counts: Counts, was_passed_over: Bool, hides_earlier: Bool) -> Change {
  if counts.after == 0 { return :gone }
  if counts.before > 0 { return :ratio }
  if was_passed_over { return :again }
  if hides_earlier { :maybe_new } else { :new }
}

pub data Row { counts: Counts, change: Change, wording: Text }

pub fn Tally.rows(self, hides_earlier: Bool) -> List<Row> {
  var rows = @matched.map((key, message) => {
    change = change_of(message.counts, @passed_over.has(key), hides_earlier)
    Row { counts: message.counts, change, wording: message.wording }
  })

  // The sort is stable, so the last ties go to the earlier first matching line.
  rows.sort_with(is_listed_before)
  rows
}

fn is_listed_before(a: Row, b: Row) -> Bool {
  if a.change != b.change { return Int(a.change) < Int(b.change) }

  // The sides' sizes are the same for both ratios, and cancel out. For any other change, a count in
  // each product is 0.
  a_growth = i128(a.counts.after) * b.counts.before
  b_growth = i128(b.counts.after) * a.counts.before
  if a_growth != b_growth { return a_growth > b_growth }
  a.counts.before + a.counts.after > b.counts.before + b.counts.after
}

// `sizes` has all of the lines on each side, whether or not they match.
pub fn Row.change_text(self, sizes: Counts) -> Text {
  match @change {
    :new => "new"
    :maybe_new => "?"
    :again => "again"
    :gone => "gone"
    :ratio => {
      ratio = hundredths(@counts, sizes)
      "x{ratio / 100}.{Int(ratio % 100).zero_pad(2)}"
    }
  }
}

// The share of the side after divided by the share of the side before, with a half rounded up.
fn hundredths(counts: Counts, sizes: Counts) -> i128 {
  require counts.before > 0, sizes.after > 0

  above = i128(counts.after) * sizes.before
  below = i128(counts.before) * sizes.after
  (200 * above + below) / (2 * below)
}
