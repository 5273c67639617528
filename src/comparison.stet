// Counts the lines on each side of a mark by message, and says how each message changed. Nothing
// here looks at kinds, which depend on merges, the share and the size of a segment.
import ./catalog { LineNumber }
import ./interval { Interval }
import ./pieces
import ./search { Matches }
import ./segment { Segment }
import ./slots { SlotRule }
import ./survey
import ./wording { Wording }

pub type Side = before | after

// A number of lines on each side of the mark.
pub data Counts { before: Size = 0, after: Size = 0 }

// What's compared. `mark` is the first line after the mark, and `limits` has the lines within
// --after and --before.
pub data Scope { mark: LineNumber, limits: Interval, rule: SlotRule }

// These are needed whatever the limits, since any of them could show that a message isn't new.
pub fn Scope.earlier_lines(self) -> Interval { Interval { start: 1, end: @mark } }

// What's known from the segments that have been read. A damaged one adds nothing to it.
pub type Comparison {
  tally: Tally,

  // Each side's lines within the limits, whether or not they match.
  pub readonly sizes: Counts = Counts {},

  // How many of `Scope.earlier_lines` have been read.
  earlier_read: Size = 0,
}

pub fn Comparison.new() -> Comparison { Comparison { tally: Tally() } }

// Compares the lines of one segment, given the number of its first.
pub fn Comparison.of(
  opened: Segment,
  first_line: LineNumber,
  found: Matches,
  scope: Scope,
) -> Comparison {
  lines = Interval { start: first_line, end: first_line + opened.line_count() }
  within_limits = lines.overlap(scope.limits)
  before = within_limits.overlap(scope.earlier_lines()).size()
  Comparison {
    tally: messages_in(opened, found, scope.mark - first_line, scope.rule),
    sizes: Counts { before, after: within_limits.size() - before },
    earlier_read: lines.overlap(scope.earlier_lines()).size(),
  }
}

// The mark is before the line at index `mark`, which may be outside the segment. Every line before
// it is looked at, since even one that doesn't match shows that its message isn't new.
fn messages_in(opened: Segment, found: Matches, mark: Int, rule: SlotRule) -> Tally {
  places = opened.places().filter(place => place.line < mark or found.includes(place))
  var text = List<u8>()
  opened.rebuild(places, edit text, (_, edit _out) => {})
  texts = segment.lines_of(text)
  lines = List.filled_by(places.size, index => {
    Line {
      text: texts[index],
      side: if places[index].line < mark { :before } else { :after },
      is_match: found.includes(places[index]),
    }
  })

  Tally.of(lines, rule)
}

// Adds a comparison of lines that come after this one's.
pub fn Comparison.add(edit self, later: Comparison) {
  @tally.add(later.tally)
  @sizes.before += later.sizes.before
  @sizes.after += later.sizes.after
  @earlier_read += later.earlier_read
}

// There's no answer if a side has no lines.
pub fn Comparison.empty_side(self) -> Side? {
  if @sizes.before == 0 { :before } else if @sizes.after == 0 { :after } else { none }
}

// Call this once every segment that can be read has been added. Any earlier line that's still
// unread is then hidden by damage.
pub fn Comparison.rows(self, scope: Scope) -> List<Row> {
  @tally.rows(hides_earlier: @earlier_read < scope.earlier_lines().size())
}

data Line { text: [u8], side: Side, is_match: Bool }

// A message's matching lines, and the wording of the first.
data Message { counts: Counts = Counts {}, wording: Text }

// Each message goes by its `survey.write_key`.
type Tally {
  // In the order of their first matching lines.
  matched: Map<List<u8>, Message> = Map(),

  // The messages that have a line before the mark which doesn't match.
  passed_over: Set<List<u8>> = Set(),
}

spec fn Line.is_message(self, key: [u8], rule: SlotRule) -> Bool {
  survey.key_of(pieces.cut(@text), rule) == key
}

// How many matching lines the message has on this side.
spec fn count_in(lines: [Line], rule: SlotRule, key: [u8], side: Side) -> Int {
  lines.count(line => line.is_match and line.side == side and line.is_message(key, rule))
}

spec fn Tally.count(self, key: [u8], side: Side) -> Int {
  message = @matched.get(key) else return 0
  if side is :before { message.counts.before } else { message.counts.after }
}

// Whether each matching line is counted once, under its message and on its side, and no other is.
spec fn Tally.is_of(self, lines: [Line], rule: SlotRule) -> Bool {
  every key: [u8] {
    @count(key, :before) == count_in(lines, rule, key, :before)
      and @count(key, :after) == count_in(lines, rule, key, :after)
      and @matched.has(key) == (@count(key, :before) + @count(key, :after) > 0)
      and @passed_over.has(key) == any line in lines {
        not line.is_match and line.side is :before and line.is_message(key, rule)
      }
  }
}

fn Tally.new() -> Tally {
  claim every rule: SlotRule { result.is_of([], rule) }

  Tally {}
}

fn Tally.of(lines: [Line], rule: SlotRule) -> Tally {
  claim result.is_of(lines, rule)

  var tally = Tally(), key = List<u8>()
  for done, line in lines {
    invariant tally.is_of(lines[..done], rule)

    survey.write_key(line.text, rule, edit key)
    if line.is_match {
      edit message = tally.matched.get_or_insert_by(key, () => {
        Message { wording: Wording.of_line(line.text, rule).text(line.text, numbered: false) }
      })

      match line.side {
        :before => message.counts.before += 1
        :after => message.counts.after += 1
      }
    } else if line.side is :before {
      tally.passed_over.add(key)
    }
  }

  tally
}

// Adds a tally of lines that come after this one's.
fn Tally.add(edit self, later: Tally) {
  // It doesn't matter where the lines were divided.
  claim every rule: SlotRule {
    every first: [Line] {
      every second: [Line] {
        if (old self).is_of(first, rule) and later.is_of(second, rule) {
          @is_of(first + second, rule)
        }
      }
    }
  }

  spec earlier = self
  for key, more in later.matched {
    invariant identical(@passed_over, earlier.passed_over)
    invariant every other: [u8] {
      is_done = later.matched.has(other) and not _rest.has(other)
      @matched.has(other) == (earlier.matched.has(other) or is_done) and every side: Side {
        @count(other, side)
          == earlier.count(other, side) + if is_done { later.count(other, side) } else { 0 }
      }
    }

    edit message = @matched.get_or_insert_by(key, () => Message { wording: more.wording })
    message.counts.before += more.counts.before
    message.counts.after += more.counts.after
  }

  @passed_over.add_all(later.passed_over)
}

// In the order that they're listed.
pub type Change = new | maybe_new | again | ratio | gone

// `hides_earlier` says whether damage hides any line before the mark.
fn change_of(counts: Counts, was_passed_over: Bool, hides_earlier: Bool) -> Change {
  if counts.after == 0 { return :gone }
  if counts.before > 0 { return :ratio }
  if was_passed_over { return :again }
  if hides_earlier { :maybe_new } else { :new }
}

pub data Row { counts: Counts, change: Change, wording: Text }

fn Tally.rows(self, hides_earlier: Bool) -> List<Row> {
  // Each message gets one row.
  claim is_permutation(result, @unsorted_rows(hides_earlier))

  var rows = @unsorted_rows(hides_earlier)

  // The sort is stable, so the last ties go to the earlier first matching line.
  rows.sort_with(is_listed_before)
  rows
}

fn Tally.unsorted_rows(self, hides_earlier: Bool) -> List<Row> {
  @matched.map((key, _) => @row(key, hides_earlier))
}

fn Tally.row(self, key: [u8], hides_earlier: Bool) -> Row {
  require @matched.has(key)

  claim result.counts.before == @count(key, :before) and result.counts.after == @count(key, :after)

  // A message that came before the mark, or may have, is never new. Any other is.
  claim every rule: SlotRule {
    every lines: [Line] {
      if @is_of(lines, rule) {
        (result.change is :new)
          == (not hides_earlier
            and lines.count(line => line.side is :before and line.is_message(key, rule)) == 0)
      }
    }
  }

  message = @matched[key]
  change = change_of(message.counts, @passed_over.has(key), hides_earlier)
  Row { counts: message.counts, change, wording: message.wording }
}

fn is_listed_before(a: Row, b: Row) -> Bool {
  if a.change != b.change { return Int(a.change) < Int(b.change) }

  // The sides' sizes are the same for both ratios, and cancel out. For any other change, a count in
  // each product is 0.
  a_growth = i128(a.counts.after) * b.counts.before
  b_growth = i128(b.counts.after) * a.counts.before
  if a_growth != b_growth { return a_growth > b_growth }
  a.counts.before + a.counts.after > b.counts.before + b.counts.after
}

// `sizes` has all of the lines on each side, whether or not they match.
pub fn Row.change_text(self, sizes: Counts) -> Text {
  match @change {
    :new => "new"
    :maybe_new => "?"
    :again => "again"
    :gone => "gone"
    :ratio => {
      ratio = hundredths(@counts, sizes)
      "x{ratio / 100}.{Int(ratio % 100).zero_pad(2)}"
    }
  }
}

// The share of the side after divided by the share of the side before, with a half rounded up.
fn hundredths(counts: Counts, sizes: Counts) -> i128 {
  require counts.before > 0, sizes.after > 0

  claim 2 * result * counts.before * sizes.after - counts.before * sizes.after
    <= 200 * counts.after * sizes.before
    < 2 * result * counts.before * sizes.after + counts.before * sizes.after

  above = i128(counts.after) * sizes.before
  below = i128(counts.before) * sizes.after
  (200 * above + below) / (2 * below)
}
