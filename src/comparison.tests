fn before(text: Str) -> Line { Line { text, side: :before, is_match: true } }

fn after(text: Str) -> Line { Line { text, side: :after, is_match: true } }

fn unmatched(line: Line) -> Line { Line { ..line, is_match: false } }

// The two sides are taken to be the same size.
fn listed(tally: Tally, hides_earlier: Bool = false) -> List<Text> {
  tally.rows(hides_earlier).map(row => {
    change = row.change_text(Counts { before: 100, after: 100 })
    "{row.counts.before} {row.counts.after} {change} {row.wording}"
  })
}

test "lines are one message if only their slots and separators differ" {
  lines = [before("fan  1 on"), before("1 fan on"), after("fan=NA,on"), after("fan 1 off")]
  expect listed(Tally.of(lines, SlotRule.current([copy "NA".bytes])))
    == ["0 1 new fan <*> off", "1 1 x1.00 fan  <*> on", "1 0 gone <*> fan on"]
}

test "each change is listed in its place, wherever the lines are divided" {
  lines = [
    before("stopped 1"),
    unmatched(before("back=1")),
    unmatched(before("quiet")),
    before("steady"),
    unmatched(after("fresh=1")),
    unmatched(after("stopped 2")),
    after("steady "),
    after("back 2"),
    after("fresh 2"),
    after("fresh=3"),
  ]

  (cut, hides_earlier) = (each(0..=lines.size), each(false, true))
  var tally = Tally.of(lines[..cut], SlotRule.current())
  tally.add(Tally.of(lines[cut..], SlotRule.current()))
  expect listed(tally, hides_earlier) == [
    "0 2 {if hides_earlier { "?" } else { "new" }} fresh <*>",
    "0 1 again back <*>",
    "1 1 x1.00 steady",
    "1 0 gone stopped <*>",
  ]
}

fn with_counts(messages: [(Text, Size, Size)]) -> Tally {
  Tally {
    matched: Map.of(messages, ((wording, earlier, later)) => {
      (copy wording.bytes, Message { counts: Counts { before: earlier, after: later }, wording })
    }),
  }
}

test "ratios go by their exact values, then by their lines, and then by which came first" {
  tally = with_counts([("w", 1, 1), ("z", 2, 2), ("y", 2, 2), ("x", 999, 998), ("v", 998, 999)])
  expect listed(tally)
    == ["998 999 x1.00 v", "2 2 x1.00 z", "2 2 x1.00 y", "1 1 x1.00 w", "999 998 x1.00 x"]
}

test "ratios are exact however many lines there are" {
  many = 1 << 55
  rows = with_counts([("less", many, many + 1), ("more", many - 1, many)]).rows(false)
  expect rows.map(row => row.wording) == ["more", "less"]
  expect rows[0].change_text(Counts { before: 2 * many, after: many }) == "x2.00"
}

fn ratio_text(earlier: Size, later: Size, sizes: Counts) -> Text {
  with_counts([("fan", earlier, later)]).rows(false)[0].change_text(sizes)
}

test "a ratio is of shares, and has two decimals with halves rounded up" {
  expect ratio_text(1, 3, Counts { before: 6, after: 8 }) == "x2.25"
  expect ratio_text(1, 3, Counts { before: 3, after: 8 }) == "x1.13"

  even = Counts { before: 1_000_000, after: 1_000_000 }
  expect ratio_text(200, 201, even) == "x1.01"
  expect ratio_text(201, 202, even) == "x1.00"
  expect ratio_text(200, 199, even) == "x1.00"
  expect ratio_text(200, 1, even) == "x0.01"
  expect ratio_text(201, 1, even) == "x0.00"
  expect ratio_text(4399, 162_264, even) == "x36.89"
}
