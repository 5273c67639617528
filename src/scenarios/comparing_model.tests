// Compares a store's two sides with the real main, and checks the whole answer against a slow
// reading of the rules. That knows nothing of kinds, merges, shares or segments, except for which
// lines were lost.
import server/scenarios { run_command }
import ../wording { Share }
import ./commands { output }
import ./harm { damage, junk }
import ./model { Rule, Token, with_modeled_store }
import ./stores { with_store }

// With two words that vary, the same messages keep coming.
data Line { first: Token, second: Token, is_long: Bool, gap: model.Gap }

fn Line.as_modeled(self) -> model.Line {
  model.Line { tokens: [:cell, @first, @second, :up], is_short: not @is_long, gap: @gap }
}

type Batch = List<Line> where 1 <= it.size <= 6

// One add. If it's lost, so is its one segment.
data Part { lines: Batch, is_lost: Bool }

type Parts = List<Part> where 1 <= it.size <= 5

// Each number chooses a line for a mark.
data Question { mark: u8, after: u8?, before: u8?, value: Token? }

data Stored { number: Int, line: model.Line, part: Int, is_lost: Bool }

fn add(parts: [Part], merges: Bool) -> List<Stored> {
  var stored = List<Stored>()
  for index, part in parts {
    lines = part.lines.map(line => line.as_modeled())
    _ = output("add s", model.text_of(lines))
    if merges { _ = output("merge s") }
    for line in lines {
      stored.push(Stored { number: stored.size + 1, line, part: index + 1, is_lost: part.is_lost })
    }
  }

  stored
}

fn check(lines: [Stored], rule: Rule, question: Question) {
  // Most questions leave lines on both sides. A choice above 200 may put a mark anywhere.
  anywhere = lines.size + 1
  mark = Int(question.mark) % anywhere + 1
  start = question.after.map(n => Int(n) % (if n > 200 { anywhere } else { mark }) + 1) else 1
  end = question.before.map(n => {
    anywhere - Int(n) % (if n > 200 { anywhere } else { anywhere - mark + 1 })
  }) else anywhere

  var arguments = "compare s upgrade"
  for (name, line) in [("upgrade", mark), ("start", start), ("end", end)] {
    _ = output("mark s {name} --line {line}")
  }

  if question.after is not none { arguments.add(" --after start") }
  if question.before is not none { arguments.add(" --before end") }
  if question.value is some(value) { arguments.add(" --value {value.spelling}") }
  lost = lines.filter(stored => stored.is_lost)
  for stored in lost { damage("s/segments/{stored.part}.segment", junk) }
  answer = run_command(arguments)

  missed = lost.filter(stored => stored.number < mark or start <= stored.number < end)
  for stored in lines {
    expect answer.stderr.contains("/{stored.part}.segment")
      == missed.any(other => other.part == stored.part)
  }

  within = lines.filter(stored => not stored.is_lost and start <= stored.number < end)
  sizes = sides(within, mark)
  if sizes.0 == 0 or sizes.1 == 0 {
    expect answer.stdout == "" and answer.exit_code == 1
    return
  }

  expect answer.exit_code == if missed.is_empty() { 0 } else { 1 }
  expect answer.stdout.lines()[0] == "lines: {sizes.0} -> {sizes.1}"
  matching = within.filter(stored => {
    question.value is none or stored.line.words().any(word => question.value == word)
  })

  expect answer.stdout.lines()[2..].map(row => cells_of(row))
    == expected_rows(lines[..mark - 1], matching, rule, sizes)
}

fn sides(lines: [Stored], mark: Int) -> (Int, Int) {
  (lines.count(stored => stored.number < mark), lines.count(stored => stored.number >= mark))
}

// Takes out a row's padding, but not its wording's spacing.
fn cells_of(row: Str) -> Text {
  "{row.words().list()[..3].join(" ")} {row[row.find_bytes("cell") else 0..]}"
}

// `earlier` has every line before the mark, even the lost ones.
fn expected_rows(
  earlier: [Stored],
  matching: [Stored],
  rule: Rule,
  sizes: (Int, Int),
) -> List<Text> {
  rows = matching.filter_map(first => {
    message = first.line.message(rule)
    own = matching.filter(stored => stored.line.message(rule) == message)
    if own[0].number != first.number { return none }

    (before, after) = sides(own, earlier.size + 1)
    is_old = earlier.any(stored => not stored.is_lost and stored.line.message(rule) == message)
    (rank, change) = if before > 0 and after > 0 {
      (2, ratio_text(after * sizes.0, before * sizes.1))
    } else if after == 0 {
      (3, "gone")
    } else if is_old {
      (1, "again")
    } else {
      (0, if earlier.any(stored => stored.is_lost) { "?" } else { "new" })
    }

    // Two ratios of such small counts are equal, or differ by far more than a millionth.
    ratio = if rank == 2 { 1_000_000 * after / before } else { 0 }
    wording = message.join(first.line.gap.spelling).replace("#", "<*>")
    (rank, -ratio, -own.size, first.number, "{before} {after} {change} {wording}")
  })

  rows.sorted().map(row => row.4)
}

fn ratio_text(above: Int, below: Int) -> Text {
  thousandths = 1000 * above / below
  rounded = thousandths / 10 + Int(thousandths % 10 >= 5)
  "x{rounded / 100}.{rounded / 10 % 10}{rounded % 10}"
}

test "a comparison goes by the lines alone, whatever the merges, share and segment size" (
  parts: Parts,
  question: Question,
  merges: Bool,
  share: Share,
  segment_bytes: u8,
) with scenarios {
  rule = each(model.Rule.all)
  with_modeled_store(share, segment_bytes, rule, () => {
    lines = add(parts.map(part => Part { ..part, is_lost: false }), merges)
    check(lines, rule, question)
  })
}

test "a comparison leaves out and reports just the damage that it meets" (
  parts: Parts,
  question: Question,
) with scenarios {
  with_store("", () => check(add(parts, merges: false), :current, question))
}
