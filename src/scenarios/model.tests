// Runs generated commands through the real main, and checks the spec's rules against a plain list
// of the lines. It only looks at what the commands print.
import server/scenarios { run_command, write_file }
import ../catalog
import ../manifest { Manifest }
import ../wording { Share }
import ./commands { counts, output }
import ./stores { with_store }

// With so few words, generated lines are often alike.
pub table Token | spelling: Str | is_number: Bool {
  cell          | "cell"        | false
  up            | "up"          | false
  upper         | "upper"       | false
  seven         | "7"           | true
  padded        | "007"         | true
  hex           | "be"          | false
  missing       | "n/a"         | false
  month         | "Jan"         | false
}

pub table Gap | spelling: Str {
  space       | " "
  spaces      | "  "
  equals      | "="
}

pub data Line { tokens: [Token; 4], is_short: Bool, gap: Gap }

pub fn Line.words(self) -> [Token] {
  if @is_short { @tokens[..3] } else { @tokens[..] }
}

fn Line.spelled(self) -> Text { @words().map(word => word.spelling).join(@gap.spelling) }

// How a store tells its slots. The comment on `SlotRule` says what the generations are.
pub table Rule      | settings: Str {
  before_hex        | ""
  before_dates      | ""
  current           | ""
  current_with_word | "--slot-word n/a"
}

fn Rule.is_value(self, word: Token) -> Bool {
  word.is_number
    or (self is :current_with_word and word is :missing)
    or (self is :current | :current_with_word and word is :month)
}

// The line's words, with # for each that's a slot from the start. Two lines are the same message if
// these are the same.
pub fn Line.message(self, rule: Rule) -> List<Text> {
  words = @words()
  List.filled_by(words.size, at => {
    has_company = [at - 1, at + 1].any(near => {
      words.get(near) is some(word) and (rule.is_value(word) or word is :hex)
    })

    is_slot =
      rule.is_value(words[at]) or (rule is not :before_hex and words[at] is :hex and has_company)
    if is_slot { "#" } else { "{words[at].spelling}" }
  })
}

type Batch = List<Line> where it.size <= 5

// The numbers in `unify` choose among the kinds that there are by then.
type Step = add(Batch) | merge | unify(u8, u8)

type Steps = List<Step> where it.size <= 8

// The store in s has to be empty, and to have this share and rule.
fn check_steps(steps: [Step], share: Int, rule: Rule, choice: u8) {
  var lines = List<Line>()
  for step in steps {
    match step {
      :add(batch) => {
        _ = output("add s", text_of(batch))
        lines.extend(batch)
      }
      :merge => _ = output("merge s")
      :unify(first, second) => check_unify(lines, first, second, share, rule)
    }
  }

  // Every message comes again after the mark, so that an old one could be taken for new.
  mark = Int(choice) % (lines.size + 1) + 1
  _ = output("mark s upgrade --line {mark}")
  _ = output("add s", text_of(lines))
  lines = lines + lines

  expect output("cat s") == text_of(lines)
  check_kinds(lines, share, rule, mark)
  check_nothing_old_is_new(lines, rule, mark)
  check_sides(lines, mark)
  if not lines.is_empty() { check_searches(lines, choice) }
}

pub fn text_of(lines: [Line]) -> Text { lines.map(line => "{line.spelled()}\n").join("") }

// Returns the numbers of the lines that a search prints, having checked their text.
fn found(lines: [Line], conditions: Str) -> List<Int> {
  output("search s -n {conditions}").lines().map(printed => {
    (digits, text) = printed.cut(':')
    number = digits.to_int() else panic("each line is numbered")
    expect text == lines[number - 1].spelled()
    number
  })
}

fn numbers_where(lines: [Line], is_wanted: fn(Line) -> Bool) -> List<Int> {
  List.filled_by(lines.size, index => index + 1).filter(number => is_wanted(lines[number - 1]))
}

// A kind's wording, and the numbers of its lines.
data Listed { wording: List<Text>, own: List<Int> }

fn listed_kinds(lines: [Line]) -> Map<Int, Listed> {
  Map.of(output("kinds s").lines()[1..], row => {
    cells = row.replace("=", " ").words().map(cell => "{cell}")
    kind = cells[0].to_int() else panic("this is an id")
    (kind, Listed { wording: cells[3..], own: found(lines, "--kind {kind}") })
  })
}

// Whether one wording could have the required share of each message's fixed words.
fn share_enough(messages: [List<Text>], share: Int) -> Bool {
  if messages.any(message => message.size != messages[0].size) { return false }
  var shared = 0
  for at, word in messages[0] {
    if word != "#" and messages.all(message => message[at] == word) { shared += 1 }
  }

  messages.all(message => 100 * shared >= share * message.count(word => word != "#"))
}

// Most pairs are refused, so this tries one kind with each of the others until one is taken.
fn check_unify(lines: [Line], first: u8, second: u8, share: Int, rule: Rule) {
  before = listed_kinds(lines)
  ids = before.keys()
  for offset in 0..ids.size {
    (one, other) = (ids[Int(first) % ids.size], ids[(Int(second) + offset) % ids.size])
    own = (before[one].own + before[other].own).sorted()
    answer = run_command("unify s {one} {other}")
    if one == other or not share_enough(own.map(number => lines[number - 1].message(rule)), share) {
      expect answer.stdout == "" and answer.exit_code == if one == other { 2 } else { 1 }
      continue
    }

    (older, newer) = if before[one].own[0] == own[0] { (one, other) } else { (other, one) }
    expect answer.stdout == "unified kind {newer} into kind {older}\n" and answer.exit_code == 0
    after = listed_kinds(lines)
    expect after.size == before.size - 1 and after[older].own == own
    expect before.all((id, kind) => id == older or id == newer or after[id] == kind)
    check_wording(lines, older, own, after[older].wording.map(word => word[..]), share, rule)
    return
  }

  expect listed_kinds(lines) == before
}

fn check_kinds(lines: [Line], share: Int, rule: Rule, mark: Int) {
  var counted = List<Int>(), new_kinds = List<(Int, Int)>()
  rows = output("kinds s").lines().map(row => row.replace("=", " "))
  for index, (kind, count) in counts("kinds s") {
    cells = rows[index + 1].words().list()
    own = found(lines, "--kind {kind}")
    expect own.size == count and cells[2] == "{own[0]}"
    check_wording(lines, kind, own, cells[3..], share, rule)
    expect found(lines, "--kind {kind} --new-after upgrade") == own.filter(_ => own[0] >= mark)
    check_comparison(lines, kind, own, rule, mark)
    counted.extend(own)
    if own[0] >= mark { new_kinds.push((kind, count)) }
  }

  expect counted.sorted() == numbers_where(lines, _ => true)
  expect counts("kinds s --new-after upgrade") == new_kinds
}

// The wording has the required share of each line's fixed words. It has slots just where it needs
// them, and they can be searched.
fn check_wording(lines: [Line], kind: Int, own: [Int], wording: [Str], share: Int, rule: Rule) {
  fixed = wording.count(word => not word.starts_with("<"))
  for number in own {
    words = lines[number - 1].message(rule)
    expect words.size == wording.size
    expect 100 * fixed >= share * words.count(word => word != "#")
  }

  for at, word in wording {
    value = lines[own[own.size - 1] - 1].words()[at]
    with_value = own.filter(number => lines[number - 1].words()[at] == value)
    starts_as_slot = own.any(number => lines[number - 1].message(rule)[at] == "#")
    expect word.starts_with("<") == (starts_as_slot or with_value != own)
    if word.starts_with("<") {
      slot = word.trim_prefix("<").trim_suffix(">")
      expect found(lines, "--kind {kind} --slot {slot}={value.spelling}") == with_value
      check_values(lines, "{slot} --kind {kind}", own, at)
    } else {
      expect word == value.spelling and with_value == own
    }
  }
}

// `own` has the numbers of the matching lines, and `at` says which of their words is the slot.
fn check_values(lines: [Line], arguments: Str, own: [Int], at: Int) {
  expected = Token.all.filter_map(value => {
    with_value = own.filter(number => lines[number - 1].words()[at] == value)
    (-with_value.size, try with_value.first(), "{value.spelling}")
  })

  expect output("values s {arguments}").lines()[1..].map(row => row.words().list().join(" "))
    == expected.sorted().map(((count, first, value)) => "{-count} {first} {value}")
}

// A message may have had another kind before the mark, and still isn't new.
fn check_comparison(lines: [Line], kind: Int, own: [Int], rule: Rule, mark: Int) {
  if mark == 1 { return }
  old_messages = lines[..mark - 1].map(line => line.message(rule))
  var before = 0, after = 0
  for row in output("compare s upgrade --kind {kind}").lines()[2..] {
    cells = row.replace("=", " ").replace("<*>", "#").words().map(cell => "{cell}")
    expect (cells[2] == "new") == not old_messages.has(cells[3..])
    before += cells[0].to_int() else panic("this is a count")
    after += cells[1].to_int() else panic("this is a count")
  }

  expect before == own.count(number => number < mark) and before + after == own.size
}

fn check_nothing_old_is_new(lines: [Line], rule: Rule, mark: Int) {
  old_messages = lines[..mark - 1].map(line => line.message(rule))
  for number in found(lines, "--new-after upgrade") {
    expect not old_messages.has(lines[number - 1].message(rule))
  }
}

fn check_sides(lines: [Line], mark: Int) {
  numbers = numbers_where(lines, _ => true)
  for (side, own) in [("--before", numbers[..mark - 1]), ("--after", numbers[mark - 1..])] {
    expect found(lines, "{side} upgrade") == own
    expect counts("kinds s {side} upgrade").sum(((_, count)) => count) == own.size
  }
}

fn check_searches(lines: [Line], choice: u8) {
  for token in Token.all {
    expect found(lines, "--value {token.spelling}")
      == numbers_where(lines, line => line.words().has(token))
  }

  chosen = lines[Int(choice) % lines.size]
  expect found(lines, chosen.words().map(word => "--value {word.spelling}").join(" "))
    == numbers_where(lines, line => chosen.words().all(word => line.words().has(word)))

  sample = chosen.spelled()
  for size in [1, 3, 7] {
    part = sample[Int(choice) % sample.size..].first_bytes(size)
    expect found(lines, "'{part}'") == numbers_where(lines, line => line.spelled().contains(part))
  }
}

// Runs a test with an empty store in s. `init` can't make an earlier generation's, so this does.
pub fn with_modeled_store(share: Share, segment_bytes: u8, rule: Rule, scene: fn()) {
  with_store("--share {share} --segment-bytes {Int(segment_bytes) + 1} {rule.settings}", () => {
    if rule is :before_hex | :before_dates {
      var older = Manifest {
        catalog: catalog.Catalog(share),
        segment_bytes: Int(segment_bytes) + 1,
      }

      if rule is :before_dates { older.slot_rule.takes_hex = true }
      write_file("s/manifest", older.encode())
    }

    scene()
  })
}

test "any adds and merges keep the spec's rules" (
  steps: Steps,
  share: Share,
  segment_bytes: u8,
  choice: u8,
) with scenarios {
  rule = each(Rule.all)
  with_modeled_store(share, segment_bytes, rule, () => { check_steps(steps, share, rule, choice) })
}

test "a chain of unifies changes just the named kinds, and keeps the spec's rules" (
  lines: [Line; 6],
  picks: [(u8, u8); 3],
  share: Share,
  segment_bytes: u8,
) with scenarios {
  // Similar lines get kinds of their own if they're added one at a time.
  adds: List<Step> = lines.map(line => :add([line]))
  unifies: List<Step> = picks.map(((first, second)) => :unify(first, second))
  with_modeled_store(share, segment_bytes, :current, () => {
    check_steps(adds + unifies, share, :current, 3)
  })
}
