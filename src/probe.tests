fn starts_in_sample(condition: Condition) -> List<Size> {
  rows = ["cell=007 state up", "cell=012  state down"].map(line => pieces.cut(line))
  Probe.of(condition).starts(Template.of(rows))
}

fn text(wanted: Str) -> Condition { :text(copy wanted.bytes) }

test "a text may run across fixed words and slots" {
  expect starts_in_sample(text("ll=01")) == [0]
  expect starts_in_sample(text("7   sta")) == [2]
  expect starts_in_sample(text("tat")) == [4]
}

test "a template is skipped if its fixed words or its slots' bytes rule a match out" {
  expect starts_in_sample(text(each("fan", "cell 0", "cel=", "cell=9", "state up again"))) == []
  expect starts_in_sample(:value(copy each("stat", "009").bytes)) == []
  expect starts_in_sample(:value_at(each(7, 99), copy "007".bytes)) == []
}

test "a value is only looked for where it could be" {
  expect starts_in_sample(:value(copy "007".bytes)) == [3]
  expect starts_in_sample(:value(copy "state".bytes)) == [5]
}

// All the texts of up to `size` bytes that are made of two word bytes and two gap bytes.
fn all_texts(size: Int) -> List<Text> {
  if size == 0 { return [""] }
  var texts: List<Text> = [""]
  for rest in all_texts(size - 1) {
    for first in ["a", "b", " ", "="] { texts.push("{first}{rest}") }
  }

  texts
}

test "the tests pass for just the lines that contain the text" {
  probes = all_texts(3).map(wanted => (wanted, Probe.of(text(wanted))))
  for line in all_texts(5) {
    of = Template.of([pieces.cut(line)])
    for (wanted, probe) in probes { expect probe.starts(of).is_empty() != line.contains(wanted) }
  }
}
