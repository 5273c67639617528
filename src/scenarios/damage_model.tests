// Damages any of a store's segments, and checks what can still be read against a plain list of the
// other segments' lines.
import server/scenarios { run_command }
import ./commands { output }
import ./harm { Harm, damage }
import ./stores { with_store }

type Message = fan | beam

type Messages = List<Message> where 1 <= it.size <= 3

// One add, which makes one segment.
data Part { messages: Messages, harm: Harm? }

// There may be more than are read at once.
type Parts = List<Part> where it.size <= 10

data Line { number: Int, message: Message, is_lost: Bool }

fn Line.text(self) -> Text { "{@message.name} {@number}\n" }

// The store in s has to be empty.
fn check_reading(parts: Parts, ends_mid_line: Bool) {
  var lines = List<Line>(), complaints = List<Text>()
  for index, part in parts {
    first = lines.size + 1
    for message in part.messages {
      lines.push(Line { number: lines.size + 1, message, is_lost: part.harm is not none })
    }

    text = lines[first - 1..].map(line => line.text()).join("")
    _ = output("add s", if ends_mid_line { text.trim_end() } else { text })
    if part.harm is not none {
      complaints.push("lines {first} to {lines.size}: \"s/segments/{index + 1}.segment\"")
    }
  }

  for index, part in parts {
    if part.harm is some(harm) { damage("s/segments/{index + 1}.segment", harm) }
  }

  kept = lines.filter(line => not line.is_lost)
  text = kept.map(line => line.text()).join("")
  lacks_line_feed = ends_mid_line and kept.last()?.number == lines.size
  expect answer("cat s", complaints) == if lacks_line_feed { text.trim_end() } else { text }

  fans = kept.filter(line => line.message is :fan)
  expect answer("search s -n fan", complaints)
    == fans.map(line => "{line.number}:{line.text()}").join("")
  expect answer("search s nothing", complaints) == ""

  rows = answer("kinds s", complaints).lines()[1..].map(row => row.words().list()[1..].join(" "))
  expected = Message.all.filter_map(message => {
    first = try lines.first_where(line => line.message == message)
    count = kept.count(line => line.message == message)
    if count == 0 { none } else { "{count} {first.number} {message.name} <1>" }
  })

  expect rows.sorted() == expected.sorted()

  // Each line's value is its own number.
  if lines.first() is some(first) {
    listed = answer("values s 1 --kind 1", complaints).lines()[1..]
    expect listed.map(row => row.words().list().join(" "))
      == kept
        .filter(line => line.message == first.message)
        .map(line => "1 {line.number} {line.number}")
  }
}

// Returns what a command printed, having checked that it owned up to just these losses.
fn answer(arguments: Str, complaints: [Text]) -> Text {
  result = run_command(arguments)
  expect result.exit_code == if complaints.is_empty() { 0 } else { 1 }
  logged = result.stderr.lines()
  expect logged.size == complaints.size
  for index, complaint in complaints { expect logged[index].contains(complaint) }
  result.stdout
}

test "damage costs only the lines of the damaged segments" (parts: Parts, ends_mid_line: Bool)
    with scenarios {
  with_store("", () => check_reading(parts, ends_mid_line))
}
