import zone

pub fn wording_of(line: Str) -> Wording { Wording.of_line(line, SlotRule.current()) }

fn unified(first: Str, others: [Str], share: Share) -> Text? {
  var wording = wording_of(first)
  for other in others { wording = try unify(wording, wording_of(other), share) }
  wording.text(first)
}

test "numbers are slots from the start, and terms with one digit aren't" {
  expect unified("RU-0042 S1AP A3 eth0 e7 rsrp=-9 gain=+2.5 t=5ms", [], 70)
    == "<1> S1AP A3 eth0 <2> rsrp=<3> gain=<4> t=<5>"
}

type Sort = number | hex | other

table Token    | spelling: Str | sort: Sort {
  digit        | "3"           | :number
  unit         | "RU-0042"     | :number
  lower        | "be"          | :hex
  upper        | "A3"          | :hex
  long_lower   | "deadbeef"    | :hex
  long_upper   | "ABC1"        | :hex
  mixed        | "dB"          | :other
  odd          | "added"       | :other
  past_f       | "fg"          | :other
  past_upper_f | "FG"          | :other
}

test "a hex word is a slot just if it's beside a number or another hex word" {
  tokens = [each(Token.all), each(Token.all), each(Token.all)]
  words = wording_of(tokens.map(token => token.spelling).join(": ")).words
  for at, token in tokens {
    has_company = [at - 1, at + 1].any(near => (tokens.get(near)?.sort else :other) != :other)
    expect (words[at] is :slot) == (token.sort is :number or (token.sort is :hex and has_company))
  }
}

fn dated_lines(day: Int) -> List<Text> {
  moment = Moment.from_seconds(day * 90_001)
  ["%b %e %T", "%a %b %e %T %Y", "[%a, %d %b %Y %T]"].map(layout => {
    "{zone.format(layout, moment)} RU-01 fan ok"
  })
}

test "a message's wording doesn't depend on its date" {
  expect dated_lines(each(1..366)).map(line => wording_of(line))
    == dated_lines(0).map(line => wording_of(line))
}

test "other spellings of a month or a weekday stay fixed" {
  line = "JAN jan January Sept Jan. MON Monday Tues Fan Ma"
  expect unified(line, [], 70) == line
}

type Dump = List<u8> where it.size >= 2

test "a dump's wording doesn't depend on its bytes" (dump: Dump, is_upper: Bool) {
  digits = dump.map(byte => Int(byte).hex(2)).join(each(" ", ":"))
  line = "pdu {if is_upper { digits.upper_ascii() } else { digits }} sent"
  expect wording_of(line) == wording_of("pdu {"00 ".repeat(dump.size)} sent")
}

test "a word that differs becomes a slot" {
  expect unified("user ann logged in at 9", ["user  bob logged in at 10"], 70)
    == "user <1> logged in at <2>"
}

test "exactly the required share is enough, and less isn't" {
  expect unified("a b c d", ["a b c x"], 75) == "a b c <1>"
  expect unified("a b c d", ["a b c x"], 76) is none
  expect unified("link is up", ["link is down"], 70) is none
}

test "slots don't count as shared words" {
  expect unified("1 2 3 4 5 up", ["1 2 3 4 5 down"], 1) is none
  expect unified("a 1 2 3", ["a b c d"], 70) is none
  expect unified("a b c d", ["a 1 2 3"], 70) is none
}

test "wordings of different lengths are never unified" {
  expect unified("a b c d", ["a b c d e"], 1) is none
  expect unified("", ["1"], 1) is none
}

test "wordings with no fixed words share all of them" {
  expect unified("", ["  "], 100) == ""
  expect unified("1 2", ["3 4"], 100) == "<1> <2>"
}

test "a chain of unifications can't wear a wording away" {
  left = try unify(wording_of("a b c d e"), wording_of("a b c d x"), 70)
  right = try unify(wording_of("a b c y e"), wording_of("a b c z e"), 70)

  // They share three of the four words that each has left, but their lines had five.
  expect unify(left, right, 70) is none
  expect unify(left, right, 60) is not none
}
