test "lines that differ only in numbers and gaps share a sample" {
  survey = Survey.of(["fan 1", "fan=02 ", "1 fan", "fan", "fan 3"], SlotRule.current())
  expect survey.sample_of_line == [0, 0, 1, 2, 0]
  expect survey.samples.map(sample => sample.line) == [0, 2, 3]
}

test "each line's sample has that line's wording" (lines: List<List<u8>>, rule: SlotRule) {
  survey = Survey.of(lines.map(line => line[..]), rule)
  for index, line in lines {
    expect survey.samples[survey.sample_of_line[index]].wording == Wording.of_line(line, rule)
  }
}
