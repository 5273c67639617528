fn sizes_of_runs(sizes: [Size], limit: SegmentBytes) -> Text {
  entries =
    sizes.map(text_bytes => Entry { number: 1, line_count: 1, text_bytes, saved_bytes: 1, crc: 0 })
  runs_of(entries, limit)
    .map(joined => joined.map(entry => "{entry.text_bytes}").join("+"))
    .join(" ")
}

test "neighbors are joined for as long as they fit" {
  expect sizes_of_runs([], 10) == ""
  expect sizes_of_runs([3, 3, 4, 1], 10) == "3+3+4 1"
  expect sizes_of_runs([11, 1, 10, 1, 12], 10) == "11 1 10 1 12"
}
