test "values come back, whether or not they're compressed" {
  count = each(0, 3, 100)
  texts = List.filled_by(count, n => if n == 1 { "" } else { n.zero_pad(4) })
  block = pack(texts.map(text => text.bytes))
  expect (block is :compressed(_)) == (count == 100)

  column = unpack(block, count)
  for row, text in texts { expect column.value(row) == text.bytes }
}

test "a block with the wrong contents is refused" {
  expect unpack(pack(["a", "b"]), 3) fails Damaged {}
  expect unpack(:compressed([1, 2, 3]), 1) fails Damaged {}
}
