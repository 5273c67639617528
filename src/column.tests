test "values come back, whether or not they repeat" {
  count = each(0, 3, 100)
  variety = each(4, 100)
  texts = List.filled_by(count, n => if n == 1 { "" } else { (n % variety).zero_pad(4) })
  block = pack(texts.map(text => text.bytes))
  if count == 100 { expect (block.choices is not none) == (variety == 4) }

  column = unpack(block, count)
  for row, text in texts { expect column.value(row) == text.bytes }
}

test "a block with the wrong contents is refused" {
  block = pack(["a", "b"])
  expect unpack(block, 3) fails Damaged {}
  expect unpack(Block { ..block, alphabet: ['a'] }, 2) fails Damaged {}
  expect unpack(Block { ..block, choices: numbers.pack([0, 2]) }, 2) fails Damaged {}
}
