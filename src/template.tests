import ./pieces

test "only the pieces that differ are slots, gaps included" {
  template = Template.of([pieces.cut("t=07 up"), pieces.cut("t=10  up")])
  expect template.pieces.size == 7
  expect template.pieces[1] == :fixed(copy "t".bytes)
  expect template.pieces[3] == :slot(copy "017".bytes)
  expect template.pieces[4] == :slot(copy " ".bytes)
  expect template.pieces.count(piece => piece is :slot(_)) == 2
}
