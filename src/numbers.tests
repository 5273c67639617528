test "any numbers come back" (all: List<u32>) { expect pack(all).unpack() == all }

test "any runs come back" (runs: List<(u32, u8)>) {
  all = runs.flat_map(((value, length)) => List.filled(length, value))
  expect pack(all).unpack() == all
}

test "the smaller form is chosen" {
  expect pack([1, 2, 3, 0]) == :listed(Fields { count: 4, width: 2, bits: [0b00_11_10_01] })
  expect pack(List.filled(200, u32(5)))
    == :runs(Fields { count: 1, width: 3, bits: [5] }, Fields { count: 1, width: 8, bits: [200] })
}

test "parts whose sizes disagree are refused" {
  expect Numbers.listed(Fields { count: each(0, 9), width: 1, bits: [0] }).unpack() fails Damaged {}
  expect Numbers.runs(Fields.of([1, 2]), Fields.of([1])).unpack() fails Damaged {}
}
