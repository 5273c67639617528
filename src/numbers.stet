// Packs a list of small numbers into few bits.
part proofs/numbers

import cursor/low_bits

// Saved bytes aren't what this program wrote.
pub data Damaged {}

pub type Width = Int where 1 <= it <= 32

// Numbers that each take as many bits as the largest needs.
pub data Fields { count: Size, width: Width, bits: List<u8> }

// `runs` suits numbers that seldom change, as the hour does from one line to the next.
pub type Numbers = listed(Fields) | runs(values: Fields, lengths: Fields)

// Whether these numbers are the ones that were packed.
pub spec fn Numbers.holds(self, all: [u32]) -> Bool {
  opaque
  match self {
    :listed(fields) => fields.holds(all)
    :runs(values, lengths) => any each_value: [u32] {
      any each_length: [u32] {
        values.holds(each_value)
          and lengths.holds(each_length)
          and each_value.size == each_length.size
          and expanded(each_value, each_length) == all
      }
    }
  }
}

spec fn Fields.holds(self, all: [u32]) -> Bool {
  @count == all.size
    and @bits.size == (@count * @width + 7) / 8
    and every index, number in all { low_bits.number_at(@bits, index * @width, @width) == number }
}

// Each value, as many times as its length says.
spec fn expanded(values: [u32], lengths: [u32]) -> [u32] {
  if values.size == 0 or lengths.size == 0 { return [] }
  expanded(values[..values.size - 1], lengths[..lengths.size - 1])
    + range_list(0, lengths[lengths.size - 1]).map(_ => values[values.size - 1])
}

// Chooses the smaller of the two forms.
pub fn pack(all: [u32]) -> Numbers {
  claim result.holds(all)

  var values = List<u32>(), lengths = List<u32>()
  for done, number in all {
    invariant values.size == lengths.size and expanded(values, lengths) == all[..done]

    last = values.size - 1
    if last >= 0 and values[last] == number and lengths[last] < u32.max_value() {
      lengths[last] += 1
    } else {
      values.push(number)
      lengths.push(1)
    }
  }

  width = width_for(values)
  if all.size * width <= values.size * (width + width_for(lengths)) {
    return :listed(Fields.of(all))
  }

  :runs(Fields.of(values), Fields.of(lengths))
}

pub fn Numbers.unpack(self) -> List<u32> {
  claim every all: [u32] {
    if @holds(all) { succeeds and result == all }
  }

  match self {
    :listed(fields) => fields.unpack()
    :runs(values, lengths) => repeated(values.unpack(), lengths.unpack())
  }
}

fn repeated(values: [u32], lengths: [u32]) -> List<u32> {
  claim if values.size == lengths.size { succeeds and result == expanded(values, lengths) }

  if values.size != lengths.size { fail Damaged {} }
  var all = List<u32>()
  for run, value in values { all.grow_by(lengths[run], value) }
  all
}

fn width_for(all: [u32]) -> Width {
  claim every number in all { number < 1 << result }

  var used: u32 = 1
  for number in all { used |= number }
  Int(used).bit_width()
}

fn Fields.of(all: [u32]) -> Fields {
  claim result.holds(all)

  width = width_for(all)
  var writer = low_bits.Writer.new()
  for done, number in all {
    invariant has_written(writer, all[..done], width)

    spec before = writer
    writer.put(number, width)
    proof keeps_written(before, writer, all[..done], width)
  }

  spec unpadded = writer
  writer.align()
  proof reads_back(unpadded, writer, all, width)
  Fields { count: all.size, width, bits: writer.finish() }
}

fn Fields.unpack(self) -> List<u32> {
  claim every all: [u32] {
    if @holds(all) { succeeds and result == all }
  }

  if @bits.size != (@count * @width).ceil_div(8) { fail Damaged {} }
  List.filled_by(@count, index => field_at(@bits, index * @width, @width))
}

inline fn field_at(bits: [u8], position: Int, width: Width) -> u32 {
  require position >= 0

  claim result == low_bits.number_at(bits, position, width)

  next = low_bits.peek_at(bits, position)
  proof low_bits.buffer_has_number(next, bits, position, 64 - (position & 7), width)
  u32(next & ((u64(1) << width) - 1))
}
