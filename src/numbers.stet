// Packs a list of small numbers into few bits.
import cursor/low_bits

// Saved bytes aren't what this program wrote.
pub data Damaged {}

pub type Width = Int where 1 <= it <= 32

// Numbers that each take as many bits as the largest needs.
pub data Fields { count: Size, width: Width, bits: List<u8> }

// `runs` suits numbers that seldom change, as the hour does from one line to the next.
pub type Numbers = listed(Fields) | runs(values: Fields, lengths: Fields)

// Chooses the smaller of the two forms.
pub fn pack(all: [u32]) -> Numbers {
  var values = List<u32>(), lengths = List<u32>()
  for number in all {
    last = values.size - 1
    if last >= 0 and values[last] == number and lengths[last] < u32.max_value() {
      lengths[last] += 1
    } else {
      values.push(number)
      lengths.push(1)
    }
  }

  width = width_for(values)
  if all.size * width <= values.size * (width + width_for(lengths)) {
    return :listed(Fields.of(all))
  }

  :runs(Fields.of(values), Fields.of(lengths))
}

pub fn Numbers.unpack(self) -> List<u32> {
  match self {
    :listed(fields) => fields.unpack()
    :runs(values, lengths) => repeated(values.unpack(), lengths.unpack())
  }
}

fn repeated(values: [u32], lengths: [u32]) -> List<u32> {
  if values.size != lengths.size { fail Damaged {} }
  var all = List<u32>()
  for run, value in values { all.grow_by(lengths[run], value) }
  all
}

fn width_for(all: [u32]) -> Width {
  var used: u32 = 1
  for number in all { used |= number }
  Int(used).bit_width()
}

fn Fields.of(all: [u32]) -> Fields {
  width = width_for(all)
  var writer = low_bits.Writer.new()
  for number in all { writer.put(number, width) }
  Fields { count: all.size, width, bits: writer.finish() }
}

fn Fields.unpack(self) -> List<u32> {
  if @bits.size != (@count * @width).ceil_div(8) { fail Damaged {} }
  mask = (u64(1) << @width) - 1
  List.filled_by(@count, index => u32(low_bits.peek_at(@bits, index * @width) & mask))
}
