// Why the fields that were written are still there at the end.
part of numbers

spec fn has_numbers(writer: low_bits.Writer, all: [u32], width: Int) -> Bool {
  every index, number in all { writer.number_at(index * width, width) == number }
}

spec fn has_written(writer: low_bits.Writer, all: [u32], width: Int) -> Bool {
  writer.position() == all.size * width and has_numbers(writer, all, width)
}

proof fn keeps_written(before: low_bits.Writer, after: low_bits.Writer, all: [u32], width: Width) {
  require has_written(before, all, width), after.extends(before)

  claim every index, number in all { after.number_at(index * width, width) == number } by {
    low_bits.matching_bits_give_same_number(
      after.out,
      after.out.size,
      after.buffer,
      before.out,
      before.out.size,
      before.buffer,
      before.position(),
      index * width,
      width,
    )
  }
}

proof fn reads_back(unpadded: low_bits.Writer, padded: low_bits.Writer, all: [u32], width: Width) {
  require has_written(unpadded, all, width), padded.is_padding_of(unpadded)
  require 8 * padded.out.size >= unpadded.position()

  claim every index, number in all {
    low_bits.number_at(padded.out, index * width, width) == number
  } by {
    low_bits.written_number_reads_back(
      padded.out,
      unpadded.out,
      unpadded.out.size,
      unpadded.buffer,
      index * width,
      width,
    )
  }
}
