// The one file that says what a store holds. A command takes effect when this file is replaced.
import bytes { Bytes }
import crc
import error
import ./catalog { Catalog, LineNumber }
import ./numbers { Damaged }
import ./slots { SlotRule }
import ./wording { Share }

pub type SegmentBytes = Int where it >= 1

// A segment's file. `text_bytes` is the size of its lines, and `saved_bytes` that of the file.
pub data Entry { number: Size, line_count: Size, text_bytes: Size, saved_bytes: Size, crc: u32 }

pub data Manifest {
  catalog: Catalog,

  // The most text that a segment holds, unless it's a single line.
  segment_bytes: SegmentBytes,

  // In the order of their lines.
  segments: List<Entry> = [],
  next_segment: Size = 1,

  // Whether the very last line came without a line feed. Its segment has one all the same.
  ends_mid_line: Bool = false,

  // The first line after each upgrade, by the name that it was marked with.
  marks: Map<Text, LineNumber> = Map(),

  // The default is for the stores that were made before this was saved. See `SlotRule`.
  slot_rule: SlotRule = SlotRule { takes_hex: false },
}

Manifest is Bytes { is_saved = true }

pub fn Manifest.new(
  share: Share,
  segment_bytes: SegmentBytes,
  take slot_rule: SlotRule,
) -> Manifest {
  Manifest { catalog: Catalog(share), segment_bytes, slot_rule }
}

pub fn Manifest.line_count(self) -> Size { @segments.sum(entry => entry.line_count) }

pub fn Manifest.next_line(self) -> LineNumber { @line_count() + 1 }

// Returns the first line after the upgrade.
pub fn Manifest.line_of_mark(self, name: Str) -> LineNumber {
  @marks.get(name) else fail error.other("there's no mark {name}")
}

// Where a mark was asked for. One that's after the lines so far may then wait for its turn, so it
// has the number that the next line had when it was given.
pub type MarkPlace = before(line: LineNumber) | after_all(next_line: LineNumber)

// Marks an upgrade, and returns the first line after it.
pub fn Manifest.mark(edit self, name: Str, place: MarkPlace) -> LineNumber {
  line = match place {
    :before(chosen) => {
      if chosen > @next_line() {
        fail error.other("--line can be at most {@next_line()}, the next line")
      }

      chosen
    }
    :after_all(next) => {
      // Lines that were stored meanwhile could be from either side of the upgrade.
      if next != @next_line() {
        fail error.other(
          "lines were added while this mark waited, from line {next} on. To place it, give --line"
        )
      }

      // Otherwise a script that's run again would move its mark, and hide the kinds that were new.
      if @marks.get(name) is some(marked) and marked != next {
        fail error.other("mark {name} is already before line {marked}. To move it, give --line")
      }

      next
    }
  }

  @marks[name] = line
  line
}

// The file is a checksum, followed by the bytes that it covers.
pub fn Manifest.encode(self) -> List<u8> {
  body = bytes.encode(self)
  concat([crc.crc32c(0, body).le_bytes(), body])
}

pub fn decode(saved: [u8]) -> Manifest {
  claim if succeeds { saved.le32(0) == crc.crc32c(0, saved[4..]) }

  if saved.size < 4 or saved.load_le32(0) != crc.crc32c(0, saved[4..]) { fail Damaged {} }
  bytes.try_decode<Manifest>(saved[4..]) else fail Damaged {}
}
