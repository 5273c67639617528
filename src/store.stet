// An open store: a manifest, and the segments that it lists, which never change once they're
// listed. This module checks all that's read, and makes each change take effect at once. The files
// themselves are in store_files.stet.
//
// Writers take turns by locking STORE, and turns.stet queues them for that lock in the order that
// they started. Readers don't wait for them, and only keep segments from being removed.
import cores
import crc
import ./catalog { LineNumber }
import ./manifest { Entry, Manifest }
import ./numbers { Damaged }
import ./segment { Segment }
import ./store_files { StoreFiles }

// Sealing a segment takes about ten times its text in memory, and far more if its lines are tiny.
const max_segments_at_once = 8

pub fn segments_at_once() -> Size { min(cores.count(), max_segments_at_once) }

pub type Store { files: StoreFiles }

pub fn create(path: Path, empty: Manifest) { store_files.create(path, empty.encode()) }

pub fn open(path: Path) -> Store { Store { files: store_files.open(path) } }

// Calls `look` with the store as it is now, whatever other commands do meanwhile.
pub fn Store.view<R: Owned, E>(self, look: fn(Manifest) -> R fails E) -> R {
  _kept = @files.keep_segments()
  look(@load_manifest())
}

// Lets `edit_store` save segments and change the manifest, and then makes all of that take effect
// at once. Changes are made in the order of these calls, so do nothing slow before one.
pub fn Store.change<R: Owned, E>(self, edit_store: fn(edit Manifest) -> R fails E) -> R {
  _turn = @files.wait_for_turn()
  var changed = @load_manifest()
  @require_segments(changed)
  first_new = changed.next_segment
  outcome = edit_store(edit changed) catch failure {
    @files.remove_segments(number => number >= first_new)
    fail failure
  }

  @files.save_manifest(changed.encode())

  // This has to follow a successful save, or a power cut could bring back a manifest that lists
  // them.
  listed = Set.of(changed.segments.map(entry => entry.number))
  @files.remove_segments(number => not listed.has(number))
  outcome
}

// Returns the number that the next line had when the store was opened. `now` is the manifest that
// `change` has just loaded, which saves decoding the same one again.
pub fn Store.next_line_when_opened(self, now: Manifest) -> LineNumber {
  saved = @files.read_replaced_manifest() else return now.next_line()
  @decode_manifest(saved).next_line()
}

// Saves a sealed segment under the next number. The caller still has to list the entry.
pub fn Store.save_segment(self, edit changed: Manifest, sealed: segment.Sealed) -> Entry {
  number = changed.next_segment
  @files.save_segment(number, sealed.contents)
  changed.next_segment += 1

  Entry {
    number,
    line_count: sealed.line_count,
    text_bytes: sealed.text_bytes,
    saved_bytes: sealed.contents.size,
    crc: crc.crc32c(0, sealed.contents),
  }
}

// Returns what `read` makes of a segment.
pub fn Store.read_segment<R: Owned>(self, entry: Entry, read: fn(Segment) -> R fails Damaged) -> R {
  claim before segment.open(opened) {
    opened.size == entry.saved_bytes and crc.crc32c(0, opened) == entry.crc
  }

  saved = @files.read_segment(entry.number)
  if saved.size != entry.saved_bytes or crc.crc32c(0, saved) != entry.crc {
    fail @files.damaged_segment(entry.number)
  }

  read(segment.open(saved)) catch _ { fail @files.damaged_segment(entry.number) }
}

// A change removes or overwrites the segments that the manifest doesn't list. If it has the wrong
// manifest, as after a partial restore, those may be the only copy of some lines.
fn Store.require_segments(self, held: Manifest) {
  for entry in held.segments {
    if @files.segment_size(entry.number) != entry.saved_bytes {
      fail @files.damaged_segment(entry.number)
    }
  }
}

fn Store.load_manifest(self) -> Manifest { @decode_manifest(@files.read_manifest()) }

fn Store.decode_manifest(self, saved: [u8]) -> Manifest {
  manifest.decode(saved) catch _ { fail @files.damaged_manifest() }
}
