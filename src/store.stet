// A store's files: STORE/manifest, and the segments that it lists in STORE/segments, which never
// change once they're listed.
//
// Writers take turns by locking STORE. Readers don't wait for them, and share a lock on
// STORE/segments, which only keeps the files that they may need from being removed.
import cores
import crc
import error
import file_trees
import io
import ./catalog { LineNumber }
import ./interval { Interval }
import ./numbers { Damaged }
import ./manifest { Entry, Manifest }
import ./segment { Segment }

// Sealing a segment takes about ten times its text in memory, and far more if its lines are tiny.
const max_segments_at_once = 8

pub fn segments_at_once() -> Size { min(cores.count(), max_segments_at_once) }

fn manifest_path(store: Path) -> Path { "{store}/manifest" }

fn segments_path(store: Path) -> Path { "{store}/segments/" }

fn segment_path(store: Path, number: Size) -> Path { "{store}/segments/{number}.segment" }

pub fn create(store: Path, empty: Manifest) {
  io.make_folders(segments_path(store))
  _lock = io.lock("{store}/")

  // Segments with no manifest may be all that's left of someone's logs.
  if io.exists(manifest_path(store)) or not io.list_names(segments_path(store)).is_empty() {
    fail error.other("there's already a store in {store}")
  }

  io.save(manifest_path(store), empty.encode())
}

// Calls `look` with the store as it is now, whatever other commands do meanwhile.
pub fn view<R: Owned, E>(store: Path, look: fn(Manifest) -> R fails E) -> R {
  require_store(store)

  // If the folder has gone, there's nothing to keep, and `scan` reports each segment as missing.
  _lock = some(
    io.lock(segments_path(store), shared: true)
  ) catch io.Error { reason: :missing, .. } {
    none
  }

  look(load_manifest(store))
}

// Lets `edit_store` save segments and change the manifest, and then makes all of that take effect
// at once.
pub fn change<R: Owned, E>(store: Path, edit_store: fn(edit Manifest) -> R fails E) -> R {
  require_store(store)
  _lock = io.lock("{store}/")
  var changed = load_manifest(store)
  require_segments(store, changed)
  first_new = changed.next_segment
  outcome = edit_store(edit changed) catch failure {
    remove_segments(store, number => number >= first_new)
    fail failure
  }

  io.save(manifest_path(store), changed.encode()) catch e {
    fail error.other("{e}. The change may or may not have been saved")
  }

  // This has to follow a successful save, or a power cut could bring back a manifest that lists
  // them.
  listed = Set.of(changed.segments.map(entry => entry.number))
  remove_segments(store, number => not listed.has(number))
  outcome
}

// Saves a sealed segment under the next number. The caller still has to list the entry.
pub fn save_segment(store: Path, edit changed: Manifest, sealed: segment.Sealed) -> Entry {
  number = changed.next_segment
  io.save(segment_path(store, number), sealed.contents)
  changed.next_segment += 1

  Entry {
    number,
    line_count: sealed.line_count,
    text_bytes: sealed.text_bytes,
    saved_bytes: sealed.contents.size,
    crc: crc.crc32c(0, sealed.contents),
  }
}

// Returns what `read` makes of a segment.
pub fn read_segment<R: Owned>(
  store: Path,
  entry: Entry,
  read: fn(Segment) -> R fails Damaged,
) -> R {
  claim before segment.open(opened) {
    opened.size == entry.saved_bytes and crc.crc32c(0, opened) == entry.crc
  }

  path = segment_path(store, entry.number)
  saved = io.read(path)
  if saved.size != entry.saved_bytes or crc.crc32c(0, saved) != entry.crc { fail damaged(path) }
  read(segment.open(saved)) catch _ { fail damaged(path) }
}

// Whether an answer came from all of the segments that it needed.
pub type Coverage = whole | partial

type Reading<R> = intact(R) | lost(LogLine)

// Passes `handle` what `read` makes of each segment whose lines are needed, in order. `read` is
// given the number of the segment's first line, and runs for several segments at once. A needed
// segment that can't be read is reported on standard error, and left out.
pub fn scan<R: Copy + Owned, E>(
  store: Path,
  held: Manifest,
  is_needed: fn(Interval) -> Bool,
  read: pure fn(Segment, LineNumber) -> R fails Damaged,
  handle: fn(R) fails E,
) -> Coverage {
  var numbered = List<(Entry, LineNumber)>(), next_line: LineNumber = 1
  for entry in held.segments {
    end = next_line + entry.line_count
    if is_needed(Interval { start: next_line, end }) { numbered.push((entry, next_line)) }
    next_line = end
  }

  var coverage = Coverage.whole
  for batch in numbered.chunks(segments_at_once()) {
    readings: List<Reading<R>> = cores.map(batch, ((entry, first_line)) => {
      :intact(read_segment(store, entry, opened => read(opened, first_line))) catch e {
        :lost("{e}")
      }
    })

    for index, (entry, first_line) in batch {
      match readings[index] {
        :intact(result) => handle(result)
        :lost(reason) => {
          last_line = first_line + entry.line_count - 1
          Log.line("radiolog: left out lines {first_line} to {last_line}: {reason}")
          coverage = :partial
        }
      }
    }
  }

  coverage
}

fn require_store(store: Path) {
  if not io.exists(manifest_path(store)) {
    fail error.other("there's no store in {store}. `radiolog init` makes one")
  }
}

// A change removes or overwrites the segments that the manifest doesn't list. If it has the wrong
// manifest, as after a partial restore, those may be the only copy of some lines.
fn require_segments(store: Path, held: Manifest) {
  for entry in held.segments {
    path = segment_path(store, entry.number)
    found = io.stat(path) else fail io.error(path, :missing)
    if found.size != entry.saved_bytes { fail damaged(path) }
  }
}

fn load_manifest(store: Path) -> Manifest {
  saved = io.read(manifest_path(store))
  manifest.decode(saved) catch _ { fail damaged(manifest_path(store)) }
}

fn damaged(path: Path) -> error.Error { error.other("{path} is damaged") }

// Removes the unused segments, and what a killed command left half saved. They only waste space, so
// if there's a reader or a failure, they're left for the next change.
fn remove_segments(store: Path, is_unused: fn(Size) -> Bool) {
  {
    unused = io.list_names(segments_path(store)).filter(name => {
      file_trees.is_unfinished(name) or (segment_number(name) is some(n) and is_unused(n))
    })

    if unused.is_empty() { return }
    _lock = io.lock(segments_path(store), 0s) catch io.Error { reason: :busy, .. } { return }
    for name in unused { io.remove("{store}/segments/{name}", durable: false) }
  } catch e {
    Log.line("radiolog: unused files were left behind: {e}")
  }
}

fn segment_number(name: Str) -> Size? {
  Size.of(try (try name.strip_suffix(".segment")).parse_digits(10))
}
