// A store's files: STORE/manifest, and the segments that it lists in STORE/segments, which never
// change once they're listed.
//
// Writers take turns by locking STORE. Readers don't wait for them, and share a lock on
// STORE/segments, which only keeps the files that they may need from being removed.
import cores
import crc
import error
import file_trees
import io
import ./catalog { LineNumber }
import ./numbers { Damaged }
import ./manifest { Entry, Manifest }
import ./segment { Segment }
import ./turns

// Sealing a segment takes about ten times its text in memory, and far more if its lines are tiny.
const max_segments_at_once = 8

pub fn segments_at_once() -> Size { min(cores.count(), max_segments_at_once) }

const manifest_name = "manifest"
const segments_name = "segments"

fn segment_name(number: Size) -> Text { "{number}.segment" }

fn segment_path(number: Size) -> Text { "{segments_name}/{segment_name(number)}" }

// An open store. It holds no path, since that could come to lead to another store.
pub type Store {
  folder: io.Folder,

  // If this has gone, each segment is reported as missing.
  segments: io.Folder?,

  // The manifest as it was when the store was opened. A change replaces that file with another.
  first_manifest: io.File,
}

pub fn create(path: Path, empty: Manifest) {
  folder = io.Folder.open_or_create(path)
  folder.make_folders(segments_name)
  _lock = folder.lock()

  // Segments with no manifest may be all that's left of someone's logs.
  if folder.exists(manifest_name) or not folder.list_names(segments_name).is_empty() {
    fail error.other("there's already a store in {path}")
  }

  folder.save(manifest_name, empty.encode())
}

pub fn open(path: Path) -> Store {
  no_store = error.other("there's no store in {path}. `radiolog init` makes one")
  folder = io.Folder.open_to_edit(path) catch io.Error { reason: :missing | :not_folder, .. } {
    fail no_store
  }

  first_manifest = folder.open(manifest_name) catch io.Error { reason: :missing, .. } {
    fail no_store
  }

  segments = some(folder.subfolder(segments_name)) catch io.Error { reason: :missing, .. } { none }
  Store { folder, segments, first_manifest }
}

// Calls `look` with the store as it is now, whatever other commands do meanwhile.
pub fn Store.view<R: Owned, E>(self, look: fn(Manifest) -> R fails E) -> R {
  _lock = if @segments is some(segments) { some(segments.lock(shared: true)) } else { none }
  look(@load_manifest())
}

// Lets `edit_store` save segments and change the manifest, and then makes all of that take effect
// at once. Changes are made in the order of these calls, so do nothing slow before one.
pub fn Store.change<R: Owned, E>(self, edit_store: fn(edit Manifest) -> R fails E) -> R {
  _turn = turns.wait(@folder)
  var changed = @load_manifest()
  @require_segments(changed)
  first_new = changed.next_segment
  outcome = edit_store(edit changed) catch failure {
    @remove_segments(number => number >= first_new)
    fail failure
  }

  encoded = changed.encode()
  @require_in_place()
  @folder.save(manifest_name, encoded) catch e {
    fail error.other("{e}. The change may or may not have been saved")
  }

  // This has to follow a successful save, or a power cut could bring back a manifest that lists
  // them.
  listed = Set.of(changed.segments.map(entry => entry.number))
  @remove_segments(number => not listed.has(number))
  outcome
}

// Returns the number that the next line had when the store was opened. `now` is the manifest that
// `change` has just loaded.
pub fn Store.next_line_when_opened(self, now: Manifest) -> LineNumber {
  if @has_file(manifest_name, @first_manifest.stat()) { return now.next_line() }
  @decode_manifest(@first_manifest.read_all()).next_line()
}

// Saves a sealed segment under the next number. The caller still has to list the entry.
pub fn Store.save_segment(self, edit changed: Manifest, sealed: segment.Sealed) -> Entry {
  number = changed.next_segment
  @require_in_place()
  @folder_of(number).save(segment_name(number), sealed.contents)
  changed.next_segment += 1

  Entry {
    number,
    line_count: sealed.line_count,
    text_bytes: sealed.text_bytes,
    saved_bytes: sealed.contents.size,
    crc: crc.crc32c(0, sealed.contents),
  }
}

// Returns what `read` makes of a segment.
pub fn Store.read_segment<R: Owned>(self, entry: Entry, read: fn(Segment) -> R fails Damaged) -> R {
  claim before segment.open(opened) {
    opened.size == entry.saved_bytes and crc.crc32c(0, opened) == entry.crc
  }

  path = segment_path(entry.number)
  saved = @folder_of(entry.number).read(segment_name(entry.number))
  if saved.size != entry.saved_bytes or crc.crc32c(0, saved) != entry.crc { fail @damaged(path) }
  read(segment.open(saved)) catch _ { fail @damaged(path) }
}

// An open store moves with its folder. But if the folder is emptied, as by `mv STORE/* elsewhere`,
// whatever is put there next is another store.
fn Store.require_in_place(self) {
  own = @segments else return
  if not (own.stat() is some(stat) and @has_file(segments_name, stat)) {
    fail error.other("the store's files were moved out of {@folder.name}, or removed")
  }
}

fn Store.has_file(self, name: Str, file: io.Stat) -> Bool {
  @folder.stat(name) is some(found) and found.is_same_file(file)
}

// A change removes or overwrites the segments that the manifest doesn't list. If it has the wrong
// manifest, as after a partial restore, those may be the only copy of some lines.
fn Store.require_segments(self, held: Manifest) {
  for entry in held.segments {
    found =
      @folder_of(entry.number).stat(segment_name(entry.number)) else fail @missing(entry.number)
    if found.size != entry.saved_bytes { fail @damaged(segment_path(entry.number)) }
  }
}

fn Store.load_manifest(self) -> Manifest {
  saved = @folder.read(manifest_name)
  @require_in_place()
  @decode_manifest(saved)
}

fn Store.decode_manifest(self, saved: [u8]) -> Manifest {
  manifest.decode(saved) catch _ { fail @damaged(manifest_name) }
}

fn Store.folder_of(self, number: Size) -> read io.Folder { @segments else fail @missing(number) }

fn Store.missing(self, number: Size) -> io.Error { @folder.error(segment_path(number), :missing) }

fn Store.damaged(self, path: Str) -> error.Error {
  error.other("{@folder.name_of(path)} is damaged")
}

// Removes the unused segments, and what a killed command left half saved. They only waste space, so
// if there's a reader or a failure, they're left for the next change.
fn Store.remove_segments(self, is_unused: fn(Size) -> Bool) {
  segments = @segments else return
  {
    unused = segments.list_names().filter(name => {
      file_trees.is_unfinished(name) or (segment_number(name) is some(n) and is_unused(n))
    })

    if unused.is_empty() { return }
    @require_in_place()
    _lock = segments.lock(0s) catch io.Error { reason: :busy, .. } { return }
    for name in unused { segments.remove(name, durable: false) }
  } catch e {
    Log.line("radiolog: unused files were left behind: {e}")
  }
}

fn segment_number(name: Str) -> Size? {
  Size.of(try (try name.strip_suffix(".segment")).parse_digits(10))
}
