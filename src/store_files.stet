// A store's files, as bytes: STORE/manifest, and the numbered segments in STORE/segments.
//
// Both folders are held open, and no path is kept, so a command stays with its store if that's
// renamed. But after `mv STORE/* elsewhere`, the two folders belong to different stores, and a
// writer's turn only covers the first. So an open store calls `require_in_place`:
// - before it saves or removes any file, since that could undo another writer's work
// - after it reads the manifest, since that could be the next store's
import error
import file_trees
import io
import ./turns

const manifest_name = "manifest"
const segments_name = "segments"

fn segment_name(number: Size) -> Text { "{number}.segment" }

fn segment_path(number: Size) -> Text { "{segments_name}/{segment_name(number)}" }

fn segment_number(name: Str) -> Size? {
  Size.of(try (try name.strip_suffix(".segment")).parse_digits(10))
}

pub type StoreFiles {
  folder: io.Folder,

  // If this has gone, each segment is reported as missing.
  segments: io.Folder?,

  // The manifest as it was when the store was opened. A change replaces that file with another.
  opened_manifest: io.File,
}

pub fn create(path: Path, manifest: [u8]) {
  folder = io.Folder.open_or_create(path)
  folder.make_folders(segments_name)
  _lock = folder.lock()

  // Segments with no manifest may be all that's left of someone's logs.
  if folder.exists(manifest_name) or not folder.list_names(segments_name).is_empty() {
    fail error.other("there's already a store in {path}")
  }

  folder.save(manifest_name, manifest)
}

pub fn open(path: Path) -> StoreFiles {
  no_store = error.other("there's no store in {path}. `radiolog init` makes one")
  folder = io.Folder.open_to_edit(path) catch io.Error { reason: :missing | :not_folder, .. } {
    fail no_store
  }

  opened_manifest = folder.open(manifest_name) catch io.Error { reason: :missing, .. } {
    fail no_store
  }

  segments = some(folder.subfolder(segments_name)) catch io.Error { reason: :missing, .. } { none }
  StoreFiles { folder, segments, opened_manifest }
}

// No other writer has a turn until the result is dropped.
pub fn StoreFiles.wait_for_turn(self) -> io.Lock { turns.wait(@folder) }

// No segment is removed until the result is dropped. This doesn't hold up a writer.
pub fn StoreFiles.keep_segments(self) -> io.Lock? { (try @segments).lock(shared: true) }

pub fn StoreFiles.read_manifest(self) -> List<u8> {
  saved = @folder.read(manifest_name)
  @require_in_place()
  saved
}

// Returns the manifest that the store had when it was opened, or none if it still has that one.
pub fn StoreFiles.read_replaced_manifest(self) -> List<u8>? {
  if @has_file(manifest_name, @opened_manifest.stat()) { return none }
  @opened_manifest.read_all()
}

pub fn StoreFiles.save_manifest(self, contents: [u8]) {
  @require_in_place()
  @folder.save(manifest_name, contents) catch e {
    fail error.other("{e}. The change may or may not have been saved")
  }
}

pub fn StoreFiles.segment_size(self, number: Size) -> Int {
  segments = @segments else fail @missing_segment(number)
  found = segments.stat(segment_name(number)) else fail @missing_segment(number)
  found.size
}

pub fn StoreFiles.read_segment(self, number: Size) -> List<u8> {
  segments = @segments else fail @missing_segment(number)
  segments.read(segment_name(number))
}

pub fn StoreFiles.save_segment(self, number: Size, contents: [u8]) {
  segments = @segments else fail @missing_segment(number)
  @require_in_place()
  segments.save(segment_name(number), contents)
}

// Removes the unused segments, and what a killed command left half saved. They only waste space, so
// if there's a reader or a failure, they're left for the next change.
pub fn StoreFiles.remove_segments(self, is_unused: fn(Size) -> Bool) {
  segments = @segments else return
  {
    unused = segments.list_names().filter(name => {
      file_trees.is_unfinished(name) or (segment_number(name) is some(n) and is_unused(n))
    })

    if unused.is_empty() { return }
    @require_in_place()
    _lock = segments.lock(0s) catch io.Error { reason: :busy, .. } { return }
    for name in unused { segments.remove(name, durable: false) }
  } catch e {
    Log.line("radiolog: unused files were left behind: {e}")
  }
}

fn StoreFiles.require_in_place(self) {
  own = @segments else return
  if not (own.stat() is some(stat) and @has_file(segments_name, stat)) {
    fail error.other("the store's files were moved out of {@folder.name}, or removed")
  }
}

fn StoreFiles.has_file(self, name: Str, file: io.Stat) -> Bool {
  @folder.stat(name) is some(found) and found.is_same_file(file)
}

fn StoreFiles.missing_segment(self, number: Size) -> io.Error {
  @folder.error(segment_path(number), :missing)
}

pub fn StoreFiles.damaged_segment(self, number: Size) -> error.Error {
  @damaged(segment_path(number))
}

pub fn StoreFiles.damaged_manifest(self) -> error.Error { @damaged(manifest_name) }

fn StoreFiles.damaged(self, path: Str) -> error.Error {
  error.other("{@folder.name_of(path)} is damaged")
}
