// radiolog: a log store that keeps lines as templates and values. README.md describes the commands.
import bytes
import cli
import io
import system { raw_name_bytes }
import ./catalog { KindId, LineNumber }
import ./filter { Filter, FilterWithKind }
import ./ingest
import ./manifest { Manifest, MarkPlace, SegmentBytes }
import ./merge
import ./pieces
import ./reports
import ./scanning { Coverage }
import ./segment
import ./slots { SlotRule }
import ./store { Store }
import ./wording { Share }

// No command reads a saved segment or a manifest without testing its checksum.
claim never uses segment.open except [Store.read_segment, segment.seal]
claim never uses bytes.try_decode except [segment.open, manifest.decode]

// Stores repetitive log lines as templates and values, and searches them.
type Command =
  | init(store: cli.File, Settings)  // make an empty store in a folder
  | add(store: cli.File, file: cli.FileOrDash?)  // seal a file's lines, or standard input's
  | mark(store: cli.File, name: MarkName, Position)  // record an upgrade, after the lines so far
  | merge(store: cli.File)  // unify similar kinds, and join small segments
  // Two labels can't be the same, and the help drops an underscore at the end, so it shows ID ID.
  | unify(store: cli.File, id: KindId, id_: KindId)  // make just these two kinds one
  | cat(store: cli.File)  // print every line, exactly as it was added
  | search(store: cli.File, Filter, Display)  // print the lines that meet all of the conditions
  | kinds(store: cli.File, Filter)  // count the matching lines by kind
  | values(store: cli.File, n: Size, FilterWithKind)  // count them by what's in slot N of --kind
  | compare(store: cli.File, mark: Text, Filter)  // count them by message, on each side of a mark
  | info(store: cli.File)  // show the sizes, the settings and the marks

Command is cli.Cli

// This only limits new marks. A store may already have one with any name.
type MarkName = Text
  where not it.is_empty() and not it.has_controls(), "can't be empty or have a control character"

fn is_one_word(text: Str) -> Bool { pieces.is_word(text) and not text.has('\n') }

// A slot word is an AnyText because it may begin with a dash, as -- and -nan do.
data Settings {
  share: Share = 70,  // the percentage of fixed words that templates must share to be unified
  segment_bytes: SegmentBytes = 4_194_304,  // the most text to seal in one segment
  slot_words: List<cli.AnyText>,  // a word that's always a slot, such as NA
} where slot_words.all(word => is_one_word(word.text())), "--slot-word has to be one word"

Settings is cli.Cli { share as "--share PERCENT", slot_words as "--slot-word WORD" }

data Position {
  line: LineNumber?,  // put the mark just before this line instead
}

data Display {
  numbered: Bool,  // begin each line with its number
  stats: Bool,     // say how much was skipped, on standard error
}

Display is cli.Cli { numbered as "-n --numbered" }

// Prints the summary of a change that's been saved. If that made the command fail, a script would
// try again, and add its lines twice.
fn confirm(summary: Str) {
  io.write_stdout("{summary}\n") catch e {
    Log.line("radiolog: the change was saved, but its summary was lost: {e}")
  }
}

fn open_log(path: Path) -> io.File {
  log = io.open(path)
  if log.stat().kind is :folder { fail log.error(:is_folder) }
  log
}

fn add(folder: Path, file: Path?) {
  opened = store.open(folder)

  // The file's name may lead to another by the time that the add has its turn.
  log = if file is some(path) { some(open_log(path)) } else { none }
  added = opened.change((edit changed) => {
    ingest.add(opened, edit changed, if log is some(given) { given.reader() } else { io.stdin() })
  })

  if added.line_count == 0 { return confirm("added no lines") }
  lines = added.line_count.with_noun("line", "lines")
  kinds = added.new_kinds.with_noun("new kind", "new kinds")
  confirm("added {lines} from line {added.first_line}, with {kinds}")
}

fn mark(folder: Path, name: Str, before: LineNumber?) {
  opened = store.open(folder)
  line = opened.change((edit changed) => {
    place: MarkPlace = match before {
      some(chosen) => :before(chosen)
      none => :after_all(opened.next_line_when_opened(changed))
    }

    changed.mark(name, place)
  })

  confirm("marked {name} before line {line}")
}

fn merge_store(folder: Path) {
  opened = store.open(folder)
  merged = opened.change((edit changed) => merge.run(opened, edit changed))
  confirm("""
    kinds: {merged.kinds.before} -> {merged.kinds.after}
    segments: {merged.segments.before} -> {merged.segments.after}
    """)
}

// Returns the exit code.
fn unify(folder: Path, first: KindId, second: KindId) -> u8 {
  if first == second {
    return io.report(2, "radiolog: unify needs two different ids")
  }

  (older, newer) = (min(first, second), max(first, second))
  opened = store.open(folder)
  opened.change((edit changed) => merge.unify_pair(opened, edit changed, older, newer))
  confirm("unified kind {newer} into kind {older}")
  0
}

// Runs a report that reads the segments, and returns the exit code.
fn answer<E>(folder: Path, report: fn(Store, Manifest) -> Coverage fails E) -> u8 {
  opened = store.open(folder)
  if opened.view(held => report(opened, held)) is :whole { 0 } else { 1 }
}

// Returns the exit code.
fn run(command: Command) -> u8 {
  // A plain print that's lost ends the program with 101, whatever the command has done.
  claim never uses Console except [io.with_stdout, io.write_stdout]

  match command {
    :init(folder, settings) => {
      rule = SlotRule.current(settings.slot_words.map(word => raw_name_bytes(word.text())))
      store.create(folder.path(), Manifest(settings.share, settings.segment_bytes, rule))
    }
    :add(folder, file) => add(folder.path(), file?.path())
    :mark(folder, name, position) => mark(folder.path(), name, position.line)
    :merge(folder) => merge_store(folder.path())
    :unify(folder, first, second) => return unify(folder.path(), first, second)
    :cat(folder) => return answer(folder.path(), reports.cat)
    :search(folder, wanted, shown) => return answer(folder.path(), (opened, held) => {
      reports.print_matches(opened, held, wanted, shown.numbered, shown.stats)
    })
    :kinds(folder, wanted) => {
      return answer(folder.path(), (opened, held) => reports.print_kinds(opened, held, wanted))
    }
    :values(folder, slot, wanted) => return answer(folder.path(), (opened, held) => {
      reports.print_values(opened, held, slot, wanted)
    })
    :compare(folder, name, wanted) => return answer(folder.path(), (opened, held) => {
      reports.print_comparison(opened, held, name, wanted)
    })
    :info(folder) => store.open(folder.path()).view(reports.print_info)
  }

  0
}

fn main() -> u8 {
  // Otherwise a second --kind or --new-after would quietly take the first one's place.
  command = cli.read<Command>("radiolog", reject_repeats: true) catch e { return cli.report(e) }
  run(command) catch e { io.report(1, "radiolog: {e}") }
}
