// Reads lines, and seals them into a store.
import io
import parallel
import ./catalog { KindId, LineNumber }
import ./classifier { Classifier }
import ./manifest { Manifest, SegmentBytes }
import ./segment
import ./store { Store, segments_at_once }
import ./survey { Survey }

pub data Added { first_line: LineNumber, line_count: Size, new_kinds: Size }

pub fn add(store: Store, edit changed: Manifest, take input: io.Reader) -> Added {
  first_line = changed.next_line()
  known_kinds = changed.catalog.kinds.size
  var classifier = Classifier(changed.catalog), next_line = first_line
  loop {
    texts = read_texts(edit input, edit changed)
    if texts.is_empty() { break }

    // Only the choice of kinds has to be made in order.
    surveys = parallel.map(texts, text => Survey.of(segment.lines_of(text), changed.slot_rule))
    var batches = List<([u8], List<KindId>)>()
    for index, text in texts {
      kinds = classifier.classify(segment.lines_of(text), surveys[index], next_line)
      next_line += kinds.size
      batches.push((text, kinds))
    }

    for sealed in parallel.map(batches, ((text, kinds)) => segment.seal(text, kinds)) {
      entry = store.save_segment(edit changed, sealed)
      changed.segments.push(entry)
    }
  }

  changed.catalog = classifier.catalog
  Added {
    first_line,
    line_count: next_line - first_line,
    new_kinds: changed.catalog.kinds.size - known_kinds,
  }
}

// Returns the texts of the next few segments, each of which ends with a line feed.
fn read_texts(edit input: io.Reader, edit changed: Manifest) -> List<List<u8>> {
  var texts = List<List<u8>>()
  while texts.size < segments_at_once() {
    var text = read_whole_lines(edit input, changed.segment_bytes)
    if text.is_empty() { break }
    changed.ends_mid_line = not text.ends_with("\n")
    if changed.ends_mid_line { text.push('\n') }
    texts.push(text)
  }

  texts
}

// Returns as many lines as fit in `limit` bytes, or else one line, or nothing at the input's end.
fn read_whole_lines(edit input: io.Reader, limit: SegmentBytes) -> List<u8> {
  var size = input.fill(limit)
  if size >= limit {
    size = if input.buffered()[..limit].find_last('\n') is some(at) {
      at + 1
    } else {
      first_line_size(edit input)
    }
  }

  text = copy input.buffered()[..size]
  input.skip(size)
  text
}

fn first_line_size(edit input: io.Reader) -> Size {
  var searched = 0
  while input.fill(searched + 1) > searched {
    if input.buffered()[searched..].find('\n') is some(at) { return searched + at + 1 }
    searched = input.buffered().size
  }

  searched
}
