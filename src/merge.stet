// Unifies a store's kinds, and seals again the segments that are small or hold a kind that's gone.
import cores
import ./catalog { KindId }
import ./manifest { Entry, Manifest, SegmentBytes }
import ./segment { Sealed }
import ./store { Store, segments_at_once }

// How many there were before a merge, and after it.
pub data BeforeAndAfter { before: Size, after: Size }

pub data Merged { kinds: BeforeAndAfter, segments: BeforeAndAfter }

pub fn run(store: Store, edit changed: Manifest) -> Merged {
  (kinds_before, segments_before) = (changed.catalog.kinds.size, changed.segments.size)
  successors = changed.catalog.unify_kinds()
  reseal_runs(store, edit changed, runs_of(changed.segments, changed.segment_bytes), successors)

  Merged {
    kinds: BeforeAndAfter { before: kinds_before, after: changed.catalog.kinds.size },
    segments: BeforeAndAfter { before: segments_before, after: changed.segments.size },
  }
}

// Unifies just these two kinds, and joins no segments.
pub fn unify_pair(store: Store, edit changed: Manifest, older: KindId, newer: KindId) {
  changed.catalog.unify_pair(older, newer)
  runs: List<List<Entry>> = changed.segments.map(entry => [entry])
  reseal_runs(store, edit changed, runs, Map.of_pairs([(newer, older)]))
}

// Replaces the store's segments with one for each run.
fn reseal_runs(
  store: Store,
  edit changed: Manifest,
  runs: [List<Entry>],
  successors: Map<KindId, KindId>,
) {
  changed.segments.clear()
  for batch in runs.chunks(segments_at_once()) {
    for index, resealed in cores.map(batch, entries => reseal(store, entries, successors)) {
      entry = match resealed {
        some(sealed) => store.save_segment(edit changed, sealed)
        none => batch[index][0]
      }

      changed.segments.push(entry)
    }
  }
}

// Divides the segments into runs that each fit in one. Only neighbors are joined, which keeps every
// line's number.
fn runs_of(entries: [Entry], limit: SegmentBytes) -> List<List<Entry>> {
  claim result.flat_map(joined => joined) == entries

  var runs = List<List<Entry>>(), current = List<Entry>(), text_bytes = 0
  for at, entry in entries {
    invariant runs.flat_map(joined => joined) + current == entries[..at]

    if not current.is_empty() and text_bytes + entry.text_bytes > limit {
      runs.push(replace(edit current, []))
      text_bytes = 0
    }

    current.push(entry)
    text_bytes += entry.text_bytes
  }

  if not current.is_empty() { runs.push(current) }
  runs
}

// Returns the run's lines as one segment, or none if it's a single segment that can stay as it is.
fn reseal(store: Store, entries: [Entry], successors: Map<KindId, KindId>) -> Sealed? {
  if entries is [only] and not has_unified_kind(store, only, successors) { return none }

  var text = List<u8>(), kinds = List<KindId>()
  for entry in entries {
    store.read_segment(entry, opened => {
      text.append(opened.text())
      for place in opened.places() {
        kind = opened.groups[place.group].kind
        kinds.push(successors.get(kind) else kind)
      }
    })
  }

  segment.seal(text, kinds)
}

fn has_unified_kind(store: Store, entry: Entry, successors: Map<KindId, KindId>) -> Bool {
  if successors.is_empty() { return false }
  store.read_segment(entry, opened => opened.groups.any(group => successors.has(group.kind)))
}
