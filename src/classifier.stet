// Chooses a kind for each line that's added.
part proofs/classifier

import parallel
import ./catalog { Catalog, Kind, KindId, LineNumber, all_in_order }
import ./grouping { Groups }
import ./survey { Sample, Survey }
import ./trie { Trie }
import ./wording { Share, Wording }

// A catalog, with the index that adding lines needs.
pub type Classifier { pub readonly catalog: Catalog, index: Trie }
  claim @index.size == @catalog.kinds.size
  claim every position, kind in @catalog.kinds { @index.has(kind.wording.words, position) }

pub fn Classifier.new(take catalog: Catalog) -> Classifier {
  claim result.catalog == catalog

  var index = Trie()
  for kind in catalog.kinds { index.add(kind.wording.words) }
  Classifier { catalog, index }
}

// Returns the kind of each line in a batch that begins at line `first_line`. A line that fits a
// known kind gets it, and the rest are grouped into new kinds. No known kind gains a slot here.
pub fn Classifier.classify(
  edit self,
  lines: [[u8]],
  found: Survey,
  first_line: LineNumber,
) -> List<KindId> {
  require @catalog.kinds.is_empty()
    or @catalog.kinds[@catalog.kinds.size - 1].first_line < first_line

  claim @catalog.share == old @catalog.share
  claim keeps_kinds(@catalog.kinds, old @catalog.kinds)

  // No kind forgets a message.
  claim every id: KindId {
    every message: Wording {
      every line: LineNumber {
        if (old @catalog).has_message(id, message, line) { @catalog.has_message(id, message, line) }
      }
    }
  }

  // Each line's kind stands for it, and is no newer than the batch's first line with that wording.
  claim result.size == found.sample_of_line.size and every index, sample in found.sample_of_line {
    @catalog.has_message(
      result[index],
      found.samples[sample].wording,
      first_line + found.samples[sample].line,
    )
  }

  // A message that comes again never gets a kind that first appeared after it did.
  claim every index, sample in found.sample_of_line {
    message = found.samples[sample].wording
    every id: KindId {
      every line: LineNumber {
        if (old @catalog).has_message(id, message, line) {
          @catalog.has_message(result[index], message, line)
        }
      }
    }
  }

  proof all_in_order(@catalog.kinds)
  Choices { kind_of_sample, new_kinds } = @choose_kinds(found)
  @add_kinds(new_kinds, lines, first_line)
  found.sample_of_line.map(sample => kind_of_sample[sample])
}

// A kind that has yet to be added, and the index of its first line in the batch.
data NewKind { wording: Wording, line: Size }

// The ids in `kind_of_sample` suppose that `new_kinds` are added next, in order.
data Choices { kind_of_sample: List<KindId>, new_kinds: List<NewKind> }

fn Classifier.choose_kinds(edit self, found: Survey) -> Choices {
  claim has_same_kinds(@catalog, old @catalog)
  claim are_new_kinds(result.new_kinds, @catalog.share)
  claim result.kind_of_sample.size == found.samples.size and every at, sample in found.samples {
    is_known(@catalog.kinds, result.kind_of_sample[at], sample.wording)
      or is_new(result.new_kinds, result.kind_of_sample[at] - @catalog.next_id, sample)
  }

  claim every at, id in result.kind_of_sample {
    is_oldest(old @catalog.kinds, id, found.samples[at].wording)
  }

  fits = parallel.map(found.samples, sample => @oldest_fit(sample.wording))
  var groups = Groups.new(@catalog.share), kind_of_sample = List<KindId>(), firsts = List<Size>()
  for at, sample in found.samples {
    invariant kind_of_sample.size == at and firsts.size == groups.wordings.size
    invariant every first in firsts { at > 0 and first <= found.samples[at - 1].line }
    invariant every group in 1..firsts.size { firsts[group - 1] < firsts[group] }

    invariant every done, id in kind_of_sample {
      group = id - @catalog.next_id
      is_known(@catalog.kinds, id, found.samples[done].wording)
        or (0 <= group < firsts.size
          and wording.stands_for(groups.wordings[group], found.samples[done].wording)
          and firsts[group] <= found.samples[done].line)
    }

    if fits[at] is some(position) {
      kind_of_sample.push(@join_kind(position, sample.wording))
    } else {
      group = groups.add(sample.wording)
      if group == firsts.size { firsts.push(sample.line) }
      kind_of_sample.push(@catalog.next_id + group)
    }
  }

  new_kinds = List.filled_by(firsts.size, group => {
    NewKind { wording: groups.wordings[group], line: firsts[group] }
  })

  Choices { kind_of_sample, new_kinds }
}

fn Classifier.add_kinds(edit self, new_kinds: [NewKind], lines: [[u8]], first_line: LineNumber) {
  proved require are_new_kinds(new_kinds, @catalog.share)
  proved require every kind in @catalog.kinds { kind.first_line < first_line }

  spec known = old @catalog.kinds
  claim @catalog.share == old @catalog.share
  claim @catalog.kinds.size == known.size + new_kinds.size and @catalog.kinds[..known.size] == known
  claim every at, added in new_kinds {
    kind = @catalog.kinds[known.size + at]
    kind.id == old @catalog.next_id + at
      and kind.wording == added.wording
      and kind.first_line == first_line + added.line
  }

  for added in new_kinds {
    @index.add(added.wording.words)
    @catalog.add_kind(added.wording, first_line + added.line, lines[added.line])
  }
}

// Returns the position of the oldest kind that takes the wording as it is. So a wording that was
// seen before never moves to a newer one.
fn Classifier.oldest_fit(self, added: Wording) -> Size? {
  claim is_oldest_fit(@catalog, result, added)

  @index.first_fit(added.words, at => added.fits(@catalog.kinds[at].wording.words, @catalog.share))
}

fn Classifier.join_kind(edit self, position: Size, added: Wording) -> KindId {
  proved require position < @catalog.kinds.size
  proved require wording.fits_in(added, @catalog.kinds[position].wording.words, @catalog.share)

  claim has_same_kinds(@catalog, old @catalog)
  claim result == @catalog.kinds[position].id and is_known(@catalog.kinds, result, added)

  @catalog.add_to_kind(position, added)
  @catalog.kinds[position].id
}
