// Finds the distinct wordings in a batch of lines. A batch usually has only a few, so the slower
// work of choosing a kind is done once for each of them, and not for each line.
part proofs/survey

import ./delimited { ended }
import ./pieces { is_cut }
import ./slots { SlotRule }
import ./wording { Wording, is_wording_of }

// A wording, and the index of the first line that has it.
pub data Sample { wording: Wording, line: Size }

pub type Survey { pub readonly samples: List<Sample>, pub readonly sample_of_line: List<Size> }
  claim every index, sample in @sample_of_line {
    sample < @samples.size and @samples[sample].line <= index
  }

  claim every sample in @samples { wording.keeps_share(sample.wording, 100) }

  // The samples are in the order of their lines.
  claim every later in 0..@samples.size {
    @samples[later].line < @sample_of_line.size
      and every earlier in 0..later { @samples[earlier].line < @samples[later].line }
  }

pub fn Survey.of(lines: [[u8]], rule: SlotRule) -> Survey {
  claim result.sample_of_line.size == lines.size

  // Each line's sample has its wording, and no line before the sample's own has.
  claim every index, sample in result.sample_of_line {
    is_wording_of(result.samples[sample].wording, pieces.cut(lines[index]), rule)
  }

  claim every sample in result.samples {
    every earlier in 0..sample.line {
      not is_wording_of(sample.wording, pieces.cut(lines[earlier]), rule)
    }
  }

  var samples = List<Sample>(), sample_of_line = List<Size>()
  var seen = Map<List<u8>, Size>(), key = List<u8>()
  for index, line in lines {
    invariant sample_of_line.size == index
    invariant every done, sample in sample_of_line {
      sample < samples.size
        and samples[sample].line <= done
        and is_wording_of(samples[sample].wording, pieces.cut(lines[done]), rule)
    }

    invariant every later in 0..samples.size {
      samples[later].line < index
        and every earlier in 0..later { samples[earlier].line < samples[later].line }
    }

    invariant every known, sample in seen {
      sample < samples.size and is_key_of(known, samples[sample].wording, rule)
    }

    invariant every done in 0..index { is_among(key_of(pieces.cut(lines[done]), rule), seen) }
    invariant every sample in samples {
      every earlier in 0..sample.line {
        not is_wording_of(sample.wording, pieces.cut(lines[earlier]), rule)
      }
    }

    write_key(line, rule, edit key)
    sample = seen.get_or_insert(key, samples.size)
    if sample == samples.size {
      first = Wording.of_line(line, rule)
      proof key_tells_wording(first, pieces.cut(line), rule)
      samples.push(Sample { wording: first, line: index })
    }

    sample_of_line.push(sample)
  }

  Survey { samples, sample_of_line }
}

// Two lines have the same key exactly when they have the same wording.
pub fn write_key(line: [u8], rule: SlotRule, edit key: List<u8>) {
  claim key == key_of(pieces.cut(line), rule)

  key.clear()
  line_pieces = pieces.cut(line)
  for word in 0..line_pieces.size / 2 {
    invariant key == ended(fixed_texts(line_pieces, rule)[..word], ' ')

    at = pieces.position_of_word(word)
    if not rule.is_slot_from_start(line_pieces, at) { key.extend(line_pieces[at]) }
    key.push(' ')
  }
}
