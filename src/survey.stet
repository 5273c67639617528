// Finds the distinct wordings in a batch of lines. A batch usually has only a few, so the slower
// work of choosing a kind is done once for each of them, and not for each line.
import ./pieces
import ./wording { Wording }

// A wording, and the index of the first line that has it.
pub data Sample { wording: Wording, line: Size }

// The samples are in the order of their lines.
pub data Survey { samples: List<Sample>, sample_of_line: List<Size> }

pub fn Survey.of(lines: [[u8]]) -> Survey {
  var survey = Survey { samples: [], sample_of_line: [] }
  var seen = Map<List<u8>, Size>(), key = List<u8>()
  for index, line in lines {
    write_key(line, edit key)
    sample = seen.get_or_insert(key, survey.samples.size)
    if sample == survey.samples.size {
      survey.samples.push(Sample { wording: Wording.of_line(line), line: index })
    }

    survey.sample_of_line.push(sample)
  }

  survey
}

// Two lines have the same key exactly when they have the same wording.
fn write_key(line: [u8], edit key: List<u8>) {
  key.clear()
  line_pieces = pieces.cut(line)
  for at in 1..line_pieces.size by 2 {
    if not wording.is_number_like(line_pieces[at]) { key.extend(line_pieces[at]) }
    key.push(' ')
  }
}
