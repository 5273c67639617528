// The ways that the scenarios damage one of a store's files.
import server/scenarios { main_host, remove_file, write_file }
import ./stores { saved_file }

type Bits = u8 where it != 0

// A position counts around the file, so every value of this type does some harm.
pub type Harm =
  | missing
  | unreadable
  | last_byte_lost
  | cut_at(position: u16)
  | replaced_by(contents: List<u8>)
  // These two keep the file's size, so they only show when it's read.
  | reversed
  | flipped(position: u16, bits: Bits)

// A file that's neither a segment nor a manifest.
pub const junk: Harm = :replaced_by(copy "damaged".bytes)

pub fn damage(path: Str, harm: Harm) {
  var saved = saved_file(path)
  match harm {
    :missing => remove_file(path)
    :unreadable => main_host().edit_disk(disk => disk.denied.push(path))
    :last_byte_lost => write_file(path, saved[..saved.size - 1])
    :cut_at(position) => write_file(path, saved[..Int(position) % saved.size])
    :replaced_by(contents) => write_file(path, contents)
    :reversed => write_file(path, saved.reversed())
    :flipped(position, bits) => {
      saved[Int(position) % saved.size] ^= bits
      write_file(path, saved)
    }
  }
}
