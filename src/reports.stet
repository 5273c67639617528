// The commands that only read a store.
import io
import ./filter { Filter }
import ./manifest { Manifest }
import ./search { Effort }
import ./store

pub fn cat(folder: Path, held: Manifest) {
  var left = held.segments.size
  io.with_stdout(print => {
    store.scan(
      folder,
      held,
      (opened, _) => opened.text(),
      text => {
        left -= 1
        print(if left == 0 and held.ends_mid_line { text[..text.size - 1] } else { text })
      },
    )
  })
}

// The matching lines of one segment.
data Excerpt { text: List<u8>, line_count: Size, effort: Effort }

pub fn print_matches(folder: Path, held: Manifest, wanted: Filter, numbered: Bool, stats: Bool) {
  query = wanted.query(held)
  var effort = Effort {}, rebuilt = 0
  io.with_stdout(print => {
    store.scan(
      folder,
      held,
      (opened, first_line) => {
        found = search.find(opened, query)
        places = found.places(opened)
        var text = List<u8>()
        opened.rebuild(places, edit text, (place, edit out) => {
          if numbered { out.extend("{first_line + place.line}:") }
        })

        Excerpt { text, line_count: places.size, effort: found.effort }
      },
      excerpt => {
        print(excerpt.text)
        rebuilt += excerpt.line_count
        effort.add(excerpt.effort)
      },
    )
  })

  if stats {
    io.print_error("""
      templates skipped: {effort.templates_skipped} of {effort.templates}
      columns searched: {effort.columns_read}
      lines rebuilt: {rebuilt} of {held.line_count()}
      """)
  }
}
