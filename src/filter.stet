// The arguments that choose lines, and the query that they stand for in a store.
import cli
import system { raw_name_bytes }
import ./catalog { Kind, KindId }
import ./interval { Interval }
import ./manifest { Manifest }
import ./pieces
import ./probe { Condition }
import ./search { Query }
import ./wording { Wording }

// A slot holds one word, so anything else would quietly match no line.
pub type Value = Text
  where pieces.is_word(it), "has to be one word. Search for anything longer as a TEXT"

pub data Filter {
  texts: List<Text>,           // only lines that contain this
  values: List<Value>,         // only lines that have this as a whole word, in any slot or wording
  kind: KindId?,               // only lines of this kind
  slots: List<(Size, Value)>,  // only lines that have VALUE in that kind's slot N
  new_after: Text?,            // only the kinds that first appeared after this upgrade
  before: Text?,               // only lines before this upgrade
  after: Text?,                // only lines after this upgrade
} where slots.is_empty() or kind is not none, "--slot needs --kind"

pub Filter is cli.Cli {
  texts as "TEXT",
  values as "--value VALUE",
  kind as "--kind ID",
  slots as "--slot N=VALUE",
  new_after as "--new-after MARK",
  before as "--before MARK",
  after as "--after MARK"
}

pub type FilterWithKind = Filter where it.kind is not none, "--kind is needed"

// Whether --kind and --new-after allow this kind.
spec fn Filter.allows_kind(self, kind: Kind, held: Manifest) -> Bool {
  (@kind is none or @kind == kind.id) and match @new_after {
    some(name) => held.marks.get(name) is some(line) and kind.first_line >= line
    none => true
  }
}

// Whether --before and --after allow the line with this number.
spec fn Filter.allows_number(self, number: Int, held: Manifest) -> Bool {
  (if @before is some(name) { held.marks.get(name) is some(line) and number < line })
    and if @after is some(name) { held.marks.get(name) is some(line) and number >= line }
}

// Whether the line with these pieces has every text, value and slot that was asked for.
spec fn Filter.allows_line(self, kind: Kind, line: [[u8]]) -> Bool {
  (every text in @texts { pieces.joined(line).contains(raw_name_bytes(text)) })
    and (every value in @values {
      any piece in line { piece == raw_name_bytes(value) }
    })
    and every (slot, value) in @slots { has_in_slot(line, kind, slot, raw_name_bytes(value)) }
}

spec fn has_in_slot(line: [[u8]], kind: Kind, slot: Int, value: [u8]) -> Bool {
  any word in 0..line.size / 2 {
    kind.wording.has_slot_number(word, slot) and line[2 * word + 1] == value
  }
}

pub fn Filter.query(self, held: Manifest) -> Query {
  // Every argument counts, and nothing else does.
  claim if succeeds {
    every kind in held.catalog.kinds {
      every line: [[u8]] {
        if pieces.is_cut(line) {
          result.accepts(kind.id, line) == (@allows_kind(kind, held) and @allows_line(kind, line))
        }
      }
    }
  }

  claim if succeeds {
    every number in 1..held.next_line() {
      result.lines.covers(number) == @allows_number(number, held)
    }
  }

  // A kind that had a message before the mark isn't new after it.
  claim if succeeds and @new_after is some(name) and held.marks.get(name) is some(mark) {
    every id in result.kinds {
      every message: Wording { not held.catalog.has_message(id, message, mark - 1) }
    }
  }

  proof catalog.ids_are_unique(held.catalog)
  probes = probe.probes_for(@conditions(held))
  Query { kinds: @wanted_kinds(held), probes, lines: @wanted_lines(held) }
}

fn Filter.wanted_lines(self, held: Manifest) -> Interval {
  Interval {
    start: if @after is some(name) { held.line_of_mark(name) } else { 1 },
    end: if @before is some(name) { held.line_of_mark(name) } else { held.next_line() },
  }
}

fn Filter.conditions(self, held: Manifest) -> List<Condition> {
  claim if succeeds {
    every kind in held.catalog.kinds {
      every line: [[u8]] {
        if pieces.is_cut(line) and (@kind is none or @kind == kind.id) {
          (every condition in result { probe.meets(line, condition) }) == @allows_line(kind, line)
        }
      }
    }
  }

  proof catalog.ids_are_unique(held.catalog)
  var in_slots = List<Condition>()
  if @kind is some(id) {
    kind = held.catalog.kind(id)
    for (slot, value) in @slots { in_slots.push(slot_condition(kind, slot, value)) }
  }

  values: List<Condition> = @values.map(value => :value(raw_name_bytes(value)))
  texts: List<Condition> = @texts.map(text => :text(raw_name_bytes(text)))
  in_slots + values + texts
}

fn Filter.wanted_kinds(self, held: Manifest) -> Set<KindId> {
  claim if succeeds {
    every id: KindId {
      result.has(id)
        == any kind in held.catalog.kinds { kind.id == id and @allows_kind(kind, held) }
    }
  }

  new_from = if @new_after is some(name) { held.line_of_mark(name) } else { 1 }
  var wanted = Set<KindId>()
  for kind in held.catalog.kinds {
    if kind.first_line >= new_from and (@kind is none or @kind == kind.id) { wanted.add(kind.id) }
  }

  wanted
}

// This goes by the slot's position, since a segment's template has a fixed piece there if all of
// its lines have the same value.
fn slot_condition(kind: Kind, slot: Size, value: Value) -> Condition {
  claim if succeeds {
    every line: [[u8]] {
      if pieces.is_cut(line) {
        probe.meets(line, result) == has_in_slot(line, kind, slot, raw_name_bytes(value))
      }
    }
  }

  :value_at(kind.position_of_slot(slot), raw_name_bytes(value))
}
