// The arguments that choose lines, and the query that they stand for in a store.
import cli
import error
import system
import ./catalog { Kind, KindId }
import ./manifest { Manifest }
import ./pieces
import ./probe { Condition }
import ./search { Query }

// A slot holds one word, so anything else would quietly match no line.
pub type Value = Text
  where pieces.is_word(it), "has to be one word. Search for anything longer as a TEXT"

pub data Filter {
  texts: List<Text>,           // only lines that contain this
  values: List<Value>,         // only lines that have this as a whole word, in any slot or wording
  kind: KindId?,               // only lines of this kind
  slots: List<(Size, Value)>,  // only lines that have VALUE in that kind's slot N
  new_after: Text?,            // only the kinds that first appeared after this upgrade
} where slots.is_empty() or kind is not none, "--slot needs --kind"

pub Filter is cli.Cli {
  texts as "TEXT",
  values as "--value VALUE",
  kind as "--kind ID",
  slots as "--slot N=VALUE",
  new_after as "--new-after MARK"
}

pub fn Filter.query(self, held: Manifest) -> Query {
  var conditions = List<Condition>()
  if @kind is some(id) {
    kind = held.catalog.kinds.first_where(kind => kind.id == id)
      else fail error.other("there's no kind {id}, or a merge has unified it with another")
    for (slot, value) in @slots { conditions.push(slot_condition(kind, slot, value)) }
  }

  for value in @values { conditions.push(:value(system.raw_name_bytes(value))) }
  for text in @texts { conditions.push(:text(system.raw_name_bytes(text))) }
  Query { kinds: @wanted_kinds(held), probes: probe.probes_for(conditions) }
}

fn Filter.wanted_kinds(self, held: Manifest) -> Set<KindId> {
  new_from = match @new_after {
    some(name) => held.marks.get(name) else fail error.other("there's no mark {name}")
    none => 1
  }

  var wanted = Set<KindId>()
  for kind in held.catalog.kinds {
    if kind.first_line >= new_from and (@kind is none or @kind == kind.id) { wanted.add(kind.id) }
  }

  wanted
}

// This goes by the slot's position, since a segment's template has a fixed piece there if all of
// its lines have the same value.
fn slot_condition(kind: Kind, slot: Size, value: Value) -> Condition {
  word = kind.wording.word_of_slot(slot) else fail error.other("kind {kind.id} has no slot {slot}")
  :value_at(pieces.position_of_word(word), system.raw_name_bytes(value))
}
