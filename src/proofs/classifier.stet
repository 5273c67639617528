// The terms that the steps of an add are described in.
part of classifier

// Whether all of the earlier kinds are still there, with the same words and all of their messages.
spec fn keeps_kinds(later: [Kind], earlier: [Kind]) -> Bool {
  earlier.size <= later.size and every at, kind in earlier {
    later[at].id == kind.id
      and later[at].first_line == kind.first_line
      and later[at].wording.words == kind.wording.words
      and wording.stands_for(later[at].wording, kind.wording)
  }
}

// Whether the only change is that some kinds stand for more messages.
spec fn has_same_kinds(later: Catalog, earlier: Catalog) -> Bool {
  later.share == earlier.share
    and later.next_id == earlier.next_id
    and later.kinds.size == earlier.kinds.size
    and keeps_kinds(later.kinds, earlier.kinds)
}

spec fn is_known(kinds: [Kind], id: Int, message: Wording) -> Bool {
  any kind in kinds { kind.id == id and wording.stands_for(kind.wording, message) }
}

// Whether no kind that's older than this one stands for the message.
spec fn is_oldest(kinds: [Kind], id: Int, message: Wording) -> Bool {
  every kind in kinds {
    if wording.stands_for(kind.wording, message) { id <= kind.id }
  }
}

// Whether the message fits the kind at this position, if any, and no older kind stands for it.
spec fn is_oldest_fit(of: Catalog, position: Size?, message: Wording) -> Bool {
  match position {
    some(at) => at < of.kinds.size
      and wording.fits_in(message, of.kinds[at].wording.words, of.share)
      and is_oldest(of.kinds, of.kinds[at].id, message)
    none => is_oldest(of.kinds, of.next_id, message)
  }
}

spec fn is_new(new_kinds: [NewKind], at: Int, sample: Sample) -> Bool {
  0 <= at < new_kinds.size
    and wording.stands_for(new_kinds[at].wording, sample.wording)
    and new_kinds[at].line <= sample.line
}

spec fn are_new_kinds(new_kinds: [NewKind], share: Share) -> Bool {
  (every added in new_kinds { wording.keeps_share(added.wording, share) })
    and every at in 1..new_kinds.size { new_kinds[at - 1].line < new_kinds[at].line }
}
