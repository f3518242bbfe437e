// Where each slot used to be. This is apart from the items' histories, which forget whatever no
// reader last saw, and so can't say what a folder held at an old revision.
//
// A slot counts as having been in its first parent from the start. That does no harm, since a mark
// from before an item was added covers nothing of it.
part of tree

// A slot was in this parent from the end of its previous stay, through the revision `until`.
pub data Stay { parent: Slot, until: Revision }

// A folder, and the revisions `from..=until` during which something was beneath it.
pub data Span { folder: Slot, from: Revision, until: Revision }

// Returns the revision since which a slot has been in its parent, or 0 if it has never moved.
pub fn Tree.arrival(self, slot: Slot) -> Revision {
  last = @past.get(slot)?.last() else return 0
  last.until + 1
}

// Returns the parent that a slot had at a revision, and since when.
pub fn Tree.parent_as_of(self, slot: Slot, revision: Revision) -> Span {
  stays = @past.get(slot)
    else return Span { folder: @parent(slot) else root, from: 0, until: revision }
  at = stays.partition_point(stay => stay.until < revision)
  Span {
    folder: stays.get(at)?.parent else @parent(slot) else root,
    from: if at == 0 { 0 } else { stays[at - 1].until + 1 },
    until: revision,
  }
}

// Whether a slot was `top` or was beneath it at a revision.
pub fn Tree.was_within(self, slot: Slot, top: Slot, revision: Revision) -> Bool {
  var at = slot
  while at != top and at != root { at = @parent_as_of(at, revision).folder }
  at == top
}

// Calls `visit` with a span, and then with each folder that was above its folder during it, until
// `visit` returns false. The latest come first, and for any one revision, the nearest.
pub fn Tree.trace(self, first: Span, visit: fn(Span) -> Bool) {
  var span = first, earlier = List<Span>()
  while visit(span) {
    if span.folder == root { span = earlier.pop() else return }
    above = @parent_as_of(span.folder, span.until)
    if above.from > span.from { earlier.push(Span { ..span, until: above.from - 1 }) }
    span = Span { ..above, from: max(above.from, span.from) }
  }
}
