// Where each slot used to be. This is apart from the items' histories, which forget whatever no
// reader last saw, and so can't say what a folder held at an old revision.
//
// A slot counts as having been in its first parent from the start. That does no harm, since a mark
// from before an item was added covers nothing of it.
part of tree

// A slot was in this parent from the end of its previous stay, through the revision `until`.
pub data Stay { parent: Slot, until: Revision }

// A folder, and the revisions `from..=until` during which something was beneath it.
pub data Span { folder: Slot, from: Revision, until: Revision }

// Returns the revision since which a slot has been in its parent, or 0 if it has never moved.
pub fn Tree.arrival(self, slot: Slot) -> Revision {
  last = @past.get(slot)?.last() else return 0
  last.until + 1
}

// Returns the parent that a slot had at a revision, and since when.
pub fn Tree.parent_as_of(self, slot: Slot, revision: Revision) -> Span {
  stays = @past.get(slot)
    else return Span { folder: @parent(slot) else root, from: 0, until: revision }
  at = stays.partition_point(stay => stay.until < revision)
  Span {
    folder: stays.get(at)?.parent else @nodes.get(slot)?.parent else root,
    from: if at == 0 { 0 } else { stays[at - 1].until + 1 },
    until: revision,
  }
}

// Whether a slot was `top` or was beneath it at a revision.
pub fn Tree.was_within(self, slot: Slot, top: Slot, revision: Revision) -> Bool {
  var at = slot
  while at != top and at != root { at = @parent_as_of(at, revision).folder }
  at == top
}

// Calls `visit` with a span, and then with each folder that was above its folder during it, until
// `visit` returns false. The latest come first, and for any one revision, the nearest.
pub fn Tree.trace(self, first: Span, visit: fn(Span) -> Bool) {
  var span = first, earlier = List<Span>()
  while visit(span) {
    if span.folder == root { span = earlier.pop() else return }
    above = @parent_as_of(span.folder, span.until)
    if above.from > span.from { earlier.push(Span { ..span, until: above.from - 1 }) }
    span = Span { ..above, from: max(above.from, span.from) }
  }
}

// Returns the spans in which a folder was above a slot but not above its present parent, or the
// other way around. It may return others too.
pub fn Tree.detours(self, slot: Slot) -> List<Span> {
  stays = @past.get(slot) else return []
  var detours = List<Span>(), from: Revision = 0
  for stay in stays {
    taken = @spans(Span { folder: stay.parent, from, until: stay.until })
    direct = @spans(Span { folder: @parent(slot) else root, from, until: stay.until })
    detours.append(taken.difference(direct).keys() + direct.difference(taken).keys())
    from = stay.until + 1
  }

  detours
}

fn Tree.spans(self, first: Span) -> Set<Span> {
  var spans = Set<Span>()
  @trace(first, span => {
    spans.add(span)
    true
  })

  spans
}

// Whether a slot exists, or is a forgotten folder that the past still runs through.
pub fn Tree.knows(self, slot: Slot) -> Bool { @nodes.has(slot) or @past.has(slot) }

// Forgets the tree's shape before `oldest`, except at the revisions in `wanted`. Any other revision
// then looks like the next one that's remembered, so the past never has a cycle.
pub fn Tree.forget_past(edit self, oldest: Revision, wanted: [Revision]) {
  early = wanted.filter(revision => revision < oldest).sorted()
  for slot, edit stays in @past {
    exists = @nodes.has(slot)
    stays = stays.filter_map(stay => {
      if exists and stay.until >= oldest { return stay }
      at = early.partition_point(revision => revision <= stay.until)
      Stay { ..stay, until: try early.get(at - 1) }
    })

    stays.dedup_by(stay => stay.until)
  }

  var pending = @past.keys().filter(slot => @nodes.has(slot)), reached = Set<Slot>()
  while pending.pop() is some(slot) {
    stays = @past.get(slot) else continue
    if not stays.is_empty() and reached.add(slot) { pending.append(stays.map(stay => stay.parent)) }
  }

  @past.retain((slot, _) => reached.has(slot))
}

// Returns the stays that ended before a revision.
pub fn Tree.past_before(self, revision: Revision) -> Map<Slot, List<Stay>> {
  var past = Map<Slot, List<Stay>>()
  for slot, stays in @past {
    ended = stays.filter(stay => stay.until < revision)
    if not ended.is_empty() { past[slot] = ended }
  }

  past
}

// Gives a loaded tree its past, and brings it up to the revision `now`. Returns false if the past
// is damaged.
pub fn Tree.load_past(edit self, take past: Map<Slot, List<Stay>>, now: Revision) -> Bool {
  @past = past
  for slot, stays in @past {
    if slot == root or stays.is_empty() { return false }
    if any at in 1..stays.size { stays[at - 1].until >= stays[at].until } { return false }
    @next_slot = max(@next_slot, Slot.of(slot + 1) else return false)
  }

  // Exits aren't saved, and it's safe to assume a recent one.
  for slot, edit node in @nodes {
    if slot != root { node.last_exit = now }
  }

  prove has_same_index(old @nodes, @nodes)
  proof same_index_is_sound(old @nodes, @nodes)

  @touch(root, now)

  // A cycle would last until one of its stays ended, so those revisions are enough to check.
  @past.all((_, stays) => stays.all(stay => @has_known_parent(stay)))
    and @past.all((_, stays) => stays.all(stay => @leads_to_root(stay)))
}

fn Tree.has_known_parent(self, stay: Stay) -> Bool {
  @nodes.has(stay.parent) or @arrival(stay.parent) > stay.until
}

fn Tree.leads_to_root(self, stay: Stay) -> Bool {
  var at = stay.parent
  for _ in 0..@nodes.size + @past.size {
    if at == root { return true }
    at = @parent_as_of(at, stay.until).folder
  }

  false
}
