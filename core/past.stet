// Where each slot used to be. This is apart from the items' histories, which forget whatever no
// reader last saw, and so can't say what a folder held at an old revision.
//
// A slot counts as having been in its first parent from the start. That does no harm, since a mark
// from before an item was added covers nothing of it.
part of tree

// A slot was in this parent from the end of its previous stay, through the revision `until`.
pub data Stay { parent: Slot, until: Revision }

// Each slot's earlier parents, in order.
pub type Past = Map<Slot, List<Stay>>

// For each folder, the revision of the last move by anything that has ever been beneath it. From
// then on it has held the same slots, in the same places, however the rest of the tree has changed.
pub type LastMoves = Map<Slot, Revision>

type Children = Map<Slot, List<Slot>>

// A folder, and the revisions `from..=until` during which something was beneath it.
pub data Span { folder: Slot, from: Revision, until: Revision }

// Returns the revision since which a slot has been in its parent, or 0 if it has never moved.
pub fn Tree.arrival(self, slot: Slot) -> Revision {
  claim if @has(slot) { result <= @changed_at(slot) }
  claim every revision: Revision {
    revision < result or @parent_at(slot, revision) == (@above(slot) else root)
  }

  last = @past.get(slot)?.last() else return 0
  last.until + 1
}

// Returns the parent that a slot had at a revision, and since when.
pub fn Tree.parent_as_of(self, slot: Slot, revision: Revision) -> Span {
  claim result.from <= revision, result.until == revision
  claim every other: Revision {
    if result.from <= other <= revision { @parent_at(slot, other) == result.folder }
  }

  find_parent(@nodes, @past, slot, revision)
}

inline fn find_parent(nodes: Nodes, past: Past, slot: Slot, revision: Revision) -> Span {
  proved require has_sound_past(nodes, past)
  claim result.from <= revision, result.until == revision
  claim every other: Revision {
    if result.from <= other <= revision {
      shape_of(nodes, past).parent_at(slot, other) == result.folder
    }
  }

  stays = past.get(slot)
    else return Span { folder: nodes[slot].parent else root, from: 0, until: revision }
  at = stays.partition_point(stay => stay.until < revision)
  prove every other: Revision {
    if at < stays.size and (at == 0 or stays[at - 1].until < other) and other <= revision {
      parent_during(stays, other) == stays[at].parent
    }
  } by {
    first_stay_decides(stays, at, other)
  }

  Span {
    folder: stays.get(at)?.parent else nodes.get(slot)?.parent else root,
    from: if at == 0 { 0 } else { stays[at - 1].until + 1 },
    until: revision,
  }
}

// Whether a slot was `top` or was beneath it at a revision.
pub fn Tree.was_within(self, slot: Slot, top: Slot, revision: Revision) -> Bool {
  claim result == @was_in(slot, top, revision)

  var at = slot
  while at != top and at != root {
    invariant @was_in(at, top, revision) == @was_in(slot, top, revision)

    proof one_step_up(shape_of(@nodes, @past), at, top, revision)
    at = @parent_as_of(at, revision).folder
  }

  at == top
}

// Whether a slot, or a folder that it was beneath at a revision, passes a test.
pub fn Tree.was_within_any(self, slot: Slot, revision: Revision, is_top: fn(Slot) -> Bool) -> Bool {
  claim result == any top: Slot { top != root and @was_in(slot, top, revision) and is_top(top) }

  var at = slot
  while at != root {
    invariant every top: Slot {
      not is_top(top) or @was_in(at, top, revision) == @was_in(slot, top, revision)
    }

    prove every top: Slot {
      @was_in(at, top, revision) == (at == top or @was_beneath(at, top, revision))
    } by {
      one_step_up(shape_of(@nodes, @past), at, top, revision)
    }

    if is_top(at) { return true }
    at = @parent_as_of(at, revision).folder
  }

  false
}

// Returns some slots and all that was beneath them at a revision, wherever that is now. Parents
// come before their children, if they do in `tops`.
pub fn Tree.branches_as_of(self, tops: [Slot], revision: Revision) -> List<Slot> {
  claim every top in tops { result.has(top) }
  claim result.all_distinct(slot => slot),
    if @has_recorded_all() { @holds_children(result, revision) }

  changed = @changed_children(revision)
  var found = Set<Slot>(), at = 0
  for done, top in tops {
    invariant at == found.size, every other in tops[..done] { found.has(other) }
    invariant every folder in found { @has_children_in(found, folder, revision) }

    found.add(top)
    while at < found.size {
      invariant 0 <= at <= found.size, every other in tops[..=done] { found.has(other) }
      invariant every i in 0..at { @has_children_in(found, found.key_at(i), revision) }

      found.extend(@children_as_of(found.key_at(at), revision, changed))
      at += 1
    }
  }

  found.keys()
}

fn Tree.children_as_of(self, folder: Slot, revision: Revision, changed: Children) -> List<Slot> {
  proved require every slot: Slot { @is_listed_if_changed(changed, slot, revision) }
  claim every slot: Slot { result.has(slot) or not @was_child(slot, folder, revision) }

  settled = @children_since(folder, 0).filter(child => @latest(child) <= revision)

  settled + (changed.get(folder) else [])
}

// Returns the slots whose branches have changed after a revision, by the folder that they were in.
fn Tree.changed_children(self, revision: Revision) -> Children {
  claim every slot: Slot { @is_listed_if_changed(result, slot, revision) }

  var children = Children()
  slots = @descendants_since(root, revision)
  for at, slot in slots {
    invariant every done in slots[..at] { @is_listed_if_changed(children, done, revision) }

    folder = @parent_as_of(slot, revision).folder
    if not @has(folder) {
      panic("a folder is kept while a visit can still show what it held")
    }

    children.get_or_insert(folder, []).push(slot)
  }

  prove every slot: Slot {
    @above(slot) is none or (slot != root and @is_in(slot, root))
  }

  children
}

// A walk from a span through each folder that was above its folder during it. The latest come
// first, and for any one revision, the nearest.
pub type Trace { pub readonly span: Span, earlier: List<Span> = [] }
  claim @span.from <= @span.until and is_stacked(@earlier, @span.from)

pub fn Trace.new(first: Span) -> Trace {
  require first.from <= first.until
  claim every revision: Revision {
    result.reached(revision)
      == if first.from <= revision <= first.until { first.folder } else { root }
  }

  Trace { span: first }
}

pub fn Trace.next(edit self, tree: Tree) -> Span? {
  claim every revision: Revision {
    was = (old self).reached(revision)
    if result is some(span) and span.from <= revision <= span.until {
      was != root
        and span.folder == tree.parent_at(was, revision)
        and @reached(revision) == span.folder
    } else {
      @reached(revision) == was
        and (was == root or (result is some(later) and revision < later.from))
    }
  }

  claim if result is some(span) { span.from <= span.until <= old @span.until and span == @span }

  if @span.folder == root { @span = try @earlier.pop() }
  above = tree.parent_as_of(@span.folder, @span.until)
  if above.from > @span.from { @earlier.push(Span { ..@span, until: above.from - 1 }) }
  @span = Span { ..above, from: max(above.from, @span.from) }
  @span
}

// Returns the spans in which a folder was above a slot but not above its present parent, or the
// other way around. It may return others too.
pub fn Tree.detours(self, slot: Slot) -> List<Span> {
  claim every folder: Slot, revision: Revision {
    covers(result, folder, revision) or not @is_detour(slot, folder, revision)
  }

  prove has_sound_stays(@nodes, slot, stays_in(@past, slot))
  stays = @past.get(slot) else return []
  var detours = List<Span>(), from: Revision = 0
  for at, stay in stays {
    invariant from == if at == 0 { 0 } else { stays[at - 1].until + 1 }
    invariant every folder: Slot, revision: Revision {
      revision >= from
        or covers(detours, folder, revision)
        or not @is_detour(slot, folder, revision)
    }

    prove every revision: Revision {
      not from <= revision <= stay.until or @parent_at(slot, revision) == stay.parent
    } by {
      first_stay_decides(stays, at, revision)
    }

    detours.append(@differences(stay.parent, @parent(slot) else root, from, stay.until))
    from = stay.until + 1
  }

  detours
}

// Returns spans that cover each time that a folder held just one of two slots.
inline fn Tree.differences(self, a: Slot, b: Slot, from: Revision, until: Revision) -> List<Span> {
  claim every folder: Slot, revision: Revision {
    if from <= revision <= until and @was_in(a, folder, revision) != @was_in(b, folder, revision) {
      covers(result, folder, revision)
    }
  }

  taken = @spans(Span { folder: a, from, until })
  direct = @spans(Span { folder: b, from, until })
  differences = taken.difference(direct).keys() + direct.difference(taken).keys()
  prove every span in taken.keys() { direct.keys().has(span) or differences.has(span) }
  prove every span in direct.keys() { taken.keys().has(span) or differences.has(span) }
  differences
}

fn Tree.spans(self, first: Span) -> Set<Span> {
  claim every folder: Slot, revision: Revision {
    if first.from <= revision <= first.until {
      covers(result.keys(), folder, revision) == @was_in(first.folder, folder, revision)
    }
  }

  prove every slot: Slot, folder: Slot, revision: Revision {
    @was_in(slot, folder, revision) == (slot == folder or @was_beneath(slot, folder, revision))
  } by {
    one_step_up(shape_of(@nodes, @past), slot, folder, revision)
  }

  var spans = Set<Span>(), trace = Trace.new(first)
  spans.add(first)
  loop {
    invariant every folder: Slot, revision: Revision {
      if first.from <= revision <= first.until {
        @was_in(first.folder, folder, revision)
          == (covers(spans.keys(), folder, revision)
            or @was_beneath(trace.reached(revision), folder, revision))
      }
    }

    span = trace.next(self) else return spans
    spans.add(span)
  }
}

// Whether a slot exists, or is a forgotten folder that the past still runs through.
pub fn Tree.knows(self, slot: Slot) -> Bool { @nodes.has(slot) or @past.has(slot) }

pub fn add_stay(edit past: Past, slot: Slot, stay: Stay) {
  claim has_one_more(old past, past, slot, stay)
  claim every other: Slot { other == slot or past.has(other) == (old past).has(other) }
  claim every other: Slot, revision: Revision {
    past_parent(past, other, revision)
      == (past_parent(old past, other, revision)
        else if other == slot and revision <= stay.until { stay.parent } else { none })
  }

  past.get_or_insert(slot, []).push(stay)
}

// Leaves out the folders that have never held a slot that moved.
pub fn Tree.last_moves(self) -> LastMoves {
  claim @are_moves_by(result)

  // With the latest first, each folder is only written once.
  var movers = @past.keys().filter(slot => @has(slot)), last = LastMoves()
  movers.sort_by_int(slot => -@arrival(slot))
  for done, mover in movers {
    invariant every slot: Slot { @are_parents_noted(last, [], slot, last_move(last, slot)) }
    invariant every slot in movers[..done] { @are_parents_noted(last, [], slot, @arrival(slot)) }

    @note_move(edit last, mover)
  }

  prove every slot: Slot, revision: Revision {
    shape_of(@nodes, @past).is_move_by(last, slot, revision)
  } by {
    prove @are_parents_noted(last, [], slot, last_move(last, slot))
    if @has(slot) and @past.has(slot) {
      prove movers.has(slot)
      prove @are_parents_noted(last, [], slot, @arrival(slot))
      prove revision < @arrival(slot) or @parent_at(slot, revision) == (@above(slot) else root)
    }
  }

  last
}

fn Tree.note_move(self, edit last: LastMoves, mover: Slot) {
  proved require every slot: Slot { @are_parents_noted(last, [], slot, last_move(last, slot)) }
  claim every slot: Slot { @are_parents_noted(last, [], slot, last_move(last, slot)) }
  claim every slot: Slot { last_move(last, slot) >= last_move(old last, slot) }
  claim @are_parents_noted(last, [], mover, @arrival(mover))

  arrival = @arrival(mover)
  var pending = @all_parents(mover)
  while pending.pop() is some(folder) {
    invariant @are_parents_noted(last, pending, mover, arrival)
    invariant every slot: Slot {
      last_move(last, slot) == last_move(old last, slot)
        or (last_move(old last, slot) < last_move(last, slot) == arrival
          and @are_parents_noted(last, pending, slot, arrival))
    }

    if last_move(last, folder) >= arrival { continue }
    last[folder] = arrival
    pending.append(@all_parents(folder))
  }
}

pub fn last_move(last: LastMoves, folder: Slot) -> Revision { last.get(folder) else 0 }

// Returns each folder that a slot has been in.
fn Tree.all_parents(self, slot: Slot) -> List<Slot> {
  claim result.has(@above(slot) else root),
    every revision: Revision { result.has(@parent_at(slot, revision)) }

  var parents: List<Slot> = [@nodes.get(slot)?.parent else root]
  if @past.get(slot) is some(stays) { parents.append(stays.map(stay => stay.parent)) }
  parents
}

// Forgets the tree's shape before `oldest`, except at the revisions in `wanted`. Any other revision
// then looks like the next one that's remembered, so the past never has a cycle.
pub fn Tree.forget_past(edit self, oldest: Revision, wanted: [Revision]) {
  claim identical(@nodes, old @nodes)
  claim every revision: Revision {
    if revision >= oldest or wanted.has(revision) { (old self).agrees_at(self, revision) }
  }

  claim every last: LastMoves {
    if (old self).are_moves_by(last) { @are_moves_by(last) }
  }

  early = wanted.filter(revision => revision < oldest).sorted()
  for slot, edit stays in @past {
    stays = trimmed(stays, early, if @nodes.has(slot) { oldest } else { none })
  }

  spec after_trim = @past
  prove every slot: Slot {
    is_trimmed(
      stays_in(@past, slot),
      stays_in(old @past, slot),
      early,
      if @nodes.has(slot) { oldest } else { none },
    )
  }

  reached = reached_slots(@nodes, @past)
  @past.retain((slot, _) => reached.has(slot))
  prove every slot: Slot {
    stays_in(@past, slot) == stays_in(after_trim, slot)
      or (stays_in(@past, slot).is_empty() and not @nodes.has(slot))
  }

  prove has_sound_past(@nodes, @past)
  if not are_parents_known(@nodes, @past) { panic("a folder is kept while its stays are") }
  proof trim_is_sound(shape_of(old @nodes, old @past), shape_of(@nodes, @past), early, oldest)
  prove every last: LastMoves { @are_moves_by(last) or not (old self).are_moves_by(last) } by {
    trim_adds_no_move(shape_of(old @nodes, old @past), shape_of(@nodes, @past), early, oldest, last)
  }
}

// Returns the stays that say the same of the `early` revisions, and of those from `oldest` on.
fn trimmed(stays: [Stay], early: [Revision], oldest: Revision?) -> List<Stay> {
  claim if is_in_order(stays) and early.is_sorted() { is_trimmed(result, stays, early, oldest) }

  var kept = List<Stay>()
  for done, stay in stays {
    invariant if is_in_order(stays) and early.is_sorted() {
      is_trimmed(kept, stays[..done], early, oldest)
    }

    until = if oldest is some(since) and stay.until >= since {
      stay.until
    } else {
      early.get(early.partition_point(revision => revision <= stay.until) - 1) else continue
    }

    if kept.last() is not some(last) or last.until < until { kept.push(Stay { ..stay, until }) }
  }

  kept
}

// Returns the slots with stays that exist, or that the stays of those lead to.
fn reached_slots(nodes: Nodes, past: Past) -> Set<Slot> {
  claim every slot: Slot {
    result.has(slot) or not nodes.has(slot) or stays_in(past, slot).is_empty()
  }

  var pending = past.keys().filter(slot => nodes.has(slot)), reached = Set<Slot>()
  while pending.pop() is some(slot) {
    invariant every other: Slot {
      if nodes.has(other) and not stays_in(past, other).is_empty() {
        reached.has(other) or pending.has(other)
      }
    }

    stays = past.get(slot) else continue
    if not stays.is_empty() and reached.add(slot) { pending.append(stays.map(stay => stay.parent)) }
  }

  reached
}

// Returns the stays that ended before a revision.
pub fn Tree.past_before(self, revision: Revision) -> Past {
  claim @has_early_past(result, revision)

  var past = Past()
  for slot, stays in @past {
    invariant every done: Slot {
      stays_in(past, done)
        == if _rest.has(done) {
          []
        } else {
          stays_in(@past, done).filter(stay => stay.until < revision)
        }
    }

    ended = stays.filter(stay => stay.until < revision)
    if not ended.is_empty() { past[slot] = ended }
  }

  prove every slot: Slot, earlier: Revision {
    earlier >= revision
      or past_parent(@past, slot, earlier)
        == (past_parent(past, slot, earlier) else past_parent(@past, slot, revision))
  } by {
    prove has_sound_stays(@nodes, slot, stays_in(@past, slot))
    early_stays_come_first(stays_in(@past, slot), revision, earlier)
  }

  past
}

// Gives a loaded tree its past, and brings it up to the revision `now`. Returns false if the past
// is damaged.
pub fn Tree.load_past(edit self, take past: Past, now: Revision) -> Bool {
  claim if result { @now() == now }
  claim if result {
    every slot: Slot, revision: Revision {
      @parent_at(slot, revision) == (past_parent(past, slot, revision) else @above(slot) else root)
        and @knows_at(slot, revision)
          == (@has(slot) or past_parent(past, slot, revision) is not none)
    }
  }

  claim every slot: Slot { @above(slot) == (old self).above(slot) }
  claim every slot: Slot { (old self).changed_at(slot) <= @changed_at(slot) }

  @advance_to(now)
  @assume_exits(now)
  for slot, stays in past {
    invariant every done: Slot {
      _rest.has(done)
        or not past.has(done)
        or (root < done < @next_slot and has_sound_stays(@nodes, done, stays_in(past, done)))
    }

    if slot == root or stays.is_empty() { return false }
    if any at in 1..stays.size { stays[at - 1].until >= stays[at].until } { return false }
    end = if @has(slot) { @latest(slot) - 1 } else { now }
    if stays[stays.size - 1].until > end { return false }
    prove has_sound_stays(@nodes, slot, stays)
    @next_slot = max(@next_slot, Slot.of(slot + 1) else return false)
  }

  if not are_parents_known(@nodes, past) { return false }

  // A cycle would last until one of its stays ended, so those revisions are enough to check.
  if not past.all((_, stays) => stays.all(stay => leads_to_root(@nodes, past, stay))) {
    return false
  }

  @past = past
  proof no_exit_to_miss(shape_of(@nodes, @past))
  prove every revision: Revision { shape_of(@nodes, @past).is_rooted_at(revision) } by {
    rooted_between_ends(shape_of(@nodes, @past), revision)
  }

  true
}

// Exits aren't saved, and it's safe to assume a recent one.
fn Tree.assume_exits(edit self, now: Revision) {
  proved require now == @now()
  claim every slot: Slot {
    slot == root or not @nodes.has(slot) or exit_in(@nodes, slot) == now
  }

  claim every slot: Slot {
    @changed_at(slot) == (old self).changed_at(slot) and @above(slot) == (old self).above(slot)
  }

  for slot, edit node in @nodes {
    if slot != root { node.last_exit = now }
  }

  prove has_same_index(old @nodes, @nodes)
  proof same_index_is_sound(old @nodes, @nodes)
  proof past_survives_changes(old @nodes, @nodes, @past)
  proof no_exit_to_miss(shape_of(@nodes, @past))
  prove every revision: Revision { shape_of(@nodes, @past).is_rooted_at(revision) } by {
    repeat_is_rooted(shape_of(old @nodes, old @past), revision, shape_of(@nodes, @past), revision)
  }
}

fn are_parents_known(nodes: Nodes, past: Past) -> Bool {
  claim if result { has_known_parents(nodes, past) }

  past.all((_, stays) => stays.all(stay => {
    nodes.has(stay.parent)
      or (past.get(stay.parent)?.last() is some(last) and last.until >= stay.until)
  }))
}

fn leads_to_root(nodes: Nodes, past: Past, stay: Stay) -> Bool {
  spec shape = shape_of(nodes, past)

  proved require has_sound_past(nodes, past)
  claim if result { shape.was_in(stay.parent, root, stay.until) }

  var at = stay.parent
  for _ in 0..nodes.size + past.size {
    invariant shape.was_in(at, root, stay.until) == shape.was_in(stay.parent, root, stay.until)

    proof one_step_up(shape, at, root, stay.until)
    if at == root { return true }
    at = find_parent(nodes, past, at, stay.until).folder
  }

  false
}
