// Frees the history that no reader can need any more.
part of unseen

// Drops the old values that no reader last saw, and the removed items that no reader has to be told
// about. Nobody's counts or changes are affected, but a visit that was shown before `revision` is
// refused from now on. So pass a revision that's older than any screen that may still be open.
pub fn Workspace.forget_before(edit self, revision: Revision) fails Refusal {
  if revision > @revision { fail Refusal.future_revision }
  @oldest_revision = max(@oldest_revision, revision)

  needed = @entries_last_seen()
  for slot, edit item in @items {
    item.forget_before(@oldest_revision, written_at => needed.has((slot, written_at)))
  }

  @forget_removed_items()
  for reader, edit member in @readers {
    member.marks.tidy(@tree, (slot, a, b) => @items[slot].shows_the_same(reader, a, b))
  }
}

// Returns the slot and revision of each entry that's the last a reader knows. It can leave out the
// items that a survey does, since there the reader knows the current entries.
fn Workspace.entries_last_seen(self) -> Set<(Slot, Revision)> {
  var needed = Set<(Slot, Revision)>()
  for reader, member in @readers {
    for visit in member.marks.survey(@tree, root, Set())[1..] {
      Item { values, parents } = @items[visit.slot]
      if values.known(reader, visit.mark) is some(at) {
        needed.add((visit.slot, values.entries[at].revision))
      }

      if parents.known(reader, visit.mark) is some(at) {
        needed.add((visit.slot, parents.entries[at].revision))
      }
    }
  }

  needed
}

fn Workspace.forget_removed_items(edit self) {
  kept = @slots_to_keep()
  for slot in reverse @tree.descendants_since(root, 0) {
    if kept.has(slot) { continue }
    @tree.remove_leaf(slot)
    @slots.swap_remove(@ids[slot])
    @ids.swap_remove(slot)
    @items.swap_remove(slot)
  }

  for _, edit member in @readers { member.marks.retain(kept) }
}

// An item is kept if it still has a value in its history, is muted, or was the parent of one that's
// kept.
fn Workspace.slots_to_keep(self) -> Set<Slot> {
  var pending = @items.filter_map((slot, item) => if item.has_any_value() { slot } else { none })
  for _, member in @readers { pending.append(member.muted.keys()) }

  var kept = Set.of([root])
  while pending.pop() is some(slot) {
    if kept.add(slot) {
      pending.append(@items[slot].parents.entries.map(entry => entry.value))
    }
  }

  kept
}
