// Gives an item a new id. All else in a workspace goes by slot, but a client may still have a
// receipt with the old id, so what each id named is kept until those revisions are forgotten.
part of unseen

// The item that had an id up to a revision, or none if the id was free.
pub data Holder { slot: Slot?, until: Revision }

// Gives an item or a folder a new id, and frees its old one. It's still the same item, and nobody
// is told. It takes a revision, so that each revision has one set of ids.
pub fn Workspace.change_id(edit self, item: Id, new_id: Id) fails Refusal {
  slot = @live_slot(item) else fail Refusal.no_such_item
  if new_id == item { return }
  if @slots.has(new_id) { fail Refusal.id_in_use }
  @past_holders.get_or_insert(item, []).push(Holder { slot, until: @revision })
  @past_holders.get_or_insert(new_id, []).push(Holder { slot: none, until: @revision })
  @revision += 1
  @tree.touch(root, @revision)
  @slots.swap_remove(item)
  @slots[new_id] = slot
  @ids[slot] = new_id
}

// Returns the item that had an id at a revision, unless it has been forgotten. If none did, this
// may return one that was added later, of which that revision shows nothing.
fn Workspace.slot_as_of(self, item: Id, shown: Revision) -> Slot? {
  if @past_holders.get(item)?.first_where(holder => holder.until >= shown) is some(holder) {
    return holder.slot
  }

  @slots.get(item)
}

fn Workspace.forget_holders(edit self) {
  for _, edit holders in @past_holders {
    holders.retain(holder => holder.until >= @oldest_revision)
  }

  @past_holders.retain((_, holders) => not holders.is_empty())
}
