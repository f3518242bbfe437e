// Gives an item a new id. All else in a workspace goes by slot, but a client may still have a
// screen with the old id, so what each id named is kept until those revisions are forgotten.
part of unseen

// The item that had an id up to a revision, or none if the id was free.
pub data Holder { slot: Slot?, until: Revision }

// Gives an item or a folder a new id, and frees its old one. It's still the same item, and nobody
// is told. It takes a revision, so that each revision has one set of ids.
pub fn Workspace.change_id(edit self, item: Id, new_id: Id) fails Refusal {
  claim succeeds == ((old self).is_live(item) and (new_id == item or not (old @slots).has(new_id)))
  claim if fails or new_id == item { identical(self, old self) }
  claim identical(@items, old @items), identical(@readers, old @readers)
  claim if succeeds and (old self).is_sound() {
    @is_sound() and @changes_only_id(old self, (old self).slot_of(item), new_id)
  }

  // Nobody can tell, except by the id, and a visit that's reported later covers what it would have.
  claim if (old self).is_sound() {
    @tree.follows(old @tree) and every reader: Reader, folder: Slot {
      @answers_reader_as(old self, reader)
        and @count_of(reader, folder) == (old self).count_of(reader, folder)
    }
  }

  slot = @live_slot(item) else fail Refusal.no_such_item
  if new_id == item { return }
  if @slots.has(new_id) { fail Refusal.id_in_use }
  @past_holders.get_or_insert(item, []).push(Holder { slot, until: @revision })
  @past_holders.get_or_insert(new_id, []).push(Holder { slot: none, until: @revision })
  @revision += 1
  @tree.advance_to(@revision)  // No item changed, but the marks get the present from the tree.
  @slots.swap_remove(item)
  @slots[new_id] = slot
  @ids[slot] = new_id
  proof if (old self).is_sound() {
    prove is_indexed(@tree, @items), are_named(@items, @ids, @slots)
    change_matches_histories(old self, self)
    prove @is_sound()
    same_items_give_same_answers(old self, self)
  }
}

// Returns the item that had an id at a revision, unless it has been forgotten. If none did, this
// may return one that was added later, of which that revision shows nothing.
fn Workspace.slot_as_of(self, item: Id, shown: Revision) -> Slot? {
  claim if @is_sound() and shown == @revision { result == @slots.get(item) }

  if @past_holders.get(item)?.first_where(holder => holder.until >= shown) is some(holder) {
    return holder.slot
  }

  @slots.get(item)
}

// Returns the item that a visit is for, or none if its id only came to mean something later. For a
// forgotten revision this goes by the oldest one, so that the visit is refused as too old.
fn Workspace.visited_slot(self, item: Id, shown: Revision, if_unknown: Refusal) -> Slot?
    fails Refusal {
  revision = max(shown, @oldest_revision)
  if @slot_as_of(item, revision) is some(slot) and @items[slot].parent_as_of(revision) is not none {
    return slot
  }

  if not @slots.has(item) { fail if_unknown }
  none
}

fn Workspace.forget_holders(edit self) {
  claim identical(self, Workspace { ..old self, past_holders: @past_holders })
  claim if (old self).is_sound() { @is_sound() }
  claim every id: Id, shown: Revision {
    shown < @oldest_revision or @slot_as_of(id, shown) == (old self).slot_as_of(id, shown)
  }

  for _, edit holders in @past_holders {
    holders.retain(holder => holder.until >= @oldest_revision)
  }

  @past_holders.retain((_, holders) => not holders.is_empty())
}

// No two items ever have the same id at once, since every call leaves a workspace sound.
pub proof fn ids_are_distinct<Id: Key + Copy + Owned, Reader: Key + Copy + Owned, Value: Equal + Copy + Owned>(
  workspace: Workspace<Id, Reader, Value>,
  a: Slot,
  b: Slot,
) {
  require workspace.is_sound(), workspace.items.has(a), workspace.items.has(b), a != b
  claim workspace.ids[a] != workspace.ids[b]
}
