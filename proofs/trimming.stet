// Forgetting changes no answer.
part of unseen

// Each item that's left has the marks that it had, and each reader has the same mutes.
spec fn Workspace.keeps_marks(self, before: Workspace<Id, Reader, Value>) -> Bool {
  every reader: Reader {
    @keeps_mutes(before, reader) and every slot: Slot {
      not @items.has(slot) or @mark_of(reader, slot) == before.mark_of(reader, slot)
    }
  }
}

// The same readers have the same mutes, and know the same entries of each item.
spec fn Workspace.knows_as(self, before: Workspace<Id, Reader, Value>) -> Bool {
  every reader: Reader {
    @keeps_mutes(before, reader)
      and every slot: Slot { @knows_as_at(reader, slot, before.mark_of(reader, slot)) }
  }
}

// Each item is where it was and has its id, unless it had no value left and is gone.
spec fn Workspace.keeps_items(self, before: Workspace<Id, Reader, Value>) -> Bool {
  every slot: Slot {
    if @items.has(slot) {
      identical(@items.get(slot), before.items.get(slot)) and @ids.get(slot) == before.ids.get(slot)
    } else {
      before.items.get(slot) is not some(item) or not item.has_any_value()
    }
  }
}

spec fn Workspace.keeps_the_rest(self, before: Workspace<Id, Reader, Value>) -> Bool {
  @revision == before.revision
    and @oldest_revision == before.oldest_revision
    and identical(@readers, before.readers)
    and identical(@past_holders, before.past_holders)
}

// The entries that a reader knows of an item are its current ones, or are needed.
spec fn Workspace.needs_last_seen(self, needed: Set<EntryKey>, reader: Reader, slot: Slot) -> Bool {
  item = @items.get(slot) else return true
  mark = @mark_of(reader, slot)
  item.values.keeps_known(reader, mark, at => needed.has((slot, :value, at)))
    and item.parents.keeps_known(reader, mark, at => needed.has((slot, :parent, at)))
}

// The item was trimmed, and is gone if that left it with no value.
spec fn Workspace.is_forgetting(
  self,
  before: Workspace<Id, Reader, Value>,
  trimmed: Workspace<Id, Reader, Value>,
  needed: Set<EntryKey>,
) -> Bool {
  @keeps_items(trimmed) and @keeps_marks(before) and every slot: Slot {
    if before.items.get(slot) is some(was) {
      trimmed.items.get(slot) is some(item)
        and item.is_trim_of(was, @oldest_revision, (half, at) => needed.has((slot, half, at)))
    } else {
      not trimmed.items.has(slot)
    }
  }
}

// Each reader has their marks and mutes, and the tree has the past that those marks depend on.
spec fn Workspace.keeps_needed_past(
  self,
  before: Workspace<Id, Reader, Value>,
  last: LastMoves,
) -> Bool {
  before.tree.is_same_but_for_moves(@tree, last) and every reader: Reader {
    @keeps_mutes(before, reader)
      and (before.readers.get(reader) is not some(was)
        or (@readers.get(reader) is some(member)
          and member.marks.is_retained(was.marks, @tree)
          and every as_of: Revision {
            before.tree.agrees_at(@tree, as_of) or not was.marks.uses_revision(last, as_of)
          }))
  }
}

proof fn pruning_keeps_marks<Id: Key + Copy + Owned, Reader: Key + Copy + Owned, Value: Equal + Copy + Owned>(
  before: Workspace<Id, Reader, Value>,
  after: Workspace<Id, Reader, Value>,
) {
  require are_all_by(before.readers, before.tree.now()), is_indexed(after.tree, after.items)
  require after.tree.has_past_of(before.tree), identical(after.readers, before.readers)
  claim after.keeps_marks(before)

  prove every reader: Reader, slot: Slot {
    not after.items.has(slot) or after.mark_of(reader, slot) == before.mark_of(reader, slot)
  } by {
    if before.readers.get(reader) is some(member) and after.items.has(slot) {
      pruning_keeps_mark(member.marks, before.tree, after.tree, slot)
    }
  }
}

proof fn needed_past_keeps_marks<Id: Key + Copy + Owned, Reader: Key + Copy + Owned, Value: Equal + Copy + Owned>(
  before: Workspace<Id, Reader, Value>,
  after: Workspace<Id, Reader, Value>,
  last: LastMoves,
) {
  require are_all_by(before.readers, before.tree.now()), is_indexed(after.tree, after.items)
  require after.keeps_needed_past(before, last)
  claim after.keeps_marks(before)

  prove every reader: Reader, slot: Slot {
    not after.items.has(slot) or after.mark_of(reader, slot) == before.mark_of(reader, slot)
  } by {
    if before.readers.get(reader) is some(was) and after.readers.get(reader) is some(member) {
      if after.items.has(slot) {
        forgetting_keeps_mark(was.marks, before.tree, member.marks, after.tree, last, slot)
      }
    }
  }
}

proof fn forgetting_shows_the_same<Id: Key + Copy + Owned, Reader: Key + Copy + Owned, Value: Equal + Copy + Owned>(
  before: Workspace<Id, Reader, Value>,
  trimmed: Workspace<Id, Reader, Value>,
  after: Workspace<Id, Reader, Value>,
  needed: Set<EntryKey>,
  reader: Reader,
  slot: Slot,
) {
  require after.is_forgetting(before, trimmed, needed), before.needs_last_seen(needed, reader, slot)
  claim after.shows_as(before, reader, slot)

  if before.items.get(slot) is some(was) and trimmed.items.get(slot) is some(item) {
    trim_keeps_seen(
      was,
      item,
      after.oldest_revision,
      (half, at) => needed.has((slot, half, at)),
      reader,
      before.mark_of(reader, slot),
    )
  }
}

proof fn same_items_are_counted<Id: Key + Copy + Owned, Reader: Key + Copy + Owned, Value: Equal + Copy + Owned>(
  before: Workspace<Id, Reader, Value>,
  after: Workspace<Id, Reader, Value>,
  reader: Reader,
) {
  require before.is_sound(), after.is_sound(), after.keeps_mutes(before, reader)
  require every slot: Slot {
    after.shows_as(before, reader, slot)
      and (after.tree.above(slot) is none or after.tree.above(slot) == before.tree.above(slot))
  }

  claim after.answers_reader_as(before, reader)

  prove every slot: Slot, top: Slot {
    not after.items.has(slot) or after.tree.is_in(slot, top) == before.tree.is_in(slot, top)
  } by {
    same_parents_same_branches(before.tree, after.tree, slot, top)
  }

  prove every slot: Slot {
    after.has_badge(reader, slot) == before.has_badge(reader, slot)
  }
}
