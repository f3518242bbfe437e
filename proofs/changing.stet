// What adding, editing, moving and removing leave as it was.
part of unseen

// An item's change is its author's alone, and is at a revision that no mark has reached.
spec fn Workspace.is_item_change_by(
  self,
  before: Workspace<Id, Reader, Value>,
  author: Reader,
  slot: Slot,
) -> Bool {
  item = @items.get(slot) else return not before.items.has(slot)
  was = before.items.get(slot)
  (every reader: Reader, mark: Revision {
    if reader != author and mark <= before.revision {
      identical(item.seen(reader, mark), was?.seen(reader, mark))
    }
  })
    and if was is some(earlier) {
      mark = before.mark_of(author, slot)
      earlier.is_unseen(author, mark) or not item.is_unseen(author, mark)
    } else {
      every mark: Revision { not item.is_unseen(author, mark) }
    }
}

spec fn is_kept_or_removed<Reader: Key + Copy + Owned, Value: Equal + Copy + Owned>(
  before: Map<Slot, Item<Reader, Value>>,
  after: Map<Slot, Item<Reader, Value>>,
  slot: Slot,
  stamp: Stamp<Reader>,
) -> Bool {
  identical(after.get(slot), before.get(slot))
    or (after.get(slot) is some(item)
      and before.get(slot) is some(was)
      and item.is_removal_of(was, stamp))
}

// Every item has changed since revision 0, so a search from then finds all of a branch.
proof fn is_whole_branch<Id: Key + Copy + Owned, Reader: Key + Copy + Owned, Value: Equal + Copy + Owned>(
  workspace: Workspace<Id, Reader, Value>,
  top: Slot,
  branch: [Slot],
) {
  spec tree = workspace.tree

  require workspace.is_sound()
  require every slot: Slot {
    branch.has(slot) == (slot == top or (tree.is_in(slot, top) and tree.changed_at(slot) > 0))
  }

  claim every slot: Slot { branch.has(slot) == tree.is_in(slot, top) }
}

proof fn change_keeps_the_rest<Id: Key + Copy + Owned, Reader: Key + Copy + Owned, Value: Equal + Copy + Owned>(
  before: Workspace<Id, Reader, Value>,
  after: Workspace<Id, Reader, Value>,
  author: Reader,
) {
  require before.is_sound(),
    identical(after.readers, before.readers),
    after.tree.follows(before.tree)
  require every slot: Slot { after.is_item_change_by(before, author, slot) }
  claim after.is_change_by(before, author)

  prove every reader: Reader, slot: Slot {
    after.mark_of(reader, slot) <= before.revision
      and (not before.items.has(slot)
        or after.mark_of(reader, slot) == before.mark_of(reader, slot))
  } by {
    if before.readers.get(reader) is some(member) {
      mark_is_by(member.marks, after.tree, slot, before.revision)
      if before.items.has(slot) {
        change_keeps_mark(member.marks, before.tree, after.tree, slot)
      }
    }
  }
}

proof fn change_matches_histories<Id: Key + Copy + Owned, Reader: Key + Copy + Owned, Value: Equal + Copy + Owned>(
  before: Workspace<Id, Reader, Value>,
  after: Workspace<Id, Reader, Value>,
) {
  require before.is_sound(), after.tree.follows(before.tree), is_indexed(after.tree, after.items)
  require after.tree.now() == after.revision == before.revision + 1,
    after.oldest_revision == before.oldest_revision
  require every slot: Slot, revision: Revision {
    if after.items.get(slot) is some(item) and revision <= before.revision {
      item.parent_by(revision)
        == (before.items.get(slot)?.parent_by(revision) else after.tree.parent_at(slot, revision))
    }
  }

  claim after.matches_histories()

  present_parents(after.tree)
  nothing_is_later(after.tree)
}

// A revision that writes to no item and moves nothing, as a new id's doesn't, changes no answer.
proof fn same_items_give_same_answers<Id: Key + Copy + Owned, Reader: Key + Copy + Owned, Value: Equal + Copy + Owned>(
  before: Workspace<Id, Reader, Value>,
  after: Workspace<Id, Reader, Value>,
) {
  require before.is_sound(), after.is_sound(), after.tree.follows(before.tree)
  require identical(after.items, before.items), identical(after.readers, before.readers)
  claim every reader: Reader, folder: Slot {
    after.answers_reader_as(before, reader)
      and after.count_of(reader, folder) == before.count_of(reader, folder)
  }

  prove every reader: Reader, slot: Slot {
    not before.items.has(slot) or after.mark_of(reader, slot) == before.mark_of(reader, slot)
  } by {
    if before.readers.get(reader) is some(member) and before.items.has(slot) {
      change_keeps_mark(member.marks, before.tree, after.tree, slot)
    }
  }

  prove every reader: Reader { after.answers_reader_as(before, reader) } by {
    same_items_are_counted(before, after, reader)
  }
}
