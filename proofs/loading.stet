// What a save says of a workspace, and why that's enough to give the same answers.
part of unseen

// A workspace that's being loaded has each of its items somewhere in the tree, and no readers yet.
spec fn Workspace.has_loose_items(self) -> Bool {
  @readers.is_empty()
    and @past_holders.is_empty()
    and are_named(@items, @ids, @slots)
    and every slot: Slot { (@tree.above(slot) is not none) == @items.has(slot) }
}

spec fn Workspace.has_saved_item(self, saved: SavedItem<Id, Reader, Value>) -> Bool {
  @items.get(saved.slot) is some(item)
    and @ids.get(saved.slot) == saved.id
    and identical(item.values.entries, saved.values)
    and identical(item.parents.entries, saved.parents)
    and identical(item.names, saved.names)
}

spec fn Workspace.has_saved_items(self, items: [SavedItem<Id, Reader, Value>]) -> Bool {
  (every saved in items { @has_saved_item(saved) }) and every slot: Slot {
    not @items.has(slot) or any saved in items { saved.slot == slot }
  }
}

// This is how every version after the first saves a reader.
spec fn has_only_floor<Reader: Owned>(saved: SavedReader<Reader>) -> Bool {
  every folder, _ in saved.folder_marks { folder == root }
}

spec fn Workspace.has_saved_reader(self, saved: SavedReader<Reader>) -> Bool {
  @readers.get(saved.reader) is some(member)
    and saved.folder_marks.get(root) == member.marks.floor
    and identical(member.marks.items, saved.item_marks)
    and identical(member.muted, saved.muted)
    and every mark: FolderMark { member.marks.has(mark) == saved.dated_marks.has(mark) }
}

spec fn Workspace.has_saved_readers(self, readers: [SavedReader<Reader>]) -> Bool {
  (every saved in readers { not has_only_floor(saved) or @has_saved_reader(saved) })
    and every reader: Reader {
      not @readers.has(reader) or any saved in readers { saved.reader == reader }
    }
}

// This is what today's version writes for the workspace.
spec fn Workspace.is_saved_as(self, saved: Saved<Id, Reader, Value>) -> Bool {
  @revision == saved.revision
    and @oldest_revision == saved.oldest_revision
    and @has_saved_items(saved.items)
    and @has_saved_readers(saved.readers)
    and saved.readers.all(reader => has_only_floor(reader))
    and identical(@past_holders, saved.past_holders)
    and @tree.has_early_past(saved.past, @oldest_revision)
}

// The tree has these stays, and then those that the histories give, and no others.
spec fn Workspace.is_rebuilt_from(self, past: Past) -> Bool {
  every slot: Slot, revision: Revision {
    if past_parent(past, slot, revision) is some(parent) {
      @tree.parent_at(slot, revision) == parent
    } else if @items.get(slot) is some(item) {
      @tree.parent_at(slot, revision) == item.parent_by(max(revision, @oldest_revision))
    } else {
      slot == root or not @tree.knows_at(slot, revision)
    }
  }
}

proof fn loading_keeps_answers<Id: Key + Copy + Owned, Reader: Key + Copy + Owned, Value: Equal + Copy + Owned>(
  before: Workspace<Id, Reader, Value>,
  saved: Saved<Id, Reader, Value>,
  after: Workspace<Id, Reader, Value>,
) {
  require before.is_sound(), before.is_saved_as(saved), after.is_sound()
  require after.revision == saved.revision, after.oldest_revision == saved.oldest_revision
  require after.has_saved_items(saved.items),
    after.has_saved_readers(saved.readers),
    after.is_rebuilt_from(saved.past)
  claim after.answers_as(before)

  prove every slot: Slot {
    identical(after.items.get(slot), before.items.get(slot))
      and after.ids.get(slot) == before.ids.get(slot)
  }

  prove every reader: Reader {
    after.keeps_mutes(before, reader) and after.readers.has(reader) == before.readers.has(reader)
  }

  prove every as_of: Revision {
    as_of > after.revision or before.tree.agrees_at(after.tree, as_of)
  } by {
    root_has_no_parent(before.tree, as_of)
    root_has_no_parent(after.tree, as_of)
  }

  prove every reader: Reader, slot: Slot {
    not after.items.has(slot) or after.mark_of(reader, slot) == before.mark_of(reader, slot)
  } by {
    if before.readers.get(reader) is some(was) and after.readers.get(reader) is some(member) {
      loading_keeps_mark(was.marks, before.tree, member.marks, after.tree, slot)
    }
  }

  prove every reader: Reader { after.answers_reader_as(before, reader) } by {
    same_items_are_counted(before, after, reader)
  }
}
