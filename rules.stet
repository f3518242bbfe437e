// The words in which a workspace's claims are written.
part of unseen

spec fn Workspace.knows(self, reader: Reader, item: Id) -> Bool {
  @readers.has(reader) and @slots.has(item)
}

// The items and every other reader are as they were.
spec fn Workspace.changes_only(self, before: Workspace<Id, Reader, Value>, reader: Reader) -> Bool {
  identical(self, Workspace { ..before, readers: @readers }) and every other: Reader {
    other == reader or identical(@readers.get(other), before.readers.get(other))
  }
}

// One slot's mute is set or cleared for one reader, and their marks and other mutes are left alone.
spec fn Workspace.sets_only_mute(
  self,
  before: Workspace<Id, Reader, Value>,
  reader: Reader,
  slot: Slot,
  is_muted: Bool,
) -> Bool {
  @changes_only(before, reader)
    and @readers.get(reader) is some(now)
    and before.readers.get(reader) is some(was)
    and identical(now.marks, was.marks)
    and every other: Slot {
      now.muted.has(other) == if other == slot { is_muted } else { was.muted.has(other) }
    }
}

// The tree's index matches the items, and no mark is ahead of the workspace. Every workspace that a
// program can hold is like this.
spec fn Workspace.is_sound(self) -> Bool {
  @tree.now() == @revision
    and is_indexed(@tree, @items)
    and are_named(@items, @ids, @slots)
    and are_all_by(@readers, @revision)
}

spec fn is_indexed<Reader: Key + Copy + Owned, Value: Equal + Copy + Owned>(
  tree: Tree,
  items: Map<Slot, Item<Reader, Value>>,
) -> Bool {
  every slot: Slot {
    if items.get(slot) is some(item) {
      tree.above(slot) == item.parent() and item.changed_at() <= tree.changed_at(slot)
    } else {
      tree.above(slot) is none
    }
  }
}

spec fn are_named<Id: Key + Copy + Owned, T: Owned>(
  items: Map<Slot, T>,
  ids: Map<Slot, Id>,
  slots: Map<Id, Slot>,
) -> Bool {
  (every slot: Slot { items.has(slot) == ids.has(slot) })
    and every slot: Slot, id: Id { (ids.get(slot) == id) == (slots.get(id) == slot) }
}

spec fn are_all_by<Reader: Key + Copy + Owned>(
  readers: Map<Reader, Member>,
  revision: Int,
) -> Bool {
  every reader: Reader {
    readers.get(reader) is not some(member) or member.marks.is_by(revision)
  }
}

spec fn Workspace.mark_of(self, reader: Reader, slot: Slot) -> Revision {
  if @readers.get(reader) is some(member) { member.marks.mark_of(@tree, slot) } else { 0 }
}

// Returns the old value that a reader would be given.
spec fn Workspace.last_seen(self, reader: Reader, slot: Slot) -> View<Value>? {
  (try @items.get(slot)).seen(reader, @mark_of(reader, slot))
}

spec fn Workspace.is_unseen(self, reader: Reader, slot: Slot) -> Bool {
  @items.get(slot) is some(item) and item.is_unseen(reader, @mark_of(reader, slot))
}

// A change leaves every other reader with the old values that they had, and raises no badge for its
// author.
spec fn Workspace.is_change_by(self, before: Workspace<Id, Reader, Value>, author: Reader) -> Bool {
  every reader: Reader, slot: Slot {
    if reader == author {
      before.is_unseen(reader, slot) or not @is_unseen(reader, slot)
    } else {
      identical(@last_seen(reader, slot), before.last_seen(reader, slot))
    }
  }
}

// An item's change is its author's alone, and is at a revision that no mark has reached.
spec fn Workspace.is_item_change_by(
  self,
  before: Workspace<Id, Reader, Value>,
  author: Reader,
  slot: Slot,
) -> Bool {
  item = @items.get(slot) else return not before.items.has(slot)
  was = before.items.get(slot)
  (every reader: Reader, mark: Revision {
    if reader != author and mark <= before.revision {
      identical(item.seen(reader, mark), was?.seen(reader, mark))
    }
  })
    and if was is some(earlier) {
      mark = before.mark_of(author, slot)
      earlier.is_unseen(author, mark) or not item.is_unseen(author, mark)
    } else {
      every mark: Revision { not item.is_unseen(author, mark) }
    }
}

spec fn is_kept_or_removed<Reader: Key + Copy + Owned, Value: Equal + Copy + Owned>(
  before: Map<Slot, Item<Reader, Value>>,
  after: Map<Slot, Item<Reader, Value>>,
  slot: Slot,
  stamp: Stamp<Reader>,
) -> Bool {
  identical(after.get(slot), before.get(slot))
    or (after.get(slot) is some(item)
      and before.get(slot) is some(was)
      and item.is_removal_of(was, stamp))
}

proof fn removal_is_change_by<Id: Key + Copy + Owned, Reader: Key + Copy + Owned, Value: Equal + Copy + Owned>(
  before: Workspace<Id, Reader, Value>,
  after: Workspace<Id, Reader, Value>,
  slot: Slot,
  stamp: Stamp<Reader>,
) {
  require is_kept_or_removed(before.items, after.items, slot, stamp),
    stamp.revision > before.revision
  claim after.is_item_change_by(before, stamp.author, slot)
}

proof fn change_keeps_the_rest<Id: Key + Copy + Owned, Reader: Key + Copy + Owned, Value: Equal + Copy + Owned>(
  before: Workspace<Id, Reader, Value>,
  after: Workspace<Id, Reader, Value>,
  author: Reader,
) {
  require before.is_sound(),
    identical(after.readers, before.readers),
    after.tree.follows(before.tree)
  require every slot: Slot { after.is_item_change_by(before, author, slot) }
  claim after.is_change_by(before, author)

  prove every reader: Reader, slot: Slot {
    after.mark_of(reader, slot) <= before.revision
      and (not before.items.has(slot)
        or after.mark_of(reader, slot) == before.mark_of(reader, slot))
  } by {
    if before.readers.get(reader) is some(member) {
      mark_is_by(member.marks, after.tree, slot, before.revision)
      if before.items.has(slot) {
        change_keeps_mark(member.marks, before.tree, after.tree, slot)
      }
    }
  }
}
