// The words in which a workspace's claims are written.
part of unseen

spec fn Workspace.knows(self, reader: Reader, item: Id) -> Bool {
  @readers.has(reader) and @slots.has(item)
}

// The items and every other reader are as they were.
spec fn Workspace.changes_only(self, before: Workspace<Id, Reader, Value>, reader: Reader) -> Bool {
  identical(self, Workspace { ..before, readers: @readers }) and every other: Reader {
    other == reader or identical(@readers.get(other), before.readers.get(other))
  }
}

// One slot's mute is set or cleared for one reader, and their marks and other mutes are left alone.
spec fn Workspace.sets_only_mute(
  self,
  before: Workspace<Id, Reader, Value>,
  reader: Reader,
  slot: Slot,
  is_muted: Bool,
) -> Bool {
  @changes_only(before, reader)
    and @readers.get(reader) is some(now)
    and before.readers.get(reader) is some(was)
    and identical(now.marks, was.marks)
    and every other: Slot {
      now.muted.has(other) == if other == slot { is_muted } else { was.muted.has(other) }
    }
}

// The tree's index matches the items, and no mark is ahead of the workspace. Every workspace that a
// program can hold is like this.
spec fn Workspace.is_sound(self) -> Bool {
  @tree.now() == @revision
    and is_indexed(@tree, @items)
    and are_named(@items, @ids, @slots)
    and are_all_by(@readers, @revision)
    and @matches_histories()
}

spec fn is_indexed<Reader: Key + Copy + Owned, Value: Equal + Copy + Owned>(
  tree: Tree,
  items: Map<Slot, Item<Reader, Value>>,
) -> Bool {
  every slot: Slot {
    if items.get(slot) is some(item) {
      tree.above(slot) == item.parent() and item.changed_at() <= tree.changed_at(slot)
    } else {
      tree.above(slot) is none
    }
  }
}

spec fn are_named<Id: Key + Copy + Owned, T: Owned>(
  items: Map<Slot, T>,
  ids: Map<Slot, Id>,
  slots: Map<Id, Slot>,
) -> Bool {
  (every slot: Slot { items.has(slot) == ids.has(slot) })
    and every slot: Slot, id: Id { (ids.get(slot) == id) == (slots.get(id) == slot) }
}

spec fn are_all_by<Reader: Key + Copy + Owned>(
  readers: Map<Reader, Member>,
  revision: Int,
) -> Bool {
  every reader: Reader {
    readers.get(reader) is not some(member) or member.marks.is_by(revision)
  }
}

spec fn Workspace.mark_of(self, reader: Reader, slot: Slot) -> Revision {
  if @readers.get(reader) is some(member) { member.marks.mark_of(@tree, slot) } else { 0 }
}

// Returns the old value that a reader would be given.
spec fn Workspace.last_seen(self, reader: Reader, slot: Slot) -> View<Value>? {
  (try @items.get(slot)).seen(reader, @mark_of(reader, slot))
}

spec fn Workspace.is_unseen(self, reader: Reader, slot: Slot) -> Bool {
  @items.get(slot) is some(item) and item.is_unseen(reader, @mark_of(reader, slot))
}

// A change leaves every other reader with the old values that they had, and raises no badge for its
// author.
spec fn Workspace.is_change_by(self, before: Workspace<Id, Reader, Value>, author: Reader) -> Bool {
  every reader: Reader, slot: Slot {
    if reader == author {
      before.is_unseen(reader, slot) or not @is_unseen(reader, slot)
    } else {
      identical(@last_seen(reader, slot), before.last_seen(reader, slot))
    }
  }
}

// An item's change is its author's alone, and is at a revision that no mark has reached.
spec fn Workspace.is_item_change_by(
  self,
  before: Workspace<Id, Reader, Value>,
  author: Reader,
  slot: Slot,
) -> Bool {
  item = @items.get(slot) else return not before.items.has(slot)
  was = before.items.get(slot)
  (every reader: Reader, mark: Revision {
    if reader != author and mark <= before.revision {
      identical(item.seen(reader, mark), was?.seen(reader, mark))
    }
  })
    and if was is some(earlier) {
      mark = before.mark_of(author, slot)
      earlier.is_unseen(author, mark) or not item.is_unseen(author, mark)
    } else {
      every mark: Revision { not item.is_unseen(author, mark) }
    }
}

spec fn is_kept_or_removed<Reader: Key + Copy + Owned, Value: Equal + Copy + Owned>(
  before: Map<Slot, Item<Reader, Value>>,
  after: Map<Slot, Item<Reader, Value>>,
  slot: Slot,
  stamp: Stamp<Reader>,
) -> Bool {
  identical(after.get(slot), before.get(slot))
    or (after.get(slot) is some(item)
      and before.get(slot) is some(was)
      and item.is_removal_of(was, stamp))
}

proof fn removal_is_change_by<Id: Key + Copy + Owned, Reader: Key + Copy + Owned, Value: Equal + Copy + Owned>(
  before: Workspace<Id, Reader, Value>,
  after: Workspace<Id, Reader, Value>,
  slot: Slot,
  stamp: Stamp<Reader>,
) {
  require is_kept_or_removed(before.items, after.items, slot, stamp),
    stamp.revision > before.revision
  claim after.is_item_change_by(before, stamp.author, slot)
}

proof fn change_keeps_the_rest<Id: Key + Copy + Owned, Reader: Key + Copy + Owned, Value: Equal + Copy + Owned>(
  before: Workspace<Id, Reader, Value>,
  after: Workspace<Id, Reader, Value>,
  author: Reader,
) {
  require before.is_sound(),
    identical(after.readers, before.readers),
    after.tree.follows(before.tree)
  require every slot: Slot { after.is_item_change_by(before, author, slot) }
  claim after.is_change_by(before, author)

  prove every reader: Reader, slot: Slot {
    after.mark_of(reader, slot) <= before.revision
      and (not before.items.has(slot)
        or after.mark_of(reader, slot) == before.mark_of(reader, slot))
  } by {
    if before.readers.get(reader) is some(member) {
      mark_is_by(member.marks, after.tree, slot, before.revision)
      if before.items.has(slot) {
        change_keeps_mark(member.marks, before.tree, after.tree, slot)
      }
    }
  }
}

spec fn Workspace.slot_of(self, folder: Id?) -> Slot {
  id = folder else return root
  @slots.get(id) else root
}

spec fn Workspace.knows_folder(self, reader: Reader, folder: Id?) -> Bool {
  @readers.has(reader) and (folder is not some(id) or @slots.has(id))
}

spec fn Workspace.has_badge(self, reader: Reader, slot: Slot) -> Bool {
  @readers.get(reader) is some(member)
    and not @tree.is_in_any(slot, member.muted)
    and @is_unseen(reader, slot)
}

spec fn Workspace.is_counted(self, reader: Reader, slot: Slot, folder: Slot) -> Bool {
  opaque
  slot != folder and @tree.is_in(slot, folder) and @has_badge(reader, slot)
}

// The number of unmuted items beneath a folder that have changes which the reader hasn't seen.
spec fn Workspace.count_of(self, reader: Reader, folder: Slot) -> Int {
  @items.keys().count(slot => @is_counted(reader, slot, folder))
}

// The change is this item's, from what the reader last saw to what it is now.
spec fn Workspace.describes(self, change: Change<Id, Value>, reader: Reader, slot: Slot) -> Bool {
  @ids.get(slot) == change.item
    and @shows(change.seen, @last_seen(reader, slot))
    and @shows(change.current, @items.get(slot)?.current())
}

spec fn Workspace.shows(self, state: State<Id, Value>?, view: View<Value>?) -> Bool {
  View { parent, value } = view else return state is none
  state is some(shown)
    and identical(shown.value, value)
    and shown.parent == if parent == root { none } else { @ids.get(parent) }
}

// Each counted item is listed once, with the latest change first, and nothing else is.
spec fn Workspace.lists(self, changes: [Change<Id, Value>], reader: Reader, folder: Slot) -> Bool {
  changes.size == @count_of(reader, folder)
    and changes.all_distinct(change => change.item)
    and (every change in changes {
      slot = @slot_of(change.item)
      @is_counted(reader, slot, folder) and @describes(change, reader, slot)
    })
    and every at in 1..changes.size {
      @changed_at(@slot_of(changes[at - 1].item)) >= @changed_at(@slot_of(changes[at].item))
    }
}

spec fn Workspace.changed_at(self, slot: Slot) -> Int { @items.get(slot)?.changed_at() else 0 }

// The visits have the reader's marks, and include each item in `top` that has a badge.
spec fn Workspace.finds_badges(self, visits: [Visit], reader: Reader, top: Slot) -> Bool {
  (every visit in visits {
    @tree.is_in(visit.slot, top)
      and visit.mark == @mark_of(reader, visit.slot)
      and @has_badge(reader, visit.slot) == @is_unseen(reader, visit.slot)
  })
    and every slot: Slot {
      if @tree.is_in(slot, top) and @has_badge(reader, slot) { has_visit(visits, slot) }
    }
}

proof fn visits_give_count<Id: Key + Copy + Owned, Reader: Key + Copy + Owned, Value: Equal + Copy + Owned>(
  workspace: Workspace<Id, Reader, Value>,
  visits: [Visit],
  reader: Reader,
  folder: Slot,
) {
  require visits.all_distinct(visit => visit.slot)
  require every slot: Slot {
    has_visit(visits, slot) == workspace.is_counted(reader, slot, folder)
  }

  claim visits.size == workspace.count_of(reader, folder)

  prove every visit in visits { workspace.is_counted(reader, visit.slot, folder) }
  prove every visit in visits { workspace.items.has(visit.slot) }

  visits_are_counted(
    visits,
    workspace.items.keys(),
    slot => workspace.is_counted(reader, slot, folder),
  )
}

proof fn rolled_up_is_count<Id: Key + Copy + Owned, Reader: Key + Copy + Owned, Value: Equal + Copy + Owned>(
  workspace: Workspace<Id, Reader, Value>,
  visits: [Visit],
  is_unseen: [Bool],
  reader: Reader,
  folder: Int,
) {
  require workspace.finds_badges(visits, reader, root), is_outline(visits, workspace.tree, root)
  require 0 <= folder < visits.size, is_unseen.size == visits.size
  require every at, visit in visits {
    is_unseen[at] == (at > 0 and workspace.is_unseen(reader, visit.slot))
  }

  claim range_list(0, visits.size)
      .count(at => is_unseen[at] and is_beneath(workspace.tree, visits, at, folder))
    == workspace.count_of(reader, visits[folder].slot)

  top = visits[folder].slot
  in_through_parent(workspace.tree, root, top)
  is_in_root(workspace.tree, root)
  prove every at, visit in visits {
    (is_unseen[at] and is_beneath(workspace.tree, visits, at, folder))
      == workspace.is_counted(reader, visit.slot, top)
  }

  prove every slot: Slot {
    has_visit(visits, slot) or not workspace.is_counted(reader, slot, top)
  } by {
    in_is_transitive(workspace.tree, slot, top, root)
  }

  counted = visits.filter(visit => workspace.is_counted(reader, visit.slot, top))
  visits_give_count(workspace, counted, reader, top)
  prove range_list(0, visits.size)
      .count(at => is_unseen[at] and is_beneath(workspace.tree, visits, at, folder))
    == visits.count(visit => workspace.is_counted(reader, visit.slot, top))
}

proof fn unvisited_folder_counts_nothing<Id: Key + Copy + Owned, Reader: Key + Copy + Owned, Value: Equal + Copy + Owned>(
  workspace: Workspace<Id, Reader, Value>,
  visits: [Visit],
  reader: Reader,
  top: Slot,
) {
  require workspace.finds_badges(visits, reader, root),
    not has_visit(visits, top),
    workspace.tree.has(top)
  require visits.is_empty() or is_outline(visits, workspace.tree, root)
  claim workspace.count_of(reader, top) == 0

  is_in_root(workspace.tree, root)
  is_in_root(workspace.tree, top)
  prove every slot: Slot { not workspace.is_counted(reader, slot, top) } by {
    in_is_transitive(workspace.tree, slot, top, root)
    passes_down(workspace.tree, slot, top, other => not has_visit(visits, other))
  }
}

// Whether the reader knows the same entries of an item as they would have with this mark.
spec fn Workspace.knows_as_at(self, reader: Reader, slot: Slot, mark: Revision) -> Bool {
  @items.get(slot) is not some(item) or item.shows_the_same(reader, mark, @mark_of(reader, slot))
}

// The reader knows each item that was shown as it was at `shown`, unless they knew something newer.
// They know the others as they did.
spec fn Workspace.is_visit(
  self,
  before: Workspace<Id, Reader, Value>,
  reader: Reader,
  shown: Revision,
  was_shown: fn(Slot) -> Bool,
) -> Bool {
  every slot: Slot {
    mark = before.mark_of(reader, slot)
    @knows_as_at(reader, slot, if was_shown(slot) { max(mark, shown) } else { mark })
  }
}

spec fn Workspace.keeps_mutes(self, before: Workspace<Id, Reader, Value>, reader: Reader) -> Bool {
  identical(@readers.get(reader)?.muted, before.readers.get(reader)?.muted)
}

// Each item that's left has the marks that it had, and each reader has the same mutes.
spec fn Workspace.keeps_marks(self, before: Workspace<Id, Reader, Value>) -> Bool {
  every reader: Reader {
    @keeps_mutes(before, reader) and every slot: Slot {
      not @items.has(slot) or @mark_of(reader, slot) == before.mark_of(reader, slot)
    }
  }
}

// Each item is where it was and has its id, unless it had no value left and is gone.
spec fn Workspace.keeps_items(self, before: Workspace<Id, Reader, Value>) -> Bool {
  every slot: Slot {
    if @items.has(slot) {
      identical(@items.get(slot), before.items.get(slot)) and @ids.get(slot) == before.ids.get(slot)
    } else {
      before.items.get(slot) is not some(item) or not item.has_any_value()
    }
  }
}

spec fn Workspace.keeps_the_rest(self, before: Workspace<Id, Reader, Value>) -> Bool {
  @revision == before.revision
    and @oldest_revision == before.oldest_revision
    and identical(@readers, before.readers)
}

// The entries that a reader knows of an item are its current ones, or are needed.
spec fn Workspace.needs_last_seen(
  self,
  needed: Set<(Slot, Revision)>,
  reader: Reader,
  slot: Slot,
) -> Bool {
  item = @items.get(slot) else return true
  mark = @mark_of(reader, slot)
  item.values.keeps_known(reader, mark, written_at => needed.has((slot, written_at)))
    and item.parents.keeps_known(reader, mark, written_at => needed.has((slot, written_at)))
}

spec fn Workspace.current(self, slot: Slot) -> View<Value>? { @items.get(slot)?.current() }

// Every item is as it was, and every reader has the same old values, badges and mutes.
spec fn Workspace.answers_as(self, before: Workspace<Id, Reader, Value>) -> Bool {
  @revision == before.revision
    and (every slot: Slot {
      identical(@current(slot), before.current(slot))
        and (not @items.has(slot) or @ids.get(slot) == before.ids.get(slot))
    })
    and every reader: Reader {
      @readers.has(reader) == before.readers.has(reader)
        and (not @readers.has(reader) or @answers_reader_as(before, reader))
    }
}

spec fn Workspace.answers_reader_as(
  self,
  before: Workspace<Id, Reader, Value>,
  reader: Reader,
) -> Bool {
  (every slot: Slot { @shows_as(before, reader, slot) }) and every slot: Slot, folder: Slot {
    @is_counted(reader, slot, folder) == before.is_counted(reader, slot, folder)
  }
}

spec fn Workspace.shows_as(
  self,
  before: Workspace<Id, Reader, Value>,
  reader: Reader,
  slot: Slot,
) -> Bool {
  identical(@last_seen(reader, slot), before.last_seen(reader, slot))
    and @is_unseen(reader, slot) == before.is_unseen(reader, slot)
}

proof fn same_items_are_counted<Id: Key + Copy + Owned, Reader: Key + Copy + Owned, Value: Equal + Copy + Owned>(
  before: Workspace<Id, Reader, Value>,
  after: Workspace<Id, Reader, Value>,
  reader: Reader,
) {
  require before.is_sound(), after.is_sound(), after.keeps_mutes(before, reader)
  require every slot: Slot {
    after.shows_as(before, reader, slot)
      and (after.tree.above(slot) is none or after.tree.above(slot) == before.tree.above(slot))
  }

  claim after.answers_reader_as(before, reader)

  prove every slot: Slot, top: Slot {
    not after.items.has(slot) or after.tree.is_in(slot, top) == before.tree.is_in(slot, top)
  } by {
    same_parents_same_branches(before.tree, after.tree, slot, top)
  }

  prove every slot: Slot {
    after.has_badge(reader, slot) == before.has_badge(reader, slot)
  }
}

// The item was trimmed, and is gone if that left it with no value.
spec fn Workspace.is_forgetting(
  self,
  before: Workspace<Id, Reader, Value>,
  trimmed: Workspace<Id, Reader, Value>,
  needed: Set<(Slot, Revision)>,
) -> Bool {
  @keeps_items(trimmed) and @keeps_marks(before) and every slot: Slot {
    if before.items.get(slot) is some(was) {
      trimmed.items.get(slot) is some(item)
        and item.is_trim_of(was, @oldest_revision, written_at => needed.has((slot, written_at)))
    } else {
      not trimmed.items.has(slot)
    }
  }
}

proof fn forgetting_shows_the_same<Id: Key + Copy + Owned, Reader: Key + Copy + Owned, Value: Equal + Copy + Owned>(
  before: Workspace<Id, Reader, Value>,
  trimmed: Workspace<Id, Reader, Value>,
  after: Workspace<Id, Reader, Value>,
  needed: Set<(Slot, Revision)>,
  reader: Reader,
  slot: Slot,
) {
  require after.is_forgetting(before, trimmed, needed), before.needs_last_seen(needed, reader, slot)
  claim after.shows_as(before, reader, slot)

  if before.items.get(slot) is some(was) and trimmed.items.get(slot) is some(item) {
    trim_keeps_seen(
      was,
      item,
      after.oldest_revision,
      written_at => needed.has((slot, written_at)),
      reader,
      before.mark_of(reader, slot),
    )
  }
}

// A workspace that's being loaded has each of its items somewhere in the tree, and no readers yet.
spec fn Workspace.has_loose_items(self) -> Bool {
  @readers.is_empty()
    and are_named(@items, @ids, @slots)
    and every slot: Slot { (@tree.above(slot) is not none) == @items.has(slot) }
}

// From the oldest revision on, the tree's past is what the items' histories say.
spec fn Workspace.matches_histories(self) -> Bool {
  @oldest_revision <= @revision and every slot: Slot, revision: Revision {
    if @items.get(slot) is some(item) and @oldest_revision <= revision <= @revision {
      @tree.parent_at(slot, revision) == item.parent_by(revision)
    }
  }
}

spec fn Workspace.has_saved_item(self, saved: SavedItem<Id, Reader, Value>) -> Bool {
  @items.get(saved.slot) is some(item)
    and @ids.get(saved.slot) == saved.id
    and identical(item.values.entries, saved.values)
    and identical(item.parents.entries, saved.parents)
}

spec fn Workspace.has_saved_items(self, items: [SavedItem<Id, Reader, Value>]) -> Bool {
  (every saved in items { @has_saved_item(saved) }) and every slot: Slot {
    not @items.has(slot) or any saved in items { saved.slot == slot }
  }
}

// The first version kept folder marks beside the floor.
spec fn has_only_floor<Reader: Owned>(saved: SavedReader<Reader>) -> Bool {
  every folder, _ in saved.folder_marks { folder == root }
}

spec fn Workspace.has_saved_reader(self, saved: SavedReader<Reader>) -> Bool {
  @readers.get(saved.reader) is some(member)
    and saved.folder_marks.get(root) == member.marks.floor
    and identical(member.marks.items, saved.item_marks)
    and identical(member.muted, saved.muted)
    and every mark: FolderMark { member.marks.has(mark) == saved.dated_marks.has(mark) }
}

spec fn Workspace.has_saved_readers(self, readers: [SavedReader<Reader>]) -> Bool {
  (every saved in readers { not has_only_floor(saved) or @has_saved_reader(saved) })
    and every reader: Reader {
      not @readers.has(reader) or any saved in readers { saved.reader == reader }
    }
}

// This is what today's version writes for the workspace.
spec fn Workspace.is_saved_as(self, saved: Saved<Id, Reader, Value>) -> Bool {
  @revision == saved.revision
    and @oldest_revision == saved.oldest_revision
    and @has_saved_items(saved.items)
    and @has_saved_readers(saved.readers)
    and saved.readers.all(reader => has_only_floor(reader))
    and @tree.has_early_past(saved.past, @oldest_revision)
}

// The tree has these stays, and then those that the histories give, and no others.
spec fn Workspace.is_rebuilt_from(self, past: Past) -> Bool {
  every slot: Slot, revision: Revision {
    if past_parent(past, slot, revision) is some(parent) {
      @tree.parent_at(slot, revision) == parent
    } else if @items.get(slot) is some(item) {
      @tree.parent_at(slot, revision) == item.parent_by(max(revision, @oldest_revision))
    } else {
      slot == root or not @tree.knows_at(slot, revision)
    }
  }
}

proof fn loading_keeps_answers<Id: Key + Copy + Owned, Reader: Key + Copy + Owned, Value: Equal + Copy + Owned>(
  before: Workspace<Id, Reader, Value>,
  saved: Saved<Id, Reader, Value>,
  after: Workspace<Id, Reader, Value>,
) {
  require before.is_sound(), before.is_saved_as(saved), after.is_sound()
  require after.revision == saved.revision, after.oldest_revision == saved.oldest_revision
  require after.has_saved_items(saved.items),
    after.has_saved_readers(saved.readers),
    after.is_rebuilt_from(saved.past)
  claim after.answers_as(before)

  prove every slot: Slot {
    identical(after.items.get(slot), before.items.get(slot))
      and after.ids.get(slot) == before.ids.get(slot)
  }

  prove every reader: Reader {
    after.keeps_mutes(before, reader) and after.readers.has(reader) == before.readers.has(reader)
  }

  prove every as_of: Revision {
    as_of > after.revision or before.tree.agrees_at(after.tree, as_of)
  } by {
    root_has_no_parent(before.tree, as_of)
    root_has_no_parent(after.tree, as_of)
  }

  prove every reader: Reader, slot: Slot {
    not after.items.has(slot) or after.mark_of(reader, slot) == before.mark_of(reader, slot)
  } by {
    if before.readers.get(reader) is some(was) and after.readers.get(reader) is some(member) {
      loading_keeps_mark(was.marks, before.tree, member.marks, after.tree, slot)
    }
  }

  prove every reader: Reader { after.answers_reader_as(before, reader) } by {
    same_items_are_counted(before, after, reader)
  }
}

proof fn change_matches_histories<Id: Key + Copy + Owned, Reader: Key + Copy + Owned, Value: Equal + Copy + Owned>(
  before: Workspace<Id, Reader, Value>,
  after: Workspace<Id, Reader, Value>,
) {
  require before.is_sound(), after.tree.follows(before.tree), is_indexed(after.tree, after.items)
  require after.tree.now() == after.revision == before.revision + 1,
    after.oldest_revision == before.oldest_revision
  require every slot: Slot, revision: Revision {
    if after.items.get(slot) is some(item) and revision <= before.revision {
      item.parent_by(revision)
        == (before.items.get(slot)?.parent_by(revision) else after.tree.parent_at(slot, revision))
    }
  }

  claim after.matches_histories()

  present_parents(after.tree)
  nothing_is_later(after.tree)
}

spec fn Workspace.current_of(self, item: Id) -> View<Value>? { @current(try @slots.get(item)) }

spec fn Workspace.holds(self, item: Id, parent: Slot, value: Value) -> Bool {
  @current_of(item) is some(view) and view.parent == parent and identical(view.value, value)
}

// Every other item is as it was.
spec fn Workspace.writes_only(self, before: Workspace<Id, Reader, Value>, item: Id) -> Bool {
  every slot: Slot {
    @slots.get(item) == slot or identical(@items.get(slot), before.items.get(slot))
  }
}
