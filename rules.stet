// The words in which a workspace's claims are written. The lemmas are in proofs/.
part of unseen

// The tree's index matches the items, and no mark is ahead of the workspace. Every workspace that a
// program can hold is like this.
spec fn Workspace.is_sound(self) -> Bool {
  @tree.now() == @revision
    and is_indexed(@tree, @items)
    and are_named(@items, @ids, @slots)
    and are_all_past(@past_holders, @revision)
    and are_all_by(@readers, @revision)
    and @matches_histories()
}

spec fn is_indexed<Reader: Key + Copy + Owned, Value: Equal + Copy + Owned>(
  tree: Tree,
  items: Map<Slot, Item<Reader, Value>>,
) -> Bool {
  every slot: Slot {
    if items.get(slot) is some(item) {
      tree.above(slot) == item.parent() and item.changed_at() <= tree.changed_at(slot)
    } else {
      tree.above(slot) is none
    }
  }
}

spec fn are_named<Id: Key + Copy + Owned, T: Owned>(
  items: Map<Slot, T>,
  ids: Map<Slot, Id>,
  slots: Map<Id, Slot>,
) -> Bool {
  (every slot: Slot { items.has(slot) == ids.has(slot) })
    and every slot: Slot, id: Id { (ids.get(slot) == id) == (slots.get(id) == slot) }
}

spec fn are_all_past<Id: Key + Copy + Owned>(
  past_holders: Map<Id, List<Holder>>,
  revision: Int,
) -> Bool {
  every id: Id {
    past_holders.get(id) is not some(holders) or every holder in holders { holder.until < revision }
  }
}

spec fn are_all_by<Reader: Key + Copy + Owned>(
  readers: Map<Reader, Member>,
  revision: Int,
) -> Bool {
  every reader: Reader {
    readers.get(reader) is not some(member) or member.marks.is_by(revision)
  }
}

// From the oldest revision on, the tree's past is what the items' histories say.
spec fn Workspace.matches_histories(self) -> Bool {
  @oldest_revision <= @revision and every slot: Slot, revision: Revision {
    if @items.get(slot) is some(item) and @oldest_revision <= revision <= @revision {
      @tree.parent_at(slot, revision) == item.parent_by(revision)
    }
  }
}

spec fn Workspace.knows(self, reader: Reader, item: Id) -> Bool {
  @readers.has(reader) and @slots.has(item)
}

spec fn Workspace.knows_folder(self, reader: Reader, folder: Id?) -> Bool {
  @readers.has(reader) and (folder is not some(id) or @slots.has(id))
}

spec fn Workspace.is_live(self, item: Id) -> Bool { @current_of(item) is not none }

spec fn Workspace.can_hold(self, folder: Id?) -> Bool { folder is not some(id) or @is_live(id) }

spec fn Workspace.can_move(self, item: Id, folder: Id?) -> Bool {
  @is_live(item) and @can_hold(folder) and not @tree.is_in(@slot_of(folder), @slot_of(item))
}

spec fn Workspace.remembers(self, shown: Revision) -> Bool {
  @oldest_revision <= shown <= @revision
}

spec fn Workspace.slot_of(self, folder: Id?) -> Slot {
  id = folder else return root
  @slots.get(id) else root
}

// The item had been added by the revision `shown`, had this id then, and hasn't been forgotten.
spec fn Workspace.had_id(self, slot: Slot, id: Id, shown: Revision) -> Bool {
  @slot_as_of(id, shown) == slot and @items.get(slot)?.parent_as_of(shown) is not none
}

// A visit can name an item by the id that it had at the revision shown, or by one that's in use.
spec fn Workspace.can_visit(self, reader: Reader, item: Id?, shown: Revision) -> Bool {
  @readers.has(reader)
    and @remembers(shown)
    and (item is not some(id)
      or @slots.has(id)
      or (@slot_as_of(id, shown) is some(slot) and @had_id(slot, id, shown)))
}

// At the revision `shown`, the item was beneath the folder that had this id then.
spec fn Workspace.was_shown_in(self, slot: Slot, folder: Id?, shown: Revision) -> Bool {
  id = folder else return was_beneath(@tree, slot, root, shown)
  @slot_as_of(id, shown) is some(top)
    and @had_id(top, id, shown)
    and was_beneath(@tree, slot, top, shown)
}

spec fn Workspace.current(self, slot: Slot) -> View<Value>? { @items.get(slot)?.current() }

spec fn Workspace.current_of(self, item: Id) -> View<Value>? { @current(try @slots.get(item)) }

spec fn Workspace.changed_at(self, slot: Slot) -> Int { @items.get(slot)?.changed_at() else 0 }

spec fn Workspace.mark_of(self, reader: Reader, slot: Slot) -> Revision {
  if @readers.get(reader) is some(member) { member.marks.mark_of(@tree, slot) } else { 0 }
}

// Returns the old value that a reader would be given.
spec fn Workspace.last_seen(self, reader: Reader, slot: Slot) -> View<Value>? {
  (try @items.get(slot)).seen(reader, @mark_of(reader, slot))
}

spec fn Workspace.is_unseen(self, reader: Reader, slot: Slot) -> Bool {
  @items.get(slot) is some(item) and item.is_unseen(reader, @mark_of(reader, slot))
}

spec fn Workspace.has_badge(self, reader: Reader, slot: Slot) -> Bool {
  @readers.get(reader) is some(member)
    and not @tree.is_in_any(slot, member.muted)
    and @is_unseen(reader, slot)
}

spec fn Workspace.is_counted(self, reader: Reader, slot: Slot, folder: Slot) -> Bool {
  opaque
  slot != folder and @tree.is_in(slot, folder) and @has_badge(reader, slot)
}

// The number of unmuted items beneath a folder that have changes which the reader hasn't seen.
spec fn Workspace.count_of(self, reader: Reader, folder: Slot) -> Int {
  @items.keys().count(slot => @is_counted(reader, slot, folder))
}

spec fn Workspace.shows(self, state: State<Id, Value>?, view: View<Value>?) -> Bool {
  View { parent, value } = view else return state is none
  state is some(shown)
    and identical(shown.value, value)
    and shown.parent == if parent == root { none } else { @ids.get(parent) }
}

// The change is this item's, from what the reader last saw to what it is now.
spec fn Workspace.describes(self, change: Change<Id, Value>, reader: Reader, slot: Slot) -> Bool {
  @ids.get(slot) == change.item
    and @shows(change.seen, @last_seen(reader, slot))
    and @shows(change.current, @items.get(slot)?.current())
}

// Each counted item is listed once, with the latest change first, and nothing else is.
spec fn Workspace.lists(self, changes: [Change<Id, Value>], reader: Reader, folder: Slot) -> Bool {
  changes.size == @count_of(reader, folder)
    and changes.all_distinct(change => change.item)
    and (every change in changes {
      slot = @slot_of(change.item)
      @is_counted(reader, slot, folder) and @describes(change, reader, slot)
    })
    and every at in 1..changes.size {
      @changed_at(@slot_of(changes[at - 1].item)) >= @changed_at(@slot_of(changes[at].item))
    }
}

spec fn Workspace.holds(self, item: Id, parent: Slot, value: Value) -> Bool {
  @current_of(item) is some(view) and view.parent == parent and identical(view.value, value)
}

spec fn Workspace.names_of(self, slot: Slot) -> Names<Reader>? { @items.get(slot)?.names }

spec fn Workspace.has_names(self, item: Id, names: Names<Reader>) -> Bool {
  @slots.get(item) is some(slot) and @names_of(slot) == names
}

// Each item that has just gone has this removal and its author, and no other item does.
spec fn Workspace.names_remover(
  self,
  before: Workspace<Id, Reader, Value>,
  author: Reader,
) -> Bool {
  every slot: Slot {
    if before.current(slot) is not none and @current(slot) is none {
      @names_of(slot)?.removed_by == author and @removed_at(slot) == @revision
    } else {
      identical(@items.get(slot), before.items.get(slot))
    }
  }
}

// Every other item is as it was.
spec fn Workspace.writes_only(self, before: Workspace<Id, Reader, Value>, item: Id) -> Bool {
  every slot: Slot {
    @slots.get(item) == slot or identical(@items.get(slot), before.items.get(slot))
  }
}

// An item and all that was beneath it are removed, and every other item is as it was.
spec fn Workspace.removes_branch(self, before: Workspace<Id, Reader, Value>, top: Slot) -> Bool {
  every slot: Slot {
    if before.tree.is_in(slot, top) {
      @current(slot) is none
    } else {
      identical(@items.get(slot), before.items.get(slot))
    }
  }
}

// A change leaves every mark as it was, and every other reader with the old values that they had.
// It makes nothing unseen for its author.
spec fn Workspace.is_change_by(self, before: Workspace<Id, Reader, Value>, author: Reader) -> Bool {
  @keeps_past(before, author) and every reader: Reader, slot: Slot {
    (@mark_of(reader, slot) == before.mark_of(reader, slot) or not before.items.has(slot))
      and if reader == author {
        before.is_unseen(reader, slot) or not @is_unseen(reader, slot)
      } else {
        identical(@last_seen(reader, slot), before.last_seen(reader, slot))
      }
  }
}

// Someone else's visit can still be reported, so each earlier revision has the shape and the values
// that it had, whether or not anyone's mark is there yet.
spec fn Workspace.keeps_past(self, before: Workspace<Id, Reader, Value>, author: Reader) -> Bool {
  @tree.follows(before.tree) and every reader: Reader, slot: Slot, shown: Revision {
    if reader != author and shown <= before.revision {
      identical(@items.get(slot)?.seen(reader, shown), before.items.get(slot)?.seen(reader, shown))
    }
  }
}

// One item has this id, and is found by no other. The rest have the ids that they had.
spec fn Workspace.changes_only_id(
  self,
  before: Workspace<Id, Reader, Value>,
  slot: Slot,
  new_id: Id,
) -> Bool {
  (every id: Id { (@slots.get(id) == slot) == (id == new_id) }) and every other: Slot {
    @ids.get(other) == if other == slot { some(new_id) } else { before.ids.get(other) }
  }
}

// A visit or a receipt that can still be marked names the same items as it did, of those that were
// there and still are.
spec fn Workspace.keeps_past_ids(self, before: Workspace<Id, Reader, Value>) -> Bool {
  every id: Id, shown: Revision, slot: Slot {
    if @oldest_revision <= shown <= before.revision
        and before.items.has(slot)
        and @items.has(slot) {
      (@slot_as_of(id, shown) == slot) == (before.slot_as_of(id, shown) == slot)
    }
  }
}

// The items and every other reader are as they were.
spec fn Workspace.changes_only(self, before: Workspace<Id, Reader, Value>, reader: Reader) -> Bool {
  identical(self, Workspace { ..before, readers: @readers }) and every other: Reader {
    other == reader or identical(@readers.get(other), before.readers.get(other))
  }
}

// All that differs is one reader's marks, and when tidies are due.
spec fn Workspace.changes_only_marks(
  self,
  before: Workspace<Id, Reader, Value>,
  reader: Reader,
) -> Bool {
  @changes_only(Workspace { ..before, spare_tidy: @spare_tidy }, reader)
    and @keeps_mutes(before, reader)
}

spec fn Workspace.keeps_mutes(self, before: Workspace<Id, Reader, Value>, reader: Reader) -> Bool {
  identical(@readers.get(reader)?.muted, before.readers.get(reader)?.muted)
}

// One slot's mute is set or cleared for one reader, and their marks and other mutes are left alone.
spec fn Workspace.sets_only_mute(
  self,
  before: Workspace<Id, Reader, Value>,
  reader: Reader,
  slot: Slot,
  is_muted: Bool,
) -> Bool {
  @changes_only(before, reader)
    and @readers.get(reader) is some(now)
    and before.readers.get(reader) is some(was)
    and identical(now, Member { ..was, muted: now.muted })
    and every other: Slot {
      now.muted.has(other) == if other == slot { is_muted } else { was.muted.has(other) }
    }
}

// Whether the reader knows the same entries of an item as they would have with this mark.
spec fn Workspace.knows_as_at(self, reader: Reader, slot: Slot, mark: Revision) -> Bool {
  @items.get(slot) is not some(item) or item.shows_the_same(reader, mark, @mark_of(reader, slot))
}

// The reader knows each item that was shown as it was at `shown`, unless they knew something newer.
// They know the others as they did.
spec fn Workspace.is_visit(
  self,
  before: Workspace<Id, Reader, Value>,
  reader: Reader,
  shown: Revision,
  was_shown: fn(Slot) -> Bool,
) -> Bool {
  every slot: Slot {
    mark = before.mark_of(reader, slot)
    @knows_as_at(reader, slot, if was_shown(slot) { max(mark, shown) } else { mark })
  }
}

// Every item is as it was, with its names, and every reader has the same old values, badges and
// mutes.
spec fn Workspace.answers_as(self, before: Workspace<Id, Reader, Value>) -> Bool {
  @revision == before.revision
    and (every slot: Slot {
      identical(@current(slot), before.current(slot))
        and (not @items.has(slot) or @ids.get(slot) == before.ids.get(slot))
        and (not @items.has(slot) or identical(@names_of(slot), before.names_of(slot)))
    })
    and every reader: Reader {
      @readers.has(reader) == before.readers.has(reader)
        and (not @readers.has(reader) or @answers_reader_as(before, reader))
    }
}

spec fn Workspace.answers_reader_as(
  self,
  before: Workspace<Id, Reader, Value>,
  reader: Reader,
) -> Bool {
  @keeps_mutes(before, reader)
    and (every slot: Slot { @shows_as(before, reader, slot) })
    and every slot: Slot, folder: Slot {
      @is_counted(reader, slot, folder) == before.is_counted(reader, slot, folder)
    }
}

spec fn Workspace.shows_as(
  self,
  before: Workspace<Id, Reader, Value>,
  reader: Reader,
  slot: Slot,
) -> Bool {
  identical(@last_seen(reader, slot), before.last_seen(reader, slot))
    and @is_unseen(reader, slot) == before.is_unseen(reader, slot)
}

// A line names whoever made each difference that it shows, and nobody else.
spec fn Workspace.credits(self, names: Names<Reader>, reader: Reader, slot: Slot) -> Bool {
  last = @names_of(slot) else return false
  now = @current(slot) else return names == Names<Reader> { removed_by: last.removed_by }
  seen = @last_seen(reader, slot) else return names == Names<Reader> { added_by: last.added_by }
  names == Names<Reader> {
    edited_by: if seen.value != now.value { last.edited_by } else { none },
    moved_by: if seen.parent != now.parent { last.moved_by } else { none },
  }
}

spec fn Workspace.removed_at(self, slot: Slot) -> Revision? { @items.get(slot)?.removed_at() }

// The item is `top`, or is beneath it and went in the same removal.
spec fn Workspace.goes_with(self, slot: Slot, top: Slot) -> Bool {
  slot == top
    or (@tree.is_in(slot, top)
      and @removed_at(top) is some(removal)
      and @removed_at(slot) == removal)
}

// The item is counted, and there's no folder in the feed for it to be folded into.
spec fn Workspace.needs_line(self, reader: Reader, slot: Slot, folder: Slot) -> Bool {
  @is_counted(reader, slot, folder) and every top: Slot {
    top == slot or not (@is_counted(reader, top, folder) and @goes_with(slot, top))
  }
}

spec fn Workspace.place_of(self, slot: Slot) -> Bookmark {
  Bookmark { changed_at: @items.get(slot)?.changed_at() else 0, position: slot }
}

// Whether an item's line comes after a bookmark. They all come after none.
spec fn Workspace.follows(self, slot: Slot, bookmark: Bookmark?) -> Bool {
  bookmark is not some(place)
    or @changed_at(slot) < place.changed_at
    or (@changed_at(slot) == place.changed_at and slot < place.position)
}

// Each line is for a counted item that follows the bookmark and the lines before it.
spec fn Workspace.are_lines(
  self,
  lines: [Line<Id, Reader, Value>],
  reader: Reader,
  folder: Slot,
  after: Bookmark?,
) -> Bool {
  every at, line in lines {
    slot = @slot_of(line.change.item)
    @is_counted(reader, slot, folder)
      and @describes(line.change, reader, slot)
      and @credits(line.names, reader, slot)
      and @follows(slot, after)
      and (at == 0 or @follows(slot, @place_of(@slot_of(lines[at - 1].change.item))))
  }
}

// Each item that needs a line after the bookmark is on the page, or follows the page's own
// bookmark, which is at its last line.
spec fn Workspace.skips_nothing(
  self,
  page: Page<Id, Reader, Value>,
  reader: Reader,
  folder: Slot,
  after: Bookmark?,
) -> Bool {
  (page.bookmark is none
      or (page.lines.last() is some(last)
        and page.bookmark == @place_of(@slot_of(last.change.item))))
    and every slot: Slot {
      if @needs_line(reader, slot, folder) and @follows(slot, after) {
        (any line in page.lines { @slot_of(line.change.item) == slot })
          or (page.bookmark is not none and @follows(slot, page.bookmark))
      }
    }
}

spec fn Workspace.removal_as_of(self, slot: Slot, shown: Revision) -> Revision? {
  @items.get(slot)?.removal_as_of(shown)
}

// As things stood at `shown`, the item was in `top`, and both had gone in the same removal.
spec fn Workspace.had_gone_with(self, slot: Slot, top: Slot, shown: Revision) -> Bool {
  @tree.was_in(slot, top, shown)
    and @removal_as_of(top, shown) is some(removal)
    and @removal_as_of(slot, shown) == removal
}

spec fn Workspace.is_covered_by(self, slot: Slot, receipt: Receipt<Id>) -> Bool {
  any item in receipt.items {
    @slot_as_of(item, receipt.revision) is some(top)
      and (slot == top or @had_gone_with(slot, top, receipt.revision))
  }
}

// Any entry that the reader has come to know of an item was written by the revision `shown`.
spec fn Workspace.learns_nothing_after(
  self,
  before: Workspace<Id, Reader, Value>,
  reader: Reader,
  slot: Slot,
  shown: Revision,
) -> Bool {
  item = @items.get(slot) else return true
  (was, now) = (before.mark_of(reader, slot), @mark_of(reader, slot))
  item.values.tells_nothing_after(reader, was, now, shown)
    and item.parents.tells_nothing_after(reader, was, now, shown)
}
