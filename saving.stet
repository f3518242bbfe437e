// Lets a workspace be written as JSON or bytes, and read back. What earlier versions wrote is in
// old_saves.stet.
part of unseen

// What's written. The tree's index is left out, and is rebuilt from the histories.
pub data Saved<Id: Key + Owned, Reader: Owned, Value: Owned> {
  revision: Revision,
  oldest_revision: Revision,
  items: List<SavedItem<Id, Reader, Value>>,
  readers: List<SavedReader<Reader>>,
  // Where things were before the oldest revision, which the histories no longer say for sure.
  past: Map<Slot, List<SavedStay>> = Map(),
  past_holders: Map<Id, List<Holder>> = Map(),
}

pub Saved<Id: Json, Reader: Json, Value: Json> is Json { omits_defaults = true }
pub Saved<Id: Bytes<For>, Reader: Bytes<For>, Value: Bytes<For>> is Bytes

pub type SavedEntry<Reader, T> = history.Entry<Reader, T>
pub type SavedMark = FolderMark
pub type SavedStay = Stay

pub data SavedItem<Id: Owned, Reader: Owned, Value: Owned> {
  id: Id,
  slot: Slot,
  values: List<SavedEntry<Reader, Value?>>,
  parents: List<SavedEntry<Reader, Slot>>,
  names: Names<Reader> = Names {},
}

pub data SavedReader<Reader: Owned> {
  reader: Reader,
  // Despite its name, this has only the floor, as the root's. Folders' marks are in `dated_marks`.
  folder_marks: Map<Slot, Revision>,
  item_marks: Map<Slot, Revision>,
  muted: Set<Slot>,
  dated_marks: List<SavedMark> = [],
}

pub SavedReader<Reader: Json> is Json { omits_defaults = true }

pub Workspace<Id, Reader, Value> is StandIn {
  rejection = "isn't a consistent workspace"

  fn stand_in(self) -> Saved<Id, Reader, Value> {
    claim @is_saved_as(result)

    Saved {
      revision: @revision,
      oldest_revision: @oldest_revision,
      items: @items.map((slot, item) => SavedItem {
        id: @ids[slot],
        slot,
        values: item.values.entries,
        parents: item.parents.entries,
        names: item.names,
      }),
      readers: @readers.map((reader, member) => SavedReader {
        reader,
        folder_marks: Map.of_pairs([(root, member.marks.floor)]),
        item_marks: member.marks.items,
        muted: member.muted,
        dated_marks: member.marks.dated_marks(),
      }),
      past: @tree.past_before(@oldest_revision),
      past_holders: @past_holders,
    }
  }

  fn from_stand_in(take saved: Saved<Id, Reader, Value>) -> Workspace<Id, Reader, Value>? {
    claim if result is some(workspace) { workspace.is_sound() }
    claim every original: Workspace<Id, Reader, Value> {
      if original.is_sound() and original.is_saved_as(saved) and result is some(workspace) {
        workspace.answers_as(original)
          and workspace.oldest_revision == original.oldest_revision
          and workspace.keeps_past_ids(original)
      }
    }

    if saved.oldest_revision > saved.revision { return none }
    spec whole = saved
    var workspace = Workspace<Id, Reader, Value>.new()
    workspace.revision = saved.revision
    workspace.oldest_revision = saved.oldest_revision
    workspace.spare_tidy = SpareTidy.after_load()
    is_loaded = workspace.load_items(take saved.items)
      and workspace.are_parents_sound()
      and workspace.rebuild_tree(take saved.past)
      and workspace.load_readers(take saved.readers)
      and workspace.load_holders(take saved.past_holders)

    if not is_loaded { return none }
    prove every original: Workspace<Id, Reader, Value> {
      if original.is_sound() and original.is_saved_as(whole) { workspace.answers_as(original) }
    } by {
      loading_keeps_answers(original, whole, workspace)
    }

    workspace
  }
}

// Each of these returns false if the data is damaged.
fn Workspace.load_items(edit self, take items: List<SavedItem<Id, Reader, Value>>) -> Bool {
  proved require @has_loose_items(), @items.is_empty()
  claim @revision == old @revision, @oldest_revision == old @oldest_revision
  claim if result { @has_loose_items() and @has_saved_items(items) }

  for at, item in take items {
    invariant @has_loose_items(), @has_saved_items((old items)[..at])

    if not @load_item(item) { return false }
  }

  true
}

fn Workspace.load_readers(edit self, take readers: List<SavedReader<Reader>>) -> Bool {
  proved require @is_sound(), @readers.is_empty()
  claim identical(self, Workspace { ..old self, readers: @readers })
  claim if result { @is_sound() and @has_saved_readers(readers) }

  for reader in take readers {
    if not @load_reader(reader) { return false }
  }

  true
}

// Each id changed hands in order, at revisions that are remembered, and only a live item gave one
// up. That's why forgetting never drops an item that's still listed as a holder.
fn Workspace.load_holders(edit self, take past_holders: Map<Id, List<Holder>>) -> Bool {
  proved require @is_sound()
  claim identical(self, Workspace { ..old self, past_holders: @past_holders })
  claim if result { @is_sound() and identical(@past_holders, past_holders) }

  for _, holders in past_holders {
    invariant every id, done in past_holders {
      _rest.has(id) or every holder in done { holder.until < @revision }
    }

    for at, Holder { slot, until } in holders {
      invariant every holder in holders[..at] { holder.until < @revision }

      if not @oldest_revision <= until < @revision { return false }
      if at > 0 and until <= holders[at - 1].until { return false }
      if slot is some(holder) and @items.get(holder)?.was_live_at(until) != true { return false }
    }
  }

  @past_holders = past_holders
  true
}

fn Workspace.load_item(edit self, take saved: SavedItem<Id, Reader, Value>) -> Bool {
  proved require @has_loose_items()
  claim @revision == old @revision, @oldest_revision == old @oldest_revision
  claim if result {
    @has_loose_items() and @has_saved_item(saved) and not (old @items).has(saved.slot)
  }

  claim every slot: Slot {
    slot == saved.slot
      or (identical(@items.get(slot), (old @items).get(slot))
        and @ids.get(slot) == (old @ids).get(slot))
  }

  SavedItem { id, slot, values, parents, names } = take saved
  if @slots.has(id) or not @tree.insert(slot) { return false }
  @items[slot] = Item {
    values: History.of(values, @revision) else return false,
    parents: History.of(parents, @revision) else return false,
    names,
  }

  @ids[slot] = id
  @slots[id] = slot
  true
}

fn Workspace.load_reader(edit self, take saved: SavedReader<Reader>) -> Bool {
  proved require @is_sound()
  claim @is_sound(), @changes_only(old self, saved.reader)
  claim if result {
    @readers.has(saved.reader) and not (old @readers).has(saved.reader)
  }

  claim if result and has_only_floor(saved) { @has_saved_reader(saved) }

  if @readers.has(saved.reader) or not @is_reader_sound(saved) { return false }
  SavedReader { reader, folder_marks, item_marks, muted, dated_marks } = take saved
  (floor, upgraded) = upgrade_folder_marks(folder_marks, @revision)
  marks = Marks.of(floor, dated_marks + upgraded, item_marks) else return false
  proof is_by_if_each_is(marks, @revision)
  schedule = Schedule.after_load(marks)
  @readers[reader] = Member { marks, schedule, muted }
  true
}

// There's a floor, every mark and mute is on something, and no mark is in the future.
fn Workspace.is_reader_sound(self, saved: SavedReader<Reader>) -> Bool {
  saved.folder_marks.has(root)
    and saved.folder_marks.all((slot, mark) => @tree.has(slot) and mark <= @revision)
    and saved.dated_marks.all(mark => @tree.knows(mark.folder) and mark.as_of <= @revision)
    and saved.item_marks.all((slot, mark) => @items.has(slot) and mark <= @revision)
    and saved.muted.all(slot => @items.has(slot))
}

// Every parent existed when it was a parent, and nothing is left beneath a removed folder.
fn Workspace.are_parents_sound(self) -> Bool {
  @items.all((_, item) => {
    for entry in item.parents.entries {
      if entry.value == root { continue }
      parent = @items.get(entry.value) else return false
      if parent.parent_as_of(max(entry.revision, @oldest_revision)) is none { return false }
    }

    item.is_removed() or item.parent() == root or not @items[item.parent()].is_removed()
  })
}

// The histories give the tree's past from the oldest revision on, and `past` has what came before.
fn Workspace.rebuild_tree(edit self, take past: Past) -> Bool {
  proved require @has_loose_items(), @oldest_revision <= @revision
  claim identical(self, Workspace { ..old self, tree: @tree })
  claim if result { @is_sound() and @is_rebuilt_from(past) }

  if past.any((_, stays) => stays.any(stay => stay.until >= @oldest_revision)) { return false }
  prove ends_before(past, @oldest_revision)
  if not @place_items() { return false }
  spec early = past
  for slot, item in @items {
    invariant every other: Slot, revision: Revision {
      if @items.get(other) is some(done) and not _rest.has(other) {
        (past_parent(past, other, revision) else done.parent())
          == (past_parent(early, other, revision)
            else done.parent_by(max(revision, @oldest_revision)))
      } else {
        past_parent(past, other, revision) == past_parent(early, other, revision)
      }
    }

    add_recent_stays(edit past, slot, item, @oldest_revision)
  }

  @touch_items()
  if not @tree.load_past(past, @revision) { return false }
  prove every slot: Slot { slot == root or @items.has(slot) or not @tree.has(slot) } by {
    is_in_root(@tree, slot)
  }

  true
}

// Adds the stays that an item's history gives, from the revision `oldest` on.
inline fn add_recent_stays<Reader: Key + Copy + Owned, Value: Equal + Copy + Owned>(
  edit past: Past,
  slot: Slot,
  item: Item<Reader, Value>,
  oldest: Revision,
) {
  claim every other: Slot, revision: Revision {
    other == slot or past_parent(past, other, revision) == past_parent(old past, other, revision)
  }

  claim every revision: Revision {
    (past_parent(past, slot, revision) else item.parent())
      == (past_parent(old past, slot, revision) else item.parent_by(max(revision, oldest)))
  }

  entries = item.parents.entries
  for at in (item.parents.as_of(oldest) else 0) + 1..entries.size {
    invariant every revision: Revision {
      if past_parent(old past, slot, revision) is none
          and max(revision, oldest) < entries[at - 1].revision {
        (past_parent(past, slot, revision) else entries[at - 1].value)
          == item.parent_by(max(revision, oldest))
      } else {
        past_parent(past, slot, revision) == past_parent(old past, slot, revision)
      }
    }

    stay = Stay { parent: entries[at - 1].value, until: entries[at].revision - 1 }
    if stay.parent != entries[at].value { add_stay(edit past, slot, stay) }
  }
}

fn Workspace.place_items(edit self) -> Bool {
  proved require @has_loose_items()
  claim identical(self, Workspace { ..old self, tree: @tree })
  claim if result {
    every slot: Slot { @tree.above(slot) == @items.get(slot)?.parent() }
  }

  for slot, item in @items {
    invariant every other: Slot {
      if _rest.has(other) {
        @tree.above(other) is not none
      } else {
        @tree.above(other) == @items.get(other)?.parent()
      }
    }

    if @tree.is_within(item.parent(), slot) { return false }
    @tree.place(slot, item.parent())
  }

  true
}

fn Workspace.touch_items(edit self) {
  claim identical(self, Workspace { ..old self, tree: @tree })
  claim every slot: Slot { @tree.above(slot) == (old @tree).above(slot) }
  claim every slot, item in @items { item.changed_at() <= @tree.changed_at(slot) }

  changes = @items.map((slot, item) => (item.changed_at(), slot)).sorted()
  prove every slot, item in @items { changes.has((item.changed_at(), slot)) }
  for at, (revision, slot) in changes {
    invariant every done in changes[..at] { done.0 <= @tree.changed_at(done.1) }

    @tree.touch(slot, revision)
  }
}
