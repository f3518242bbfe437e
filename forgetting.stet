// Frees the history that no reader can need any more.
part of unseen

// Names one entry in one of an item's histories.
type EntryKey = (Slot, Half, Revision)

// Drops the old values that no reader last saw, and the removed items that no reader has to be told
// about. Nobody's counts or changes are affected, but a visit that was shown before `revision` is
// refused from now on. So pass a revision that's older than any screen that may still be open. This
// also tidies the marks that have piled up.
pub fn Workspace.forget_before(edit self, revision: Revision) fails Refusal {
  claim succeeds == (revision <= old @revision)
  claim if succeeds { @oldest_revision == max(old @oldest_revision, revision) }
  claim if fails { identical(self, old self) }
  claim if succeeds and (old self).is_sound() { @is_sound() and @answers_as(old self) }

  if revision > @revision { fail Refusal.future_revision }
  @oldest_revision = max(@oldest_revision, revision)
  needed = @entries_last_seen()
  @forget_entries(needed)
  spec trimmed = self
  @forget_removed_items()
  spec pruned = self
  @forget_past()
  @forget_holders()
  proof if (old self).is_sound() {
    pruning_keeps_marks(old self, pruned)
    prove @is_forgetting(old self, trimmed, needed)
    prove every reader: Reader, slot: Slot {
      not (old @readers).has(reader) or @shows_as(old self, reader, slot)
    } by {
      forgetting_shows_the_same(old self, trimmed, self, needed, reader, slot)
    }

    prove every reader: Reader {
      not @readers.has(reader) or @answers_reader_as(old self, reader)
    } by {
      same_items_are_counted(old self, self, reader)
    }

    prove @answers_as(old self)
  }

  @tidy_readers()
}

// A reader who has stopped visiting would otherwise keep the marks that were waiting for a tidy.
fn Workspace.tidy_readers(edit self) {
  claim identical(self, Workspace { ..old self, readers: @readers })
  claim if (old self).is_sound() { @is_sound() and @answers_as(old self) }

  for reader in @readers.keys() {
    invariant identical(self, Workspace { ..old self, readers: @readers })
    invariant if (old self).is_sound() { @is_sound() and @knows_as(old self) }

    @tidy_if_due(reader, :forgetting)
  }

  prove every reader: Reader {
    not (old self).is_sound() or @answers_reader_as(old self, reader)
  } by {
    same_items_are_counted(old self, self, reader)
  }
}

fn Workspace.forget_entries(edit self, needed: Set<EntryKey>) {
  claim identical(self, Workspace { ..old self, items: @items }),
    if (old self).is_sound() { @is_sound() }
  claim every slot: Slot {
    if (old @items).get(slot) is some(was) {
      @items.get(slot) is some(item)
        and item.is_trim_of(was, @oldest_revision, (half, at) => needed.has((slot, half, at)))
    } else {
      not @items.has(slot)
    }
  }

  for slot, edit item in @items {
    item.forget_before(@oldest_revision, (half, at) => needed.has((slot, half, at)))
  }

  prove every slot: Slot, revision: Revision {
    if revision >= @oldest_revision and @items.has(slot) {
      @items[slot].parent_by(revision) == (old @items)[slot].parent_by(revision)
    }
  } by {
    trim_keeps_parent(
      (old @items)[slot],
      @items[slot],
      @oldest_revision,
      (half, at) => needed.has((slot, half, at)),
      revision,
    )
  }
}

// Forgets the tree's shape, except where a reader's marks depend on it.
fn Workspace.forget_past(edit self) {
  claim identical(self, Workspace { ..old self, tree: @tree, readers: @readers })
  claim if (old self).is_sound() { @is_sound() and @keeps_marks(old self) }

  last_moves = @tree.last_moves()
  var wanted = List<Revision>()
  for _, member in @readers {
    invariant every reader, done in @readers {
      _rest.has(reader) or every as_of: Revision {
        wanted.has(as_of) or not done.marks.uses_revision(last_moves, as_of)
      }
    }

    wanted.append(member.marks.revisions(last_moves))
  }

  @tree.forget_past(@oldest_revision, wanted)
  for _, edit member in @readers { member.marks.retain(@tree) }
  prove @keeps_needed_past(old self, last_moves)
  proof if (old self).is_sound() { needed_past_keeps_marks(old self, self, last_moves) }
}

// Returns each entry that's the last one that some reader knows.
fn Workspace.entries_last_seen(self) -> Set<EntryKey> {
  claim if @is_sound() {
    every reader: Reader, slot: Slot {
      not @readers.has(reader) or @needs_last_seen(result, reader, slot)
    }
  }

  var needed = Set<EntryKey>(), all_marks = List<read Marks>()
  for at in 0..@readers.size {
    invariant all_marks.size == at,
      every done, marks in all_marks { identical(marks, @readers.entry_list()[done].value.marks) }

    all_marks.push(@readers.value_at(at).marks)
  }

  var walk = Walk.new(@tree, all_marks)
  loop {
    invariant every reader: Reader, slot: Slot {
      if @is_sound() and @readers.has(reader) {
        walk.is_ahead(@tree, slot) or @needs_last_seen(needed, reader, slot)
      }
    }

    slot = walk.next(@tree, all_marks) else return needed
    @add_last_seen(edit needed, slot, walk.audience)
  }
}

inline fn Workspace.add_last_seen(
  self,
  edit needed: Set<EntryKey>,
  slot: Slot,
  audience: Audience,
) {
  proved require audience.marks.size == @readers.size
  proved require every at, entry in @readers.entry_list() {
    audience.marks[at] == entry.value.marks.mark_of(@tree, slot)
  }

  claim every key: EntryKey { needed.has(key) or not (old needed).has(key) }
  claim every reader: Reader {
    not @readers.has(reader) or @needs_last_seen(needed, reader, slot)
  }

  Item { values, parents, .. } = @items[slot]
  add_entries(edit needed, slot, :value, @last_seen_of(values, audience))
  add_entries(edit needed, slot, :parent, @last_seen_of(parents, audience))
}

fn add_entries(edit keys: Set<EntryKey>, slot: Slot, half: Half, revisions: [Revision]) {
  claim every key: EntryKey { keys.has(key) or not (old keys).has(key) }
  claim every revision in revisions { keys.has((slot, half, revision)) }

  for revision in revisions { keys.add((slot, half, revision)) }
}

// Leaves out the current entry, which is always kept.
fn Workspace.last_seen_of<Id, Reader, Value, T: Owned>(
  self,
  past: History<Reader, T>,
  audience: Audience,
) -> List<Revision> {
  proved require audience.marks.size == @readers.size
  claim every at, entry in @readers.entry_list() {
    past.keeps_known(entry.key, audience.marks[at], revision => result.has(revision))
  }

  entries = past.entries
  var revisions = List<Revision>()
  if entries.size == 1 { return revisions }

  authors = Set.of(entries.filter_map(entry => @readers.position(entry.author)))
  prove every at, reader in @readers.entry_list() {
    authors.has(at) or every entry in entries { entry.author != reader.key }
  }

  for author in authors {
    invariant every at, reader in @readers.entry_list() {
      _rest.has(at)
        or not authors.has(at)
        or past.keeps_known(reader.key, audience.marks[at], revision => revisions.has(revision))
    }

    at = past.known(@readers.key_at(author), audience.marks[author])
      else panic("an author knows an entry")
    if at < entries.size - 1 { revisions.push(entries[at].revision) }
  }

  // Everyone else knows the entry that was current at their mark.
  for at in 0..entries.size - 1 {
    invariant every i, reader in @readers.entry_list() {
      past.keeps_known(reader.key, audience.marks[i], revision => revisions.has(revision))
        or (not authors.has(i) and (past.known(reader.key, audience.marks[i]) else 0) >= at)
    }

    if audience.has_between(entries[at].revision, entries[at + 1].revision, authors) {
      revisions.push(entries[at].revision)
    }
  }

  revisions
}

fn Workspace.forget_removed_items(edit self) {
  claim @keeps_the_rest(old self), @keeps_items(old self), @tree.has_past_of(old @tree)
  claim if (old self).is_sound() { @is_sound() }

  kept = @slots_to_keep()
  for slot in reverse @tree.descendants_since(root, 0) {
    invariant @keeps_the_rest(old self), @keeps_items(old self), @tree.has_past_of(old @tree)
    invariant if (old self).is_sound() { @is_sound() }

    if kept.has(slot) { continue }
    @tree.remove_leaf(slot)
    @slots.swap_remove(@ids[slot])
    @ids.swap_remove(slot)
    @items.swap_remove(slot)
  }
}

// An item is kept if it still has a value in its history, is muted, or was the parent of one that's
// kept.
fn Workspace.slots_to_keep(self) -> Set<Slot> {
  claim every slot, item in @items { result.has(slot) or not item.has_any_value() }

  var pending = @items.filter_map((slot, item) => if item.has_any_value() { slot } else { none })
  for _, member in @readers { pending.append(member.muted.keys()) }

  var kept = Set.of([root])
  while pending.pop() is some(slot) {
    invariant every other, item in @items {
      kept.has(other) or pending.has(other) or not item.has_any_value()
    }

    if kept.add(slot) {
      pending.append(@items[slot].parents.entries.map(entry => entry.value))
    }
  }

  kept
}
