// Records a reader's visit to an item or a folder.
part of marks

// Two marks mean the same to a branch if it hasn't changed since either of them.
fn are_alike(a: Revision, b: Revision, latest: Revision) -> Bool { a == b or min(a, b) >= latest }

// A mark never goes back, so a visit that's reported late does no harm.
pub fn Marks.read_item(edit self, tree: Tree, slot: Slot, shown: Revision) {
  claim @has_folders_of(old self), @marks_as(tree, slot, max((old self).mark_of(tree, slot), shown))
  claim every other: Slot {
    other == slot
      or (@items.get(other) == (old @items).get(other)
        and @mark_of(tree, other) == (old self).mark_of(tree, other))
  }

  claim if (old self).is_by(tree.now()) and shown <= tree.now() { @is_by(tree.now()) }

  inherited = @inherited(tree, slot).mark
  mark = max(shown, @items.get(slot) else inherited)
  if are_alike(mark, inherited, tree.latest(slot)) {
    @items.swap_remove(slot)
  } else {
    @items[slot] = mark
  }

  proof same_folders_inherit_the_same(old self, self, tree)
}

// Covers what was beneath a folder at the revision `shown`.
pub fn Marks.read_folder(edit self, tree: Tree, folder: Slot, shown: Revision) {
  spec applies = (old self).is_by(tree.now()) and shown <= tree.now()

  claim if applies { @is_by(tree.now()) }
  claim if applies {
    every slot: Slot {
      was = (old self).mark_of(tree, slot)
      tree.above(slot) is none
        or @marks_as(
          tree,
          slot,
          if was_beneath(tree, slot, folder, shown) { max(was, shown) } else { was },
        )
    }
  }

  @mark_folder(tree, folder, shown)
  spec marked = self
  items = @items.keys().filter(slot => slot != folder and tree.was_within(slot, folder, shown))
  prove every slot: Slot {
    items.has(slot) == (@items.has(slot) and was_beneath(tree, slot, folder, shown))
  }

  for done, slot in items {
    invariant every other: Slot {
      if items[..done].has(other) {
        @marks_as(tree, other, max(marked.mark_of(tree, other), shown))
      } else {
        @mark_of(tree, other) == marked.mark_of(tree, other)
      }
    }

    @read_item(tree, slot, shown)
  }
}

// The part of a folder's visit that deals with folder marks.
fn Marks.mark_folder(edit self, tree: Tree, folder: Slot, shown: Revision) {
  spec applies = (old self).is_by(tree.now()) and shown <= tree.now()

  claim identical(@items, old @items), if applies { @is_by(tree.now()) }
  claim if applies {
    every slot: Slot {
      tree.above(slot) is none or @inherits_visit(old self, tree, folder, shown, slot)
    }
  }

  // An earlier mark has to stay if something that it covers may have left the folder.
  since = min(tree.last_exit(folder), shown)
  @retain_folder_marks(mark => {
    not (since <= mark.as_of <= shown and tree.was_within(mark.folder, folder, mark.as_of))
  })

  prove every marked: Slot, as_of: Revision {
    @own(marked, as_of)
      == if is_replaced(tree, marked, as_of, folder, shown) {
        none
      } else {
        (old self).own(marked, as_of)
      }
  }

  proof was_in_through_parents(tree, folder, shown)
  if folder == root {
    @floor = max(@floor, shown)
  } else if not @has_read(tree, folder, shown) {
    @insert(FolderMark { folder, as_of: shown, mark: shown })
    proof nearest_through_parent(self, tree, folder, shown)
    prove @is_whole(tree, folder, shown, shown)
    prove not applies or @covers_folder(tree, folder, shown) by {
      prove every slot: Slot {
        not applies
          or not was_beneath(tree, slot, folder, shown)
          or @highest_of(tree, slot, false) >= shown
      } by {
        whole_mark_covers(self, tree, folder, shown, shown, slot)
      }
    }
  }

  prove every slot: Slot {
    if applies and tree.above(slot) is not none {
      @inherits_visit(old self, tree, folder, shown, slot)
    }
  } by {
    is_in_root(tree, slot)
    visit_is_inherited(old self, self, tree, folder, shown, slot)
  }
}

// Whether one mark is sure to cover all that a visit to a folder would.
fn Marks.has_read(self, tree: Tree, folder: Slot, shown: Revision) -> Bool {
  claim if result and folder != root and shown <= tree.now() { @covers_folder(tree, folder, shown) }

  if shown <= @floor { return true }
  if tree.last_exit(folder) > shown { return false }
  best = @beneath(tree, folder)
  latest = tree.latest_child_by(folder, tree.revision())
  if best.mark < min(shown, latest) { return false }
  is_whole = not @dated_marks().any(other => {
    other.as_of == best.as_of
      and other.mark < best.mark
      and tree.was_within(other.folder, folder, other.as_of)
  })

  proof if is_whole and folder != root and shown <= tree.now() {
    nothing_is_later(tree)
    prove every other: Slot {
      @own(other, best.as_of) is not some(mark)
        or mark >= best.mark
        or not tree.was_in(other, folder, best.as_of)
    }

    prove every slot: Slot {
      if tree.has(slot) and was_beneath(tree, slot, folder, shown) {
        @highest_of(tree, slot, false) >= min(shown, tree.changed_at(slot))
      }
    } by {
      earlier_visit_covers(self, tree, folder, shown, best, latest, slot)
    }
  }

  is_whole
}
