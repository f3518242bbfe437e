// A visit raises the marks of what it showed, and of nothing else.
part of marks

// The slot's mark is this one, or else its branch hasn't changed since either of them.
pub spec fn Marks.marks_as(self, tree: Tree, slot: Slot, mark: Int) -> Bool {
  @mark_of(tree, slot) == mark or min(@mark_of(tree, slot), mark) >= tree.changed_at(slot)
}

pub spec fn was_beneath(tree: Tree, slot: Slot, folder: Slot, revision: Int) -> Bool {
  slot != folder and tree.was_in(slot, folder, revision)
}

spec fn Marks.has_folders_of(self, other: Marks) -> Bool {
  @floor == other.floor and identical(@folders, other.folders)
}

proof fn same_folders_inherit_the_same(a: Marks, b: Marks, tree: Tree) {
  require a.has_folders_of(b)
  claim every slot: Slot {
    a.highest_of(tree, slot, false) == b.highest_of(tree, slot, false)
  } by {
    prove every as_of: Revision {
      a.cover(tree, slot, false, as_of) == b.cover(tree, slot, false, as_of)
    } by {
      given_agrees(a, tree, b, tree, tree, tree.parent_at(slot, as_of), as_of)
      parent_is_known(tree, slot, as_of)
    }
  }
}

// Whether a visit to a folder may replace a mark, since it covers all that the mark does.
spec fn is_replaced(tree: Tree, marked: Slot, as_of: Int, folder: Slot, shown: Int) -> Bool {
  min(tree.exit_of(folder), shown) <= as_of <= shown and tree.was_in(marked, folder, as_of)
}

spec fn Marks.replaces_only(self, before: Marks, tree: Tree, folder: Slot, shown: Int) -> Bool {
  every marked: Slot, as_of: Revision {
    @own(marked, as_of) == before.own(marked, as_of)
      or is_replaced(tree, marked, as_of, folder, shown)
  }
}

proof fn other_marks_give_the_same(
  before: Marks,
  after: Marks,
  tree: Tree,
  folder: Slot,
  shown: Revision,
  start: Slot,
  as_of: Revision,
) {
  require after.replaces_only(before, tree, folder, shown),
    not is_replaced(tree, start, as_of, folder, shown)
  claim after.given(tree, start, as_of) == before.given(tree, start, as_of)

  was_in_through_parents(tree, folder, as_of)
  given_through_parents(before, tree, as_of)
  given_through_parents(after, tree, as_of)
  spreads_at(tree, start, as_of, other => {
    is_replaced(tree, other, as_of, folder, shown)
      or after.given(tree, other, as_of) == before.given(tree, other, as_of)
  })
}

proof fn cover_changes_only_beneath(
  before: Marks,
  after: Marks,
  tree: Tree,
  folder: Slot,
  shown: Revision,
  slot: Slot,
  as_of: Revision,
) {
  require after.replaces_only(before, tree, folder, shown),
    tree.has(slot),
    tree.has(folder),
    slot != root
  require as_of > shown or not was_beneath(tree, slot, folder, shown)
  claim after.cover(tree, slot, false, as_of) == before.cover(tree, slot, false, as_of)

  parent = tree.parent_at(slot, as_of)
  if is_replaced(tree, parent, as_of, folder, shown) {
    had_no_cycle(tree, slot, as_of)
    was_in_through_parents(tree, folder, as_of)
    if as_of < shown and folder != root { stays_after_exit(tree, slot, folder, as_of, shown) }
  } else {
    other_marks_give_the_same(before, after, tree, folder, shown, parent, as_of)
  }
}

// Each item that a folder held at a revision has been read up to it.
spec fn Marks.covers_folder(self, tree: Tree, folder: Slot, shown: Int) -> Bool {
  every slot: Slot {
    if tree.has(slot) and was_beneath(tree, slot, folder, shown) {
      @highest_of(tree, slot, false) >= min(shown, tree.changed_at(slot))
    }
  }
}

// What each item inherits has been raised to `shown` if the folder held it then.
spec fn Marks.inherits_visit(
  self,
  before: Marks,
  tree: Tree,
  folder: Slot,
  shown: Int,
  slot: Slot,
) -> Bool {
  (was, now) = (before.highest_of(tree, slot, false), @highest_of(tree, slot, false))
  if was_beneath(tree, slot, folder, shown) {
    now == max(was, shown) or min(now, max(was, shown)) >= tree.changed_at(slot)
  } else {
    now == was
  }
}

proof fn visit_is_inherited(
  before: Marks,
  after: Marks,
  tree: Tree,
  folder: Slot,
  shown: Revision,
  slot: Slot,
) {
  require after.replaces_only(before, tree, folder, shown), after.covers_folder(tree, folder, shown)
  require after.floor == if folder == root { max(before.floor, shown) } else { before.floor }
  require tree.has(slot), tree.has(folder), slot != root
  claim after.inherits_visit(before, tree, folder, shown, slot)

  prove every as_of: Revision {
    if as_of > shown or not was_beneath(tree, slot, folder, shown) {
      after.cover(tree, slot, false, as_of) == before.cover(tree, slot, false, as_of)
    }
  } by {
    cover_changes_only_beneath(before, after, tree, folder, shown, slot, as_of)
  }
}

// No branch is left out of a folder's mark.
spec fn Marks.is_whole(self, tree: Tree, folder: Slot, as_of: Int, mark: Int) -> Bool {
  @given(tree, folder, as_of) >= mark and every other: Slot {
    (@own(other, as_of) else mark) >= mark or not tree.was_in(other, folder, as_of)
  }
}

proof fn whole_mark_covers(
  marks: Marks,
  tree: Tree,
  folder: Slot,
  as_of: Revision,
  mark: Int,
  slot: Slot,
) {
  require marks.is_whole(tree, folder, as_of, mark),
    was_beneath(tree, slot, folder, as_of),
    as_of <= tree.now()
  claim marks.highest_of(tree, slot, false) >= mark

  was_in_through_parents(tree, folder, as_of)
  given_through_parents(marks, tree, as_of)
  spreads_at(tree, tree.parent_at(slot, as_of), as_of, other => {
    marks.given(tree, other, as_of) >= mark or not tree.was_in(other, folder, as_of)
  })
}

proof fn earlier_visit_covers(
  marks: Marks,
  tree: Tree,
  folder: Slot,
  shown: Revision,
  best: FolderMark,
  latest: Int,
  slot: Slot,
) {
  require tree.has(folder), folder != root, tree.exit_of(folder) <= shown <= tree.now()
  require every child: Slot {
    tree.above(child) != folder or tree.changed_at(child) <= latest
  }

  require best.mark >= min(shown, latest)
  require best.mark == marks.floor
    or (best.mark <= best.as_of <= tree.now()
      and marks.is_whole(tree, folder, best.as_of, best.mark))
  require tree.has(slot), was_beneath(tree, slot, folder, shown)
  claim marks.highest_of(tree, slot, false) >= min(shown, tree.changed_at(slot))

  if best.mark >= shown {
    if best.mark != marks.floor { stays_after_exit(tree, slot, folder, shown, best.as_of) }
  } else {
    was_in_at_present(tree, slot, folder)
    settled_beneath(tree, slot, folder, latest, max(best.as_of, best.mark))
  }

  if best.mark != marks.floor {
    whole_mark_covers(marks, tree, folder, best.as_of, best.mark, slot)
  }
}

proof fn every_mark_is_by(marks: Marks, tree: Tree) {
  require marks.is_by(tree.now())
  claim every slot: Slot { marks.mark_of(tree, slot) <= tree.now() }
}

// All that differs is the marks that some folders have as of one revision.
spec fn Marks.differs_only_at(self, before: Marks, folders: [Slot], shown: Int) -> Bool {
  @floor == before.floor
    and identical(@items, before.items)
    and every folder: Slot, as_of: Revision {
      (folders.has(folder) and as_of == shown) or @own(folder, as_of) == before.own(folder, as_of)
    }
}

proof fn other_slots_keep_their_marks(
  before: Marks,
  after: Marks,
  tree: Tree,
  branches: [Slot],
  shown: Revision,
  slot: Slot,
) {
  require after.differs_only_at(before, branches, shown), tree.holds_children(branches, shown)
  require tree.above(slot) is not none, not branches.has(slot)
  claim after.mark_of(tree, slot) == before.mark_of(tree, slot)

  prove every other: Slot {
    (tree.above(other) is not none) == (tree.has(other) and other != root)
  } by {
    is_in_root(tree, other)
  }

  prove every as_of: Revision {
    after.cover(tree, slot, false, as_of) == before.cover(tree, slot, false, as_of)
  } by {
    given_through_parents(before, tree, as_of)
    given_through_parents(after, tree, as_of)
    spreads_at(tree, tree.parent_at(slot, as_of), as_of, other => {
      (as_of == shown and (branches.has(other) or not tree.has(other)))
        or after.given(tree, other, as_of) == before.given(tree, other, as_of)
    })
  }
}
