// What an item's mark is, by a definition that looks at one revision and one parent at a time.
part of marks

spec fn marks_in(folders: Folders, folder: Slot) -> [FolderMark] { folders.get(folder) else [] }

spec fn is_sound_list(marks: [FolderMark], folder: Slot) -> Bool {
  (every mark in marks { mark.folder == folder and mark.mark <= mark.as_of })
    and every j in 0..marks.size {
      every i in 0..j { marks[i].as_of < marks[j].as_of }
    }
}

spec fn are_sound(folders: Folders) -> Bool {
  opaque
  every folder: Slot { is_sound_list(marks_in(folders, folder), folder) }
}

// Returns the mark that a folder itself has as of a revision.
spec fn Marks.own(self, folder: Slot, as_of: Int) -> Int? {
  opaque

  claim (result is none) == every mark in marks_in(@folders, folder) { mark.as_of != as_of }
  claim every mark in marks_in(@folders, folder) { mark.as_of != as_of or result == mark.mark }
  claim if result is some(mark) { 0 <= mark <= as_of }

  prove is_sound_list(marks_in(@folders, folder), folder)

  marks_in(@folders, folder).first_where(mark => mark.as_of == as_of)?.mark
}

// Returns the nearest mark as of a revision, at or within some steps above a folder, or else 0.
spec fn Marks.nearest(self, tree: Tree, folder: Slot, as_of: Int, steps: Int) -> Int {
  decreases max(steps, 0)

  if @own(folder, as_of) is some(mark) { return mark }
  if folder == root or steps <= 0 { return 0 }
  @nearest(tree, tree.parent_at(folder, as_of), as_of, steps - 1)
}

spec fn Marks.gives(self, tree: Tree, folder: Slot, as_of: Int, mark: Int) -> Bool {
  opaque
  any steps: Steps { @nearest(tree, folder, as_of, steps.count) == mark }
}

spec fn Marks.given_up_to(self, tree: Tree, folder: Slot, as_of: Int, limit: Int) -> Int {
  claim 0 <= result <= max(limit, 0)
  claim result == 0 or @gives(tree, folder, as_of, result)
  claim every mark in result + 1..=limit { not @gives(tree, folder, as_of, mark) }
  decreases max(limit, 0)

  if limit <= 0 { return 0 }
  if @gives(tree, folder, as_of, limit) {
    limit
  } else {
    @given_up_to(tree, folder, as_of, limit - 1)
  }
}

// Returns the nearest mark as of a revision, however far above a folder it is, or else 0.
spec fn Marks.given(self, tree: Tree, folder: Slot, as_of: Int) -> Int {
  opaque

  claim 0 <= result <= max(as_of, 0)

  @given_up_to(tree, folder, as_of, as_of)
}

// The same, but a mark on the slot itself counts only if `with_own`.
spec fn Marks.cover(self, tree: Tree, slot: Slot, with_own: Bool, as_of: Int) -> Int {
  if with_own { return @given(tree, slot, as_of) }
  if slot == root { 0 } else { @given(tree, tree.parent_at(slot, as_of), as_of) }
}

spec fn Marks.highest_by(self, tree: Tree, slot: Slot, with_own: Bool, until: Int) -> Int {
  claim @floor <= result <= max(@floor, until)
  claim every as_of in 0..=until { @cover(tree, slot, with_own, as_of) <= result }
  claim result == @floor or any as_of in 0..=until { @cover(tree, slot, with_own, as_of) == result }
  decreases max(until + 1, 0)

  if until < 0 { return @floor }
  max(@cover(tree, slot, with_own, until), @highest_by(tree, slot, with_own, until - 1))
}

spec fn Marks.highest_of(self, tree: Tree, slot: Slot, with_own: Bool) -> Int {
  @highest_by(tree, slot, with_own, tree.now())
}

// An item's mark is its own, or else the highest of the floor and what each revision's marks give.
pub spec fn Marks.mark_of(self, tree: Tree, slot: Slot) -> Revision {
  @items.get(slot) else @highest_of(tree, slot, false)
}

// Whether this is the highest mark that covers a slot, with the revision that it's as of.
spec fn Marks.is_highest(self, tree: Tree, slot: Slot, with_own: Bool, best: FolderMark) -> Bool {
  best.mark == @highest_of(tree, slot, with_own) and @is_reached(tree, slot, with_own, best)
}

spec fn Marks.is_reached(self, tree: Tree, slot: Slot, with_own: Bool, best: FolderMark) -> Bool {
  best.mark == @floor
    or (best.mark > @floor
      and best.as_of <= tree.now()
      and @cover(tree, slot, with_own, best.as_of) == best.mark)
}

proof fn gives_by_steps(marks: Marks, tree: Tree, folder: Slot, as_of: Int, steps: Steps) {
  claim marks.gives(tree, folder, as_of, marks.nearest(tree, folder, as_of, steps.count))
}

proof fn gives_through_parent(marks: Marks, tree: Tree, folder: Slot, as_of: Int, mark: Int) {
  require mark > 0
  claim marks.gives(tree, folder, as_of, mark)
    == if marks.own(folder, as_of) is some(own) {
      own == mark
    } else {
      folder != root and marks.gives(tree, tree.parent_at(folder, as_of), as_of, mark)
    }

  gives_by_steps(marks, tree, folder, as_of, Steps { count: 0 })
  if marks.own(folder, as_of) is none and folder != root {
    parent = tree.parent_at(folder, as_of)
    prove every steps: Steps {
      if marks.nearest(tree, parent, as_of, steps.count) == mark {
        marks.gives(tree, folder, as_of, mark)
      }
    } by {
      gives_by_steps(marks, tree, folder, as_of, Steps { count: max(steps.count, 0) + 1 })
    }

    prove every steps: Steps {
      if marks.nearest(tree, folder, as_of, steps.count) == mark {
        marks.gives(tree, parent, as_of, mark)
      }
    } by {
      gives_by_steps(marks, tree, parent, as_of, Steps { count: steps.count - 1 })
    }
  }
}

// This is all that other proofs need to know of `given`.
proof fn given_through_parent(marks: Marks, tree: Tree, folder: Slot, as_of: Int) {
  claim marks.given(tree, folder, as_of)
    == (marks.own(folder, as_of) else marks.cover(tree, folder, false, as_of))

  here = marks.given_up_to(tree, folder, as_of, as_of)
  above = marks.given_up_to(tree, tree.parent_at(folder, as_of), as_of, as_of)
  if here > 0 { gives_through_parent(marks, tree, folder, as_of, here) }
  if above > 0 { gives_through_parent(marks, tree, folder, as_of, above) }
  if marks.own(folder, as_of) is some(own) and own > 0 {
    gives_through_parent(marks, tree, folder, as_of, own)
  }
}

proof fn nothing_near(marks: Marks, tree: Tree, folder: Slot, as_of: Int, steps: Int) {
  require every other: Slot { marks.own(other, as_of) is none }
  claim marks.nearest(tree, folder, as_of, steps) == 0
  decreases max(steps, 0)

  if steps > 0 {
    nothing_near(marks, tree, tree.parent_at(folder, as_of), as_of, steps - 1)
  }
}

proof fn nothing_given(marks: Marks, tree: Tree, folder: Slot, as_of: Int) {
  require every other: Slot { marks.own(other, as_of) is none }
  claim marks.given(tree, folder, as_of) == 0

  prove every steps: Steps { marks.nearest(tree, folder, as_of, steps.count) == 0 } by {
    nothing_near(marks, tree, folder, as_of, steps.count)
  }
}

// The search for a slot's highest mark has dealt with one revision, or else `left` is what it
// will find for that further up.
spec fn Search.is_at(
  self,
  marks: Marks,
  tree: Tree,
  slot: Slot,
  with_own: Bool,
  as_of: Int,
  left: Int,
) -> Bool {
  as_of <= @best.mark
    or if @decided.has(as_of) {
      marks.cover(tree, slot, with_own, as_of) <= @best.mark
    } else {
      marks.cover(tree, slot, with_own, as_of) == left
    }
}

// As of one revision, two readers' marks and trees agree on every slot that `guide` knows.
spec fn agree_at(a: Marks, a_tree: Tree, b: Marks, b_tree: Tree, guide: Tree, as_of: Int) -> Bool {
  a_tree.agrees_at(guide, as_of) and b_tree.agrees_at(guide, as_of) and every folder: Slot {
    not guide.knows_at(folder, as_of) or a.own(folder, as_of) == b.own(folder, as_of)
  }
}

proof fn nearest_agrees(
  a: Marks,
  a_tree: Tree,
  b: Marks,
  b_tree: Tree,
  guide: Tree,
  folder: Slot,
  as_of: Int,
  steps: Int,
) {
  require agree_at(a, a_tree, b, b_tree, guide, as_of), guide.knows_at(folder, as_of)
  claim a.nearest(a_tree, folder, as_of, steps) == b.nearest(b_tree, folder, as_of, steps)
  decreases max(steps, 0)

  parent_is_known(guide, folder, as_of)
  if steps > 0 {
    nearest_agrees(a, a_tree, b, b_tree, guide, guide.parent_at(folder, as_of), as_of, steps - 1)
  }
}

proof fn given_agrees(
  a: Marks,
  a_tree: Tree,
  b: Marks,
  b_tree: Tree,
  guide: Tree,
  folder: Slot,
  as_of: Int,
) {
  require agree_at(a, a_tree, b, b_tree, guide, as_of), guide.knows_at(folder, as_of)
  claim a.given(a_tree, folder, as_of) == b.given(b_tree, folder, as_of)

  prove every steps: Steps {
    a.nearest(a_tree, folder, as_of, steps.count) == b.nearest(b_tree, folder, as_of, steps.count)
  } by {
    nearest_agrees(a, a_tree, b, b_tree, guide, folder, as_of, steps.count)
  }

  in_a = a.given_up_to(a_tree, folder, as_of, as_of)
  in_b = b.given_up_to(b_tree, folder, as_of, as_of)
  prove in_a == 0 or b.gives(b_tree, folder, as_of, in_a)
  prove in_b == 0 or a.gives(a_tree, folder, as_of, in_b)
}

spec fn Marks.has_none_at(self, as_of: Int) -> Bool {
  every folder: Slot { @own(folder, as_of) is none }
}

spec fn agree_if_used(
  a: Marks,
  a_tree: Tree,
  b: Marks,
  b_tree: Tree,
  guide: Tree,
  as_of: Int,
) -> Bool {
  (a.has_none_at(as_of) and b.has_none_at(as_of))
    or (as_of <= min(a_tree.now(), b_tree.now()) and agree_at(a, a_tree, b, b_tree, guide, as_of))
}

proof fn cover_agrees(
  a: Marks,
  a_tree: Tree,
  b: Marks,
  b_tree: Tree,
  guide: Tree,
  slot: Slot,
  as_of: Int,
) {
  require agree_if_used(a, a_tree, b, b_tree, guide, as_of), guide.has(slot)
  claim a.cover(a_tree, slot, false, as_of) == b.cover(b_tree, slot, false, as_of)
  claim a.cover(a_tree, slot, false, as_of) == 0 or as_of <= min(a_tree.now(), b_tree.now())

  if a.has_none_at(as_of) and b.has_none_at(as_of) {
    nothing_given(a, a_tree, a_tree.parent_at(slot, as_of), as_of)
    nothing_given(b, b_tree, b_tree.parent_at(slot, as_of), as_of)
  } else {
    parent_is_known(guide, slot, as_of)
    given_agrees(a, a_tree, b, b_tree, guide, guide.parent_at(slot, as_of), as_of)
  }
}

proof fn inherited_agrees(a: Marks, a_tree: Tree, b: Marks, b_tree: Tree, guide: Tree, slot: Slot) {
  require a.floor == b.floor, guide.has(slot)
  require every as_of: Revision { agree_if_used(a, a_tree, b, b_tree, guide, as_of) }
  claim a.highest_of(a_tree, slot, false) == b.highest_of(b_tree, slot, false)

  prove every as_of: Revision {
    a.cover(a_tree, slot, false, as_of) == b.cover(b_tree, slot, false, as_of)
      and (a.cover(a_tree, slot, false, as_of) == 0 or as_of <= min(a_tree.now(), b_tree.now()))
  } by {
    cover_agrees(a, a_tree, b, b_tree, guide, slot, as_of)
  }
}

// Whatever is added, moved or touched, each item that was there keeps its mark.
pub proof fn change_keeps_mark(marks: Marks, before: Tree, after: Tree, slot: Slot) {
  require marks.is_by(before.now()), after.follows(before), before.has(slot)
  claim marks.mark_of(after, slot) == marks.mark_of(before, slot)

  inherited_agrees(marks, before, marks, after, before, slot)
}

// A mark never covers a change that's made after it.
pub proof fn mark_is_by(marks: Marks, tree: Tree, slot: Slot, now: Int) {
  require marks.is_by(now)
  claim marks.mark_of(tree, slot) <= now, marks.highest_of(tree, slot, false) <= now

  prove every as_of: Revision { marks.cover(tree, slot, false, as_of) <= now } by {
    if as_of > now {
      nothing_given(marks, tree, tree.parent_at(slot, as_of), as_of)
    }
  }
}
