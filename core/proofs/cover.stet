// What an item's mark is, by a definition that looks at one revision and one parent at a time.
part of marks

spec fn marks_in(folders: Folders, folder: Slot) -> [FolderMark] { folders.get(folder) else [] }

spec fn is_sound_list(marks: [FolderMark], folder: Slot) -> Bool {
  (every mark in marks { mark.folder == folder and mark.mark <= mark.as_of })
    and every j in 0..marks.size {
      every i in 0..j { marks[i].as_of < marks[j].as_of }
    }
}

spec fn are_sound(folders: Folders) -> Bool {
  opaque
  every folder: Slot { is_sound_list(marks_in(folders, folder), folder) }
}

pub spec fn Marks.is_marked(self, span: Span) -> Bool {
  any mark: FolderMark {
    @has(mark) and mark.folder == span.folder and span.from <= mark.as_of <= span.until
  }
}

// Returns the mark that a folder itself has as of a revision.
spec fn Marks.own(self, folder: Slot, as_of: Int) -> Revision? {
  opaque

  claim (result is none) == every mark in marks_in(@folders, folder) { mark.as_of != as_of }
  claim every mark in marks_in(@folders, folder) { mark.as_of != as_of or result == mark.mark }
  claim if result is some(mark) { 0 <= mark <= as_of }

  prove is_sound_list(marks_in(@folders, folder), folder)

  marks_in(@folders, folder).first_where(mark => mark.as_of == as_of)?.mark
}

// Returns the nearest folder with a mark as of a revision, at or within some steps above a folder.
spec fn Marks.nearest_within(self, tree: Tree, folder: Slot, as_of: Int, steps: Int) -> Slot? {
  decreases max(steps, 0)

  if @own(folder, as_of) is not none { return folder }
  if folder == root or steps <= 0 { return none }
  @nearest_within(tree, tree.parent_at(folder, as_of), as_of, steps - 1)
}

spec fn Marks.finds(self, tree: Tree, folder: Slot, as_of: Int, nearest: Slot) -> Bool {
  opaque
  any steps: Steps { @nearest_within(tree, folder, as_of, steps.count) == nearest }
}

spec fn Marks.nearest_up_to(self, tree: Tree, folder: Slot, as_of: Int, limit: Slot) -> Slot? {
  claim if result is some(nearest) { @finds(tree, folder, as_of, nearest) }
  claim if result is none {
    every nearest: Slot { nearest > limit or not @finds(tree, folder, as_of, nearest) }
  }

  decreases limit

  if @finds(tree, folder, as_of, limit) { return limit }
  if limit == 0 { none } else { @nearest_up_to(tree, folder, as_of, limit - 1) }
}

// The same as `nearest_within`, however many steps it takes. A spec function has to end, so this
// tries every slot.
spec fn Marks.nearest_marked(self, tree: Tree, folder: Slot, as_of: Int) -> Slot? {
  opaque
  @nearest_up_to(tree, folder, as_of, 1 << 56)
}

// Returns the folder whose mark covers a slot as of a revision. That can be the slot itself only
// if `with_own`.
spec fn Marks.source(self, tree: Tree, slot: Slot, with_own: Bool, as_of: Int) -> Slot? {
  if with_own { return @nearest_marked(tree, slot, as_of) }
  if slot == root { none } else { @nearest_marked(tree, tree.parent_at(slot, as_of), as_of) }
}

spec fn Marks.mark_at(self, source: Slot?, as_of: Int) -> Int {
  claim 0 <= result <= max(as_of, 0)

  if source is some(folder) { @own(folder, as_of) else 0 } else { 0 }
}

// Returns that folder's mark, or 0 if there's none.
spec fn Marks.cover(self, tree: Tree, slot: Slot, with_own: Bool, as_of: Int) -> Int {
  @mark_at(@source(tree, slot, with_own, as_of), as_of)
}

spec fn Marks.given(self, tree: Tree, folder: Slot, as_of: Int) -> Int {
  @cover(tree, folder, true, as_of)
}

spec fn Marks.highest_by(self, tree: Tree, slot: Slot, with_own: Bool, until: Int) -> Int {
  claim @floor <= result <= max(@floor, until)
  claim every as_of in 0..=until { @cover(tree, slot, with_own, as_of) <= result }
  claim result == @floor or any as_of in 0..=until { @cover(tree, slot, with_own, as_of) == result }
  decreases max(until + 1, 0)

  if until < 0 { return @floor }
  max(@cover(tree, slot, with_own, until), @highest_by(tree, slot, with_own, until - 1))
}

// Returns the highest of the floor and the folder marks that cover a slot.
pub spec fn Marks.highest_of(self, tree: Tree, slot: Slot, with_own: Bool) -> Int {
  @highest_by(tree, slot, with_own, tree.now())
}

// An item's mark is its own, or else the highest of the floor and what each revision's marks give.
pub spec fn Marks.mark_of(self, tree: Tree, slot: Slot) -> Revision {
  @items.get(slot) else @highest_of(tree, slot, false)
}

// Whether this is the highest mark that covers a slot, with the revision that it's as of.
spec fn Marks.is_highest(self, tree: Tree, slot: Slot, with_own: Bool, best: FolderMark) -> Bool {
  best.mark == @highest_of(tree, slot, with_own) and @is_reached(tree, slot, with_own, best)
}

spec fn Marks.is_reached(self, tree: Tree, slot: Slot, with_own: Bool, best: FolderMark) -> Bool {
  best.mark == @floor
    or (best.mark > @floor
      and best.as_of <= tree.now()
      and @source(tree, slot, with_own, best.as_of) == best.folder
      and @has(best))
}

pub spec fn Marks.has(self, mark: FolderMark) -> Bool { @own(mark.folder, mark.as_of) == mark.mark }

proof fn finds_by_steps(marks: Marks, tree: Tree, folder: Slot, as_of: Int, steps: Steps) {
  claim if marks.nearest_within(tree, folder, as_of, steps.count) is some(nearest) {
    marks.finds(tree, folder, as_of, nearest)
  }
}

proof fn finds_through_parent(marks: Marks, tree: Tree, folder: Slot, as_of: Int, nearest: Slot) {
  claim marks.finds(tree, folder, as_of, nearest)
    == if marks.own(folder, as_of) is not none {
      nearest == folder
    } else {
      folder != root and marks.finds(tree, tree.parent_at(folder, as_of), as_of, nearest)
    }

  finds_by_steps(marks, tree, folder, as_of, Steps { count: 0 })
  if marks.own(folder, as_of) is none and folder != root {
    parent = tree.parent_at(folder, as_of)
    prove every steps: Steps {
      if marks.nearest_within(tree, parent, as_of, steps.count) == nearest {
        marks.finds(tree, folder, as_of, nearest)
      }
    } by {
      finds_by_steps(marks, tree, folder, as_of, Steps { count: max(steps.count, 0) + 1 })
    }

    prove every steps: Steps {
      if marks.nearest_within(tree, folder, as_of, steps.count) == nearest {
        marks.finds(tree, parent, as_of, nearest)
      }
    } by {
      finds_by_steps(marks, tree, parent, as_of, Steps { count: steps.count - 1 })
    }
  }
}

proof fn search_through_parent(marks: Marks, tree: Tree, folder: Slot, as_of: Int, limit: Slot) {
  claim marks.nearest_up_to(tree, folder, as_of, limit)
    == if marks.own(folder, as_of) is not none {
      if folder <= limit { some(folder) } else { none }
    } else if folder == root {
      none
    } else {
      marks.nearest_up_to(tree, tree.parent_at(folder, as_of), as_of, limit)
    }

  decreases limit

  finds_through_parent(marks, tree, folder, as_of, limit)
  if limit > 0 { search_through_parent(marks, tree, folder, as_of, limit - 1) }
}

// This is all that other proofs need to know of `nearest_marked`.
proof fn nearest_through_parent(marks: Marks, tree: Tree, folder: Slot, as_of: Int) {
  claim marks.nearest_marked(tree, folder, as_of)
    == if marks.own(folder, as_of) is not none {
      some(folder)
    } else {
      marks.source(tree, folder, false, as_of)
    }

  search_through_parent(marks, tree, folder, as_of, 1 << 56)
}

proof fn given_through_parents(marks: Marks, tree: Tree, as_of: Int) {
  claim every folder: Slot {
    marks.given(tree, folder, as_of)
      == (marks.own(folder, as_of) else marks.cover(tree, folder, false, as_of))
  } by {
    nearest_through_parent(marks, tree, folder, as_of)
  }
}

// The search for a slot's highest mark has dealt with one revision, or else `left` is the
// folder that it will find for that further up.
spec fn Search.is_at(
  self,
  marks: Marks,
  tree: Tree,
  slot: Slot,
  with_own: Bool,
  as_of: Int,
  left: Slot?,
) -> Bool {
  as_of <= @best.mark
    or if @decided.has(as_of) {
      marks.cover(tree, slot, with_own, as_of) <= @best.mark
    } else {
      marks.source(tree, slot, with_own, as_of) == left
    }
}

// As of one revision, two readers' marks and trees agree on every slot that `guide` knows.
spec fn agree_at(a: Marks, a_tree: Tree, b: Marks, b_tree: Tree, guide: Tree, as_of: Int) -> Bool {
  a_tree.agrees_at(guide, as_of) and b_tree.agrees_at(guide, as_of) and every folder: Slot {
    not guide.knows_at(folder, as_of) or a.own(folder, as_of) == b.own(folder, as_of)
  }
}

proof fn given_agrees(
  a: Marks,
  a_tree: Tree,
  b: Marks,
  b_tree: Tree,
  guide: Tree,
  folder: Slot,
  as_of: Revision,
) {
  require agree_at(a, a_tree, b, b_tree, guide, as_of), guide.knows_at(folder, as_of)
  claim a.given(a_tree, folder, as_of) == b.given(b_tree, folder, as_of)

  given_through_parents(a, a_tree, as_of)
  given_through_parents(b, b_tree, as_of)
  prove every other: Slot { guide.knows_at(guide.parent_at(other, as_of), as_of) } by {
    parent_is_known(guide, other, as_of)
  }

  spreads_at(guide, folder, as_of, other => {
    not guide.knows_at(other, as_of)
      or a.given(a_tree, other, as_of) == b.given(b_tree, other, as_of)
  })
}

spec fn Marks.has_none_at(self, as_of: Revision) -> Bool {
  every folder: Slot { @own(folder, as_of) is none }
}

spec fn agree_if_used(
  a: Marks,
  a_tree: Tree,
  b: Marks,
  b_tree: Tree,
  guide: Tree,
  as_of: Revision,
) -> Bool {
  (a.has_none_at(as_of) and b.has_none_at(as_of))
    or (as_of <= min(a_tree.now(), b_tree.now()) and agree_at(a, a_tree, b, b_tree, guide, as_of))
}

proof fn cover_agrees(
  a: Marks,
  a_tree: Tree,
  b: Marks,
  b_tree: Tree,
  guide: Tree,
  slot: Slot,
  as_of: Revision,
) {
  require agree_if_used(a, a_tree, b, b_tree, guide, as_of), guide.has(slot)
  claim a.cover(a_tree, slot, false, as_of) == b.cover(b_tree, slot, false, as_of)
  claim a.cover(a_tree, slot, false, as_of) == 0 or as_of <= min(a_tree.now(), b_tree.now())

  if not (a.has_none_at(as_of) and b.has_none_at(as_of)) {
    parent_is_known(guide, slot, as_of)
    given_agrees(a, a_tree, b, b_tree, guide, guide.parent_at(slot, as_of), as_of)
  }
}

proof fn inherited_agrees(a: Marks, a_tree: Tree, b: Marks, b_tree: Tree, guide: Tree, slot: Slot) {
  require a.floor == b.floor, guide.has(slot)
  require every as_of: Revision { agree_if_used(a, a_tree, b, b_tree, guide, as_of) }
  claim a.highest_of(a_tree, slot, false) == b.highest_of(b_tree, slot, false)

  prove every as_of: Revision {
    a.cover(a_tree, slot, false, as_of) == b.cover(b_tree, slot, false, as_of)
      and (a.cover(a_tree, slot, false, as_of) == 0 or as_of <= min(a_tree.now(), b_tree.now()))
  } by {
    cover_agrees(a, a_tree, b, b_tree, guide, slot, as_of)
  }
}

// Whatever is added, moved or touched, each item that was there keeps its mark.
pub proof fn change_keeps_mark(marks: Marks, before: Tree, after: Tree, slot: Slot) {
  require marks.is_by(before.now()), after.follows(before), before.has(slot)
  claim marks.mark_of(after, slot) == marks.mark_of(before, slot)

  inherited_agrees(marks, before, marks, after, before, slot)
}

// A mark never covers a change that's made after it.
pub proof fn mark_is_by(marks: Marks, tree: Tree, slot: Slot, now: Int) {
  require marks.is_by(now)
  claim marks.mark_of(tree, slot) <= now, marks.highest_of(tree, slot, false) <= now
}

// Whether there's a mark as of a revision on a folder whose contents may have moved since.
pub spec fn Marks.uses_revision(self, last: LastMoves, as_of: Revision) -> Bool {
  any folder: Slot {
    folder != root and last_move(last, folder) > as_of and @own(folder, as_of) is not none
  }
}

// These are the marks that were left once the tree had forgotten some slots.
pub spec fn Marks.is_retained(self, before: Marks, tree: Tree) -> Bool {
  @floor == before.floor
    and (every slot: Slot {
      @items.get(slot) == if tree.has(slot) { before.items.get(slot) } else { none }
    })
    and every folder: Slot, as_of: Revision {
      @own(folder, as_of) == before.own(folder, as_of)
        or (@own(folder, as_of) is none and not tree.knows_at(folder, as_of))
    }
}

// If none of the folders whose contents have moved has a mark, they all have the root's.
proof fn moved_folders_share_a_mark(marks: Marks, tree: Tree, last: LastMoves, as_of: Revision) {
  require tree.are_moves_by(last), not marks.uses_revision(last, as_of)
  claim every folder: Slot {
    last_move(last, folder) <= as_of
      or marks.given(tree, folder, as_of) == (marks.own(root, as_of) else 0)
  } by {
    given_through_parents(marks, tree, as_of)
    spreads_at(tree, folder, as_of, other => {
      (other != root and last_move(last, other) <= as_of)
        or marks.given(tree, other, as_of) == (marks.own(root, as_of) else 0)
    })
  }
}

// So those marks cover the same items, wherever the items that have moved are taken to have been.
proof fn cover_ignores_moves(
  before: Marks,
  full: Tree,
  after: Marks,
  tree: Tree,
  last: LastMoves,
  slot: Slot,
  as_of: Revision,
) {
  require full.is_same_but_for_moves(tree, last), after.is_retained(before, tree)
  require not before.uses_revision(last, as_of), tree.has(slot)
  claim after.cover(tree, slot, false, as_of) == before.cover(full, slot, false, as_of)

  moved_folders_share_a_mark(before, full, last, as_of)
  moved_folders_share_a_mark(after, tree, last, as_of)
  given_through_parents(before, full, as_of)
  given_through_parents(after, tree, as_of)
  prove every child: Slot {
    parent = full.parent_at(child, as_of)
    not tree.has(child)
      or after.cover(tree, child, false, as_of) == before.cover(full, child, false, as_of)
      or (tree.has(parent)
        and after.cover(tree, parent, false, as_of) != before.cover(full, parent, false, as_of))
  } by {
    if tree.has(child) { parents_differ_by_moves(full, tree, last, child, as_of) }
  }

  spreads_at(full, slot, as_of, other => {
    not tree.has(other)
      or after.cover(tree, other, false, as_of) == before.cover(full, other, false, as_of)
  })
}

// If a tree keeps its shape at the revisions that a reader's marks use, each item keeps its mark.
pub proof fn forgetting_keeps_mark(
  before: Marks,
  full: Tree,
  after: Marks,
  tree: Tree,
  last: LastMoves,
  slot: Slot,
) {
  require before.is_by(full.now()),
    full.is_same_but_for_moves(tree, last),
    after.is_retained(before, tree),
    tree.has(slot)
  require every as_of: Revision {
    full.agrees_at(tree, as_of) or not before.uses_revision(last, as_of)
  }

  claim after.mark_of(tree, slot) == before.mark_of(full, slot)

  prove every as_of in 0..=tree.now() {
    after.cover(tree, slot, false, as_of) == before.cover(full, slot, false, as_of)
  } by {
    if before.uses_revision(last, as_of) {
      cover_agrees(before, full, after, tree, tree, slot, as_of)
    } else {
      cover_ignores_moves(before, full, after, tree, last, slot, as_of)
    }
  }
}

// Each item that's left keeps its mark when others are taken out of the tree.
pub proof fn pruning_keeps_mark(marks: Marks, full: Tree, tree: Tree, slot: Slot) {
  require marks.is_by(full.now()), tree.has_past_of(full), tree.has(slot)
  claim marks.mark_of(tree, slot) == marks.mark_of(full, slot)

  inherited_agrees(marks, full, marks, tree, tree, slot)
}

// The folder `marked` is no nearer above `start` than the one that `nearest_marked` returns.
spec fn Marks.is_no_nearer(self, tree: Tree, start: Slot, marked: Slot, as_of: Revision) -> Bool {
  if @nearest_marked(tree, start, as_of) is some(nearest) {
    @own(nearest, as_of) is not none
      and tree.was_in(start, nearest, as_of)
      and (tree.was_in(nearest, marked, as_of) or not tree.was_in(start, marked, as_of))
  } else {
    not tree.was_in(start, marked, as_of)
  }
}

proof fn no_mark_is_nearer(marks: Marks, tree: Tree, start: Slot, marked: Slot, as_of: Revision) {
  require marks.own(marked, as_of) is not none
  claim marks.is_no_nearer(tree, start, marked, as_of)

  was_in_through_parents(tree, marked, as_of)
  prove every child: Slot {
    if child == root or marks.is_no_nearer(tree, tree.parent_at(child, as_of), marked, as_of) {
      marks.is_no_nearer(tree, child, marked, as_of)
    }
  } by {
    nearest_through_parent(marks, tree, child, as_of)
  }

  spreads_at(tree, start, as_of, other => marks.is_no_nearer(tree, other, marked, as_of))
}

proof fn same_marked_folders_give_the_same(
  marks: Marks,
  tree: Tree,
  a: Slot,
  b: Slot,
  as_of: Revision,
) {
  require every folder: Slot {
    marks.own(folder, as_of) is none
      or tree.was_in(a, folder, as_of) == tree.was_in(b, folder, as_of)
  }

  claim marks.given(tree, a, as_of) == marks.given(tree, b, as_of)

  (for_a, for_b) =
    (marks.nearest_marked(tree, a, as_of) else root, marks.nearest_marked(tree, b, as_of) else root)
  if marks.own(for_a, as_of) is not none {
    no_mark_is_nearer(marks, tree, a, for_a, as_of)
    no_mark_is_nearer(marks, tree, b, for_a, as_of)
  }

  if marks.own(for_b, as_of) is not none {
    no_mark_is_nearer(marks, tree, a, for_b, as_of)
    no_mark_is_nearer(marks, tree, b, for_b, as_of)
  }

  if tree.was_in(for_a, for_b, as_of) and tree.was_in(for_b, for_a, as_of) {
    was_in_one_way(tree, for_a, for_b, as_of)
  }
}

// A slot has its parent's mark if no mark is on a folder that held just one of them.
pub proof fn inherits_past_detours(marks: Marks, tree: Tree, slot: Slot, parent: Slot) {
  require slot != root
  require every mark: FolderMark {
    not marks.has(mark)
      or tree.was_in(tree.parent_at(slot, mark.as_of), mark.folder, mark.as_of)
        == tree.was_in(parent, mark.folder, mark.as_of)
  }

  claim marks.highest_of(tree, slot, false) == marks.highest_of(tree, parent, true)

  prove every as_of in 0..=tree.now() {
    marks.cover(tree, slot, false, as_of) == marks.cover(tree, parent, true, as_of)
  } by {
    same_marked_folders_give_the_same(marks, tree, tree.parent_at(slot, as_of), parent, as_of)
  }
}

// Two readers' marks that are stored alike, in trees with the same past.
pub proof fn loading_keeps_mark(before: Marks, full: Tree, after: Marks, tree: Tree, slot: Slot) {
  require before.is_by(full.now()), tree.now() == full.now(), tree.has(slot)
  require after.floor == before.floor,
    identical(after.items, before.items),
    every mark: FolderMark { after.has(mark) == before.has(mark) }
  require every as_of: Revision { as_of > tree.now() or full.agrees_at(tree, as_of) }
  claim after.mark_of(tree, slot) == before.mark_of(full, slot)

  prove every folder: Slot, as_of: Revision {
    after.own(folder, as_of) == before.own(folder, as_of)
  }

  inherited_agrees(before, full, after, tree, tree, slot)
}
