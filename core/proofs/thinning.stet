// Dropping the marks that nothing relies on leaves each item with one that shows the same.
part of marks

spec fn Marks.is_part_of(self, whole: Marks) -> Bool {
  @floor == whole.floor and every folder: Slot, as_of: Revision {
    @own(folder, as_of) is none or @own(folder, as_of) == whole.own(folder, as_of)
  }
}

// It has all the marks that leave branches out.
spec fn Marks.is_base_of(self, whole: Marks) -> Bool {
  @is_part_of(whole) and every folder: Slot, as_of: Revision {
    @own(folder, as_of) is not none or (whole.own(folder, as_of) else as_of) == as_of
  }
}

// As long as this mark is kept, the slot's mark is at least as high, whatever else is dropped.
spec fn Marks.backs(self, tree: Tree, slot: Slot, with_own: Bool, mark: FolderMark) -> Bool {
  opaque
  mark.mark == @floor
    or (@has(mark) and every part: Marks {
      if part.is_part_of(self) and part.has(mark) {
        part.highest_of(tree, slot, with_own) >= mark.mark
      }
    })
}

proof fn held_mark_is_kept(
  whole: Marks,
  base: Marks,
  part: Marks,
  tree: Tree,
  start: Slot,
  mark: FolderMark,
) {
  require base.is_base_of(whole), part.is_part_of(whole), part.has(mark)
  require base.nearest_marked(tree, start, mark.as_of) == mark.folder
  claim part.given(tree, start, mark.as_of) >= mark.mark

  given_through_parents(part, tree, mark.as_of)
  prove every folder: Slot {
    base.nearest_marked(tree, folder, mark.as_of)
      == if base.own(folder, mark.as_of) is not none {
        some(folder)
      } else {
        base.source(tree, folder, false, mark.as_of)
      }
  } by {
    nearest_through_parent(base, tree, folder, mark.as_of)
  }

  spreads_at(tree, start, mark.as_of, folder => {
    base.nearest_marked(tree, folder, mark.as_of) != mark.folder
      or part.given(tree, folder, mark.as_of) >= mark.mark
  })
}

proof fn found_mark_backs(
  whole: Marks,
  base: Marks,
  tree: Tree,
  slot: Slot,
  with_own: Bool,
  mark: FolderMark,
) {
  require base.is_base_of(whole), base.is_reached(tree, slot, with_own, mark)
  claim whole.backs(tree, slot, with_own, mark)

  prove every part: Marks {
    if mark.mark != whole.floor and part.is_part_of(whole) and part.has(mark) {
      part.highest_of(tree, slot, with_own) >= mark.mark
    }
  } by {
    held_mark_is_kept(
      whole,
      base,
      part,
      tree,
      if with_own { slot } else { tree.parent_at(slot, mark.as_of) },
      mark,
    )
  }
}

// Whether a mark would do for a finding's item, or else for the children that the survey left out.
spec fn will_do(
  tree: Tree,
  finding: Finding,
  is_item: Bool,
  mark: Revision,
  same: fn(Slot, Revision, Revision) -> Bool,
) -> Bool {
  opaque
  if is_item { return same(finding.slot, finding.mark, mark) }
  every child: Slot {
    if tree.above(child) == finding.slot and tree.changed_at(child) <= finding.beneath.mark {
      tree.changed_at(child) <= mark
    }
  }
}

spec fn Marks.is_sound_use(
  self,
  use: Use,
  tree: Tree,
  findings: [Finding],
  same: fn(Slot, Revision, Revision) -> Bool,
) -> Bool {
  findings.get(use.item else use.folder) is some(finding)
    and will_do(tree, finding, use.item is not none, use.mark.mark, same)
    and @backs(tree, finding.slot, use.item is none, use.mark)
}

spec fn has_use(uses: [Use], at: Int, is_item: Bool) -> Bool {
  any use in uses {
    (use.item else use.folder) == at and (use.item is not none) == is_item
  }
}

// For the finding's item and for its children, there's a use, or else none is needed.
spec fn Marks.is_served(
  self,
  uses: [Use],
  at: Int,
  finding: Finding,
  tree: Tree,
  same: fn(Slot, Revision, Revision) -> Bool,
) -> Bool {
  (has_use(uses, at, false) or will_do(tree, finding, false, @floor, same))
    and (has_use(uses, at, true)
      or finding.parent is none
      or @items.has(finding.slot)
      or will_do(tree, finding, true, @floor, same))
}

spec fn Marks.are_uses(
  self,
  uses: [Use],
  tree: Tree,
  findings: [Finding],
  same: fn(Slot, Revision, Revision) -> Bool,
) -> Bool {
  (every use in uses { @is_sound_use(use, tree, findings, same) })
    and every at, finding in findings { @is_served(uses, at, finding, tree, same) }
}

// No mark that was dropped is lower than one as of the same revision that was kept.
spec fn Marks.is_thinned(self, before: Marks) -> Bool {
  @is_part_of(before)
    and identical(@items, before.items)
    and every kept: Slot, dropped: Slot, as_of: Revision {
      if @own(dropped, as_of) is none and before.own(dropped, as_of) is some(mark) {
        (@own(kept, as_of) else 0) <= mark
      }
    }
}

proof fn thinning_raises_no_cover(
  before: Marks,
  after: Marks,
  tree: Tree,
  start: Slot,
  as_of: Revision,
) {
  require after.is_thinned(before)
  claim after.given(tree, start, as_of) <= before.given(tree, start, as_of)

  given_through_parents(before, tree, as_of)
  spreads_at(
    tree,
    start,
    as_of,
    folder => after.given(tree, folder, as_of) <= before.given(tree, folder, as_of),
  )
}

proof fn thinning_raises_nothing(before: Marks, after: Marks, tree: Tree, slot: Slot) {
  require after.is_thinned(before)
  claim after.highest_of(tree, slot, false) <= before.highest_of(tree, slot, false)

  prove every as_of: Revision {
    after.cover(tree, slot, false, as_of) <= before.cover(tree, slot, false, as_of)
  } by {
    thinning_raises_no_cover(before, after, tree, tree.parent_at(slot, as_of), as_of)
  }
}

// A child that hasn't changed since its mark, or since its folder's, has its folder's mark.
proof fn settled_child_inherits(marks: Marks, tree: Tree, slot: Slot, parent: Slot) {
  require tree.above(slot) == parent
  require tree.changed_at(slot)
    <= max(marks.highest_of(tree, slot, false), marks.highest_of(tree, parent, true))
  claim marks.highest_of(tree, slot, false) == marks.highest_of(tree, parent, true)

  prove every as_of in 0..=tree.now() {
    as_of < tree.changed_at(slot)
      or marks.cover(tree, slot, false, as_of) == marks.cover(tree, parent, true, as_of)
  }
}

spec fn Marks.keeps_uses(
  self,
  before: Marks,
  uses: [Use],
  tree: Tree,
  findings: [Finding],
  same: fn(Slot, Revision, Revision) -> Bool,
) -> Bool {
  before.is_full_survey(findings, tree)
    and before.are_uses(uses, tree, findings, same)
    and @is_thinned(before)
    and every use in uses { @has(use.mark) or not before.has(use.mark) }
}

proof fn used_mark_is_reached(
  before: Marks,
  after: Marks,
  uses: [Use],
  tree: Tree,
  findings: [Finding],
  same: fn(Slot, Revision, Revision) -> Bool,
  at: Int,
  is_item: Bool,
) {
  require after.keeps_uses(before, uses, tree, findings, same), 0 <= at < findings.size
  require not is_item
    or (findings[at].parent is not none and not before.items.has(findings[at].slot))
  claim any mark: Revision {
    will_do(tree, findings[at], is_item, mark, same)
      and mark <= after.highest_of(tree, findings[at].slot, not is_item)
  }

  prove before.is_served(uses, at, findings[at], tree, same)

  if uses.first_where(use => (use.item else use.folder) == at and (use.item is not none) == is_item)
      is some(use) {
    prove will_do(tree, findings[at], is_item, use.mark.mark, same)
    prove use.mark.mark <= after.highest_of(tree, findings[at].slot, not is_item)
  }
}

spec fn Marks.is_found_or_read(self, tree: Tree, findings: [Finding], slot: Slot) -> Bool {
  has_finding(findings, slot) or tree.changed_at(slot) <= @highest_of(tree, slot, false)
}

proof fn child_stays_read(
  before: Marks,
  after: Marks,
  uses: [Use],
  tree: Tree,
  findings: [Finding],
  same: fn(Slot, Revision, Revision) -> Bool,
  slot: Slot,
  parent: Slot,
) {
  require after.keeps_uses(before, uses, tree, findings, same), tree.above(slot) == parent
  require after.is_found_or_read(tree, findings, parent), not has_finding(findings, slot)
  claim after.is_found_or_read(tree, findings, slot)

  child_is_settled(tree, slot, parent)
  is_in_root(tree, parent)
  if findings.find_where(finding => finding.slot == parent) is some(at) {
    settled_child_inherits(before, tree, slot, parent)
    prove tree.changed_at(slot) <= findings[at].beneath.mark
    used_mark_is_reached(before, after, uses, tree, findings, same, at, false)
  } else {
    prove before.is_passed_over(tree, parent)
    unmarked_folder_passes_on(after, tree, parent)
  }

  settled_child_inherits(after, tree, slot, parent)
}

proof fn thinning_shows_the_same(
  before: Marks,
  after: Marks,
  uses: [Use],
  tree: Tree,
  findings: [Finding],
  same: fn(Slot, Revision, Revision) -> Bool,
  slot: Slot,
) {
  require after.keeps_uses(before, uses, tree, findings, same),
    is_likeness(tree, same),
    tree.above(slot) is not none
  claim same(slot, before.mark_of(tree, slot), after.mark_of(tree, slot))

  (was, now) = (before.mark_of(tree, slot), after.mark_of(tree, slot))
  likeness(tree, same, slot, was, now, now)
  if findings.find_where(finding => finding.slot == slot) is some(at) {
    if not before.items.has(slot) {
      thinning_raises_nothing(before, after, tree, slot)
      used_mark_is_reached(before, after, uses, tree, findings, same, at, true)
      prove every mark: Revision {
        if will_do(tree, findings[at], true, mark, same) and mark <= now { same(slot, was, now) }
      } by {
        likeness(tree, same, slot, was, now, mark)
      }
    }
  } else {
    prove every child: Slot {
      if tree.above(child) is some(parent) and after.is_found_or_read(tree, findings, parent) {
        after.is_found_or_read(tree, findings, child)
      }
    } by {
      child_stays_read(
        before,
        after,
        uses,
        tree,
        findings,
        same,
        child,
        tree.above(child) else root,
      )
    }

    passes_down(tree, slot, root, other => after.is_found_or_read(tree, findings, other))
  }
}
