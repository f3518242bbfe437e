// A tidy's rewriting leaves each item with a mark that shows the same as the one that it had.
part of marks

// Showing the same is an equivalence, whose classes are ranges of marks. All the marks from an
// item's latest change on are in one.
pub spec fn is_likeness(tree: Tree, same: fn(Slot, Revision, Revision) -> Bool) -> Bool {
  opaque
  every slot: Slot, a: Revision, b: Revision, c: Revision {
    tree.above(slot) is none or is_likeness_at(tree, same, slot, a, b, c)
  }
}

pub spec fn is_likeness_at(
  tree: Tree,
  same: fn(Slot, Revision, Revision) -> Bool,
  slot: Slot,
  a: Revision,
  b: Revision,
  c: Revision,
) -> Bool {
  same(slot, a, a)
    and (same(slot, a, b) or min(a, b) < tree.changed_at(slot))
    and (same(slot, a, c) or not (same(slot, a, b) and same(slot, b, c)))
    and (same(slot, a, b) or not (same(slot, a, c) and min(a, c) <= b <= max(a, c)))
}

proof fn likeness(
  tree: Tree,
  same: fn(Slot, Revision, Revision) -> Bool,
  slot: Slot,
  a: Revision,
  b: Revision,
  c: Revision,
) {
  require is_likeness(tree, same), tree.above(slot) is not none
  claim is_likeness_at(tree, same, slot, a, b, c)
}

pub spec fn Marks.shows_as(
  self,
  before: Marks,
  tree: Tree,
  same: fn(Slot, Revision, Revision) -> Bool,
) -> Bool {
  @is_by(tree.now()) and every slot: Slot {
    tree.above(slot) is none or same(slot, before.mark_of(tree, slot), @mark_of(tree, slot))
  }
}

pub proof fn shows_as_itself(marks: Marks, tree: Tree, same: fn(Slot, Revision, Revision) -> Bool) {
  require is_likeness(tree, same)
  claim every slot: Slot, mark: Revision { tree.above(slot) is none or same(slot, mark, mark) }
}

proof fn shows_as_in_turn(
  a: Marks,
  b: Marks,
  c: Marks,
  tree: Tree,
  same: fn(Slot, Revision, Revision) -> Bool,
) {
  require is_likeness(tree, same), b.shows_as(a, tree, same), c.shows_as(b, tree, same)
  claim c.shows_as(a, tree, same)
}

// A survey of the whole tree. What it leaves out has no exceptions, and hasn't changed since its
// mark.
spec fn Marks.is_full_survey(self, findings: [Finding], tree: Tree) -> Bool {
  @is_by(tree.now())
    and is_outline(findings, tree, root)
    and (every finding in findings { @is_exact(tree, finding) })
    and every slot: Slot {
      tree.above(slot) is none or has_finding(findings, slot) or @is_passed_over(tree, slot)
    }
}

// Returns what the marks as of the present give a folder's children.
spec fn Marks.present(self, tree: Tree, folder: Slot) -> Int {
  max(@floor, @given(tree, folder, tree.now()))
}

proof fn present_through_parent(marks: Marks, tree: Tree, slot: Slot) {
  require tree.has(slot)
  claim marks.present(tree, slot)
    == if marks.own(slot, tree.now()) is some(mark) {
      max(marks.floor, mark)
    } else if tree.above(slot) is some(parent) {
      marks.present(tree, parent)
    } else {
      marks.floor
    }

  nearest_through_parent(marks, tree, slot, tree.now())
  nothing_is_later(tree)
  is_in_root(tree, slot)
}

spec fn Marks.are_present(self, marks: [Revision], findings: [Finding], tree: Tree) -> Bool {
  marks.size == findings.size and every at, finding in findings {
    max(@floor, marks[at]) == @present(tree, finding.slot) and marks[at] <= tree.now()
  }
}

// A folder is kept, or is raised past its latest change, or has nothing in it to be marked.
spec fn suits(tree: Tree, folder: Slot, kept: Int, chosen: Int) -> Bool {
  chosen == kept
    or chosen >= tree.changed_at(folder)
    or every child: Slot { tree.above(child) != folder }
}

spec fn all_suit(tree: Tree, findings: [Finding], kept: [Revision], chosen: [Revision]) -> Bool {
  chosen.size == findings.size and kept.size == findings.size and every at, finding in findings {
    suits(tree, finding.slot, kept[at], chosen[at]) and chosen[at] <= tree.now()
  }
}

// The finding's item has its mark as an exception, or else what it will inherit shows the same.
spec fn is_excepted(
  items: Map<Slot, Revision>,
  finding: Finding,
  kept: [Revision],
  chosen: [Revision],
  same: fn(Slot, Revision, Revision) -> Bool,
) -> Bool {
  parent = finding.parent else return true
  raised = chosen.get(parent) else return false
  if items.get(finding.slot) is some(mark) { return mark == finding.mark }
  same(
    finding.slot,
    finding.mark,
    if kept.get(parent) == raised { finding.inherited.mark } else { raised },
  )
}

spec fn are_exceptions(
  items: Map<Slot, Revision>,
  findings: [Finding],
  kept: [Revision],
  chosen: [Revision],
  same: fn(Slot, Revision, Revision) -> Bool,
) -> Bool {
  (every finding in findings { is_excepted(items, finding, kept, chosen, same) })
    and every slot, mark in items {
      any finding in findings { finding.slot == slot and finding.mark == mark }
    }
}

// Returns the mark as of the present that's written for a finding's folder.
spec fn written(findings: [Finding], chosen: [Revision], floor: Int, at: Int) -> Revision? {
  mark = try chosen.get(at)
  parent = findings.get(at)?.parent else return if mark > floor { mark } else { none }
  if chosen.get(parent) == mark { none } else { mark }
}

// These have the same older marks, and just the chosen ones as of the present.
spec fn Marks.writes(
  self,
  before: Marks,
  findings: [Finding],
  chosen: [Revision],
  now: Revision,
) -> Bool {
  @floor == before.floor
    and (every folder: Slot, as_of: Revision {
      if as_of < now {
        @own(folder, as_of) == before.own(folder, as_of)
      } else {
        @own(folder, as_of) is none or (as_of == now and has_finding(findings, folder))
      }
    })
    and every at, finding in findings {
      @own(finding.slot, now) == written(findings, chosen, @floor, at)
    }
}

proof fn found_slot_exists(findings: [Finding], tree: Tree, at: Int) {
  require is_outline(findings, tree, root), 0 <= at < findings.size
  claim tree.has(findings[at].slot), tree.above(root) is none
}

proof fn chosen_is_present(
  before: Marks,
  after: Marks,
  tree: Tree,
  findings: [Finding],
  chosen: [Revision],
  at: Int,
) {
  require is_outline(findings, tree, root), chosen.size == findings.size, 0 <= at < findings.size
  require after.writes(before, findings, chosen, tree.now())
  claim after.present(tree, findings[at].slot) == max(after.floor, chosen[at])
  decreases at

  present_through_parent(after, tree, findings[at].slot)
  if findings[at].parent is some(parent) {
    chosen_is_present(before, after, tree, findings, chosen, parent)
  }
}

proof fn older_marks_are_kept(before: Marks, after: Marks, tree: Tree, slot: Slot, parent: Slot) {
  require tree.above(slot) == parent, after.floor == before.floor
  require every folder: Slot, as_of: Revision {
    as_of >= tree.now() or after.own(folder, as_of) == before.own(folder, as_of)
  }

  claim after.highest_of(tree, slot, false) >= after.present(tree, parent)
  claim if after.present(tree, parent) == before.present(tree, parent) {
    after.highest_of(tree, slot, false) == before.highest_of(tree, slot, false)
  }

  nothing_is_later(tree)
  child_is_settled(tree, slot, parent)
  prove every as_of in 0..tree.now() {
    after.cover(tree, slot, false, as_of) == before.cover(tree, slot, false, as_of)
  } by {
    given_agrees(before, tree, after, tree, tree, tree.parent_at(slot, as_of), as_of)
  }
}

spec fn Marks.is_rewritten(
  self,
  before: Marks,
  tree: Tree,
  findings: [Finding],
  kept: [Revision],
  chosen: [Revision],
) -> Bool {
  before.is_full_survey(findings, tree)
    and before.are_present(kept, findings, tree)
    and all_suit(tree, findings, kept, chosen)
    and @writes(before, findings, chosen, tree.now())
}

spec fn Marks.suits_folder(self, before: Marks, tree: Tree, folder: Slot) -> Bool {
  suits(tree, folder, before.present(tree, folder), @present(tree, folder))
}

proof fn every_folder_suits(
  before: Marks,
  after: Marks,
  tree: Tree,
  findings: [Finding],
  kept: [Revision],
  chosen: [Revision],
  folder: Slot,
) {
  require after.is_rewritten(before, tree, findings, kept, chosen), tree.has(folder)
  claim after.suits_folder(before, tree, folder)

  prove every at, finding in findings { after.suits_folder(before, tree, finding.slot) } by {
    chosen_is_present(before, after, tree, findings, chosen, at)
  }

  prove every child: Slot {
    if tree.above(child) is some(parent) and after.suits_folder(before, tree, parent) {
      after.suits_folder(before, tree, child)
    }
  } by {
    present_through_parent(before, tree, child)
    present_through_parent(after, tree, child)
  }

  passes_down(tree, folder, root, other => after.suits_folder(before, tree, other))
}

proof fn rewriting_shows_the_same(
  before: Marks,
  after: Marks,
  tree: Tree,
  findings: [Finding],
  kept: [Revision],
  chosen: [Revision],
  same: fn(Slot, Revision, Revision) -> Bool,
  slot: Slot,
  parent: Slot,
) {
  require is_likeness(tree, same), tree.above(slot) == parent
  require after.is_rewritten(before, tree, findings, kept, chosen),
    are_exceptions(after.items, findings, kept, chosen, same)
  claim same(slot, before.mark_of(tree, slot), after.mark_of(tree, slot))

  (was, now) = (before.mark_of(tree, slot), after.mark_of(tree, slot))
  child_is_settled(tree, slot, parent)
  older_marks_are_kept(before, after, tree, slot, parent)
  likeness(tree, same, slot, was, now, now)
  if findings.first_where(finding => finding.slot == slot) is some(finding) {
    found_slot_exists(findings, tree, 0)
    if finding.parent is some(at) {
      prove is_excepted(after.items, finding, kept, chosen, same)
      chosen_is_present(before, after, tree, findings, chosen, at)
      likeness(tree, same, slot, chosen[at], now, now)
      likeness(tree, same, slot, was, chosen[at], now)
    }
  } else {
    every_folder_suits(before, after, tree, findings, kept, chosen, parent)
  }
}

// If every folder is raised to the present, so can the floor be.
proof fn raising_shows_the_same(
  before: Marks,
  after: Marks,
  tree: Tree,
  findings: [Finding],
  kept: [Revision],
  chosen: [Revision],
  same: fn(Slot, Revision, Revision) -> Bool,
  slot: Slot,
  parent: Slot,
) {
  require is_likeness(tree, same), tree.above(slot) == parent
  require before.is_full_survey(findings, tree), before.are_present(kept, findings, tree)
  require after.floor == tree.now(),
    chosen.all(mark => mark == tree.now()),
    are_exceptions(after.items, findings, kept, chosen, same)
  claim same(slot, before.mark_of(tree, slot), after.mark_of(tree, slot))

  (was, now) = (before.mark_of(tree, slot), after.mark_of(tree, slot))
  nothing_is_later(tree)
  older_marks_are_kept(before, before, tree, slot, parent)
  likeness(tree, same, slot, was, now, now)
  if findings.first_where(finding => finding.slot == slot) is some(finding) {
    found_slot_exists(findings, tree, 0)
    prove is_excepted(after.items, finding, kept, chosen, same)
  }
}

proof fn exceptions_are_by(before: Marks, tree: Tree, findings: [Finding]) {
  require before.is_full_survey(findings, tree)
  claim every finding in findings { finding.mark <= tree.now() }
}
