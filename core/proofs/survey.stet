// A survey gives each item its true mark, and leaves out only items that haven't changed since it.
part of marks

// No mark is for a revision after `now`.
pub spec fn Marks.is_by(self, now: Int) -> Bool {
  @floor <= now
    and (every slot: Slot { (@items.get(slot) else 0) <= now })
    and every folder: Slot, as_of: Revision { as_of <= now or @own(folder, as_of) is none }
}

spec fn Marks.is_exact(self, tree: Tree, finding: Finding) -> Bool {
  opaque
  finding.mark == @mark_of(tree, finding.slot)
    and @is_highest(tree, finding.slot, false, finding.inherited)
    and @is_highest(tree, finding.slot, true, finding.beneath)
}

pub spec fn has_finding(findings: [Finding], slot: Slot) -> Bool {
  any finding in findings { finding.slot == slot }
}

// The first finding is for `top`, and each other is for a different slot, after its parent's.
pub spec fn is_outline(findings: [Finding], tree: Tree, top: Slot) -> Bool {
  findings.size > 0
    and findings[0].slot == top
    and findings[0].parent is none
    and findings.all_distinct(finding => finding.slot)
    and every at in 1..findings.size {
      findings[at].parent is some(parent)
        and 0 <= parent < at
        and tree.above(findings[at].slot) == findings[parent].slot
    }
}

// Whether a slot is in `top`, and in none of the branches that are skipped.
pub spec fn is_surveyed(tree: Tree, slot: Slot, top: Slot, skipped: Set<Slot>) -> Bool {
  tree.is_in(slot, top) and not tree.is_in_any(slot, skipped)
}

// The slot has no exceptions, and its branch hasn't changed since its mark.
spec fn Marks.is_passed_over(self, tree: Tree, slot: Slot) -> Bool {
  not @items.has(slot) and not @folders.has(slot) and tree.changed_at(slot) <= @mark_of(tree, slot)
}

pub spec fn Marks.is_survey(
  self,
  findings: [Finding],
  tree: Tree,
  top: Slot,
  skipped: Set<Slot>,
) -> Bool {
  (every finding in findings {
    is_surveyed(tree, finding.slot, top, skipped) and @is_exact(tree, finding)
  })
    and every slot: Slot {
      if is_surveyed(tree, slot, top, skipped) {
        has_finding(findings, slot) or @is_passed_over(tree, slot)
      }
    }
}

spec fn trail_in(trails: Trails, folder: Slot) -> [Slot] { trails.get(folder) else [] }

spec fn is_on_trail(trails: Trails, tree: Tree, slot: Slot) -> Bool {
  tree.above(slot) is some(parent) and trail_in(trails, parent).has(slot)
}

// Each list has some of its folder's children, and none twice.
spec fn lists_children(trails: Trails, tree: Tree) -> Bool {
  every folder: Slot {
    trail_in(trails, folder).all_distinct(slot => slot)
      and every slot in trail_in(trails, folder) { tree.above(slot) == folder }
  }
}

// A trail leads to each exception, all the way from the root.
spec fn Marks.are_trails(self, trails: Trails, tree: Tree) -> Bool {
  opaque
  every slot: Slot {
    if tree.above(slot) is some(parent) {
      if is_on_trail(trails, tree, slot) {
        parent == root or is_on_trail(trails, tree, parent)
      } else {
        not @items.has(slot) and not @folders.has(slot)
      }
    }
  }
}

// The slots that were passed are those on trails. Each leads on to the root, or so far just to
// `end`.
spec fn is_laid(trails: Trails, passed: Set<Slot>, tree: Tree, end: Slot?) -> Bool {
  lists_children(trails, tree)
    and (every slot: Slot { passed.has(slot) == is_on_trail(trails, tree, slot) })
    and every slot: Slot {
      if passed.has(slot) and tree.above(slot) is some(parent) {
        parent == end or passed.has(parent) or tree.above(parent) is none
      }
    }
}

// A finding for a child of the folder whose own finding is at `at`.
spec fn Marks.is_child_finding(
  self,
  finding: Finding,
  own: Finding,
  at: Int,
  tree: Tree,
  top: Slot,
  skipped: Set<Slot>,
) -> Bool {
  finding.parent == at
    and tree.is_in(finding.slot, top)
    and tree.is_in_any(finding.slot, skipped) == tree.is_in_any(own.slot, skipped)
    and (@is_exact(tree, finding) or not (@is_by(tree.now()) and @is_exact(tree, own)))
}

// Whether a survey has to enter a child of a folder whose mark is `beneath`.
spec fn is_due(trails: Trails, tree: Tree, slot: Slot, beneath: Int) -> Bool {
  tree.changed_at(slot) > beneath or is_on_trail(trails, tree, slot)
}

// Each child of this finding's folder that has to be entered has been.
spec fn is_expanded(
  findings: [Finding],
  finding: Finding,
  trails: Trails,
  tree: Tree,
  skipped: Set<Slot>,
) -> Bool {
  every slot: Slot {
    if tree.above(slot) == finding.slot and is_due(trails, tree, slot, finding.beneath.mark) {
      skipped.has(slot) or has_finding(findings, slot)
    }
  }
}

// A child that has been in its folder since the folder's mark inherits that mark.
pub proof fn child_inherits(marks: Marks, tree: Tree, slot: Slot, parent: Slot) {
  require slot != root
  require every revision: Revision {
    revision < marks.highest_of(tree, parent, true) or tree.parent_at(slot, revision) == parent
  }

  claim marks.highest_of(tree, slot, false) == marks.highest_of(tree, parent, true)
}

proof fn own_marks_decide(marks: Marks, tree: Tree, folder: Slot) {
  claim every as_of: Revision {
    marks.nearest_marked(tree, folder, as_of)
      == if marks.own(folder, as_of) is not none {
        some(folder)
      } else {
        marks.source(tree, folder, false, as_of)
      }
  } by {
    nearest_through_parent(marks, tree, folder, as_of)
  }
}

pub proof fn unmarked_folder_passes_on(marks: Marks, tree: Tree, folder: Slot) {
  require every as_of: Revision { marks.own(folder, as_of) is none }
  claim marks.highest_of(tree, folder, true) == marks.highest_of(tree, folder, false)

  own_marks_decide(marks, tree, folder)
  prove every as_of in 0..=tree.now() {
    marks.cover(tree, folder, true, as_of) == marks.cover(tree, folder, false, as_of)
  }
}

// A branch with no exceptions, which hasn't changed since the mark that it inherits.
spec fn Marks.is_quiet(self, trails: Trails, tree: Tree, slot: Slot) -> Bool {
  tree.above(slot) is not none and not is_due(trails, tree, slot, @highest_of(tree, slot, false))
}

spec fn Marks.is_finished(
  self,
  findings: [Finding],
  trails: Trails,
  tree: Tree,
  skipped: Set<Slot>,
) -> Bool {
  @are_trails(trails, tree) and every finding in findings {
    @is_exact(tree, finding) and is_expanded(findings, finding, trails, tree, skipped)
  }
}

spec fn Marks.is_dealt_with(
  self,
  findings: [Finding],
  trails: Trails,
  tree: Tree,
  skipped: Set<Slot>,
  slot: Slot,
) -> Bool {
  tree.is_in_any(slot, skipped) or has_finding(findings, slot) or @is_quiet(trails, tree, slot)
}

proof fn child_is_dealt_with(
  marks: Marks,
  findings: [Finding],
  trails: Trails,
  tree: Tree,
  skipped: Set<Slot>,
  slot: Slot,
  parent: Slot,
) {
  require marks.is_finished(findings, trails, tree, skipped), tree.above(slot) == parent
  require marks.is_dealt_with(findings, trails, tree, skipped, parent)
  claim marks.is_dealt_with(findings, trails, tree, skipped, slot)

  in_any_through_parent(tree, slot, skipped)
  if marks.is_quiet(trails, tree, parent) {
    unmarked_folder_passes_on(marks, tree, parent)
    child_inherits(marks, tree, slot, parent)
  } else if not is_due(trails, tree, slot, marks.highest_of(tree, parent, true)) {
    child_inherits(marks, tree, slot, parent)
  }
}

proof fn nothing_is_missed(
  marks: Marks,
  findings: [Finding],
  trails: Trails,
  tree: Tree,
  top: Slot,
  skipped: Set<Slot>,
  slot: Slot,
) {
  require marks.is_finished(findings, trails, tree, skipped), has_finding(findings, top)
  require is_surveyed(tree, slot, top, skipped)
  claim has_finding(findings, slot) or marks.is_passed_over(tree, slot)

  prove every child: Slot {
    if tree.above(child) is some(parent)
        and marks.is_dealt_with(findings, trails, tree, skipped, parent) {
      marks.is_dealt_with(findings, trails, tree, skipped, child)
    }
  } by {
    child_is_dealt_with(marks, findings, trails, tree, skipped, child, tree.above(child) else root)
  }

  passes_down(tree, slot, top, other => marks.is_dealt_with(findings, trails, tree, skipped, other))
}

pub proof fn findings_are_counted(findings: [Finding], slots: [Slot], is_wanted: fn(Slot) -> Bool) {
  require findings.all_distinct(finding => finding.slot), slots.all_distinct(slot => slot)
  require every finding in findings { slots.has(finding.slot) and is_wanted(finding.slot) }
  require every slot in slots { has_finding(findings, slot) or not is_wanted(slot) }
  claim findings.size == slots.count(is_wanted)

  wanted = slots.filter(is_wanted)
  found = findings.map(finding => finding.slot)
  pigeonhole(findings, finding => finding.slot, wanted)
  pigeonhole(wanted, slot => slot, found)
}

pub proof fn is_by_if_each_is(marks: Marks, now: Int) {
  require marks.floor <= now, every _, mark in marks.items { mark <= now }
  require every mark: FolderMark { not marks.has(mark) or mark.as_of <= now }
  claim marks.is_by(now)
}
