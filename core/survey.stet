// Finds the items beneath a folder that a reader may not have seen, each with its mark, without
// looking at the rest.
part of marks

// What a survey found of one item.
pub data Finding {
  slot: Slot,
  parent: Int?,  // The position of its parent's finding, or none for the surveyed folder.
  mark: Revision,
  inherited: FolderMark,  // The highest that covers the item.
  beneath: FolderMark,    // The highest that covers a child which has always been in it.
}

type Trails = Map<Slot, List<Slot>>

// Lists a folder, and then everything beneath it that has an exception or may have changed since
// its mark, with parents before their children. It doesn't enter the branches in `skipped`.
pub fn Marks.survey(self, tree: Tree, top: Slot, skipped: Set<Slot>) -> List<Finding> {
  spec applies = @is_by(tree.now()) and not tree.is_in_any(top, skipped)

  claim is_outline(result, tree, top)
  claim if applies { @is_survey(result, tree, top, skipped) }

  trails = @trails(tree)
  var findings: List<Finding> = [@finding(tree, top, none, @inherited(tree, top))], at = 0
  while at < findings.size {
    invariant every finding in findings {
      (finding.parent else -1) < at and tree.is_in(finding.slot, top)
    }

    invariant if applies {
      every finding in findings {
        @is_exact(tree, finding) and not tree.is_in_any(finding.slot, skipped)
      }
    }

    invariant every done in 0..at { is_expanded(findings, findings[done], trails, tree, skipped) }

    @expand(edit findings, at, trails, tree, skipped)
    at += 1
  }

  prove every slot: Slot {
    if applies and is_surveyed(tree, slot, top, skipped) {
      has_finding(findings, slot) or @is_passed_over(tree, slot)
    }
  } by {
    nothing_is_missed(self, findings, trails, tree, top, skipped, slot)
  }

  findings
}

pub fn Marks.survey_all(self, tree: Tree) -> List<Finding> {
  claim is_outline(result, tree, root), if @is_by(tree.now()) { @is_full_survey(result, tree) }

  prove every slot: Slot { tree.above(slot) is none or tree.is_in(slot, root) } by {
    is_in_root(tree, slot)
  }

  @survey(tree, root, Set())
}

// Adds a finding for each child that has to be entered, of the folder whose finding is at `at`.
inline fn Marks.expand(
  self,
  edit findings: List<Finding>,
  at: Int,
  trails: Trails,
  tree: Tree,
  skipped: Set<Slot>,
) {
  spec top = (old findings)[0].slot
  spec own = (old findings)[at]

  proved require 0 <= at < findings.size,
    is_outline(findings, tree, top),
    lists_children(trails, tree)
  proved require tree.is_in(own.slot, top),
    every finding in findings { (finding.parent else -1) < at }
  claim (old findings).is_prefix_of(findings), is_outline(findings, tree, top)
  claim is_expanded(findings, own, trails, tree, skipped)
  claim every finding in findings[old findings.size..] {
    @is_child_finding(finding, own, at, tree, top, skipped)
  }

  Finding { slot: folder, beneath, .. } = findings[at]
  children = due_children(trails, tree, folder, beneath.mark)
  prove every slot in children { not has_finding(findings, slot) } by {
    has_no_cycle(tree, slot, folder)
  }

  for done, slot in children {
    invariant (old findings).is_prefix_of(findings), is_outline(findings, tree, top)
    invariant every finding in findings[old findings.size..] {
      @is_child_finding(finding, own, at, tree, top, skipped)
    }

    invariant every i, child in children {
      has_finding(findings, child) == (i < done and not skipped.has(child))
    }

    if skipped.has(slot) { continue }
    proof in_through_parent(tree, slot, top)
    proof in_any_through_parent(tree, slot, skipped)
    findings.push(@finding(tree, slot, at, @passed_down(tree, folder, beneath, slot)))
  }
}

inline fn due_children(trails: Trails, tree: Tree, folder: Slot, beneath: Revision) -> List<Slot> {
  proved require lists_children(trails, tree)
  claim result.all_distinct(slot => slot)
  claim every slot: Slot {
    result.has(slot) == (tree.above(slot) == folder and is_due(trails, tree, slot, beneath))
  }

  var children = tree.children_since(folder, beneath)
  if trails.get(folder) is some(marked) {
    prove marked == trail_in(trails, folder)
    children.append(marked.filter(slot => tree.latest(slot) <= beneath))
  }

  children
}

// Returns what a child inherits, given its folder's mark.
inline fn Marks.passed_down(
  self,
  tree: Tree,
  folder: Slot,
  beneath: FolderMark,
  slot: Slot,
) -> FolderMark {
  proved require tree.above(slot) == folder
  claim if @is_highest(tree, folder, true, beneath) { @is_highest(tree, slot, false, result) }

  if tree.arrival(slot) > beneath.mark { return @inherited(tree, slot) }
  proof if @is_highest(tree, folder, true, beneath) { child_inherits(self, tree, slot, folder) }
  beneath
}

fn Marks.finding(self, tree: Tree, slot: Slot, parent: Int?, inherited: FolderMark) -> Finding {
  claim result.slot == slot, result.parent == parent
  claim if @is_by(tree.now()) and @is_highest(tree, slot, false, inherited) {
    @is_exact(tree, result)
  }

  proof own_marks_decide(self, tree, slot)
  prove is_sound_list(marks_in(@folders, slot), slot)
  var beneath = inherited
  if @folders.get(slot) is some(marks) {
    own = marks.max_by(mark => mark.mark) else panic("no list of marks is empty")
    prove @own(slot, own.as_of) == own.mark
    prove every as_of: Revision { (@own(slot, as_of) else 0) <= own.mark }
    if own.mark >= inherited.mark {
      beneath = own
    } else if marks.any(mark => mark.as_of == inherited.as_of) {
      beneath = @beneath(tree, slot)  // The branch is left out of the mark that it inherits.
    }
  }

  Finding { slot, parent, mark: @items.get(slot) else inherited.mark, inherited, beneath }
}

// Returns the children of each folder that lead to an exception. One that's behind can be in a
// branch that hasn't changed since the mark above it, where a search by revision wouldn't find it.
fn Marks.trails(self, tree: Tree) -> Trails {
  claim lists_children(result, tree), @are_trails(result, tree)

  var trails = Trails(), passed = Set<Slot>()
  marked = @folders.keys().filter(folder => tree.has(folder)) + @items.keys()
  for done, slot in marked {
    invariant is_laid(trails, passed, tree, none)
    invariant every i in 0..done { passed.has(marked[i]) or tree.above(marked[i]) is none }

    lay_trail(edit trails, edit passed, tree, slot)
  }

  prove every slot: Slot {
    not tree.has(slot) or not @folders.has(slot) or marked.has(slot)
  }

  prove every slot: Slot { not @items.has(slot) or marked.has(slot) }
  prove every slot: Slot {
    (tree.above(slot) is none) == (slot == root or not tree.has(slot))
  } by {
    is_in_root(tree, slot)
  }

  prove every slot: Slot {
    tree.above(slot) is none or tree.has(tree.above(slot) else root)
  } by {
    child_is_settled(tree, slot, tree.above(slot) else root)
  }

  trails
}

inline fn lay_trail(edit trails: Trails, edit passed: Set<Slot>, tree: Tree, slot: Slot) {
  proved require is_laid(trails, passed, tree, none)
  claim is_laid(trails, passed, tree, none), passed.has(slot) or tree.above(slot) is none
  claim every other: Slot { passed.has(other) or not (old passed).has(other) }

  var at = slot
  while tree.parent(at) is some(parent) and passed.add(at) {
    invariant is_laid(trails, passed, tree, at), at == slot or passed.has(slot)
    invariant every other: Slot { passed.has(other) or not (old passed).has(other) }

    trails.get_or_insert(parent, []).push(at)
    at = parent
  }
}

// Returns the items that the reader is behind on. Unlike a survey, it stops once it has `limit`.
pub fn Marks.backlog(
  self,
  tree: Tree,
  limit: Int,
  show_the_same: fn(Slot, Revision, Revision) -> Bool,
) -> List<Slot> {
  // A mark that's behind can be in a branch that hasn't changed, so the search starts from each.
  var behind = @items.keys().filter(slot => is_behind(tree, slot, @items[slot], show_the_same))
  tops = [root] + @folders.keys().filter(folder => folder != root and tree.has(folder))
  var folders = tops.map(folder => (folder, @beneath(tree, folder)))
  while folders.pop() is some((folder, beneath)) {
    var next = tree.newest_child(folder)
    while next is some(slot) and tree.latest(slot) > beneath.mark {
      invariant next is none or tree.above(next else root) == folder

      if behind.size >= limit { return behind }
      inherited = @passed_down(tree, folder, beneath, slot)
      if not @items.has(slot) and is_behind(tree, slot, inherited.mark, show_the_same) {
        behind.push(slot)
      }

      if tree.has_children(slot) and not @folders.has(slot) { folders.push((slot, inherited)) }
      next = tree.older_sibling(slot)
    }
  }

  behind
}

// Whether the reader would know more of an item if they opened it now. It may have no badge.
pub fn is_behind(
  tree: Tree,
  slot: Slot,
  mark: Revision,
  show_the_same: fn(Slot, Revision, Revision) -> Bool,
) -> Bool {
  slot != root and not show_the_same(slot, mark, tree.revision())
}
