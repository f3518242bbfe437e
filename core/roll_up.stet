// Adds up a survey's unseen items for every folder at once.
import ./marks { Visit, is_outline }
import ./tree { Tree, has_no_cycle, in_is_transitive, in_through_parent }

// Returns how many of the unseen visits are beneath each visit.
pub fn roll_up(tree: Tree, visits: [Visit], is_unseen: [Bool]) -> List<Int> {
  proved require is_unseen.size == visits.size
  proved require visits.is_empty() or is_outline(visits, tree, visits[0].slot)
  claim result.size == visits.size
  claim every folder, count in result {
    count == range_list(0, visits.size)
      .count(at => is_unseen[at] and is_beneath(tree, visits, at, folder))
  }

  var beneath = List.filled(visits.size, 0)
  for at, visit in reverse visits {
    invariant every folder, count in beneath { count == rolled(visits, is_unseen, folder, at) }

    prove every folder in 0..visits.size {
      rolled(visits, is_unseen, folder, at)
        == rolled(visits, is_unseen, folder, at + 1)
          + if at > 0 and visit.parent == folder {
            rolled(visits, is_unseen, at, at + 1) + Int(is_unseen[at])
          } else {
            0
          }
    } by {
      one_more_is_rolled(visits, tree, is_unseen, folder, at)
    }

    parent = visit.parent else continue
    beneath[parent] += beneath[at] + Int(is_unseen[at])
  }

  prove every folder in 0..visits.size {
    rolled(visits, is_unseen, folder, 0) == range_list(0, visits.size)
      .count(at => is_unseen[at] and is_beneath(tree, visits, at, folder))
  } by {
    rolled_is_count(visits, tree, is_unseen, folder, visits.size)
  }

  beneath
}

pub spec fn is_beneath(tree: Tree, visits: [Visit], at: Int, folder: Int) -> Bool {
  visits.get(at) is some(visit)
    and visits.get(folder) is some(top)
    and visit.slot != top.slot
    and tree.is_in(visit.slot, top.slot)
}

// Returns the position of the folder's child that leads to a visit, or -1 if there's none.
spec fn branch(visits: [Visit], at: Int, folder: Int) -> Int {
  claim result == -1
    or (0 <= folder < result <= at < visits.size and visits[result].parent == folder)
  decreases max(at, 0)

  parent = visits.get(at)?.parent else return -1
  if not 0 <= parent < at { return -1 }
  if parent == folder { at } else { branch(visits, parent, folder) }
}

// The unseen visits beneath a folder's children, of those children from the position `from` on.
spec fn rolled(visits: [Visit], is_unseen: [Bool], folder: Int, from: Int) -> Int {
  rolled_by(visits, is_unseen, folder, from, visits.size)
}

spec fn rolled_by(visits: [Visit], is_unseen: [Bool], folder: Int, from: Int, end: Int) -> Int {
  claim from < end or result == 0
  decreases max(end, 0)

  if end <= 0 { return 0 }
  rolled_by(visits, is_unseen, folder, from, end - 1)
    + Int(is_unseen.get(end - 1) == true and branch(visits, end - 1, folder) >= from)
}

proof fn branch_leads_on(visits: [Visit], at: Int, child: Int, folder: Int) {
  require 0 <= folder < child < visits.size, visits[child].parent == folder
  claim (branch(visits, at, folder) == child) == (at == child or branch(visits, at, child) >= 0)
  decreases max(at, 0)

  if visits.get(at)?.parent is some(parent) and 0 <= parent < at {
    branch_leads_on(visits, parent, child, folder)
  }
}

proof fn child_is_rolled(visits: [Visit], is_unseen: [Bool], folder: Int, child: Int, end: Int) {
  require 0 <= folder < child < visits.size, visits[child].parent == folder
  claim rolled_by(visits, is_unseen, folder, child, end)
    == rolled_by(visits, is_unseen, folder, child + 1, end)
      + rolled_by(visits, is_unseen, child, child + 1, end)
      + Int(child < end and is_unseen.get(child) == true)
  decreases max(end, 0)

  if end > 0 {
    branch_leads_on(visits, end - 1, child, folder)
    child_is_rolled(visits, is_unseen, folder, child, end - 1)
  }
}

proof fn one_more_is_rolled(visits: [Visit], tree: Tree, is_unseen: [Bool], folder: Int, at: Int) {
  require 0 <= at < visits.size,
    is_unseen.size == visits.size,
    is_outline(visits, tree, visits[0].slot)
  claim rolled(visits, is_unseen, folder, at)
    == rolled(visits, is_unseen, folder, at + 1)
      + if at > 0 and visits[at].parent == folder {
        rolled(visits, is_unseen, at, at + 1) + Int(is_unseen[at])
      } else {
        0
      }

  if at > 0 and visits[at].parent == folder {
    child_is_rolled(visits, is_unseen, folder, at, visits.size)
  }
}

proof fn visit_is_in_top(visits: [Visit], tree: Tree, at: Int) {
  require 0 <= at < visits.size, is_outline(visits, tree, visits[0].slot)
  claim tree.is_in(visits[at].slot, visits[0].slot)
  decreases at

  in_through_parent(tree, visits[at].slot, visits[0].slot)
  if visits[at].parent is some(parent) { visit_is_in_top(visits, tree, parent) }
}

proof fn branch_is_beneath(visits: [Visit], tree: Tree, at: Int, folder: Int) {
  require 0 <= at < visits.size, 0 <= folder < visits.size, is_outline(visits, tree, visits[0].slot)
  claim (branch(visits, at, folder) >= 0) == is_beneath(tree, visits, at, folder)
  decreases at

  (slot, top) = (visits[at].slot, visits[folder].slot)
  if visits[at].parent is some(parent) {
    branch_is_beneath(visits, tree, parent, folder)
  } else if tree.above(slot) is some(above) and tree.is_in(above, top) {
    visit_is_in_top(visits, tree, folder)
    in_is_transitive(tree, above, top, slot)
    has_no_cycle(tree, slot, above)
  }
}

proof fn rolled_is_count(visits: [Visit], tree: Tree, is_unseen: [Bool], folder: Int, end: Int) {
  require 0 <= folder < visits.size, 0 <= end <= visits.size, is_unseen.size == visits.size
  require is_outline(visits, tree, visits[0].slot)
  claim rolled_by(visits, is_unseen, folder, 0, end)
    == range_list(0, end).count(at => is_unseen[at] and is_beneath(tree, visits, at, folder))
  decreases end

  if end > 0 {
    branch_is_beneath(visits, tree, end - 1, folder)
    rolled_is_count(visits, tree, is_unseen, folder, end - 1)
  }
}
