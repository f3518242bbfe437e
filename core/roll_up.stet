// Adds up a survey's unseen items for every folder at once.
import ./marks { Finding, is_outline }
import ./tree { Tree, has_no_cycle, in_is_transitive, in_through_parent }

// Returns how many of the unseen findings are beneath each finding.
pub fn roll_up(tree: Tree, findings: [Finding], is_unseen: [Bool]) -> List<Int> {
  proved require is_unseen.size == findings.size
  proved require findings.is_empty() or is_outline(findings, tree, findings[0].slot)
  claim result.size == findings.size
  claim every folder, count in result {
    count == range_list(0, findings.size)
      .count(at => is_unseen[at] and is_beneath(tree, findings, at, folder))
  }

  var beneath = List.filled(findings.size, 0)
  for at, finding in reverse findings {
    invariant every folder, count in beneath { count == rolled(findings, is_unseen, folder, at) }

    prove every folder in 0..findings.size {
      rolled(findings, is_unseen, folder, at)
        == rolled(findings, is_unseen, folder, at + 1)
          + if at > 0 and finding.parent == folder {
            rolled(findings, is_unseen, at, at + 1) + Int(is_unseen[at])
          } else {
            0
          }
    } by {
      one_more_is_rolled(findings, tree, is_unseen, folder, at)
    }

    parent = finding.parent else continue
    beneath[parent] += beneath[at] + Int(is_unseen[at])
  }

  prove every folder in 0..findings.size {
    rolled(findings, is_unseen, folder, 0) == range_list(0, findings.size)
      .count(at => is_unseen[at] and is_beneath(tree, findings, at, folder))
  } by {
    rolled_is_count(findings, tree, is_unseen, folder, findings.size)
  }

  beneath
}

pub spec fn is_beneath(tree: Tree, findings: [Finding], at: Int, folder: Int) -> Bool {
  findings.get(at) is some(finding)
    and findings.get(folder) is some(top)
    and finding.slot != top.slot
    and tree.is_in(finding.slot, top.slot)
}

// Returns the position of the folder's child that leads to a finding, or -1 if there's none.
spec fn branch(findings: [Finding], at: Int, folder: Int) -> Int {
  claim result == -1
    or (0 <= folder < result <= at < findings.size and findings[result].parent == folder)
  decreases max(at, 0)

  parent = findings.get(at)?.parent else return -1
  if not 0 <= parent < at { return -1 }
  if parent == folder { at } else { branch(findings, parent, folder) }
}

// The unseen findings beneath a folder's children, of those children from the position `from` on.
spec fn rolled(findings: [Finding], is_unseen: [Bool], folder: Int, from: Int) -> Int {
  rolled_by(findings, is_unseen, folder, from, findings.size)
}

spec fn rolled_by(findings: [Finding], is_unseen: [Bool], folder: Int, from: Int, end: Int) -> Int {
  claim from < end or result == 0
  decreases max(end, 0)

  if end <= 0 { return 0 }
  rolled_by(findings, is_unseen, folder, from, end - 1)
    + Int(is_unseen.get(end - 1) == true and branch(findings, end - 1, folder) >= from)
}

proof fn branch_leads_on(findings: [Finding], at: Int, child: Int, folder: Int) {
  require 0 <= folder < child < findings.size, findings[child].parent == folder
  claim (branch(findings, at, folder) == child) == (at == child or branch(findings, at, child) >= 0)
  decreases max(at, 0)

  if findings.get(at)?.parent is some(parent) and 0 <= parent < at {
    branch_leads_on(findings, parent, child, folder)
  }
}

proof fn child_is_rolled(
  findings: [Finding],
  is_unseen: [Bool],
  folder: Int,
  child: Int,
  end: Int,
) {
  require 0 <= folder < child < findings.size, findings[child].parent == folder
  claim rolled_by(findings, is_unseen, folder, child, end)
    == rolled_by(findings, is_unseen, folder, child + 1, end)
      + rolled_by(findings, is_unseen, child, child + 1, end)
      + Int(child < end and is_unseen.get(child) == true)
  decreases max(end, 0)

  if end > 0 {
    branch_leads_on(findings, end - 1, child, folder)
    child_is_rolled(findings, is_unseen, folder, child, end - 1)
  }
}

proof fn one_more_is_rolled(
  findings: [Finding],
  tree: Tree,
  is_unseen: [Bool],
  folder: Int,
  at: Int,
) {
  require 0 <= at < findings.size,
    is_unseen.size == findings.size,
    is_outline(findings, tree, findings[0].slot)
  claim rolled(findings, is_unseen, folder, at)
    == rolled(findings, is_unseen, folder, at + 1)
      + if at > 0 and findings[at].parent == folder {
        rolled(findings, is_unseen, at, at + 1) + Int(is_unseen[at])
      } else {
        0
      }

  if at > 0 and findings[at].parent == folder {
    child_is_rolled(findings, is_unseen, folder, at, findings.size)
  }
}

proof fn finding_is_in_top(findings: [Finding], tree: Tree, at: Int) {
  require 0 <= at < findings.size, is_outline(findings, tree, findings[0].slot)
  claim tree.is_in(findings[at].slot, findings[0].slot)
  decreases at

  in_through_parent(tree, findings[at].slot, findings[0].slot)
  if findings[at].parent is some(parent) { finding_is_in_top(findings, tree, parent) }
}

proof fn branch_is_beneath(findings: [Finding], tree: Tree, at: Int, folder: Int) {
  require 0 <= at < findings.size,
    0 <= folder < findings.size,
    is_outline(findings, tree, findings[0].slot)
  claim (branch(findings, at, folder) >= 0) == is_beneath(tree, findings, at, folder)
  decreases at

  (slot, top) = (findings[at].slot, findings[folder].slot)
  if findings[at].parent is some(parent) {
    branch_is_beneath(findings, tree, parent, folder)
  } else if tree.above(slot) is some(above) and tree.is_in(above, top) {
    finding_is_in_top(findings, tree, folder)
    in_is_transitive(tree, above, top, slot)
    has_no_cycle(tree, slot, above)
  }
}

proof fn rolled_is_count(
  findings: [Finding],
  tree: Tree,
  is_unseen: [Bool],
  folder: Int,
  end: Int,
) {
  require 0 <= folder < findings.size, 0 <= end <= findings.size, is_unseen.size == findings.size
  require is_outline(findings, tree, findings[0].slot)
  claim rolled_by(findings, is_unseen, folder, 0, end)
    == range_list(0, end).count(at => is_unseen[at] and is_beneath(tree, findings, at, folder))
  decreases end

  if end > 0 {
    branch_is_beneath(findings, tree, end - 1, folder)
    rolled_is_count(findings, tree, is_unseen, folder, end - 1)
  }
}
