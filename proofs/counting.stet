// A survey's unseen findings are the items that a folder counts.
part of unseen

// The findings have the reader's marks, and include each item in `top` that has a badge.
spec fn Workspace.finds_badges(self, findings: [Finding], reader: Reader, top: Slot) -> Bool {
  (every finding in findings {
    @tree.is_in(finding.slot, top)
      and finding.mark == @mark_of(reader, finding.slot)
      and @has_badge(reader, finding.slot) == @is_unseen(reader, finding.slot)
  })
    and every slot: Slot {
      if @tree.is_in(slot, top) and @has_badge(reader, slot) { has_finding(findings, slot) }
    }
}

proof fn findings_give_count<Id: Key + Copy + Owned, Reader: Key + Copy + Owned, Value: Equal + Copy + Owned>(
  workspace: Workspace<Id, Reader, Value>,
  findings: [Finding],
  reader: Reader,
  folder: Slot,
) {
  require findings.all_distinct(finding => finding.slot)
  require every slot: Slot {
    has_finding(findings, slot) == workspace.is_counted(reader, slot, folder)
  }

  claim findings.size == workspace.count_of(reader, folder)

  findings_are_counted(
    findings,
    workspace.items.keys(),
    slot => workspace.is_counted(reader, slot, folder),
  )
}

proof fn rolled_up_is_count<Id: Key + Copy + Owned, Reader: Key + Copy + Owned, Value: Equal + Copy + Owned>(
  workspace: Workspace<Id, Reader, Value>,
  findings: [Finding],
  is_unseen: [Bool],
  reader: Reader,
  folder: Int,
) {
  require workspace.finds_badges(findings, reader, root), is_outline(findings, workspace.tree, root)
  require 0 <= folder < findings.size, is_unseen.size == findings.size
  require every at, finding in findings {
    is_unseen[at] == (at > 0 and workspace.is_unseen(reader, finding.slot))
  }

  claim range_list(0, findings.size)
      .count(at => is_unseen[at] and is_beneath(workspace.tree, findings, at, folder))
    == workspace.count_of(reader, findings[folder].slot)

  top = findings[folder].slot
  in_through_parent(workspace.tree, root, top)
  prove every at, finding in findings {
    (is_unseen[at] and is_beneath(workspace.tree, findings, at, folder))
      == workspace.is_counted(reader, finding.slot, top)
  }

  prove every slot: Slot {
    has_finding(findings, slot) or not workspace.is_counted(reader, slot, top)
  } by {
    in_is_transitive(workspace.tree, slot, top, root)
  }

  counted = findings.filter(finding => workspace.is_counted(reader, finding.slot, top))
  findings_give_count(workspace, counted, reader, top)
}

proof fn unsurveyed_folder_counts_nothing<Id: Key + Copy + Owned, Reader: Key + Copy + Owned, Value: Equal + Copy + Owned>(
  workspace: Workspace<Id, Reader, Value>,
  findings: [Finding],
  reader: Reader,
  top: Slot,
) {
  require workspace.finds_badges(findings, reader, root),
    not has_finding(findings, top),
    workspace.tree.has(top)
  require findings.is_empty() or is_outline(findings, workspace.tree, root)
  claim workspace.count_of(reader, top) == 0

  prove every slot: Slot { not workspace.is_counted(reader, slot, top) } by {
    passes_down(workspace.tree, slot, top, other => not has_finding(findings, other))
  }
}
