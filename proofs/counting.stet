// A survey's unseen visits are the items that a folder counts.
part of unseen

// The visits have the reader's marks, and include each item in `top` that has a badge.
spec fn Workspace.finds_badges(self, visits: [Visit], reader: Reader, top: Slot) -> Bool {
  (every visit in visits {
    @tree.is_in(visit.slot, top)
      and visit.mark == @mark_of(reader, visit.slot)
      and @has_badge(reader, visit.slot) == @is_unseen(reader, visit.slot)
  })
    and every slot: Slot {
      if @tree.is_in(slot, top) and @has_badge(reader, slot) { has_visit(visits, slot) }
    }
}

proof fn visits_give_count<Id: Key + Copy + Owned, Reader: Key + Copy + Owned, Value: Equal + Copy + Owned>(
  workspace: Workspace<Id, Reader, Value>,
  visits: [Visit],
  reader: Reader,
  folder: Slot,
) {
  require visits.all_distinct(visit => visit.slot)
  require every slot: Slot {
    has_visit(visits, slot) == workspace.is_counted(reader, slot, folder)
  }

  claim visits.size == workspace.count_of(reader, folder)

  visits_are_counted(
    visits,
    workspace.items.keys(),
    slot => workspace.is_counted(reader, slot, folder),
  )
}

proof fn rolled_up_is_count<Id: Key + Copy + Owned, Reader: Key + Copy + Owned, Value: Equal + Copy + Owned>(
  workspace: Workspace<Id, Reader, Value>,
  visits: [Visit],
  is_unseen: [Bool],
  reader: Reader,
  folder: Int,
) {
  require workspace.finds_badges(visits, reader, root), is_outline(visits, workspace.tree, root)
  require 0 <= folder < visits.size, is_unseen.size == visits.size
  require every at, visit in visits {
    is_unseen[at] == (at > 0 and workspace.is_unseen(reader, visit.slot))
  }

  claim range_list(0, visits.size)
      .count(at => is_unseen[at] and is_beneath(workspace.tree, visits, at, folder))
    == workspace.count_of(reader, visits[folder].slot)

  top = visits[folder].slot
  in_through_parent(workspace.tree, root, top)
  prove every at, visit in visits {
    (is_unseen[at] and is_beneath(workspace.tree, visits, at, folder))
      == workspace.is_counted(reader, visit.slot, top)
  }

  prove every slot: Slot {
    has_visit(visits, slot) or not workspace.is_counted(reader, slot, top)
  } by {
    in_is_transitive(workspace.tree, slot, top, root)
  }

  counted = visits.filter(visit => workspace.is_counted(reader, visit.slot, top))
  visits_give_count(workspace, counted, reader, top)
}

proof fn unvisited_folder_counts_nothing<Id: Key + Copy + Owned, Reader: Key + Copy + Owned, Value: Equal + Copy + Owned>(
  workspace: Workspace<Id, Reader, Value>,
  visits: [Visit],
  reader: Reader,
  top: Slot,
) {
  require workspace.finds_badges(visits, reader, root),
    not has_visit(visits, top),
    workspace.tree.has(top)
  require visits.is_empty() or is_outline(visits, workspace.tree, root)
  claim workspace.count_of(reader, top) == 0

  prove every slot: Slot { not workspace.is_counted(reader, slot, top) } by {
    passes_down(workspace.tree, slot, top, other => not has_visit(visits, other))
  }
}
