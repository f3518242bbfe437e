// What a walk's exceptions and steps have to be like, for each item to get every reader's mark.
part of audience

// Returns the mark that the last of a reader's overrides sets.
spec fn override_for(overrides: [Override], reader: Int) -> Revision? {
  claim (result is none) == every override in overrides { override.reader != reader }
  claim if result is some(mark) {
    any override in overrides { override.reader == reader and override.mark == mark }
  }

  last = overrides.last() else return none
  if last.reader == reader {
    last.mark
  } else {
    override_for(overrides[..overrides.size - 1], reader)
  }
}

spec fn override_in(overrides: Overrides, slot: Slot, reader: Int) -> Revision? {
  override_for(overrides.get(slot) else [], reader)
}

spec fn has_overrides(
  for_folders: Overrides,
  for_items: Overrides,
  tree: Tree,
  marks: Marks,
  reader: Int,
  slot: Slot,
) -> Bool {
  override_in(for_items, slot, reader) == marks.items.get(slot)
    and if override_in(for_folders, slot, reader) is some(mark) {
      mark == marks.highest_of(tree, slot, true)
    } else {
      slot != root and not marks.folders.has(slot)
    }
}

spec fn is_listed(index: FolderIndex, folder: Slot, reader: Int) -> Bool {
  index.get(folder) is some(listed) and listed.has(reader)
}

spec fn is_indexed(index: FolderIndex, readers: [read Marks]) -> Bool {
  every reader, marks in readers {
    every folder: Slot {
      is_listed(index, folder, reader) or not marks.folders.has(folder)
    }
  }
}

spec fn Exceptions.are_of(self, tree: Tree, readers: [read Marks]) -> Bool {
  is_indexed(@index, readers) and every reader, marks in readers {
    every slot: Slot {
      has_overrides(@for_folders, @for_items, tree, marks, reader, slot)
    }
  }
}

// Starting from `mark`, the reader will have the mark that each step needs when it's taken.
spec fn is_planned(steps: [Step], tree: Tree, marks: Marks, reader: Int, mark: Int) -> Bool {
  last = steps.last() else return true
  rest = steps[..steps.size - 1]
  match last {
    :enter(slot) => mark == marks.highest_of(tree, tree.above(slot) else root, true)
      and is_planned(rest, tree, marks, reader, mark)
    :descend(slot) => (slot == root or mark == marks.highest_of(tree, slot, false))
      and is_planned(rest, tree, marks, reader, mark)
    :leave(undo) => is_planned(rest, tree, marks, reader, override_for(undo, reader) else mark)
  }
}

spec fn are_planned(steps: [Step], tree: Tree, readers: [read Marks], current: [Revision]) -> Bool {
  current.size == readers.size
    and (every step in steps { step is not :enter(slot) or tree.above(slot) is not none })
    and every reader, marks in readers { is_planned(steps, tree, marks, reader, current[reader]) }
}

pub spec fn Walk.is_sound(self, tree: Tree, readers: [read Marks]) -> Bool {
  @exceptions.are_of(tree, readers) and are_planned(@steps, tree, readers, @audience.marks)
}

spec fn leads_to(step: Step, tree: Tree, slot: Slot) -> Bool {
  tree.changed_at(slot) > 0 and match step {
    :enter(top) => tree.is_in(slot, top)
    :descend(top) => slot != top and tree.is_in(slot, top)
    :leave(_) => false
  }
}

// Whether the walk has yet to return a slot.
pub spec fn Walk.is_ahead(self, tree: Tree, slot: Slot) -> Bool {
  any step in @steps { leads_to(step, tree, slot) }
}
