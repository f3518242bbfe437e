// Records a visit that showed some of the items in a few branches, and not the rest.
//
// As in tidying, each folder can keep the marks that it has or be raised, here to the revision that
// was shown. Each item for which that won't do then gets a mark of its own, so the choice only
// decides how many marks there are. Keeping every folder takes one for each item that was shown.
part of marks

// How many marks are needed beneath a folder, if it's kept and if it's raised. No older mark is
// dropped here, so unlike a tidy's costs, these are whole marks.
data Tally { kept: Int = 0, raised: Int = 0 }

// `branches` has all that was beneath each of its slots at the revision `shown`, and `covered` has
// those that the visit showed.
pub fn Marks.read_some(
  edit self,
  tree: Tree,
  branches: [Slot],
  shown: Revision,
  covered: Set<Slot>,
  show_the_same: fn(Slot, Revision, Revision) -> Bool,
) {
  spec applies = (old self).is_by(tree.now())
    and shown <= tree.now()
    and is_likeness(tree, show_the_same)
    and tree.holds_children(branches, shown)

  proved require branches.all_distinct(slot => slot)
  claim if applies { @is_by(tree.now()) }
  claim if applies {
    every slot: Slot {
      was = (old self).mark_of(tree, slot)
      is_raised = branches.has(slot) and covered.has(slot)
      tree.above(slot) is none
        or show_the_same(slot, if is_raised { max(was, shown) } else { was }, @mark_of(tree, slot))
    }
  }

  wanted: List<Revision> = branches.map(slot => {
    if covered.has(slot) { max(@mark(tree, slot), shown) } else { @mark(tree, slot) }
  })

  proof if applies { every_mark_is_by(self, tree) }
  @mark_folders(branches, @choose_marks(tree, branches, wanted, shown, show_the_same), shown)
  prove every slot: Slot {
    if applies and tree.above(slot) is not none and not branches.has(slot) {
      @mark_of(tree, slot) == (old self).mark_of(tree, slot)
    }
  } by {
    other_slots_keep_their_marks(old self, self, tree, branches, shown, slot)
  }

  spec marked = self
  @mark_items(tree, branches, wanted, show_the_same)
  proof same_folders_inherit_the_same(marked, self, tree)
  proof if applies { shows_as_itself(self, tree, show_the_same) }
}

fn Marks.mark_folders(edit self, folders: [Slot], chosen: [Revision?], as_of: Revision) {
  claim @differs_only_at(old self, folders, as_of)

  for at, choice in chosen {
    if choice is some(mark) { @replace(FolderMark { folder: folders[at], as_of, mark }) }
  }
}

// Gives each slot the mark that it should have, unless the one that it inherits will do.
fn Marks.mark_items(
  edit self,
  tree: Tree,
  slots: [Slot],
  wanted: [Revision],
  show_the_same: fn(Slot, Revision, Revision) -> Bool,
) {
  proved require slots.all_distinct(slot => slot), wanted.size == slots.size
  claim @has_folders_of(old self)
  claim every slot: Slot {
    slots.has(slot) or @items.get(slot) == (old @items).get(slot)
  }

  claim every at, slot in slots {
    if @items.get(slot) is some(mark) {
      mark == wanted[at]
    } else {
      show_the_same(slot, wanted[at], (old self).highest_of(tree, slot, false))
    }
  }

  for at, slot in slots {
    invariant @has_folders_of(old self)
    invariant every other: Slot {
      slots.has(other) or @items.get(other) == (old @items).get(other)
    }

    invariant every i, done in slots[..at] {
      if @items.get(done) is some(mark) {
        mark == wanted[i]
      } else {
        show_the_same(done, wanted[i], (old self).highest_of(tree, done, false))
      }
    }

    proof same_folders_inherit_the_same(old self, self, tree)
    if show_the_same(slot, wanted[at], @inherited(tree, slot).mark) {
      @items.swap_remove(slot)
    } else {
      @items[slot] = wanted[at]
    }
  }
}

// Returns the mark as of `shown` that each slot should be given as a folder, if any.
fn Marks.choose_marks(
  self,
  tree: Tree,
  branches: [Slot],
  wanted: [Revision],
  shown: Revision,
  show_the_same: fn(Slot, Revision, Revision) -> Bool,
) -> List<Revision?> {
  var chosen = List.filled<Revision?>(branches.size, none)
  if shown <= @floor { return chosen }

  positions = Set.of(branches)
  parents = branches.map(slot => positions.position(tree.parent_as_of(slot, shown).folder))
  var tallies = List.filled(branches.size, Tally {})
  for at, slot in reverse branches {
    parent = parents[at] else continue
    Tally { kept, raised } = tallies[at]
    inherited = @inherited(tree, slot).mark
    tallies[parent].kept += min(kept, raised + 1)
    tallies[parent].raised += min(raised, kept + 1)
    if not show_the_same(slot, wanted[at], inherited) { tallies[parent].kept += 1 }
    if not show_the_same(slot, wanted[at], max(inherited, shown)) { tallies[parent].raised += 1 }
  }

  var is_raised = List.filled(branches.size, false)
  for at, slot in branches {
    Tally { kept, raised } = tallies[at]
    is_in_raised = parents[at] is some(parent) and is_raised[parent]
    is_raised[at] = if is_in_raised { raised <= kept + 1 } else { raised + 1 < kept }
    if is_raised[at] and (not is_in_raised or @mark_as_of(slot, shown) is not none) {
      chosen[at] = shown
    } else if is_in_raised and not is_raised[at] {
      chosen[at] = @nearest_mark(tree, slot, shown)
    }
  }

  chosen
}

// Returns what the marks as of one revision give a folder, or the floor if they don't reach it.
fn Marks.nearest_mark(self, tree: Tree, folder: Slot, as_of: Revision) -> Revision {
  var at = folder
  loop {
    if @mark_as_of(at, as_of) is some(mark) { return mark }
    if at == root { return @floor }
    at = tree.parent_as_of(at, as_of).folder
  }
}
