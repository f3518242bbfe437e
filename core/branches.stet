// Records a visit that showed some of the items in a few branches, and not the rest.
part of marks

// `branches` has all that was beneath each of its slots at the revision `shown`.
pub fn Marks.read_some(
  edit self,
  tree: Tree,
  branches: [Slot],
  shown: Revision,
  was_shown: fn(Slot) -> Bool,
  show_the_same: fn(Slot, Revision, Revision) -> Bool,
) {
  wanted = branches.map(slot => max(@mark(tree, slot), if was_shown(slot) { shown } else { 0 }))
  for at, slot in branches {
    if show_the_same(slot, wanted[at], @inherited(tree, slot).mark) {
      @items.swap_remove(slot)
    } else {
      @items[slot] = wanted[at]
    }
  }
}
