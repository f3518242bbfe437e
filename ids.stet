// Gives an item a new id. All else is kept by slot, so nothing else has to follow it.
part of unseen

// Gives an item or a folder a new id, and frees its old one. It's still the same item, and nobody
// is told. It takes a revision, so that each revision has one set of ids.
pub fn Workspace.change_id(edit self, item: Id, new_id: Id) fails Refusal {
  slot = @live_slot(item) else fail Refusal.no_such_item
  if new_id == item { return }
  if @slots.has(new_id) { fail Refusal.id_in_use }
  @revision += 1
  @tree.touch(root, @revision)
  @slots.swap_remove(item)
  @slots[new_id] = slot
  @ids[slot] = new_id
}
