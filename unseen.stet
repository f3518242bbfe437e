// Remembers what each reader last saw of a changing hierarchy, and gives them unseen counts and the
// net changes that they missed.

pub module

import ./core/history
import ./core/item { Item, Slot, Stamp, View }
import ./core/tree { Tree, root }

// Each recorded change has the next number, starting at 1.
pub type Revision = history.Revision

// An item as it stood at some time. A parent of none is the top level.
pub data State<Id: Owned, Value: Owned> { parent: Id?, value: Value }

// Why a call failed. A call that fails changes nothing.
pub table Refusal  | message: Str {
  no_such_item     | "there's no such item"
  no_such_folder   | "there's no such folder"
  id_in_use        | "an item with that id already exists"
  move_into_itself | "an item can't be moved into its own branch"
}

Refusal is Shown {
  fn text(self) -> Text { @message }
}

// A tree of items, any of which can be a folder for others. You choose the types that name items
// and readers, and the type of what an item holds.
pub type Workspace<Id: Key + Copy + Owned, Reader: Key + Copy + Owned, Value: Equal + Copy + Owned> {
  // The latest change. Note it when you show something, and pass it back to mark that as read.
  pub readonly revision: Revision,
  tree: Tree,
  items: Map<Slot, Item<Reader, Value>>,
  ids: Map<Slot, Id>,
  slots: Map<Id, Slot>,
}

pub fn Workspace.new() -> Workspace<Id, Reader, Value> {
  Workspace { revision: 0, tree: Tree.new(), items: Map(), ids: Map(), slots: Map() }
}

// Returns an item as it stands, or none if it doesn't exist.
pub fn Workspace.get(self, item: Id) -> State<Id, Value>? {
  @state(@items[try @slots.get(item)].current())
}

// Adds an item to a folder, or to the top level if that's none. Adding the id of a removed item
// brings it back, without what was beneath it.
pub fn Workspace.add(edit self, author: Reader, item: Id, folder: Id?, take value: Value)
    fails Refusal {
  claim if fails { identical(self, old self) }

  if @live_slot(item) is not none { fail Refusal.id_in_use }
  parent = @live_folder(folder)
  stamp = @next_stamp(author)
  if @slots.get(item) is some(slot) {
    @tree.move(slot, parent, @revision)
    @items[slot].restore(stamp, parent, value)
  } else {
    slot = @tree.add(parent, @revision)
    @items[slot] = Item.new(stamp, parent, value)
    @ids[slot] = item
    @slots[item] = slot
  }
}

// Records an edit, which replaces an item's value.
pub fn Workspace.update(edit self, author: Reader, item: Id, take value: Value) fails Refusal {
  claim if fails { identical(self, old self) }

  slot = @live_slot(item) else fail Refusal.no_such_item
  stamp = @next_stamp(author)
  @items[slot].update(stamp, 0, value)
  @tree.touch(slot, @revision)
}

// Moves an item and all that's beneath it. Only the item itself counts as changed.
pub fn Workspace.move(edit self, author: Reader, item: Id, folder: Id?) fails Refusal {
  claim if fails { identical(self, old self) }

  slot = @live_slot(item) else fail Refusal.no_such_item
  parent = @live_folder(folder)
  if @tree.is_within(parent, slot) { fail Refusal.move_into_itself }
  stamp = @next_stamp(author)
  @tree.move(slot, parent, @revision)
  @items[slot].move(stamp, parent)
}

// Removes an item and all that's beneath it.
pub fn Workspace.remove(edit self, author: Reader, item: Id) fails Refusal {
  claim if fails { identical(self, old self) }

  top = @live_slot(item) else fail Refusal.no_such_item
  stamp = @next_stamp(author)
  for slot in [top] + @tree.descendants_since(top, 0) {
    if @items[slot].is_removed() { continue }
    @items[slot].remove(stamp)
    @tree.touch(slot, @revision)
  }
}

fn Workspace.next_stamp(edit self, author: Reader) -> Stamp<Reader> {
  @revision += 1
  Stamp { revision: @revision, author }
}

fn Workspace.live_slot(self, item: Id) -> Slot? {
  slot = try @slots.get(item)
  if @items[slot].is_removed() { none } else { slot }
}

fn Workspace.live_folder(self, folder: Id?) -> Slot {
  id = folder else return root
  @live_slot(id) else fail Refusal.no_such_folder
}

fn Workspace.folder_id(self, slot: Slot) -> Id? {
  if slot == root { none } else { @ids[slot] }
}

fn Workspace.state(self, view: View<Value>?) -> State<Id, Value>? {
  View { parent, value } = try view
  State { parent: @folder_id(parent), value }
}
