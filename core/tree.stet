// The shape of the hierarchy, indexed so that what changed after a revision can be found without
// looking at the rest.
part past, proofs/ancestry

import ./history { Revision }
import ./item { Slot }

// The top level is a folder like any other, except that it isn't an item.
pub const root: Slot = 0

// A folder's children are a doubly linked list, with the latest change first.
type Node {
  parent: Slot? = none,
  latest: Revision = 0,  // Nothing in this branch, including the node itself, changed after this.
  last_exit: Revision = 0,  // Nothing was moved out from beneath this node after this.
  newest_child: Slot? = none,
  newer: Slot? = none,
  older: Slot? = none,
}

type Nodes = Map<Slot, Node>

pub type Tree {
  nodes: Nodes,
  past: Map<Slot, List<Stay>> = Map(),  // Each slot's earlier parents, in order.
  next_slot: Slot,
}

pub fn Tree.new() -> Tree {
  Tree { nodes: Map.of_pairs([(root, Node {})]), next_slot: root + 1 }
}

pub fn Tree.has(self, slot: Slot) -> Bool { @nodes.has(slot) }

// Returns none for the root.
pub fn Tree.parent(self, slot: Slot) -> Slot? { @nodes[slot].parent }

pub fn Tree.latest(self, slot: Slot) -> Revision { @nodes[slot].latest }

pub fn Tree.last_exit(self, slot: Slot) -> Revision { @nodes[slot].last_exit }

pub fn Tree.has_children(self, slot: Slot) -> Bool { @nodes[slot].newest_child is not none }

// Whether a slot is `top` or is beneath it.
pub fn Tree.is_within(self, slot: Slot, top: Slot) -> Bool {
  claim result == @is_in(slot, top)

  var at = slot
  while at != top {
    invariant @is_in(at, top) == @is_in(slot, top)

    proof in_through_parent(self, at, top)
    at = @parent(at) else return false
  }

  proof in_through_parent(self, at, top)
  true
}

pub fn Tree.is_within_any(self, slot: Slot, tops: Set<Slot>) -> Bool {
  claim result == @is_in_any(slot, tops)

  var at = slot
  while not tops.has(at) {
    invariant @is_in_any(at, tops) == @is_in_any(slot, tops)

    proof in_any_through_parent(self, at, tops)
    at = @parent(at) else return false
  }

  proof in_any_through_parent(self, at, tops)
  true
}

// Returns the children of a folder whose branches changed after a revision, newest first.
pub fn Tree.children_since(self, folder: Slot, revision: Revision) -> List<Slot> {
  var children = List<Slot>(), next = @nodes[folder].newest_child
  while next is some(child) and @latest(child) > revision {
    children.push(child)
    next = @nodes[child].older
  }

  children
}

// Returns the latest change among the children's branches that haven't changed after a revision,
// or 0 if there are none.
pub fn Tree.latest_child_by(self, folder: Slot, revision: Revision) -> Revision {
  var next = @nodes[folder].newest_child
  while next is some(child) {
    if @latest(child) <= revision { return @latest(child) }
    next = @nodes[child].older
  }

  0
}

// Returns the slots beneath a folder whose branches changed after a revision, parents first.
pub fn Tree.descendants_since(self, folder: Slot, revision: Revision) -> List<Slot> {
  var found = @children_since(folder, revision), at = 0
  while at < found.size {
    found.append(@children_since(found[at], revision))
    at += 1
  }

  found
}

pub fn Tree.add(edit self, parent: Slot, revision: Revision) -> Slot {
  slot = @next_slot
  @next_slot += 1
  @nodes[slot] = Node {}
  @link(slot, parent)
  @touch(slot, revision)
  slot
}

// Puts a saved slot at the top level, with no changes yet. Returns false if it can't be used.
pub fn Tree.insert(edit self, slot: Slot) -> Bool {
  if @nodes.has(slot) { return false }
  @next_slot = max(@next_slot, Slot.of(slot + 1) else return false)
  @nodes[slot] = Node {}
  @link(slot, root)
  true
}

// The caller has checked that the new parent isn't within the branch that moves.
pub fn Tree.move(edit self, slot: Slot, parent: Slot, revision: Revision) {
  require revision > @latest(root)

  var left = @parent(slot) else panic("the root never moves")
  if left != parent {
    @past.get_or_insert(slot, []).push(Stay { parent: left, until: revision - 1 })
  }

  @place(slot, parent)
  @touch(slot, revision)

  // The folders that still hold the branch have just been touched.
  while @latest(left) < revision {
    @nodes[left].last_exit = revision
    left = @parent(left) else root
  }
}

// Gives a slot another parent, without recording a change.
pub fn Tree.place(edit self, slot: Slot, parent: Slot) {
  @unlink(slot)
  @link(slot, parent)
}

// The slot stays in the past, since other slots may once have been beneath it.
pub fn Tree.remove_leaf(edit self, slot: Slot) {
  require not @has_children(slot)

  stay = Stay {
    parent: @parent(slot) else panic("the root is never removed"),
    until: @latest(root),
  }

  @past.get_or_insert(slot, []).push(stay)
  @unlink(slot)
  @nodes.swap_remove(slot)
}

// Records that an item changed. The revision has to be the newest so far, or the children would be
// out of order.
pub fn Tree.touch(edit self, slot: Slot, revision: Revision) {
  require revision >= @latest(root)

  var at = slot
  while @latest(at) < revision {
    @nodes[at].latest = revision
    parent = @parent(at) else return
    if @nodes[at].newer is not none {
      @unlink(at)
      @link(at, parent)
    }

    at = parent
  }
}

fn Tree.link(edit self, slot: Slot, parent: Slot) {
  older = replace(edit @nodes[parent].newest_child, slot)
  if older is some(sibling) { @nodes[sibling].newer = slot }
  edit node = @nodes[slot]
  node.parent = parent
  node.newer = none
  node.older = older
}

fn Tree.unlink(edit self, slot: Slot) {
  Node { parent, newer, older, .. } = @nodes[slot]
  if older is some(sibling) { @nodes[sibling].newer = newer }
  if newer is some(sibling) {
    @nodes[sibling].older = older
  } else {
    @nodes[parent else panic("the root is never unlinked")].newest_child = older
  }
}
