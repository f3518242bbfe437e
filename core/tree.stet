// The shape of the hierarchy, indexed so that what changed after a revision can be found without
// looking at the rest.
part past, proofs/ancestry, proofs/links, proofs/stays, proofs/shapes, proofs/reshaping

import ./history { Revision }
import ./item { Slot }

// The top level is a folder like any other, except that it isn't an item.
pub const root: Slot = 0

// A folder's children are a doubly linked list, with the latest change first.
type Node {
  parent: Slot? = none,
  latest: Revision = 0,  // Nothing in this branch, including the node itself, changed after this.
  last_exit: Revision = 0,  // Nothing was moved out from beneath this node after this.
  newest_child: Slot? = none,
  newer: Slot? = none,
  older: Slot? = none,
  rank: ProofOnly<Rank> = proof_only(Rank {}),
}

type Nodes = Map<Slot, Node>

pub type Tree { nodes: Nodes, past: Past = Map(), next_slot: Slot }
  claim is_rooted(@nodes), is_linked(@nodes), is_ordered(@nodes, none)
  claim has_sound_past(@nodes, @past), has_known_parents(@nodes, @past)
  claim shape_of(@nodes, @past).is_sound()
  claim not @past.has(root)
  claim every slot: Slot {
    slot < @next_slot or not (@nodes.has(slot) or @past.has(slot))
  }

pub fn Tree.new() -> Tree {
  var nodes = Nodes()
  nodes[root] = Node {}
  proof no_past_is_sound(shape_of(nodes, Past()))
  Tree { nodes, next_slot: root + 1 }
}

pub fn Tree.has(self, slot: Slot) -> Bool { @nodes.has(slot) }

// Returns none for the root.
pub fn Tree.parent(self, slot: Slot) -> Slot? { @nodes[slot].parent }

// Returns the present revision. It's stored as the root's `latest`, which every change reaches.
pub fn Tree.revision(self) -> Revision { @latest(root) }

// Returns the revision of the latest change in a slot's branch.
pub fn Tree.latest(self, slot: Slot) -> Revision { @nodes[slot].latest }

pub fn Tree.last_exit(self, slot: Slot) -> Revision { @nodes[slot].last_exit }

pub fn Tree.has_children(self, slot: Slot) -> Bool {
  claim result or every child: Slot { @above(child) != slot }

  @nodes[slot].newest_child is not none
}

// These two go through a folder's children, starting from the one whose branch changed last.
pub fn Tree.newest_child(self, folder: Slot) -> Slot? {
  claim if result is some(child) { @above(child) == folder }

  @nodes[folder].newest_child
}

pub fn Tree.older_sibling(self, slot: Slot) -> Slot? {
  claim if result is some(sibling) { @above(sibling) == @above(slot) }

  @nodes[slot].older
}

// Whether a slot is `top` or is beneath it.
pub fn Tree.is_within(self, slot: Slot, top: Slot) -> Bool {
  claim result == @is_in(slot, top)

  var at = slot
  while at != top {
    invariant @is_in(at, top) == @is_in(slot, top)

    proof in_through_parent(self, at, top)
    at = @parent(at) else return false
  }

  proof in_through_parent(self, at, top)
  true
}

pub fn Tree.is_within_any(self, slot: Slot, tops: Set<Slot>) -> Bool {
  claim result == @is_in_any(slot, tops)

  var at = slot
  while not tops.has(at) {
    invariant @is_in_any(at, tops) == @is_in_any(slot, tops)

    proof in_any_through_parent(self, at, tops)
    at = @parent(at) else return false
  }

  proof in_any_through_parent(self, at, tops)
  true
}

// Returns the children of a folder whose branches changed after a revision, newest first.
pub fn Tree.children_since(self, folder: Slot, revision: Revision) -> List<Slot> {
  claim every slot: Slot {
    result.has(slot) == (@above(slot) == folder and @changed_at(slot) > revision)
  }

  claim result.all_distinct(slot => slot)

  var children = List<Slot>(), next = @nodes[folder].newest_child
  while next is some(child) and @latest(child) > revision {
    invariant next is none or @above(next else root) == folder
    invariant children.all_distinct(slot => slot)
    invariant every slot in children { @changed_at(slot) > revision }
    invariant every slot: Slot {
      children.has(slot)
        == (@above(slot) == folder
          and (next is none or rank_in(@nodes, slot) > rank_in(@nodes, next else root)))
    }

    children.push(child)
    next = @nodes[child].older
  }

  children
}

// Returns the latest change among the children's branches that haven't changed after a revision,
// or 0 if there are none.
pub fn Tree.latest_child_by(self, folder: Slot, revision: Revision) -> Revision {
  claim every child: Slot {
    if @above(child) == folder and @changed_at(child) <= revision { @changed_at(child) <= result }
  }

  claim result <= revision

  var next = @nodes[folder].newest_child
  while next is some(child) {
    invariant next is none or @above(next else root) == folder
    invariant every slot: Slot {
      if @above(slot) == folder and @changed_at(slot) <= revision {
        next is some(later) and rank_in(@nodes, slot) <= rank_in(@nodes, later)
      }
    }

    if @latest(child) <= revision { return @latest(child) }
    next = @nodes[child].older
  }

  0
}

// Returns the slots beneath a folder whose branches changed after a revision, parents first.
pub fn Tree.descendants_since(self, folder: Slot, revision: Revision) -> List<Slot> {
  claim every slot: Slot {
    result.has(slot) == (slot != folder and @is_in(slot, folder) and @changed_at(slot) > revision)
  }

  var found = @children_since(folder, revision), at = 0
  while at < found.size {
    invariant every slot in found {
      @changed_at(slot) > revision
        and @above(slot) is some(parent)
        and (parent == folder or found.has(parent))
        and @is_in(parent, folder)
    }

    invariant every child: Slot {
      if @changed_at(child) > revision and @above(child) is some(parent) {
        found.has(child) or not (parent == folder or found[..at].has(parent))
      }
    }

    found.append(@children_since(found[at], revision))
    at += 1
  }

  prove every slot in found { slot != folder and @is_in(slot, folder) } by {
    has_no_cycle(self, slot, @above(slot) else root)
  }

  prove every slot: Slot {
    if @is_in(slot, folder) {
      slot == folder or found.has(slot) or @changed_at(slot) <= revision
    }
  } by {
    passes_down(
      self,
      slot,
      folder,
      other => other == folder or found.has(other) or @changed_at(other) <= revision,
    )
  }

  found
}

pub fn Tree.add(edit self, parent: Slot, revision: Revision) -> Slot {
  require @has(parent), revision > @revision()
  claim @follows(old self), @now() == revision, @changed_at(result) == revision
  claim every earlier: Revision { @parent_at(result, earlier) == parent }
  claim not (old self).has(result), @has_moved(old self, result, parent)

  slot = @next_slot
  @next_slot += 1
  proof root_is_latest(@nodes)
  add_node(edit @nodes, slot, parent)
  touch_branch(edit @nodes, slot, revision)
  proof past_survives_changes(old @nodes, @nodes, @past)
  proof addition_is_sound(shape_of(old @nodes, old @past), shape_of(@nodes, @past), slot, parent)
  slot
}

// Puts a saved slot at the top level, with no changes yet. Returns false if it can't be used.
pub fn Tree.insert(edit self, slot: Slot) -> Bool {
  require @revision() == 0 and @past.is_empty()
  claim if result {
    not (old self).has(slot) and @has_moved(old self, slot, root)
  }

  if @nodes.has(slot) { return false }
  @next_slot = max(@next_slot, Slot.of(slot + 1) else return false)
  add_node(edit @nodes, slot, root)
  proof no_past_is_sound(shape_of(@nodes, @past))
  true
}

// Gives a saved slot its parent, before any change is recorded.
pub fn Tree.place(edit self, slot: Slot, parent: Slot) {
  require @revision() == 0 and @past.is_empty()
  proved require not @is_in(parent, slot)
  claim @has_moved(old self, slot, parent), (old self).above(slot) is not none

  proof root_is_latest(@nodes)
  move_node(edit @nodes, slot, parent)
  proof no_past_is_sound(shape_of(@nodes, @past))
}

pub fn Tree.move(edit self, slot: Slot, parent: Slot, revision: Revision) {
  require revision > @revision()
  proved require not @is_in(parent, slot)
  claim @follows(old self), @now() == revision, @changed_at(slot) == revision
  claim @has_moved(old self, slot, parent)

  left = @parent(slot) else panic("the root never moves")
  proof root_is_latest(@nodes)
  proof has_no_cycle(self, slot, left)
  prove newest_in(@nodes, left) is not none
  move_branch(edit @nodes, slot, parent, revision)
  proof past_survives_changes(old @nodes, @nodes, @past)
  if left != parent {
    add_stay(edit @past, slot, Stay { parent: left, until: revision - 1 })
  }

  prove has_sound_past(@nodes, @past)
  prove has_known_parents(@nodes, @past)

  proof move_is_sound(shape_of(old @nodes, old @past), shape_of(@nodes, @past), slot, revision)
}

// The slot stays in the past, since other slots may once have been beneath it.
pub fn Tree.remove_leaf(edit self, slot: Slot) {
  require not @has_children(slot)
  claim @has_moved(old self, slot, none)
  claim every other: Slot {
    other == slot or @changed_at(other) == (old self).changed_at(other)
  }

  claim @has_past_of(old self)

  stay = Stay { parent: @parent(slot) else panic("the root is never removed"), until: @revision() }

  proof root_is_latest(@nodes)
  prove newest_in(@nodes, stay.parent) is not none
  add_stay(edit @past, slot, stay)
  remove_node(edit @nodes, slot)
  prove has_sound_past(@nodes, @past)
  prove has_known_parents(@nodes, @past)
  proof same_past_is_sound(shape_of(old @nodes, old @past), shape_of(@nodes, @past))
}

// Records that an item changed. The revision has to be the newest so far, or the children would be
// out of order.
pub fn Tree.touch(edit self, slot: Slot, revision: Revision) {
  require revision >= @revision()
  claim @follows(old self), @now() == revision, @changed_at(slot) == revision
  claim every other: Slot { @above(other) == (old self).above(other) }

  proof root_is_latest(@nodes)
  touch_branch(edit @nodes, slot, revision)
  proof past_survives_changes(old @nodes, @nodes, @past)
  proof same_past_is_sound(shape_of(old @nodes, old @past), shape_of(@nodes, @past))
}

// Moves the present on to a revision at which no item changed.
pub fn Tree.advance_to(edit self, revision: Revision) {
  require revision >= @revision()
  claim @follows(old self), @now() == revision
  claim every slot: Slot { @above(slot) == (old self).above(slot) }

  @touch(root, revision)
}

// These take just the nodes, since the tree's claims may not hold between one and the next.
fn add_node(edit nodes: Nodes, slot: Slot, parent: Slot) {
  proved require is_rooted(nodes), is_linked(nodes), is_ordered(nodes, none)
  proved require nodes.has(parent), not nodes.has(slot)
  claim every other: Slot { exit_in(nodes, other) == exit_in(old nodes, other) }
  claim is_rooted(nodes), is_linked(nodes), is_ordered(nodes, slot)
  claim differ_only_at(old nodes, nodes, slot), parent_in(nodes, slot) == parent
  claim every other: Slot { latest_in(nodes, other) == latest_in(old nodes, other) }

  proof nothing_leads_to_leaf(nodes, parent, slot)
  nodes[slot] = Node {}
  link(edit nodes, slot, parent)
  proof move_stays_rooted(old nodes, nodes, slot, parent)
}

fn move_node(edit nodes: Nodes, slot: Slot, parent: Slot) {
  proved require is_rooted(nodes), is_linked(nodes), is_ordered(nodes, none)
  proved require not leads_to(nodes, parent, slot)
  claim is_rooted(nodes), is_linked(nodes), is_ordered(nodes, slot)
  claim is_relinked(old nodes, nodes, slot), parent_in(nodes, slot) == parent

  unlink(edit nodes, slot)
  link(edit nodes, slot, parent)
  proof move_stays_rooted(old nodes, nodes, slot, parent)
}

fn move_branch(edit nodes: Nodes, slot: Slot, parent: Slot, revision: Revision) {
  proved require is_rooted(nodes),
    is_linked(nodes),
    is_ordered(nodes, none),
    is_all_by(nodes, revision - 1)
  proved require not leads_to(nodes, parent, slot)
  proved require parent_in(nodes, slot) is some(folder) and not leads_to(nodes, folder, slot)
  claim is_rooted(nodes), is_linked(nodes), is_ordered(nodes, none)
  claim parent_in(nodes, slot) == parent, records_exit(old nodes, nodes, slot, revision)
  claim latest_in(nodes, slot) == revision, latest_in(nodes, root) == revision
  claim every other: Slot {
    latest_in(old nodes, other) <= latest_in(nodes, other)
      and (exit_in(nodes, other) == exit_in(old nodes, other) or exit_in(nodes, other) == revision)
  }

  left = nodes[slot].parent else root
  move_node(edit nodes, slot, parent)
  touch_branch(edit nodes, slot, revision)
  spec touched = nodes
  record_exit(edit nodes, left, revision)
  prove every top: Slot {
    if leads_to(old nodes, slot, top) {
      exit_in(nodes, top) >= revision or leads_to(nodes, slot, top)
    }
  } by {
    leads_through_parent(old nodes, slot, top)
    path_avoids(old nodes, touched, slot, left, top)
  }
}

fn remove_node(edit nodes: Nodes, slot: Slot) {
  proved require is_rooted(nodes), is_linked(nodes), is_ordered(nodes, none)
  proved require nodes.get(slot)?.newest_child is none
  claim keeps_exits(old nodes, nodes)
  claim is_rooted(nodes), is_linked(nodes), is_ordered(nodes, none)
  claim differ_only_at(old nodes, nodes, slot), not nodes.has(slot)
  claim every other: Slot {
    other == slot or latest_in(nodes, other) == latest_in(old nodes, other)
  }

  unlink(edit nodes, slot)
  nodes.swap_remove(slot)
  proof removal_stays_rooted(old nodes, nodes, slot)
}

fn touch_branch(edit nodes: Nodes, slot: Slot, revision: Revision) {
  proved require is_rooted(nodes), is_linked(nodes), is_all_by(nodes, revision)
  proved require is_ordered(nodes, if latest_in(nodes, slot) < revision { slot } else { none })
  claim every top: Slot {
    latest_in(nodes, top) == latest_in(old nodes, top) or leads_to(old nodes, slot, top)
  }

  claim every other: Slot { exit_in(nodes, other) == exit_in(old nodes, other) }
  claim is_rooted(nodes), is_linked(nodes), is_ordered(nodes, none)
  claim differ_only_at(old nodes, nodes, none)
  claim latest_in(nodes, slot) == revision, latest_in(nodes, root) == revision
  claim every other: Slot { latest_in(old nodes, other) <= latest_in(nodes, other) }

  var at = slot
  while nodes[at].latest < revision {
    invariant is_linked(nodes), is_all_by(nodes, revision), differ_only_at(old nodes, nodes, none)
    invariant is_ordered(nodes, if latest_in(nodes, at) < revision { at } else { none })
    invariant at == slot or latest_in(nodes, slot) == revision
    invariant every other: Slot { latest_in(old nodes, other) <= latest_in(nodes, other) }

    parent = touch_node(edit nodes, at, revision) else break
    proof leads_through_parent(old nodes, parent, parent)
    proof leads_on(old nodes, slot, at, parent)
    at = parent
  }

  proof same_parents_stay_rooted(old nodes, nodes)
  proof root_is_latest(nodes)
}

// The folders that still hold the branch have just been touched.
fn record_exit(edit nodes: Nodes, folder: Slot, revision: Revision) {
  proved require is_rooted(nodes), is_linked(nodes), is_ordered(nodes, none)
  claim every slot: Slot {
    exit_in(nodes, slot) == exit_in(old nodes, slot) or exit_in(nodes, slot) == revision
  }

  claim every top: Slot {
    if leads_to(old nodes, folder, top) {
      exit_in(nodes, top) == revision or latest_in(nodes, top) >= revision
    }
  }

  claim is_rooted(nodes), is_linked(nodes), is_ordered(nodes, none)
  claim differ_only_at(old nodes, nodes, none)
  claim every slot: Slot { latest_in(nodes, slot) == latest_in(old nodes, slot) }

  var left = folder
  while nodes[left].latest < revision {
    invariant every top: Slot {
      if leads_to(old nodes, folder, top) {
        exit_in(nodes, top) == revision or leads_to(old nodes, left, top)
      }
    }

    prove every top: Slot {
      if leads_to(old nodes, left, top) {
        top == left or leads_to(old nodes, parent_in(old nodes, left) else root, top)
      }
    }

    nodes[left].last_exit = revision
    left = nodes[left].parent else root
  }

  proof same_index_is_sound(old nodes, nodes)
  prove every top: Slot {
    latest_in(nodes, top) >= revision or not leads_to(old nodes, left, top)
  } by {
    folder_is_later(old nodes, left, top)
  }
}

// Returns the node's parent.
inline fn touch_node(edit nodes: Nodes, slot: Slot, revision: Revision) -> Slot? {
  proved require is_linked(nodes), is_all_by(nodes, revision), is_ordered(nodes, slot)
  claim every other: Slot { exit_in(nodes, other) == exit_in(old nodes, other) }
  claim is_linked(nodes), differ_only_at(old nodes, nodes, none), result == parent_in(nodes, slot)
  claim every other: Slot {
    latest_in(nodes, other) == if other == slot { revision } else { latest_in(old nodes, other) }
  }

  claim is_ordered(
    nodes,
    if result is some(parent) and latest_in(nodes, parent) < revision { parent } else { none },
  )

  nodes[slot].latest = revision
  prove is_linked(nodes)
  parent = try nodes[slot].parent
  if nodes[slot].newer is not none {
    unlink(edit nodes, slot)
    link(edit nodes, slot, parent)
  }

  parent
}

fn link(edit nodes: Nodes, slot: Slot, parent: Slot) {
  proved require is_linked(nodes), parent_in(nodes, slot) is none
  claim is_linked(nodes), is_relinked(old nodes, nodes, slot), parent_in(nodes, slot) == parent
  claim nodes.has(parent)
  claim every other: Slot {
    if are_siblings(nodes, slot, other) { rank_in(nodes, other) < rank_in(nodes, slot) }
  }

  older = replace(edit nodes[parent].newest_child, slot)
  if older is some(sibling) { nodes[sibling].newer = slot }
  spec rank = Rank { value: rank_in(old nodes, older else root) + 1 }
  edit node = nodes[slot]
  node.parent = parent
  node.older = older
  node.rank = proof_only(rank)
  proof link_stays_linked(old nodes, nodes, slot, parent)
}

fn unlink(edit nodes: Nodes, slot: Slot) {
  proved require is_linked(nodes)
  claim is_linked(nodes), is_relinked(old nodes, nodes, slot), parent_in(nodes, slot) is none
  claim parent_in(old nodes, slot) is not none

  edit node = nodes[slot]
  parent = node.parent.take() else panic("the root is never unlinked")
  newer = node.newer.take()
  older = node.older.take()
  if older is some(sibling) { nodes[sibling].newer = newer }
  if newer is some(sibling) {
    nodes[sibling].older = older
  } else {
    nodes[parent].newest_child = older
  }

  proof unlink_stays_linked(old nodes, nodes, slot)
}
