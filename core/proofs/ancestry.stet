// What it means for a slot to be beneath another, and the lemmas about that.
part of tree

// A number of steps up the tree, with no limit.
pub spec data Steps { count: Int }

spec fn parent_in(nodes: Nodes, slot: Slot) -> Slot? { nodes.get(slot)?.parent }

spec fn climbs_to(nodes: Nodes, slot: Slot, top: Slot, steps: Int) -> Bool {
  decreases max(steps, 0)

  slot == top
    or (steps > 0
      and parent_in(nodes, slot) is some(parent)
      and climbs_to(nodes, parent, top, steps - 1))
}

spec fn leads_to(nodes: Nodes, slot: Slot, top: Slot) -> Bool {
  opaque
  any steps: Steps { climbs_to(nodes, slot, top, steps.count) }
}

proof fn leads_by_climb(nodes: Nodes, slot: Slot, top: Slot, steps: Steps) {
  claim if climbs_to(nodes, slot, top, steps.count) { leads_to(nodes, slot, top) }
}

proof fn leads_through_parent(nodes: Nodes, slot: Slot, top: Slot) {
  claim leads_to(nodes, slot, top)
    == (slot == top or (parent_in(nodes, slot) is some(parent) and leads_to(nodes, parent, top)))

  leads_by_climb(nodes, slot, top, Steps { count: 0 })
  if parent_in(nodes, slot) is some(parent) {
    prove every steps: Steps {
      if climbs_to(nodes, parent, top, steps.count) { leads_to(nodes, slot, top) }
    } by {
      leads_by_climb(nodes, slot, top, Steps { count: max(steps.count, 0) + 1 })
    }

    prove every steps: Steps {
      if slot != top and climbs_to(nodes, slot, top, steps.count) { leads_to(nodes, parent, top) }
    } by {
      leads_by_climb(nodes, parent, top, Steps { count: steps.count - 1 })
    }
  }
}

// Whether a slot is `top`, or following its parents leads there.
pub spec fn Tree.is_in(self, slot: Slot, top: Slot) -> Bool { leads_to(@nodes, slot, top) }

pub spec fn Tree.is_in_any(self, slot: Slot, tops: Set<Slot>) -> Bool {
  opaque
  any top in tops { @is_in(slot, top) }
}

pub spec fn Tree.above(self, slot: Slot) -> Slot? { parent_in(@nodes, slot) }

// One slot has this parent, and every other has the one that it had.
pub spec fn Tree.has_moved(self, before: Tree, moved: Slot, parent: Slot?) -> Bool {
  every slot: Slot {
    @above(slot) == if slot == moved { parent } else { before.above(slot) }
  }
}

pub proof fn in_through_parent(tree: Tree, slot: Slot, top: Slot) {
  claim tree.is_in(slot, top)
    == (slot == top or (tree.above(slot) is some(parent) and tree.is_in(parent, top)))

  leads_through_parent(tree.nodes, slot, top)
}

pub proof fn in_any_through_parent(tree: Tree, slot: Slot, tops: Set<Slot>) {
  claim tree.is_in_any(slot, tops)
    == (tops.has(slot) or (tree.above(slot) is some(parent) and tree.is_in_any(parent, tops)))

  in_through_parent(tree, slot, slot)
}

// Every slot leads to the root, so there's no cycle.
spec fn is_rooted(nodes: Nodes) -> Bool {
  opaque
  nodes.has(root)
    and parent_in(nodes, root) is none
    and every slot: Slot { not nodes.has(slot) or leads_to(nodes, slot, root) }
}

spec fn differ_only_at(before: Nodes, after: Nodes, moved: Slot?) -> Bool {
  every slot: Slot {
    slot == moved
      or (after.has(slot) == before.has(slot) and parent_in(after, slot) == parent_in(before, slot))
  }
}

proof fn climb_avoids(
  before: Nodes,
  after: Nodes,
  moved: Slot?,
  slot: Slot,
  top: Slot,
  steps: Int,
) {
  require differ_only_at(before, after, moved), climbs_to(before, slot, top, steps)
  require moved is none or not leads_to(before, slot, moved else root)
  claim leads_to(after, slot, top)
  decreases max(steps, 0)

  leads_through_parent(after, slot, top)
  if slot != top and parent_in(before, slot) is some(parent) {
    climb_avoids(before, after, moved, parent, top, steps - 1)
  }
}

proof fn path_avoids(before: Nodes, after: Nodes, moved: Slot?, slot: Slot, top: Slot) {
  require differ_only_at(before, after, moved), leads_to(before, slot, top)
  require moved is none or not leads_to(before, slot, moved else root)
  claim leads_to(after, slot, top)

  prove every steps: Steps {
    if climbs_to(before, slot, top, steps.count) { leads_to(after, slot, top) }
  } by {
    climb_avoids(before, after, moved, slot, top, steps.count)
  }
}

proof fn climb_joins(before: Nodes, after: Nodes, moved: Slot, slot: Slot, steps: Int) {
  require differ_only_at(before, after, moved), leads_to(after, moved, root)
  require climbs_to(before, slot, root, steps)
  claim leads_to(after, slot, root)
  decreases max(steps, 0)

  leads_through_parent(after, slot, root)
  if slot != root and parent_in(before, slot) is some(parent) {
    climb_joins(before, after, moved, parent, steps - 1)
  }
}

proof fn same_parents_stay_rooted(before: Nodes, after: Nodes) {
  require is_rooted(before), differ_only_at(before, after, none)
  claim is_rooted(after)
}

// This covers a new slot too.
proof fn move_stays_rooted(before: Nodes, after: Nodes, moved: Slot, parent: Slot) {
  require is_rooted(before), differ_only_at(before, after, moved), parent_in(after, moved) == parent
  require before.has(parent), not leads_to(before, parent, moved)
  claim is_rooted(after)

  path_avoids(before, after, moved, parent, root)
  leads_through_parent(after, moved, root)
  prove every slot: Slot, steps: Steps {
    if climbs_to(before, slot, root, steps.count) { leads_to(after, slot, root) }
  } by {
    climb_joins(before, after, moved, slot, steps.count)
  }
}

spec fn is_childless(nodes: Nodes, leaf: Slot) -> Bool {
  every slot: Slot { parent_in(nodes, slot) != leaf }
}

proof fn nothing_climbs_to_leaf(nodes: Nodes, slot: Slot, leaf: Slot, steps: Int) {
  require is_childless(nodes, leaf), slot != leaf
  claim not climbs_to(nodes, slot, leaf, steps)
  decreases max(steps, 0)

  if steps > 0 and parent_in(nodes, slot) is some(parent) {
    nothing_climbs_to_leaf(nodes, parent, leaf, steps - 1)
  }
}

proof fn nothing_leads_to_leaf(nodes: Nodes, slot: Slot, leaf: Slot) {
  require is_childless(nodes, leaf), slot != leaf
  claim not leads_to(nodes, slot, leaf)

  prove every steps: Steps { not climbs_to(nodes, slot, leaf, steps.count) } by {
    nothing_climbs_to_leaf(nodes, slot, leaf, steps.count)
  }
}

proof fn removal_stays_rooted(before: Nodes, after: Nodes, leaf: Slot) {
  require is_rooted(before), differ_only_at(before, after, leaf), not after.has(leaf)
  require leaf != root, is_childless(before, leaf)
  claim is_rooted(after)

  prove every slot: Slot {
    if after.has(slot) { leads_to(after, slot, root) }
  } by {
    nothing_leads_to_leaf(before, slot, leaf)
    path_avoids(before, after, leaf, slot, root)
  }
}

proof fn climb_keeps(nodes: Nodes, slot: Slot, top: Slot, steps: Int, holds: fn(Slot) -> Bool) {
  require climbs_to(nodes, slot, top, steps), holds(top)
  require every child: Slot {
    if parent_in(nodes, child) is some(parent) and holds(parent) { holds(child) }
  }

  claim holds(slot)
  decreases max(steps, 0)

  if slot != top and parent_in(nodes, slot) is some(parent) {
    climb_keeps(nodes, parent, top, steps - 1, holds)
  }
}

proof fn holds_beneath(nodes: Nodes, slot: Slot, top: Slot, holds: fn(Slot) -> Bool) {
  require leads_to(nodes, slot, top), holds(top)
  require every child: Slot {
    if parent_in(nodes, child) is some(parent) and holds(parent) { holds(child) }
  }

  claim holds(slot)

  prove every steps: Steps {
    if climbs_to(nodes, slot, top, steps.count) { holds(slot) }
  } by {
    climb_keeps(nodes, slot, top, steps.count, holds)
  }
}

// What's true of a folder, and passes from each parent to its children, is true of all that's in
// it.
pub proof fn passes_down(tree: Tree, slot: Slot, top: Slot, holds: fn(Slot) -> Bool) {
  require tree.is_in(slot, top), holds(top)
  require every child: Slot {
    if tree.above(child) is some(parent) and holds(parent) { holds(child) }
  }

  claim holds(slot)

  holds_beneath(tree.nodes, slot, top, holds)
}

proof fn leads_on(nodes: Nodes, slot: Slot, middle: Slot, top: Slot) {
  require leads_to(nodes, slot, middle), leads_to(nodes, middle, top)
  claim leads_to(nodes, slot, top)

  prove every child: Slot {
    if parent_in(nodes, child) is some(parent) and leads_to(nodes, parent, top) {
      leads_to(nodes, child, top)
    }
  } by {
    leads_through_parent(nodes, child, top)
  }

  holds_beneath(nodes, slot, middle, other => leads_to(nodes, other, top))
}

pub proof fn in_is_transitive(tree: Tree, slot: Slot, middle: Slot, top: Slot) {
  require tree.is_in(slot, middle), tree.is_in(middle, top)
  claim tree.is_in(slot, top)

  leads_on(tree.nodes, slot, middle, top)
}

spec fn Tree.is_on_cycle(self, slot: Slot) -> Bool {
  @above(slot) is some(parent) and @is_in(parent, slot)
}

proof fn cycle_has_parent(tree: Tree, slot: Slot, parent: Slot) {
  require tree.above(slot) == parent, tree.is_on_cycle(slot)
  claim tree.is_on_cycle(parent)

  in_through_parent(tree, parent, parent)
  if parent != slot and tree.above(parent) is some(next) {
    in_is_transitive(tree, next, slot, parent)
  }
}

pub proof fn has_no_cycle(tree: Tree, slot: Slot, parent: Slot) {
  require tree.above(slot) == parent
  claim not tree.is_in(parent, slot)

  prove every child: Slot {
    if tree.above(child) is some(above) and tree.is_on_cycle(child) { tree.is_on_cycle(above) }
  } by {
    cycle_has_parent(tree, child, tree.above(child) else root)
  }

  passes_down(tree, slot, root, other => not tree.is_on_cycle(other))
}

pub proof fn is_in_root(tree: Tree, slot: Slot) {
  claim tree.is_in(slot, root) == tree.has(slot)
  claim (tree.above(slot) is not none) == (tree.has(slot) and slot != root)
}

pub proof fn in_any_passes_down(tree: Tree, slot: Slot, top: Slot, tops: Set<Slot>) {
  require tree.is_in(slot, top), tree.is_in_any(top, tops)
  claim tree.is_in_any(slot, tops)

  prove every other in tops { not tree.is_in(top, other) or tree.is_in(slot, other) } by {
    in_is_transitive(tree, slot, top, other)
  }
}

// If each slot that's left has the parent that it had, it's in the same folders.
pub proof fn same_parents_same_branches(before: Tree, after: Tree, slot: Slot, top: Slot) {
  require after.has(slot),
    every other: Slot {
      after.above(other) is none or after.above(other) == before.above(other)
    }

  claim after.is_in(slot, top) == before.is_in(slot, top)

  prove every other: Slot {
    if other == root
        or (after.above(other) is some(parent)
          and after.is_in(parent, top) == before.is_in(parent, top)) {
      after.is_in(other, top) == before.is_in(other, top)
    }
  } by {
    in_through_parent(before, other, top)
  }

  passes_down(after, slot, root, other => after.is_in(other, top) == before.is_in(other, top))
}
