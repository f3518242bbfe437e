// What it means for a slot to be beneath another, and the lemmas about that.
part of tree

// A number of steps up the tree, with no limit.
pub spec data Steps { count: Int }

spec fn parent_in(nodes: Nodes, slot: Slot) -> Slot? { nodes.get(slot)?.parent }

spec fn climbs_to(nodes: Nodes, slot: Slot, top: Slot, steps: Int) -> Bool {
  decreases max(steps, 0)

  slot == top
    or (steps > 0
      and parent_in(nodes, slot) is some(parent)
      and climbs_to(nodes, parent, top, steps - 1))
}

spec fn leads_to(nodes: Nodes, slot: Slot, top: Slot) -> Bool {
  opaque
  any steps: Steps { climbs_to(nodes, slot, top, steps.count) }
}

proof fn leads_by_climb(nodes: Nodes, slot: Slot, top: Slot, steps: Steps) {
  claim if climbs_to(nodes, slot, top, steps.count) { leads_to(nodes, slot, top) }
}

proof fn leads_through_parent(nodes: Nodes, slot: Slot, top: Slot) {
  claim leads_to(nodes, slot, top)
    == (slot == top or (parent_in(nodes, slot) is some(parent) and leads_to(nodes, parent, top)))

  leads_by_climb(nodes, slot, top, Steps { count: 0 })
  if parent_in(nodes, slot) is some(parent) {
    prove every steps: Steps {
      if climbs_to(nodes, parent, top, steps.count) { leads_to(nodes, slot, top) }
    } by {
      leads_by_climb(nodes, slot, top, Steps { count: max(steps.count, 0) + 1 })
    }

    prove every steps: Steps {
      if slot != top and climbs_to(nodes, slot, top, steps.count) { leads_to(nodes, parent, top) }
    } by {
      leads_by_climb(nodes, parent, top, Steps { count: steps.count - 1 })
    }
  }
}

// Whether a slot is `top`, or following its parents leads there.
pub spec fn Tree.is_in(self, slot: Slot, top: Slot) -> Bool { leads_to(@nodes, slot, top) }

pub spec fn Tree.is_in_any(self, slot: Slot, tops: Set<Slot>) -> Bool {
  opaque
  any top in tops { @is_in(slot, top) }
}

pub spec fn Tree.above(self, slot: Slot) -> Slot? { parent_in(@nodes, slot) }

pub proof fn in_through_parent(tree: Tree, slot: Slot, top: Slot) {
  claim tree.is_in(slot, top)
    == (slot == top or (tree.above(slot) is some(parent) and tree.is_in(parent, top)))

  leads_through_parent(tree.nodes, slot, top)
}

pub proof fn in_any_through_parent(tree: Tree, slot: Slot, tops: Set<Slot>) {
  claim tree.is_in_any(slot, tops)
    == (tops.has(slot) or (tree.above(slot) is some(parent) and tree.is_in_any(parent, tops)))

  in_through_parent(tree, slot, slot)
  prove every top in tops {
    tree.is_in(slot, top)
      == (slot == top or (tree.above(slot) is some(parent) and tree.is_in(parent, top)))
  } by {
    in_through_parent(tree, slot, top)
  }
}
