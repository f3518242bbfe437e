// What the tree's index has to be like, for a search by revision to miss nothing.
part of tree

// A node's place among its siblings. A newer one has a higher rank.
spec data Rank { value: Int = 0 }

spec fn rank_in(nodes: Nodes, slot: Slot) -> Int { nodes.get(slot)?.rank.value else 0 }

spec fn latest_in(nodes: Nodes, slot: Slot) -> Int { nodes.get(slot)?.latest else 0 }

spec fn exit_in(nodes: Nodes, slot: Slot) -> Int { nodes.get(slot)?.last_exit else 0 }

spec fn newest_in(nodes: Nodes, slot: Slot) -> Slot? { nodes.get(slot)?.newest_child }

spec fn newer_in(nodes: Nodes, slot: Slot) -> Slot? { nodes.get(slot)?.newer }

spec fn older_in(nodes: Nodes, slot: Slot) -> Slot? { nodes.get(slot)?.older }

spec fn are_siblings(nodes: Nodes, a: Slot, b: Slot) -> Bool {
  a != b and parent_in(nodes, a) is some(parent) and parent_in(nodes, b) == parent
}

// Each folder's list has just its children, in order of rank.
spec fn is_linked(nodes: Nodes) -> Bool {
  opaque
  has_sound_heads(nodes) and has_sound_neighbors(nodes) and skips_nothing(nodes)
}

spec fn has_sound_heads(nodes: Nodes) -> Bool {
  (every slot: Slot, parent: Slot {
    (newest_in(nodes, parent) == slot)
      == (parent_in(nodes, slot) == parent and newer_in(nodes, slot) is none)
  })
    and every slot: Slot, parent: Slot {
      if parent_in(nodes, slot) == parent {
        newest_in(nodes, parent) is some(first) and rank_in(nodes, slot) <= rank_in(nodes, first)
      }
    }
}

spec fn has_sound_neighbors(nodes: Nodes) -> Bool {
  every a: Slot, b: Slot {
    (older_in(nodes, b) == a) == (newer_in(nodes, a) == b)
      and (older_in(nodes, b) != a
        or (are_siblings(nodes, a, b) and rank_in(nodes, a) < rank_in(nodes, b)))
  }
}

// If `a` is older than its sibling `b`, the link from `b` doesn't pass it.
spec fn skips_nothing(nodes: Nodes) -> Bool {
  every a: Slot, b: Slot {
    if are_siblings(nodes, a, b) and rank_in(nodes, a) <= rank_in(nodes, b) {
      older_in(nodes, b) is some(next) and rank_in(nodes, a) <= rank_in(nodes, next)
    }
  }
}

// No branch changed later than a newer sibling or than its parent. That may be false of the slot
// that's about to be touched.
spec fn is_ordered(nodes: Nodes, pending: Slot?) -> Bool {
  opaque
  (every a: Slot, b: Slot {
    if are_siblings(nodes, a, b) and b != pending and rank_in(nodes, a) < rank_in(nodes, b) {
      latest_in(nodes, a) <= latest_in(nodes, b)
    }
  })
    and every slot: Slot {
      if parent_in(nodes, slot) is some(parent) and slot != pending and parent != pending {
        latest_in(nodes, slot) <= latest_in(nodes, parent)
      }
    }
}

spec fn is_all_by(nodes: Nodes, revision: Int) -> Bool {
  every slot: Slot { latest_in(nodes, slot) <= revision }
}

// All that changed is where one slot is.
spec fn is_relinked(before: Nodes, after: Nodes, moved: Slot) -> Bool {
  differ_only_at(before, after, moved)
    and before.has(moved)
    and after.has(moved)
    and every slot: Slot {
      latest_in(after, slot) == latest_in(before, slot)
        and exit_in(after, slot) == exit_in(before, slot)
        and (slot == moved or rank_in(after, slot) == rank_in(before, slot))
    }
}

// A slot that had no parent is put first in a folder's list.
spec fn is_link(before: Nodes, after: Nodes, slot: Slot, parent: Slot) -> Bool {
  first = newest_in(before, parent)
  every other: Slot {
    parent_in(after, other) == (if other == slot { parent } else { parent_in(before, other) })
      and newest_in(after, other) == (if other == parent { slot } else { newest_in(before, other) })
      and newer_in(after, other) == (if first == other { slot } else { newer_in(before, other) })
      and older_in(after, other) == (if other == slot { first } else { older_in(before, other) })
      and rank_in(after, other)
        == (if other == slot {
          rank_in(before, first else root) + 1
        } else {
          rank_in(before, other)
        })
  }
}

proof fn link_stays_linked(before: Nodes, after: Nodes, slot: Slot, parent: Slot) {
  require is_linked(before), parent_in(before, slot) is none, is_link(before, after, slot, parent)
  claim is_linked(after)

  prove newer_in(before, slot) is none and older_in(before, slot) is none
  prove has_sound_heads(after)
  prove has_sound_neighbors(after)
}

// A slot is taken out of its folder's list.
spec fn is_unlink(before: Nodes, after: Nodes, slot: Slot) -> Bool {
  newer = newer_in(before, slot)
  older = older_in(before, slot)
  every other: Slot {
    parent_in(after, other) == (if other == slot { none } else { parent_in(before, other) })
      and newest_in(after, other)
        == (if newest_in(before, other) == slot { older } else { newest_in(before, other) })
      and newer_in(after, other)
        == (if other == slot {
          none
        } else if older == other {
          newer
        } else {
          newer_in(before, other)
        })
      and older_in(after, other)
        == (if other == slot {
          none
        } else if newer == other {
          older
        } else {
          older_in(before, other)
        })
      and rank_in(after, other) == rank_in(before, other)
  }
}

proof fn unlink_stays_linked(before: Nodes, after: Nodes, slot: Slot) {
  require is_linked(before), is_unlink(before, after, slot)
  claim is_linked(after)

  prove has_sound_heads(after)
  prove has_sound_neighbors(after)
}

// The nodes differ at most in their last exits.
spec fn has_same_index(before: Nodes, after: Nodes) -> Bool {
  every slot: Slot {
    if before.get(slot) is some(was) {
      after.get(slot) is some(node) and identical(node, Node { ..was, last_exit: node.last_exit })
    } else {
      not after.has(slot)
    }
  }
}

proof fn same_index_is_sound(before: Nodes, after: Nodes) {
  require is_rooted(before), is_linked(before), is_ordered(before, none)
  require has_same_index(before, after)
  claim is_rooted(after), is_linked(after), is_ordered(after, none)

  same_parents_stay_rooted(before, after)
}

proof fn folder_is_later(nodes: Nodes, slot: Slot, top: Slot) {
  require is_ordered(nodes, none), leads_to(nodes, slot, top)
  claim latest_in(nodes, slot) <= latest_in(nodes, top)

  holds_beneath(nodes, slot, top, other => latest_in(nodes, other) <= latest_in(nodes, top))
}

proof fn root_is_latest(nodes: Nodes) {
  require is_ordered(nodes, none), is_rooted(nodes)
  claim is_all_by(nodes, latest_in(nodes, root))

  prove every slot: Slot { latest_in(nodes, slot) <= latest_in(nodes, root) } by {
    folder_is_later(nodes, slot, root)
  }
}

// Returns the latest change in a slot's branch, or 0 if there's no such slot.
pub spec fn Tree.changed_at(self, slot: Slot) -> Int { latest_in(@nodes, slot) }

pub spec fn Tree.now(self) -> Int { latest_in(@nodes, root) }

pub proof fn is_in_a_child(tree: Tree, slot: Slot, top: Slot) {
  require tree.is_in(slot, top), slot != top
  claim any child: Slot {
    tree.above(child) == top
      and tree.is_in(slot, child)
      and tree.changed_at(slot) <= tree.changed_at(child)
  }

  prove every other: Slot {
    tree.is_in(other, other) and every child: Slot {
      if tree.above(other) is some(parent) and tree.is_in(parent, child) {
        tree.is_in(other, child)
      }
    }
  } by {
    in_through_parent(tree, other, other)
  }

  passes_down(
    tree,
    slot,
    top,
    other => other == top
      or any child: Slot { tree.above(child) == top and tree.is_in(other, child) },
  )
  prove every child: Slot {
    not tree.is_in(slot, child) or tree.changed_at(slot) <= tree.changed_at(child)
  } by {
    folder_is_later(tree.nodes, slot, child)
  }
}
