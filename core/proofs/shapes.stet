// What a folder held at a revision. The past has no cycle, and a folder only gains slots after its
// last exit.
part of tree

// A tree's fields, which needn't satisfy its claims yet.
spec data Shape { nodes: Nodes, past: Past }

spec fn shape_of(nodes: Nodes, past: Past) -> Shape { Shape { nodes, past } }

spec fn Shape.parent_at(self, slot: Slot, revision: Int) -> Slot {
  parent_during(stays_in(@past, slot), revision) else parent_in(@nodes, slot) else root
}

spec fn Shape.knows_at(self, slot: Slot, revision: Int) -> Bool {
  is_known_in(@nodes, @past, slot, revision)
}

spec fn Shape.climbed(self, slot: Slot, top: Slot, revision: Int, steps: Int) -> Bool {
  decreases max(steps, 0)

  slot == top
    or (slot != root
      and steps > 0
      and @climbed(@parent_at(slot, revision), top, revision, steps - 1))
}

spec fn Shape.was_in(self, slot: Slot, top: Slot, revision: Int) -> Bool {
  opaque
  any steps: Steps { @climbed(slot, top, revision, steps.count) }
}

spec fn Shape.is_rooted_at(self, revision: Int) -> Bool {
  every slot: Slot { @was_in(slot, root, revision) }
}

spec fn Shape.was_always_rooted(self) -> Bool {
  opaque
  every revision: Revision { @is_rooted_at(revision) }
}

spec fn Shape.stays_in(self, slot: Slot, top: Slot, early: Int, late: Int) -> Bool {
  if @nodes.has(slot)
      and @nodes.has(top)
      and top != root
      and exit_in(@nodes, top) <= early <= late {
    @was_in(slot, top, late) or not @was_in(slot, top, early)
  } else {
    true
  }
}

spec fn Shape.has_sound_exits(self) -> Bool {
  opaque
  every slot: Slot, top: Slot, early: Revision, late: Revision { @stays_in(slot, top, early, late) }
}

spec fn Shape.is_well_formed(self) -> Bool {
  is_rooted(@nodes)
    and is_linked(@nodes)
    and is_ordered(@nodes, none)
    and has_sound_past(@nodes, @past)
    and has_known_parents(@nodes, @past)
}

spec fn Shape.is_sound(self) -> Bool { @was_always_rooted() and @has_sound_exits() }

proof fn was_in_by_climb(shape: Shape, slot: Slot, top: Slot, revision: Int, steps: Steps) {
  claim if shape.climbed(slot, top, revision, steps.count) { shape.was_in(slot, top, revision) }
}

proof fn one_step_up(shape: Shape, slot: Slot, top: Slot, revision: Int) {
  claim shape.was_in(slot, top, revision)
    == (slot == top
      or (slot != root and shape.was_in(shape.parent_at(slot, revision), top, revision)))

  parent = shape.parent_at(slot, revision)
  was_in_by_climb(shape, slot, top, revision, Steps { count: 0 })
  prove every steps: Steps {
    if slot != root and shape.climbed(parent, top, revision, steps.count) {
      shape.was_in(slot, top, revision)
    }
  } by {
    was_in_by_climb(shape, slot, top, revision, Steps { count: max(steps.count, 0) + 1 })
  }

  prove every steps: Steps {
    if slot != top and shape.climbed(slot, top, revision, steps.count) {
      shape.was_in(parent, top, revision)
    }
  } by {
    was_in_by_climb(shape, parent, top, revision, Steps { count: steps.count - 1 })
  }
}

proof fn climbed_keeps(
  shape: Shape,
  slot: Slot,
  revision: Int,
  steps: Int,
  holds: fn(Slot) -> Bool,
) {
  require shape.climbed(slot, root, revision, steps), holds(root)
  require every child: Slot {
    child == root or holds(child) or not holds(shape.parent_at(child, revision))
  }

  claim holds(slot)
  decreases max(steps, 0)

  if slot != root {
    climbed_keeps(shape, shape.parent_at(slot, revision), revision, steps - 1, holds)
  }
}

proof fn spreads(shape: Shape, slot: Slot, revision: Int, holds: fn(Slot) -> Bool) {
  require shape.was_in(slot, root, revision), holds(root)
  require every child: Slot {
    child == root or holds(child) or not holds(shape.parent_at(child, revision))
  }

  claim holds(slot)

  prove every steps: Steps {
    holds(slot) or not shape.climbed(slot, root, revision, steps.count)
  } by {
    climbed_keeps(shape, slot, revision, steps.count, holds)
  }
}

proof fn steps_up(shape: Shape, top: Slot, revision: Int) {
  claim shape.was_in(root, top, revision) == (top == root) by {
    one_step_up(shape, root, top, revision)
  }

  claim every slot: Slot {
    slot == root
      or shape.was_in(slot, top, revision)
        == (slot == top or shape.was_in(shape.parent_at(slot, revision), top, revision))
  }
}

proof fn parents_are_known(shape: Shape, revision: Int) {
  require shape.is_well_formed()
  claim shape.nodes.has(root)
  claim every slot: Slot { shape.knows_at(shape.parent_at(slot, revision), revision) }
}

// If the slots that `guide` knows had the same parents, they were in the same folders.
proof fn same_parents_same_folders(
  a: Shape,
  at_a: Int,
  b: Shape,
  at_b: Int,
  guide: Shape,
  slot: Slot,
  top: Slot,
) {
  require a.is_rooted_at(at_a), guide.is_well_formed(), guide.knows_at(slot, at_b)
  require every other: Slot {
    if guide.knows_at(other, at_b) {
      a.parent_at(other, at_a) == guide.parent_at(other, at_b)
        and b.parent_at(other, at_b) == guide.parent_at(other, at_b)
    }
  }

  claim b.was_in(slot, top, at_b) == a.was_in(slot, top, at_a)

  steps_up(a, top, at_a)
  parents_are_known(guide, at_b)
  spreads(a, slot, at_a, other => {
    not guide.knows_at(other, at_b) or b.was_in(other, top, at_b) == a.was_in(other, top, at_a)
  })
}

// From its latest change on, a tree's shape is the present one.
proof fn present_is_kept(shape: Shape, slot: Slot, top: Slot, revision: Int) {
  require shape.is_well_formed(), shape.nodes.has(slot)
  require shape.past.is_empty() or revision >= latest_in(shape.nodes, root)
  claim shape.was_in(slot, top, revision) == leads_to(shape.nodes, slot, top)

  root_is_latest(shape.nodes)
  one_step_up(shape, root, top, revision)
  leads_through_parent(shape.nodes, root, top)

  holds_beneath(
    shape.nodes,
    slot,
    root,
    other => shape.was_in(other, top, revision) == leads_to(shape.nodes, other, top),
  )
}

proof fn present_is_rooted(shape: Shape, revision: Int) {
  require shape.is_well_formed(), shape.past.is_empty() or revision > latest_in(shape.nodes, root)
  claim shape.is_rooted_at(revision)

  prove every slot: Slot {
    shape.was_in(slot, root, revision) or not shape.knows_at(slot, revision)
  } by {
    present_is_kept(shape, slot, root, revision)
  }
}

// A tree is sound if it has no past, or if no exit is said to be before the present.
proof fn no_exit_to_miss(shape: Shape) {
  require shape.is_well_formed()
  require shape.past.is_empty() or every top: Slot {
    top == root
      or not shape.nodes.has(top)
      or exit_in(shape.nodes, top) >= latest_in(shape.nodes, root)
  }

  claim shape.has_sound_exits()

  prove every slot: Slot, top: Slot, early: Revision, late: Revision {
    shape.stays_in(slot, top, early, late)
  } by {
    present_is_kept(shape, slot, top, early)
  }
}

proof fn no_past_is_sound(shape: Shape) {
  require shape.is_well_formed(), shape.past.is_empty()
  claim shape.is_sound()

  no_exit_to_miss(shape)
}

// Whether a slot was `top`, or following its parents at a revision leads there.
pub spec fn Tree.was_in(self, slot: Slot, top: Slot, revision: Int) -> Bool {
  shape_of(@nodes, @past).was_in(slot, top, revision)
}

// What's true of the root, and passes to each slot from its parent at a revision, is true of all.
pub proof fn spreads_at(tree: Tree, slot: Slot, revision: Revision, holds: fn(Slot) -> Bool) {
  require holds(root)
  require every child: Slot {
    child == root or holds(child) or not holds(tree.parent_at(child, revision))
  }

  claim holds(slot)

  spreads(shape_of(tree.nodes, tree.past), slot, revision, holds)
}

pub proof fn was_in_through_parents(tree: Tree, top: Slot, revision: Revision) {
  claim tree.was_in(root, top, revision) == (top == root)
  claim every slot: Slot {
    slot == root
      or tree.was_in(slot, top, revision)
        == (slot == top or tree.was_in(tree.parent_at(slot, revision), top, revision))
  }

  steps_up(shape_of(tree.nodes, tree.past), top, revision)
}

proof fn was_in_is_transitive(tree: Tree, slot: Slot, middle: Slot, top: Slot, revision: Revision) {
  require tree.was_in(slot, middle, revision), tree.was_in(middle, top, revision)
  claim tree.was_in(slot, top, revision)

  was_in_through_parents(tree, middle, revision)
  spreads_at(
    tree,
    slot,
    revision,
    other => tree.was_in(other, top, revision) or not tree.was_in(other, middle, revision),
  )
}

spec fn Tree.was_on_cycle(self, slot: Slot, revision: Revision) -> Bool {
  slot != root and @was_in(@parent_at(slot, revision), slot, revision)
}

proof fn past_cycle_has_parent(tree: Tree, slot: Slot, revision: Revision) {
  require tree.was_on_cycle(slot, revision)
  claim tree.was_on_cycle(tree.parent_at(slot, revision), revision)

  shape = shape_of(tree.nodes, tree.past)
  parent = tree.parent_at(slot, revision)
  one_step_up(shape, parent, parent, revision)
  if parent != slot {
    was_in_is_transitive(tree, tree.parent_at(parent, revision), slot, parent, revision)
  }
}

pub proof fn had_no_cycle(tree: Tree, slot: Slot, revision: Revision) {
  require slot != root
  claim not tree.was_in(tree.parent_at(slot, revision), slot, revision)

  prove every child: Slot {
    if tree.was_on_cycle(child, revision) {
      tree.was_on_cycle(tree.parent_at(child, revision), revision)
    }
  } by {
    past_cycle_has_parent(tree, child, revision)
  }

  spreads_at(tree, slot, revision, other => not tree.was_on_cycle(other, revision))
}

pub spec fn Tree.exit_of(self, slot: Slot) -> Int { exit_in(@nodes, slot) }

pub proof fn stays_after_exit(tree: Tree, slot: Slot, top: Slot, early: Revision, late: Revision) {
  require tree.has(slot), tree.has(top), top != root, tree.exit_of(top) <= early <= late
  require tree.was_in(slot, top, early)
  claim tree.was_in(slot, top, late)
}

pub proof fn was_in_at_present(tree: Tree, slot: Slot, top: Slot) {
  require tree.has(slot)
  claim tree.was_in(slot, top, tree.now()) == tree.is_in(slot, top)

  present_is_kept(shape_of(tree.nodes, tree.past), slot, top, tree.now())
}

// If no child's branch has changed after a revision, the folder held then all that it holds now.
pub proof fn settled_beneath(tree: Tree, slot: Slot, top: Slot, latest: Int, revision: Revision) {
  require tree.is_in(slot, top), slot != top, latest <= revision
  require every child: Slot { tree.above(child) != top or tree.changed_at(child) <= latest }
  claim tree.changed_at(slot) <= latest, tree.was_in(slot, top, revision)

  was_in_through_parents(tree, top, revision)

  passes_down(tree, slot, top, other => {
    other == top or (tree.changed_at(other) <= latest and tree.was_in(other, top, revision))
  })
}

pub proof fn nothing_is_later(tree: Tree) {
  claim every slot: Slot { 0 <= tree.changed_at(slot) <= tree.now() }

  root_is_latest(tree.nodes)
}

pub proof fn was_in_one_way(tree: Tree, a: Slot, b: Slot, revision: Revision) {
  require tree.was_in(a, b, revision), tree.was_in(b, a, revision)
  claim a == b

  if a != b {
    was_in_is_transitive(tree, tree.parent_at(a, revision), b, a, revision)
    had_no_cycle(tree, a, revision)
  }
}

// Whether one of the spans is for this folder and revision.
pub spec fn covers(spans: [Span], folder: Slot, revision: Int) -> Bool {
  any span in spans {
    span.folder == folder and span.from <= revision <= span.until
  }
}

spec fn Tree.was_beneath(self, slot: Slot, folder: Slot, revision: Int) -> Bool {
  slot != root and @was_in(@parent_at(slot, revision), folder, revision)
}

// Whether a folder was above just one of a slot and the slot's present parent, or was that parent.
pub spec fn Tree.is_detour(self, slot: Slot, folder: Slot, revision: Int) -> Bool {
  @was_in(@parent_at(slot, revision), folder, revision)
    != @was_in(@above(slot) else root, folder, revision)
}

pub proof fn holds_branch(tree: Tree, slots: [Slot], revision: Revision, slot: Slot, top: Slot) {
  require tree.holds_children(slots, revision), slots.has(top)
  require tree.has(slot), tree.was_in(slot, top, revision)
  claim slots.has(slot)

  was_in_through_parents(tree, top, revision)
  prove every other: Slot {
    (tree.above(other) is not none) == (tree.has(other) and other != root)
  } by {
    is_in_root(tree, other)
  }

  spreads_at(tree, slot, revision, other => {
    slots.has(other) or not (tree.has(other) and tree.was_in(other, top, revision))
  })
}
