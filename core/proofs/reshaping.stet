// Each way of changing a tree leaves its past without a cycle, and its exits true.
part of tree

// Each slot that `guide` knows at a revision has the parent that it had in `before` at `earlier`.
spec fn Shape.repeats(self, revision: Int, before: Shape, earlier: Int, guide: Shape) -> Bool {
  every slot: Slot {
    if guide.knows_at(slot, revision) {
      before.parent_at(slot, earlier) == guide.parent_at(slot, revision)
        and @parent_at(slot, revision) == guide.parent_at(slot, revision)
    }
  }
}

spec fn Shape.holds_the_same(self, revision: Int, before: Shape, earlier: Int) -> Bool {
  every slot: Slot, top: Slot {
    not @nodes.has(slot) or @was_in(slot, top, revision) == before.was_in(slot, top, earlier)
  }
}

proof fn repeat_is_rooted(before: Shape, earlier: Revision, after: Shape, revision: Revision) {
  require before.was_always_rooted(),
    after.is_well_formed(),
    after.repeats(revision, before, earlier, after)
  claim after.is_rooted_at(revision), after.holds_the_same(revision, before, earlier)

  prove every slot: Slot, top: Slot {
    if after.knows_at(slot, revision) {
      after.was_in(slot, top, revision) == before.was_in(slot, top, earlier)
    }
  } by {
    same_parents_same_folders(before, earlier, after, revision, after, slot, top)
  }
}

spec fn keeps_exits(before: Nodes, after: Nodes) -> Bool {
  every slot: Slot {
    not after.has(slot) or (before.has(slot) and exit_in(before, slot) <= exit_in(after, slot))
  }
}

// This covers a touch, and the removal of a leaf.
proof fn same_past_is_sound(before: Shape, after: Shape) {
  require before.is_sound(), after.is_well_formed(), keeps_exits(before.nodes, after.nodes)
  require every revision: Revision { after.repeats(revision, before, revision, after) }
  claim after.is_sound()

  prove every revision: Revision { after.is_rooted_at(revision) } by {
    repeat_is_rooted(before, revision, after, revision)
  }

  prove every slot: Slot, top: Slot, early: Revision, late: Revision {
    after.stays_in(slot, top, early, late)
  }
}

proof fn new_slot_shares_folders(
  before: Shape,
  after: Shape,
  added: Slot,
  parent: Slot,
  slot: Slot,
  top: Slot,
  revision: Revision,
) {
  require before.is_well_formed(),
    before.was_always_rooted(),
    after.is_addition(before, added, parent)
  require after.knows_at(slot, revision)
  claim after.was_in(slot, top, revision)
    == if top == added {
      slot == added
    } else {
      before.was_in(if slot == added { parent } else { slot }, top, revision)
    }

  known = if slot == added { parent } else { slot }
  one_step_up(after, slot, top, revision)
  parents_are_known(before, revision)
  same_parents_same_folders(before, revision, after, revision, before, known, top)
  if top == added {
    spreads(
      before,
      known,
      revision,
      other => other == added or not before.was_in(other, top, revision),
    )
  }
}

spec fn Shape.is_addition(self, before: Shape, added: Slot, parent: Slot) -> Bool {
  identical(@past, before.past)
    and not before.nodes.has(added)
    and not before.past.has(added)
    and before.nodes.has(parent)
    and differ_only_at(before.nodes, @nodes, added)
    and parent_in(@nodes, added) == parent
    and every slot: Slot { exit_in(@nodes, slot) == exit_in(before.nodes, slot) }
}

proof fn addition_is_sound(before: Shape, after: Shape, added: Slot, parent: Slot) {
  require before.is_well_formed(), before.is_sound(), after.is_addition(before, added, parent)
  claim after.is_sound()

  prove every revision: Revision { after.is_rooted_at(revision) } by {
    prove every slot: Slot {
      after.was_in(slot, root, revision) or not after.knows_at(slot, revision)
    } by {
      new_slot_shares_folders(before, after, added, parent, slot, root, revision)
    }
  }

  prove every slot: Slot, top: Slot, early: Revision, late: Revision {
    after.stays_in(slot, top, early, late)
  } by {
    new_slot_shares_folders(before, after, added, parent, slot, top, early)
    new_slot_shares_folders(before, after, added, parent, slot, top, late)
  }
}

// Each folder that was above the slot that moved has recorded the exit, or is still above it.
spec fn records_exit(before: Nodes, after: Nodes, moved: Slot, revision: Int) -> Bool {
  differ_only_at(before, after, moved) and every top: Slot {
    if leads_to(before, moved, top) {
      exit_in(after, top) >= revision or leads_to(after, moved, top)
    }
  }
}

proof fn no_exit_no_loss(
  before: Nodes,
  after: Nodes,
  moved: Slot,
  revision: Int,
  slot: Slot,
  top: Slot,
) {
  require records_exit(before, after, moved, revision),
    exit_in(after, top) < revision,
    leads_to(before, slot, top)
  claim leads_to(after, slot, top)

  leads_through_parent(after, top, top)

  holds_beneath(
    before,
    slot,
    top,
    other => leads_to(before, other, top) and leads_to(after, other, top),
  )
}

proof fn move_is_sound(before: Shape, after: Shape, moved: Slot, revision: Revision) {
  require before.is_well_formed(), before.is_sound(), after.is_well_formed()
  require latest_in(before.nodes, root) < revision, latest_in(after.nodes, root) == revision
  require records_exit(before.nodes, after.nodes, moved, revision)
  require every slot: Slot {
    after.nodes.has(slot) == before.nodes.has(slot)
      and (exit_in(after.nodes, slot) == exit_in(before.nodes, slot)
        or exit_in(after.nodes, slot) == revision)
  }

  require every slot: Slot, earlier: Revision {
    earlier >= revision or after.parent_at(slot, earlier) == before.parent_at(slot, earlier)
  }

  require every slot: Slot { not after.knows_at(slot, revision) or after.nodes.has(slot) }
  claim after.is_sound()

  prove every other: Revision { after.is_rooted_at(other) } by {
    if other < revision {
      repeat_is_rooted(before, other, after, other)
    } else {
      prove every slot: Slot {
        after.was_in(slot, root, other) or not after.knows_at(slot, other)
      } by {
        present_is_kept(after, slot, root, other)
      }
    }
  }

  prove every slot: Slot, top: Slot, early: Revision, late: Revision {
    after.stays_in(slot, top, early, late)
  } by {
    // Both revisions are after the move, or both are before it, or it's between them.
    if early >= revision {
      present_is_kept(after, slot, top, early)
      present_is_kept(after, slot, top, late)
    } else {
      repeat_is_rooted(before, early, after, early)
      prove before.stays_in(slot, top, early, late)
      if late < revision {
        repeat_is_rooted(before, late, after, late)
      } else {
        no_exit_no_loss(before.nodes, after.nodes, moved, revision, slot, top)
      }
    }
  }
}

// Returns the first revision from this one on whose shape is kept.
spec fn next_kept(revision: Revision, early: [Revision], oldest: Revision) -> Revision {
  claim result >= revision, result >= oldest or early.has(result)
  claim every other in revision..result { other < oldest and not early.has(other) }
  decreases max(oldest - revision, 0)

  if revision >= oldest or early.has(revision) {
    revision
  } else {
    next_kept(revision + 1, early, oldest)
  }
}

proof fn no_stay_ends_between(stays: [Stay], early: Int, late: Int) {
  require early <= late, every stay in stays { not early <= stay.until < late }
  claim parent_during(stays, early) == parent_during(stays, late)

  if stays.size > 0 { no_stay_ends_between(stays[..stays.size - 1], early, late) }
}

spec fn Shape.is_trim(self, before: Shape, early: [Revision], oldest: Revision) -> Bool {
  identical(@nodes, before.nodes)
    and (every slot: Slot {
      every stay in stays_in(@past, slot) { stay.until >= oldest or early.has(stay.until) }
    })
    and every revision: Revision {
      if revision >= oldest or early.has(revision) { @repeats(revision, before, revision, self) }
    }
}

proof fn trim_repeats_next(
  before: Shape,
  after: Shape,
  early: [Revision],
  oldest: Revision,
  revision: Revision,
) {
  require before.was_always_rooted(), after.is_well_formed(), after.is_trim(before, early, oldest)
  claim after.is_rooted_at(revision),
    after.holds_the_same(revision, before, next_kept(revision, early, oldest))

  next = next_kept(revision, early, oldest)
  prove every slot: Slot {
    parent_during(stays_in(after.past, slot), revision)
      == parent_during(stays_in(after.past, slot), next)
  } by {
    no_stay_ends_between(stays_in(after.past, slot), revision, next)
  }

  repeat_is_rooted(before, next, after, revision)
}

proof fn trim_is_sound(before: Shape, after: Shape, kept: [Revision], oldest: Revision) {
  require before.is_sound(), after.is_well_formed(), after.is_trim(before, kept, oldest)
  claim after.is_sound()

  prove every revision: Revision { after.is_rooted_at(revision) } by {
    trim_repeats_next(before, after, kept, oldest, revision)
  }

  prove every slot: Slot, top: Slot, early: Revision, late: Revision {
    after.stays_in(slot, top, early, late)
  } by {
    prove next_kept(early, kept, oldest) <= next_kept(late, kept, oldest)
  }
}

proof fn trim_adds_no_move(
  before: Shape,
  after: Shape,
  early: [Revision],
  oldest: Revision,
  last: LastMoves,
) {
  require after.is_trim(before, early, oldest), before.are_moves_by(last)
  claim after.are_moves_by(last)

  prove every slot: Slot, revision: Revision { after.is_move_by(last, slot, revision) } by {
    next = next_kept(revision, early, oldest)
    no_stay_ends_between(stays_in(after.past, slot), revision, next)
  }
}

spec fn Shape.ends_rooted(self) -> Bool {
  every slot: Slot {
    every stay in stays_in(@past, slot) { @was_in(stay.parent, root, stay.until) }
  }
}

proof fn stay_ends_or_goes_on(stays: [Stay], revision: Int) {
  claim parent_during(stays, revision) == parent_during(stays, revision + 1) or any stay in stays {
    stay.until == revision and parent_during(stays, revision) == stay.parent
  }

  if stays.size > 0 { stay_ends_or_goes_on(stays[..stays.size - 1], revision) }
}

// A cycle would last until one of its stays ended.
proof fn rooted_between_ends(shape: Shape, revision: Int) {
  require shape.is_well_formed(), shape.ends_rooted()
  claim shape.is_rooted_at(revision)
  decreases max(latest_in(shape.nodes, root) + 1 - revision, 0)

  if revision > latest_in(shape.nodes, root) {
    present_is_rooted(shape, revision)
  } else {
    rooted_between_ends(shape, revision + 1)
    one_step_up(shape, root, root, revision)
    prove every child: Slot {
      shape.was_in(child, root, revision)
        or not shape.was_in(shape.parent_at(child, revision + 1), root, revision)
    } by {
      stay_ends_or_goes_on(stays_in(shape.past, child), revision)
    }

    prove every slot: Slot { shape.was_in(slot, root, revision) } by {
      spreads(shape, slot, revision + 1, other => shape.was_in(other, root, revision))
    }
  }
}
