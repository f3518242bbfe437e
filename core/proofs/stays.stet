// What the tree's past says, and what it has to be like.
part of tree

// Returns the parent in the first stay that hadn't ended by a revision.
spec fn parent_during(stays: [Stay], revision: Int) -> Slot? {
  claim (result is none) == every stay in stays { stay.until < revision }
  claim if result is some(parent) {
    any stay in stays { stay.parent == parent and stay.until >= revision }
  }

  last = stays.last() else return none
  parent_during(stays[..stays.size - 1], revision)
    else if last.until >= revision { last.parent } else { none }
}

proof fn first_stay_decides(stays: [Stay], at: Int, revision: Int) {
  require 0 <= at < stays.size, stays[at].until >= revision
  require every i in 0..at { stays[i].until < revision }
  claim parent_during(stays, revision) == stays[at].parent

  if at < stays.size - 1 { first_stay_decides(stays[..stays.size - 1], at, revision) }
}

spec fn stays_in(past: Past, slot: Slot) -> [Stay] { past.get(slot) else [] }

// Returns the folder that a slot was in at a revision.
pub spec fn Tree.parent_at(self, slot: Slot, revision: Int) -> Slot {
  shape_of(@nodes, @past).parent_at(slot, revision)
}

spec fn is_known_in(nodes: Nodes, past: Past, slot: Slot, revision: Int) -> Bool {
  nodes.has(slot) or parent_during(stays_in(past, slot), revision) is not none
}

// Whether the tree can say where a slot was at a revision.
pub spec fn Tree.knows_at(self, slot: Slot, revision: Int) -> Bool {
  is_known_in(@nodes, @past, slot, revision)
}

spec fn is_in_order(stays: [Stay]) -> Bool {
  every j in 0..stays.size {
    every i in 0..j { stays[i].until <= stays[j].until }
  }
}

// A slot that exists arrived in its parent no later than its latest change.
spec fn has_sound_stays(nodes: Nodes, slot: Slot, stays: [Stay]) -> Bool {
  end = if nodes.has(slot) { latest_in(nodes, slot) - 1 } else { latest_in(nodes, root) }
  is_in_order(stays) and every stay in stays { stay.until <= end }
}

spec fn has_sound_past(nodes: Nodes, past: Past) -> Bool {
  opaque
  every slot: Slot { has_sound_stays(nodes, slot, stays_in(past, slot)) }
}

spec fn has_known_parents(nodes: Nodes, past: Past) -> Bool {
  opaque
  every slot: Slot {
    every stay in stays_in(past, slot) { is_known_in(nodes, past, stay.parent, stay.until) }
  }
}

proof fn past_survives_changes(before: Nodes, after: Nodes, past: Past) {
  require has_sound_past(before, past), has_known_parents(before, past)
  require every slot: Slot {
    latest_in(before, slot) <= latest_in(after, slot)
      and (after.has(slot) == before.has(slot) or (after.has(slot) and not past.has(slot)))
  }

  claim has_sound_past(after, past), has_known_parents(after, past)
}

pub spec fn has_one_more(before: Past, after: Past, slot: Slot, stay: Stay) -> Bool {
  every other: Slot {
    stays_in(after, other)
      == if other == slot { stays_in(before, slot) + [stay] } else { stays_in(before, other) }
  }
}

// The stays that are kept say the same of the revisions that matter, and nothing of later ones.
spec fn is_trimmed(kept: [Stay], stays: [Stay], early: [Revision], oldest: Revision?) -> Bool {
  is_in_order(kept)
    and (every stay in kept {
      stays.size > 0
        and stay.until <= stays[stays.size - 1].until
        and (early.has(stay.until) or (oldest is some(since) and stay.until >= since))
    })
    and every revision: Revision {
      if early.has(revision) or (oldest is some(since) and revision >= since) {
        parent_during(kept, revision) == parent_during(stays, revision)
      }
    }
}

// Each folder that a slot has been in has a last move no earlier than `moved`, or is pending.
spec fn Tree.are_parents_noted(
  self,
  last: LastMoves,
  pending: [Slot],
  slot: Slot,
  moved: Int,
) -> Bool {
  (pending.has(@above(slot) else root) or last_move(last, @above(slot) else root) >= moved)
    and every revision: Revision {
      pending.has(@parent_at(slot, revision))
        or last_move(last, @parent_at(slot, revision)) >= moved
    }
}

// A move is counted in the folders that it left and entered, and in each that they've been beneath.
spec fn Shape.are_moves_by(self, last: LastMoves) -> Bool {
  every slot: Slot, revision: Revision { @is_move_by(last, slot, revision) }
}

spec fn Shape.is_move_by(self, last: LastMoves, slot: Slot, revision: Int) -> Bool {
  was = @parent_at(slot, revision)
  (was == root or last_move(last, was) >= last_move(last, slot))
    and (parent_in(@nodes, slot) is not some(parent)
      or parent == was
      or min(last_move(last, was), last_move(last, parent)) > revision)
}

pub spec fn Tree.are_moves_by(self, last: LastMoves) -> Bool {
  shape_of(@nodes, @past).are_moves_by(last)
}

// The trees are the same today, and differ in the past only in where the slots that moved were.
pub spec fn Tree.is_same_but_for_moves(self, other: Tree, last: LastMoves) -> Bool {
  identical(@nodes, other.nodes) and @are_moves_by(last) and other.are_moves_by(last)
}

pub proof fn parents_differ_by_moves(a: Tree, b: Tree, last: LastMoves, slot: Slot, at: Revision) {
  require a.is_same_but_for_moves(b, last), b.has(slot)
  claim (a.parent_at(slot, at) == b.parent_at(slot, at) and b.has(b.parent_at(slot, at)))
    or min(last_move(last, a.parent_at(slot, at)), last_move(last, b.parent_at(slot, at))) > at

  prove shape_of(a.nodes, a.past).is_move_by(last, slot, at)
  prove shape_of(b.nodes, b.past).is_move_by(last, slot, at)
}

// Wherever `known` can say where a slot was at a revision, the other tree says the same.
pub spec fn Tree.agrees_at(self, known: Tree, revision: Int) -> Bool {
  every slot: Slot {
    if known.knows_at(slot, revision) {
      @parent_at(slot, revision) == known.parent_at(slot, revision)
    }
  }
}

// Every slot had the same parents up to the present, even if it no longer exists.
pub spec fn Tree.has_past_of(self, before: Tree) -> Bool {
  @now() == before.now() and every slot: Slot, revision: Revision {
    revision > @now() or @parent_at(slot, revision) == before.parent_at(slot, revision)
  }
}

// A change was recorded, and what came before it is as it was.
pub spec fn Tree.follows(self, before: Tree) -> Bool {
  before.now() <= @now()
    and (every revision: Revision { revision > before.now() or @agrees_at(before, revision) })
    and every slot: Slot {
      before.changed_at(slot) <= @changed_at(slot) and (@has(slot) or not before.has(slot))
    }
}

pub proof fn parent_is_known(tree: Tree, slot: Slot, revision: Int) {
  claim tree.knows_at(tree.parent_at(slot, revision), revision)
}

// Returns the folder that a walk has reached for a revision, or the root if it's done with that.
spec fn reached_by(spans: [Span], revision: Int) -> Slot {
  last = spans.last() else return root
  if revision > last.until { return root }
  if revision >= last.from { last.folder } else { reached_by(spans[..spans.size - 1], revision) }
}

spec fn is_stacked(spans: [Span], before: Int) -> Bool {
  last = spans.last() else return true
  last.folder != root
    and last.from <= last.until < before
    and is_stacked(spans[..spans.size - 1], last.from)
}

pub spec fn Trace.reached(self, revision: Int) -> Slot {
  opaque
  if revision > @span.until { return root }
  if revision >= @span.from { @span.folder } else { reached_by(@earlier, revision) }
}

// A slot has been in its parent since its latest change, if not for longer.
pub proof fn child_is_settled(tree: Tree, slot: Slot, parent: Slot) {
  require tree.above(slot) == parent
  claim slot != root, tree.has(parent), tree.changed_at(slot) <= tree.changed_at(parent)
  claim every revision: Revision {
    revision < tree.changed_at(slot) or tree.parent_at(slot, revision) == parent
  }
}

// Returns the parent that these stays give a slot at a revision, or none if they had all ended.
pub spec fn past_parent(past: Past, slot: Slot, revision: Int) -> Slot? {
  parent_during(stays_in(past, slot), revision)
}

// The stays say all that the tree does of the revisions before `oldest`, and nothing of later ones.
pub spec fn Tree.has_early_past(self, past: Past, oldest: Int) -> Bool {
  every slot: Slot, revision: Revision {
    if past_parent(past, slot, revision) is some(parent) {
      revision < oldest and @parent_at(slot, revision) == parent
    } else {
      revision >= oldest or not @has(slot) or @parent_at(slot, revision) == @parent_at(slot, oldest)
    }
  }
}

proof fn early_stays_come_first(stays: [Stay], oldest: Int, revision: Int) {
  require is_in_order(stays), revision < oldest
  claim parent_during(stays, revision)
    == (parent_during(stays.filter(stay => stay.until < oldest), revision)
      else parent_during(stays, oldest))

  if stays.size > 0 {
    early_stays_come_first(stays[..stays.size - 1], oldest, revision)
  }
}

pub proof fn present_parents(tree: Tree) {
  claim every slot: Slot {
    tree.above(slot) is not some(parent) or tree.parent_at(slot, tree.now()) == parent
  } by {
    nothing_is_later(tree)
  }
}

pub proof fn root_has_no_parent(tree: Tree, revision: Int) {
  claim tree.parent_at(root, revision) == root
}

pub spec fn ends_before(past: Past, oldest: Int) -> Bool {
  every slot: Slot, revision: Revision {
    revision < oldest or past_parent(past, slot, revision) is none
  }
}

// Every slot has had a change, so a search from revision 0 finds it.
pub spec fn Tree.has_recorded_all(self) -> Bool {
  every slot: Slot { @above(slot) is none or @changed_at(slot) > 0 }
}

// Each slot's parent at a revision still exists, and if that's in the list, so is the slot.
pub spec fn Tree.holds_children(self, slots: [Slot], revision: Int) -> Bool {
  every slot: Slot {
    if @above(slot) is not none {
      @has(@parent_at(slot, revision))
        and (slots.has(slot) or not slots.has(@parent_at(slot, revision)))
    }
  }
}

spec fn Tree.was_child(self, slot: Slot, folder: Slot, revision: Int) -> Bool {
  @above(slot) is not none and @changed_at(slot) > 0 and @parent_at(slot, revision) == folder
}

spec fn Tree.has_children_in(self, found: Set<Slot>, folder: Slot, revision: Int) -> Bool {
  every slot: Slot { found.has(slot) or not @was_child(slot, folder, revision) }
}

spec fn children_in(children: Children, folder: Slot) -> [Slot] { children.get(folder) else [] }

spec fn Tree.is_listed_if_changed(self, children: Children, slot: Slot, revision: Int) -> Bool {
  folder = @parent_at(slot, revision)
  @above(slot) is none
    or @changed_at(slot) <= revision
    or (@has(folder) and children_in(children, folder).has(slot))
}
