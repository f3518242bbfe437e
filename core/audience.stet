// Every reader's mark for each item, found in one walk of the tree, however many readers there are.
part proofs/walk

import sorted { SortedMap }
import ./history { Revision }
import ./item { Slot }
import ./marks {
  FolderMark, Marks, child_inherits, inherits_past_detours, unmarked_folder_passes_on,
}
import ./tree { Span, Tree, child_is_settled, covers, is_in_a_child, root }

// The marks for one item. A reader is a position in the list that the walk was given.
pub type Audience { pub readonly marks: List<Revision>, in_order: SortedMap<(Revision, Int), ()> }
  claim @in_order.is_valid(), every reader, mark in @marks { @in_order.has((mark, reader)) }

data Override { reader: Int, mark: Revision }

type Overrides = Map<Slot, List<Override>>

// The readers who have marks on each folder. Each is listed once, however many they have.
type FolderIndex = Map<Slot, List<Int>>

// Every reader's exceptions, by the slot that they're for.
data Exceptions { for_folders: Overrides, for_items: Overrides, index: FolderIndex }

type Step = enter(Slot) | descend(Slot) | leave(List<Override>)

pub type Walk { pub readonly audience: Audience, exceptions: Exceptions, steps: List<Step> }

fn Audience.new(size: Size) -> Audience {
  claim result.marks.size == size

  var audience = Audience { marks: [], in_order: SortedMap.new() }
  for reader in 0..size {
    invariant audience.marks.size == reader, audience.in_order.is_valid()

    _ = audience.in_order.put((0, reader), ())
    audience.marks.push(0)
  }

  audience
}

// Whether a reader who isn't excluded has a mark that's at least `from` and is less than `to`.
pub fn Audience.has_between(self, from: Revision, to: Revision, excluded: Set<Int>) -> Bool {
  claim every reader, mark in @marks { result or excluded.has(reader) or not from <= mark < to }

  between = @in_order.iter().at_least((from, 0)).less_than((to, 0))

  between.any((key, _) => not excluded.has(key.1))
}

// Returns the overrides that undo these.
fn Audience.apply(edit self, overrides: [Override]) -> List<Override> {
  claim @marks.size == old @marks.size
  claim every reader, mark in old @marks {
    @marks[reader] == (override_for(overrides, reader) else mark)
      and (override_for(result, reader) else @marks[reader]) == mark
  }

  undo = overrides.map(override => Override { ..override, mark: @marks[override.reader] })
  for override in overrides { @set(override.reader, override.mark) }

  undo
}

inline fn Audience.set(edit self, reader: Int, mark: Revision) {
  claim @marks == (old @marks).with_item_at(reader, mark)

  previous = replace(edit @marks[reader], mark)
  _ = @in_order.remove((previous, reader))
  _ = @in_order.put((mark, reader), ())
}

// Returns the marks that a slot has in place of its parent's, because it used to be elsewhere.
fn Audience.after_move(
  self,
  tree: Tree,
  readers: [read Marks],
  index: FolderIndex,
  slot: Slot,
) -> List<Override> {
  spec parent = tree.above(slot) else root

  proved require tree.above(slot) is not none,
    is_indexed(index, readers),
    @marks.size == readers.size
  proved require every reader, marks in readers {
    @marks[reader] == marks.highest_of(tree, parent, true)
  }

  claim every reader, marks in readers {
    (override_for(result, reader) else @marks[reader]) == marks.highest_of(tree, slot, false)
  }

  affected = @affected(tree, readers, index, slot)
  affected.map(reader => Override { reader, mark: readers[reader].inherited(tree, slot).mark })
}

// Returns the readers for whom a slot may not have its parent's mark.
fn Audience.affected(
  self,
  tree: Tree,
  readers: [read Marks],
  index: FolderIndex,
  slot: Slot,
) -> List<Int> {
  spec parent = tree.above(slot) else root

  proved require tree.above(slot) is not none,
    is_indexed(index, readers),
    @marks.size == readers.size
  proved require every reader, marks in readers {
    @marks[reader] == marks.highest_of(tree, parent, true)
  }

  claim every reader, marks in readers {
    result.has(reader) or @marks[reader] == marks.highest_of(tree, slot, false)
  }

  var affected = Set<Int>()
  arrival = tree.arrival(slot)
  detours: List<Span> = if index.is_empty() { [] } else { tree.detours(slot) }
  for done, span in detours {
    invariant every reader, marks in readers {
      affected.has(reader)
        or @marks[reader] >= arrival
        or detours[..done].all(other => not marks.is_marked(other))
    }

    @add_behind(edit affected, readers, index, span, arrival)
  }

  prove every reader, marks in readers {
    affected.has(reader) or @marks[reader] == marks.highest_of(tree, slot, false)
  } by {
    child_is_settled(tree, slot, parent)
    if @marks[reader] >= arrival {
      child_inherits(marks, tree, slot, parent)
    } else {
      prove every mark: FolderMark {
        not marks.has(mark) or not covers(detours, mark.folder, mark.as_of)
      }

      inherits_past_detours(marks, tree, slot, parent)
    }
  }

  affected.keys()
}

// Adds the readers who have a folder mark in a span, and whose mark is from before `arrival`.
inline fn Audience.add_behind(
  self,
  edit affected: Set<Int>,
  readers: [read Marks],
  index: FolderIndex,
  span: Span,
  arrival: Revision,
) {
  proved require is_indexed(index, readers), @marks.size == readers.size
  claim every reader, marks in readers {
    affected.has(reader)
      or not ((old affected).has(reader) or (@marks[reader] < arrival and marks.is_marked(span)))
  }

  candidates = index.get(span.folder) else return
  for at, reader in candidates {
    invariant every other: Int { affected.has(other) or not (old affected).has(other) }
    invariant every done in candidates[..at] {
      affected.has(done)
        or not (@marks.get(done) is some(mark) and mark < arrival and readers[done].is_marked(span))
    }

    if @marks[reader] < arrival and readers[reader].has_mark_in(span) { affected.add(reader) }
  }
}

fn Exceptions.of(tree: Tree, readers: [read Marks]) -> Exceptions {
  claim result.are_of(tree, readers)

  var for_folders = Overrides(), for_items = Overrides(), index = FolderIndex()
  for reader, marks in readers {
    invariant is_indexed(index, readers[..reader])
    invariant every slot: Slot, other: Int {
      if 0 <= other < reader {
        has_overrides(for_folders, for_items, tree, readers[other], other, slot)
      } else {
        override_in(for_folders, slot, other) is none
          and override_in(for_items, slot, other) is none
      }
    }

    add_overrides(edit for_folders, reader, marks.beneath_folders(tree))
    add_overrides(edit for_items, reader, marks.items)
    add_to_index(edit index, reader, marks.folders.keys())
  }

  Exceptions { for_folders, for_items, index }
}

fn add_overrides(edit overrides: Overrides, reader: Int, marks: Map<Slot, Revision>) {
  claim every slot: Slot, other: Int {
    override_in(overrides, slot, other)
      == if other == reader and marks.has(slot) {
        marks.get(slot)
      } else {
        override_in(old overrides, slot, other)
      }
  }

  for slot, mark in marks {
    invariant every done: Slot, other: Int {
      override_in(overrides, done, other)
        == if other == reader and marks.has(done) and not _rest.has(done) {
          marks.get(done)
        } else {
          override_in(old overrides, done, other)
        }
    }

    overrides.get_or_insert(slot, []).push(Override { reader, mark })
  }
}

fn add_to_index(edit index: FolderIndex, reader: Int, folders: [Slot]) {
  claim every folder in folders { is_listed(index, folder, reader) }
  claim every folder: Slot, other: Int {
    is_listed(index, folder, other) or not is_listed(old index, folder, other)
  }

  for folder in folders { index.get_or_insert(folder, []).push(reader) }
}

// Descending from the root gives every reader their first mark.
pub fn Walk.new(tree: Tree, readers: [read Marks]) -> Walk {
  claim result.is_sound(tree, readers)
  claim every slot: Slot {
    tree.above(slot) is none or tree.changed_at(slot) == 0 or result.is_ahead(tree, slot)
  }

  Walk {
    audience: Audience.new(readers.size),
    exceptions: Exceptions.of(tree, readers),
    steps: [:descend(root)],
  }
}

// Returns the next item, and leaves its marks in `audience`.
pub fn Walk.next(edit self, tree: Tree, readers: [read Marks]) -> Slot? {
  proved require @is_sound(tree, readers)
  claim @is_sound(tree, readers), @audience.marks.size == readers.size
  claim if result is some(slot) {
    every reader, marks in readers { @audience.marks[reader] == marks.mark_of(tree, slot) }
  }

  claim every slot: Slot {
    if (old self).is_ahead(tree, slot) {
      result is some(found) and (found == slot or @is_ahead(tree, slot))
    }
  }

  loop {
    invariant @is_sound(tree, readers)
    invariant every slot: Slot { @is_ahead(tree, slot) or not (old self).is_ahead(tree, slot) }

    match try @steps.pop() {
      :enter(slot) => {
        @enter(tree, readers, slot)
        return slot
      }
      :descend(slot) => @descend(tree, readers, slot)
      :leave(undo) => _ = @audience.apply(undo)
    }
  }
}

inline fn Walk.enter(edit self, tree: Tree, readers: [read Marks], slot: Slot) {
  proved require @is_sound(tree, readers), tree.above(slot) is not none
  proved require every reader, marks in readers {
    @audience.marks[reader] == marks.highest_of(tree, tree.above(slot) else root, true)
  }

  claim @is_sound(tree, readers),
    (old @steps).is_prefix_of(@steps),
    any step in @steps { step is :descend(folder) and folder == slot }
  claim every reader, marks in readers { @audience.marks[reader] == marks.mark_of(tree, slot) }

  moved = @audience.after_move(tree, readers, @exceptions.index, slot)
  override(edit @audience, edit @steps, tree, readers, moved)
  @steps.push(:descend(slot))
  prove every reader, marks in readers {
    has_overrides(@exceptions.for_folders, @exceptions.for_items, tree, marks, reader, slot)
  }

  if @exceptions.for_items.get(slot) is some(own) {
    override(edit @audience, edit @steps, tree, readers, own)
  }
}

inline fn Walk.descend(edit self, tree: Tree, readers: [read Marks], folder: Slot) {
  proved require @is_sound(tree, readers)
  proved require every reader, marks in readers {
    folder == root or @audience.marks[reader] == marks.highest_of(tree, folder, false)
  }

  claim @is_sound(tree, readers), (old @steps).is_prefix_of(@steps)
  claim every slot: Slot {
    @is_ahead(tree, slot) or not leads_to(:descend(folder), tree, slot)
  }

  if @exceptions.for_folders.get(folder) is some(own) {
    override(edit @audience, edit @steps, tree, readers, own)
  }

  prove every reader, marks in readers {
    @audience.marks[reader] == marks.highest_of(tree, folder, true)
  } by {
    if not marks.folders.has(folder) { unmarked_folder_passes_on(marks, tree, folder) }
  }

  children = tree.children_since(folder, 0)
  for at, child in children {
    invariant every done in children[..at] {
      any step in @steps { step is :enter(slot) and slot == done }
    }

    @steps.push(:enter(child))
  }

  prove every slot: Slot {
    @is_ahead(tree, slot) or not leads_to(:descend(folder), tree, slot)
  } by {
    is_in_a_child(tree, slot, folder)
  }
}

// Applies some overrides until the steps that are pushed after this have been taken.
inline fn override(
  edit audience: Audience,
  edit steps: List<Step>,
  _tree: Tree,
  _readers: [read Marks],
  overrides: [Override],
) {
  proved require are_planned(steps, _tree, _readers, audience.marks)
  claim are_planned(steps, _tree, _readers, audience.marks), (old steps).is_prefix_of(steps)
  claim every reader, mark in old audience.marks {
    audience.marks[reader] == (override_for(overrides, reader) else mark)
  }

  if not overrides.is_empty() { steps.push(:leave(audience.apply(overrides))) }
}
