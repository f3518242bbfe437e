// Every reader's mark for each item, found in one walk of the tree, however many readers there are.
import sorted { SortedSet }
import ./history { Revision }
import ./item { Slot }
import ./marks { Marks }
import ./tree { Tree, root }

// The marks for one item. A reader is a position in the list that `each_item` was given.
pub type Audience { marks: List<Revision>, in_order: SortedSet<(Revision, Int)> }

data Override { reader: Int, mark: Revision }

// The folder, `as_of` and reader of each folder mark.
type FolderIndex = SortedSet<(Slot, Revision, Int)>

type Step = enter(Slot) | leave(List<Override>)

pub fn Audience.mark(self, reader: Int) -> Revision { @marks[reader] }

// Returns a reader who isn't excluded, and whose mark is at least `from` and is less than `to`.
pub fn Audience.one_between(self, from: Revision, to: Revision, excluded: Set<Int>) -> Int? {
  for (mark, reader) in @in_order.iter().at_least((from, 0)) {
    if mark >= to { break }
    if not excluded.has(reader) { return reader }
  }

  none
}

// Applies the overrides for a slot, and returns those that undo them.
fn Audience.enter(edit self, overrides: Map<Slot, List<Override>>, slot: Slot) -> List<Override> {
  @apply(overrides.get(slot) else return [])
}

fn Audience.apply(edit self, overrides: [Override]) -> List<Override> {
  overrides.map(override => {
    Override { reader, mark } = override
    previous = replace(edit @marks[reader], mark)
    _ = @in_order.remove((previous, reader))
    _ = @in_order.add((mark, reader))
    Override { reader, mark: previous }
  })
}

// Returns the marks that a slot has in place of its parent's, because it used to be elsewhere.
fn Audience.after_move(
  self,
  tree: Tree,
  readers: [read Marks],
  index: FolderIndex,
  slot: Slot,
) -> List<Override> {
  if index.is_empty() { return [] }
  var affected = Set<Int>()
  arrival = tree.arrival(slot)
  for span in tree.detours(slot) {
    for (folder, as_of, reader) in index.iter().at_least((span.folder, span.from, 0)) {
      if folder != span.folder or as_of > span.until { break }
      if @marks[reader] < arrival { affected.add(reader) }
    }
  }

  affected.map(reader => Override { reader, mark: readers[reader].inherited(tree, slot).mark })
}

pub fn each_item(tree: Tree, readers: [read Marks], visit: fn(Slot, Audience)) {
  var for_folders = Map<Slot, List<Override>>(), for_items = Map<Slot, List<Override>>()
  var index = FolderIndex.new()
  for reader, marks in readers {
    for slot in Set.of([root] + marks.folders.keys()) {
      mark = marks.beneath(tree, slot).mark
      for_folders.get_or_insert(slot, []).push(Override { reader, mark })
    }

    for mark in marks.folder_marks() { _ = index.add((mark.folder, mark.as_of, reader)) }

    for slot, mark in marks.items {
      for_items.get_or_insert(slot, []).push(Override { reader, mark })
    }
  }

  // Entering the root gives every reader their first mark.
  var audience = Audience { marks: List.filled(readers.size, 0), in_order: SortedSet.new() }
  var steps: List<Step> = [:enter(root)]
  while steps.pop() is some(step) {
    match step {
      :enter(slot) => {
        moved = audience.after_move(tree, readers, index, slot)
        if not moved.is_empty() { steps.push(:leave(audience.apply(moved))) }
        undo = audience.enter(for_items, slot)
        if slot != root { visit(slot, audience) }
        _ = audience.apply(undo)
        steps.push(:leave(audience.enter(for_folders, slot)))
        for child in tree.children_since(slot, 0) { steps.push(:enter(child)) }
      }
      :leave(undo) => _ = audience.apply(undo)
    }
  }
}
