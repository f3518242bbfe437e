// How far one reader has read. An item's mark is the revision at which they last looked at it.
//
// Marks are inherited. A folder's mark is for everything beneath it, and the root always has one. A
// mark further down is an exception to it, and can be either ahead of it or behind it.
part tidy

import ./history { Revision }
import ./item { Slot }
import ./tree { Tree, root }

pub type Marks {
  // Each is for what's beneath the slot, and not for the slot itself.
  pub readonly folders: Map<Slot, Revision>,
  pub readonly items: Map<Slot, Revision>,  // Each is for the slot alone.
  visits_until_tidy: Int = min_visits_between_tidies,
}

// One item that a survey reached.
pub data Visit {
  slot: Slot,
  parent: Int?,  // The position of its parent's visit, or none for the folder that was surveyed.
  mark: Revision,
  folder_mark: Revision,
}

pub fn Marks.new(floor: Revision) -> Marks {
  Marks { folders: Map.of_pairs([(root, floor)]), items: Map() }
}

// Returns none if the root has no mark. The first visit tidies, or a program that loads its
// workspace for each visit never would.
pub fn Marks.of(take folders: Map<Slot, Revision>, take items: Map<Slot, Revision>) -> Marks? {
  if folders.has(root) { Marks { folders, items, visits_until_tidy: 0 } } else { none }
}

pub fn Marks.count(self) -> Int { @folders.size + @items.size }

pub fn Marks.mark(self, tree: Tree, slot: Slot) -> Revision {
  @items.get(slot) else @inherited(tree, slot)
}

fn Marks.folder_mark(self, tree: Tree, folder: Slot) -> Revision {
  var at = folder
  loop {
    if @folders.get(at) is some(mark) { return mark }
    at = tree.parent(at) else panic("the root always has a mark")
  }
}

fn Marks.inherited(self, tree: Tree, slot: Slot) -> Revision {
  @folder_mark(tree, tree.parent(slot) else root)
}

// Two marks mean the same to a branch if it hasn't changed since either of them.
fn are_alike(a: Revision, b: Revision, latest: Revision) -> Bool { a == b or min(a, b) >= latest }

// A mark never goes back, so a visit that's reported late does no harm.
pub fn Marks.read_item(edit self, tree: Tree, slot: Slot, shown: Revision) {
  @items[slot] = max(shown, @mark(tree, slot))
  @drop_item_if_needless(tree, slot)
}

// Covers what was beneath a folder at the revision `shown`. `moved` has each item that has changed
// parents since then, and the parent that it had.
pub fn Marks.read_folder(
  edit self,
  tree: Tree,
  folder: Slot,
  shown: Revision,
  moved: Map<Slot, Slot>,
) {
  // After this, whatever inherits a mark was beneath the same folders then as the mark's owner.
  for slot, _ in moved { @pin(tree, slot) }
  @folders[folder] = @folder_mark(tree, folder)

  folders = @folders.keys().filter(slot => was_within(tree, moved, slot, folder))
  items = @items.keys().filter(slot => slot != folder and was_within(tree, moved, slot, folder))
  for slot in folders { @folders[slot] = max(@folders[slot], shown) }
  for slot in items { @items[slot] = max(@items[slot], shown) }

  for slot in folders + moved.keys() { @drop_folder_if_needless(tree, slot) }
  for slot in items + moved.keys() { @drop_item_if_needless(tree, slot) }
}

fn was_within(tree: Tree, moved: Map<Slot, Slot>, slot: Slot, top: Slot) -> Bool {
  var at = slot
  while at != top { at = moved.get(at) else tree.parent(at) else return false }
  true
}

// Call this before a branch moves, so that it keeps its marks and doesn't inherit its new parent's.
pub fn Marks.prepare_move(edit self, tree: Tree, slot: Slot, parent: Slot) {
  if @folders.size == 1 { return }  // Every folder has the root's mark.
  if are_alike(@inherited(tree, slot), @folder_mark(tree, parent), tree.latest(slot)) { return }
  @pin(tree, slot)
}

// Drops the marks of the slots that no longer exist.
pub fn Marks.retain(edit self, slots: Set<Slot>) {
  @folders.retain((slot, _) => slots.has(slot))
  @items.retain((slot, _) => slots.has(slot))
}

// Gives a branch marks of its own, in place of those that it inherits.
fn Marks.pin(edit self, tree: Tree, slot: Slot) {
  inherited = @inherited(tree, slot)
  if not @items.has(slot) { @items[slot] = inherited }
  if not @folders.has(slot) and tree.has_children(slot) { @folders[slot] = inherited }
}

fn Marks.drop_item_if_needless(edit self, tree: Tree, slot: Slot) {
  mark = @items.get(slot) else return
  if are_alike(mark, @inherited(tree, slot), tree.latest(slot)) { @items.swap_remove(slot) }
}

fn Marks.drop_folder_if_needless(edit self, tree: Tree, slot: Slot) {
  mark = @folders.get(slot) else return
  if slot != root and are_alike(mark, @inherited(tree, slot), tree.latest(slot)) {
    @folders.swap_remove(slot)
  }
}

// Lists a folder, and then everything beneath it that has an exception or may have changed since
// its mark, with parents before their children. It doesn't enter the branches in `skipped`.
pub fn Marks.survey(self, tree: Tree, top: Slot, skipped: Set<Slot>) -> List<Visit> {
  trails = @trails(tree)
  var visits = List<Visit>(), at = 0
  visits.push(Visit {
    slot: top,
    parent: none,
    mark: @mark(tree, top),
    folder_mark: @folder_mark(tree, top),
  })

  while at < visits.size {
    folder = visits[at].slot
    inherited = visits[at].folder_mark
    var children = tree.children_since(folder, inherited)
    if trails.get(folder) is some(marked) {
      children.append(marked.filter(slot => tree.latest(slot) <= inherited))
    }

    for slot in children {
      if skipped.has(slot) { continue }
      mark = @items.get(slot) else inherited
      visits.push(Visit { slot, parent: at, mark, folder_mark: @folders.get(slot) else inherited })
    }

    at += 1
  }

  visits
}

// Returns the children of each folder that lead to an exception. One that's behind can be in a
// branch that hasn't changed since the mark above it, where a search by revision wouldn't find it.
fn Marks.trails(self, tree: Tree) -> Map<Slot, List<Slot>> {
  var trails = Map<Slot, List<Slot>>(), passed = Set<Slot>()
  for slot in @folders.keys() + @items.keys() {
    var at = slot
    while tree.parent(at) is some(parent) and passed.add(at) {
      trails.get_or_insert(parent, []).push(at)
      at = parent
    }
  }

  trails
}
