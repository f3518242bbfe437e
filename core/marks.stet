// How far one reader has read. An item's mark is the revision at which they last looked at it.
import ./history { Revision }
import ./item { Slot }
import ./tree { Tree }

// The floor is the mark of every item that isn't an exception.
pub type Marks { floor: Revision, items: Map<Slot, Revision> }

// One item that a survey reached.
pub data Visit {
  slot: Slot,
  parent: Int?,  // The position of its parent's visit, or none for the folder that was surveyed.
  mark: Revision,
}

pub fn Marks.new(floor: Revision) -> Marks { Marks { floor, items: Map() } }

pub fn Marks.mark(self, slot: Slot) -> Revision { @items.get(slot) else @floor }

// A mark never goes back, so a visit that's reported late does no harm.
pub fn Marks.read_item(edit self, slot: Slot, shown: Revision) {
  if shown > @mark(slot) { @items[slot] = shown }
}

// Lists a folder, and then everything beneath it that may have changed since its mark, with parents
// before their children.
pub fn Marks.survey(self, tree: Tree, top: Slot) -> List<Visit> {
  var visits: List<Visit> = [Visit { slot: top, parent: none, mark: @mark(top) }], at = 0
  while at < visits.size {
    for slot in tree.children_since(visits[at].slot, @floor) {
      visits.push(Visit { slot, parent: at, mark: @mark(slot) })
    }

    at += 1
  }

  visits
}
