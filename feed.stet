// Shows a reader what they missed a page at a time, and who did it.
part of unseen

// The most lines that a page may have. For a number from outside, use `PageSize.of`.
pub type PageSize = Int where it >= 1

pub data Line<Id: Owned, Reader: Owned, Value: Owned> {
  change: Change<Id, Value>,
  names: Names<Reader>,
  item_count: Int,  // Its own item, and those that were removed with it and are folded into it.
}

// A place in a feed. It names no item, so it still works once its line has been read or forgotten.
pub data Bookmark { changed_at: Revision, position: Size }

pub Bookmark is Json

// What it takes to mark a page read: its revision, and the item of each line.
pub data Receipt<Id: Owned> { revision: Revision, items: List<Id> }

pub Receipt<Id: Json> is Json

pub data Page<Id: Owned, Reader: Owned, Value: Owned> {
  revision: Revision,
  lines: List<Line<Id, Reader, Value>>,
  remaining: Int,       // How many lines follow these.
  bookmark: Bookmark?,  // This is none if no lines do.
  receipt: Receipt<Id>,
}

// A line, before it's known to be on the page.
data Row { slot: Slot, mark: Revision, changed_at: Revision, item_count: Int = 1 }

// The position of a removed folder's row, which takes what went with it.
data Fold { row: Int, removed_at: Revision }

// Returns the first page of the changes that `count` counts, with the latest first, or the page
// that follows a bookmark.
pub fn Workspace.feed(
  self,
  reader: Reader,
  folder: Id?,
  size: PageSize,
  after: Bookmark? = none,
) -> Page<Id, Reader, Value> fails Refusal {
  var rows = @rows(reader, folder)
  if after is some(bookmark) { rows.retain(row => row.place().is_after(bookmark)) }
  sort_by_place(edit rows)
  shown = rows.first_items(size)
  Page {
    revision: @revision,
    lines: shown.map(row => @line(reader, row)),
    remaining: rows.size - shown.size,
    bookmark: if rows.size > size { rows[size - 1].place() } else { none },
    receipt: Receipt { revision: @revision, items: shown.map(row => @ids[row.slot]) },
  }
}

// Records that a reader was shown a page. It covers each line's item as of the page's revision, and
// all that went with a removed folder, muted or not.
pub fn Workspace.mark_page_read(edit self, reader: Reader, receipt: Receipt<Id>) fails Refusal {
  shown = receipt.revision
  @check_shown(shown)
  if not @readers.has(reader) { fail Refusal.no_such_reader }

  // An item is only forgotten once nobody has to be told about it.
  slots = receipt.items.filter_map(item => @slots.get(item))
  @read_removals(reader, slots.filter(slot => @items[slot].removal_as_of(shown) is not none), shown)
  for slot in slots {
    @readers[reader].marks.read_item(@tree, slot, shown)
    @tidy_if_due(reader)
  }
}

// Covers all that had gone with some removed items. That leaves out what was removed from beneath
// them earlier, and what had been brought back by `shown`, since those have lines of their own.
fn Workspace.read_removals(edit self, reader: Reader, removed: [Slot], shown: Revision) {
  if removed.is_empty() { return }
  tops = Set.of(removed)
  branches = @tree.branches_as_of(removed, shown)
  covered = Set.of(branches.filter(slot => @went_with_any(slot, tops, shown)))
  @readers[reader].marks.read_some(
    @tree,
    branches,
    shown,
    slot => covered.has(slot),
    (slot, a, b) => @items[slot].shows_the_same(reader, a, b),
  )
}

fn Workspace.went_with_any(self, slot: Slot, tops: Set<Slot>, shown: Revision) -> Bool {
  removal = @items[slot].removal_as_of(shown) else return false
  @tree.was_within_any(
    slot,
    shown,
    top => tops.has(top) and @items[top].removal_as_of(shown) == removal,
  )
}

// Returns a row for each line of a folder's feed, in no set order.
fn Workspace.rows(self, reader: Reader, folder: Id?) -> List<Row> {
  visits = @survey(reader, @known_folder(folder))
  var rows = List<Row>(), folds = List.filled<Fold?>(visits.size, none)
  for at, visit in visits {
    parent = visit.parent else continue
    item = @items[visit.slot]
    is_unseen = item.is_unseen(reader, visit.mark)

    // A fold passes through a folder that isn't in the feed, since what it held may be.
    if folds[parent] is some(fold) and item.removed_at() == fold.removed_at {
      folds[at] = fold
      if is_unseen { rows[fold.row].item_count += 1 }
    } else if is_unseen {
      if item.removed_at() is some(removed_at) { folds[at] = Fold { row: rows.size, removed_at } }
      rows.push(Row { slot: visit.slot, mark: visit.mark, changed_at: item.changed_at() })
    }
  }

  rows
}

fn Workspace.line(self, reader: Reader, row: Row) -> Line<Id, Reader, Value> {
  Line {
    change: @describe(reader, row.slot, row.mark),
    names: @items[row.slot].names_for(reader, row.mark),
    item_count: row.item_count,
  }
}

// The lines from one removal go by their slots, which forgetting and saving leave as they are.
fn Row.place(self) -> Bookmark { Bookmark { changed_at: @changed_at, position: @slot } }

fn Bookmark.is_after(self, other: Bookmark) -> Bool {
  @changed_at < other.changed_at or (@changed_at == other.changed_at and @position < other.position)
}

fn sort_by_place(edit rows: List<Row>) { rows.sort_by(row => (-row.changed_at, -row.slot)) }
