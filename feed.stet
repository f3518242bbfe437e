// Shows a reader what they missed a page at a time, and who did it.
part of unseen

// The most lines that a page may have. For a number from outside, use `PageSize.of`.
pub type PageSize = Int where it >= 1

pub data Line<Id: Owned, Reader: Owned, Value: Owned> {
  change: Change<Id, Value>,
  names: Names<Reader>,
  item_count: Int,  // Its own item, and those that were removed with it and are folded into it.
}

// A place in a feed. It names no item, so it still works once its line has been read or forgotten.
pub data Bookmark { changed_at: Revision, position: Size }

pub Bookmark is Json

// What it takes to mark a page read: its revision, and the id that each line's item had then.
pub data Receipt<Id: Owned> { revision: Revision, items: List<Id> }

pub Receipt<Id: Json> is Json

pub data Page<Id: Owned, Reader: Owned, Value: Owned> {
  revision: Revision,
  lines: List<Line<Id, Reader, Value>>,
  remaining: Int,       // How many lines follow these.
  bookmark: Bookmark?,  // This is none if no lines do.
  receipt: Receipt<Id>,
}

// A line, before it's known to be on the page.
data Row { slot: Slot, mark: Revision, changed_at: Revision, item_count: Int = 1 }

// The position of a removed folder's row, which takes what went with it.
data Fold { row: Int, removed_at: Revision }

// Returns the first page of the changes that `count` counts, with the latest first, or the page
// that follows a bookmark.
pub fn Workspace.feed(
  self,
  reader: Reader,
  folder: Id?,
  size: PageSize,
  after: Bookmark? = none,
) -> Page<Id, Reader, Value> fails Refusal {
  spec top = @slot_of(folder)

  claim succeeds == @knows_folder(reader, folder)
  claim if succeeds {
    result.revision == @revision == result.receipt.revision
      and result.receipt.items == result.lines.map(line => line.change.item)
      and result.lines.size == min(size, result.lines.size + result.remaining)
      and (result.bookmark is none) == (result.remaining == 0)
  }

  claim if succeeds and @is_sound() {
    @are_lines(result.lines, reader, top, after) and @skips_nothing(result, reader, top, after)
  }

  claim if succeeds and @is_sound() and after is none and result.remaining == 0 {
    result.lines.sum(line => line.item_count) == @count_of(reader, top)
  }

  rows = in_order(@rows(reader, folder), after)
  shown = rows.first_items(size)
  lines = shown.map(row => @line(reader, row))
  proof if @is_sound() {
    prove every row in rows {
      @is_row(row, reader, top) and row.place() == @place_of(row.slot)
    }

    prove every at, line in lines { @slot_of(line.change.item) == rows[at].slot }
    prove every at, line in lines {
      @describes(line.change, reader, rows[at].slot) and @credits(line.names, reader, rows[at].slot)
    }

    prove @are_lines(lines, reader, top, after)
    prove every slot: Slot {
      if @needs_line(reader, slot, top) and @follows(slot, after) {
        any row in rows { row.slot == slot }
      }
    }
  }

  Page {
    revision: @revision,
    lines,
    remaining: rows.size - shown.size,
    bookmark: if rows.size > size { rows[size - 1].place() } else { none },
    receipt: Receipt { revision: @revision, items: shown.map(row => @ids[row.slot]) },
  }
}

// Records that a reader was shown a page. It covers each line's item as of the page's revision, and
// all that went with a removed folder, muted or not.
pub fn Workspace.mark_page_read(edit self, reader: Reader, receipt: Receipt<Id>) fails Refusal {
  claim succeeds == ((old @readers).has(reader) and (old self).remembers(receipt.revision))
  claim if fails { identical(self, old self) }
  claim @changes_only_marks(old self, reader)
  claim if succeeds and (old self).is_sound() {
    @is_sound()
      and @is_visit(old self, reader, receipt.revision, slot => @is_covered_by(slot, receipt))
  }

  // It hides no later change, and no badge of an item that was there and isn't on the page.
  claim if (old self).is_sound() {
    every slot: Slot {
      @learns_nothing_after(old self, reader, slot, receipt.revision)
    }
  }

  claim if (old self).is_sound() {
    every slot: Slot {
      if not receipt.items.any(item => @slot_as_of(item, receipt.revision) == slot) {
        @removal_as_of(slot, receipt.revision) is not none or @shows_as(old self, reader, slot)
      }
    }
  }

  shown = receipt.revision
  @check_shown(shown)
  if not @readers.has(reader) { fail Refusal.no_such_reader }

  // An item is only forgotten once nobody has to be told about it.
  slots = receipt.items.filter_map(item => @slot_as_of(item, shown))
  removed = slots.filter(slot => @items[slot].removal_as_of(shown) is not none)
  @read_removals(reader, removed, shown)
  spec halfway = self
  @read_each(reader, slots, shown)
  proof if (old self).is_sound() {
    prove every slot: Slot {
      @is_covered_by(slot, receipt)
        == (slots.has(slot) or any top in removed { halfway.had_gone_with(slot, top, shown) })
    }

    visits_add_up(
      old self,
      halfway,
      self,
      reader,
      shown,
      slot => any top in removed { halfway.had_gone_with(slot, top, shown) },
      slot => slots.has(slot),
    )
  }
}

fn Workspace.read_each(edit self, reader: Reader, slots: [Slot], shown: Revision) {
  proved require @readers.has(reader), shown <= @revision
  claim @changes_only_marks(old self, reader)
  claim if (old self).is_sound() {
    @is_sound() and @is_visit(old self, reader, shown, slot => slots.has(slot))
  }

  for at, slot in slots {
    invariant @changes_only_marks(old self, reader)
    invariant if (old self).is_sound() {
      @is_sound() and @is_visit(old self, reader, shown, other => slots[..at].has(other))
    }

    spec before = self
    @readers[reader].marks.read_item(@tree, slot, shown)
    prove if (old self).is_sound() {
      @is_sound() and @is_visit(before, reader, shown, other => other == slot)
    }

    @tidy_if_due(reader, :item_visit)
  }
}

// Covers all that had gone with some removed items. That leaves out what was removed from beneath
// them earlier, and what had been brought back by `shown`, since those have lines of their own.
fn Workspace.read_removals(edit self, reader: Reader, removed: [Slot], shown: Revision) {
  proved require @readers.has(reader), shown <= @revision
  claim @changes_only_marks(old self, reader)
  claim if (old self).is_sound() {
    @is_sound() and @is_visit(old self, reader, shown, slot => any top in removed {
      @had_gone_with(slot, top, shown)
    })
  }

  if removed.is_empty() { return }
  tops = Set.of(removed)
  branches = @tree.branches_as_of(removed, shown)
  covered = Set.of(branches.filter(slot => @went_with_any(slot, tops, shown)))
  proof if @is_sound() {
    prove @tree.has_recorded_all()
    prove is_likeness(@tree, (slot, a, b) => @items[slot].shows_the_same(reader, a, b))
    prove every slot: Slot, top: Slot {
      not (@items.has(slot) and tops.has(top) and @had_gone_with(slot, top, shown))
        or branches.has(slot)
    } by {
      holds_branch(@tree, branches, shown, slot, top)
    }

    prove every slot: Slot {
      not @items.has(slot)
        or (branches.has(slot) and covered.has(slot))
          == any top in removed { @had_gone_with(slot, top, shown) }
    }
  }

  @readers[reader].marks.read_some(
    @tree,
    branches,
    shown,
    covered,
    (slot, a, b) => @items[slot].shows_the_same(reader, a, b),
  )
}

fn Workspace.went_with_any(self, slot: Slot, tops: Set<Slot>, shown: Revision) -> Bool {
  claim if @is_sound() {
    result == any top in tops { @had_gone_with(slot, top, shown) }
  }

  proof is_in_root(@tree, root)
  removal = @items[slot].removal_as_of(shown) else return false
  @tree.was_within_any(
    slot,
    shown,
    top => tops.has(top) and @items.get(top)?.removal_as_of(shown) == removal,
  )
}

// Returns a row for each line of a folder's feed, in no set order.
fn Workspace.rows(self, reader: Reader, folder: Id?) -> List<Row> {
  spec top = @slot_of(folder)

  claim succeeds == @knows_folder(reader, folder)
  claim if succeeds and @is_sound() {
    result.all_distinct(row => row.slot)
      and (every row in result { @is_row(row, reader, top) })
      and result.sum(row => row.item_count) == @count_of(reader, top)
      and every slot: Slot {
        not @needs_line(reader, slot, top) or any row in result { row.slot == slot }
      }
  }

  findings = @survey(reader, @known_folder(folder))
  var rows = List<Row>(), folds = List.filled<Fold?>(findings.size, none)
  for at, finding in findings {
    invariant folds.size == findings.size, every later in at..findings.size { folds[later] is none }
    invariant every row in rows { has_finding(findings[..at], row.slot) }
    invariant rows.all_distinct(row => row.slot)
    invariant if @is_sound() {
      every row in rows { @is_row(row, reader, top) }
    }

    invariant if @is_sound() {
      rows.sum(row => row.item_count)
        == findings[..at].count(done => @is_counted(reader, done.slot, top))
    }

    invariant every done in 0..at {
      if folds[done] is some(fold) {
        rows.get(fold.row) is some(row)
          and @removed_at(row.slot) == fold.removed_at == @removed_at(findings[done].slot)
          and @tree.is_in(findings[done].slot, row.slot)
      }
    }

    invariant if @is_sound() {
      every done in findings[..at] {
        not @needs_line(reader, done.slot, top) or any row in rows { row.slot == done.slot }
      }
    }

    parent = finding.parent else continue
    item = @items[finding.slot]
    is_unseen = item.is_unseen(reader, finding.mark)
    prove every above: Slot {
      @tree.is_in(finding.slot, above)
        == (finding.slot == above or @tree.is_in(findings[parent].slot, above))
    } by {
      in_through_parent(@tree, finding.slot, above)
    }

    prove if @is_sound() { is_unseen == @is_counted(reader, finding.slot, top) }

    // A fold passes through a folder that isn't in the feed, since what it held may be.
    if folds[parent] is some(fold) and item.removed_at() == fold.removed_at {
      prove rows[fold.row].slot != finding.slot and @goes_with(finding.slot, rows[fold.row].slot)
      prove not @is_sound() or not @needs_line(reader, finding.slot, top)
      folds[at] = fold
      if is_unseen { rows[fold.row].item_count += 1 }
    } else if is_unseen {
      if item.removed_at() is some(removed_at) { folds[at] = Fold { row: rows.size, removed_at } }
      rows.push(Row { slot: finding.slot, mark: finding.mark, changed_at: item.changed_at() })
    }
  }

  proof if @is_sound() {
    counted = findings.filter(finding => @is_counted(reader, finding.slot, top))
    findings_give_count(self, counted, reader, top)
  }

  rows
}

fn Workspace.line(self, reader: Reader, row: Row) -> Line<Id, Reader, Value> {
  claim result.change.item == @ids[row.slot], result.item_count == row.item_count
  claim if row.mark == @mark_of(reader, row.slot) {
    @describes(result.change, reader, row.slot) and @credits(result.names, reader, row.slot)
  }

  Line {
    change: @describe(reader, row.slot, row.mark),
    names: @items[row.slot].names_for(reader, row.mark),
    item_count: row.item_count,
  }
}

// The lines from one removal go by their slots, which forgetting and saving leave as they are.
fn Row.place(self) -> Bookmark { Bookmark { changed_at: @changed_at, position: @slot } }

fn Bookmark.is_after(self, other: Bookmark) -> Bool {
  @changed_at < other.changed_at or (@changed_at == other.changed_at and @position < other.position)
}

// Returns the rows that follow a bookmark, in the feed's order.
fn in_order(take rows: List<Row>, after: Bookmark?) -> List<Row> {
  claim every row: Row {
    result.has(row)
      == ((old rows).has(row) and (after is not some(bookmark) or row.place().is_after(bookmark)))
  }

  claim if (old rows).all_distinct(row => row.slot) {
    every j in 0..result.size {
      every i in 0..j { result[j].place().is_after(result[i].place()) }
    }
  }

  claim if after is none {
    result.sum(row => row.item_count) == (old rows).sum(row => row.item_count)
  }

  if after is some(bookmark) { rows.retain(row => row.place().is_after(bookmark)) }
  rows.sort_by(row => (-row.changed_at, -row.slot))
  rows
}
