// Finds the highest mark that covers an item, through each folder that it has been beneath.
part of marks

// The highest mark so far, and the revisions after it whose nearest mark has been found.
data Search { best: FolderMark, decided: Set<Revision> = Set() }

pub fn Marks.mark(self, tree: Tree, slot: Slot) -> Revision {
  claim result == @mark_of(tree, slot)

  @items.get(slot) else @inherited(tree, slot).mark
}

// Returns the highest folder mark that covers a slot.
pub fn Marks.inherited(self, tree: Tree, slot: Slot) -> FolderMark {
  claim @is_highest(tree, slot, false, result)

  @highest(tree, slot, with_own: false)
}

// Returns the highest folder mark that covers a child which has always been in a folder.
pub fn Marks.beneath(self, tree: Tree, folder: Slot) -> FolderMark {
  claim @is_highest(tree, folder, true, result)

  @highest(tree, folder, with_own: true)
}

// Returns that mark for the root, and for each folder that has marks of its own.
pub fn Marks.beneath_folders(self, tree: Tree) -> Map<Slot, Revision> {
  claim every slot: Slot {
    if result.get(slot) is some(mark) {
      mark == @highest_of(tree, slot, true)
    } else {
      slot != root and not @folders.has(slot)
    }
  }

  var marks = Map<Slot, Revision>()
  marks[root] = @beneath(tree, root).mark
  for folder, _ in @folders {
    invariant every slot: Slot {
      if marks.get(slot) is some(mark) {
        mark == @highest_of(tree, slot, true)
      } else {
        slot != root and (_rest.has(slot) or not @folders.has(slot))
      }
    }

    marks[folder] = @beneath(tree, folder).mark
  }

  marks
}

// If nothing is higher, this returns the floor as a mark for the root.
fn Marks.highest(self, tree: Tree, slot: Slot, with_own: Bool) -> FolderMark {
  claim @is_highest(tree, slot, with_own, result)

  var search = Search { best: FolderMark { folder: root, as_of: @floor, mark: @floor } }
  if @folders.is_empty() { return search.best }
  first = Span { folder: slot, from: @floor, until: tree.revision() }
  if first.until <= @floor { return search.best }
  var trace = Trace.new(first)
  if with_own { @search_span(tree, slot, with_own, first, edit search) }
  loop {
    invariant @is_reached(tree, slot, with_own, search.best) and trace.span.until <= tree.now()
    invariant every as_of: Revision {
      as_of > tree.now()
        or search.is_at(
          self,
          tree,
          slot,
          with_own,
          as_of,
          @source(tree, trace.reached(as_of), false, as_of),
        )
    }

    span = trace.next(tree) else break
    if span.until <= search.best.mark { break }
    @search_span(tree, slot, with_own, span, edit search)
  }

  search.best
}

// Looks at the marks that a span's folder has as of its revisions.
inline fn Marks.search_span(
  self,
  tree: Tree,
  slot: Slot,
  with_own: Bool,
  span: Span,
  edit search: Search,
) {
  proved require @is_reached(tree, slot, with_own, search.best), span.until <= tree.now()
  proved require every as_of: Revision {
    if span.from <= as_of <= span.until {
      search.is_at(self, tree, slot, with_own, as_of, @nearest_marked(tree, span.folder, as_of))
    }
  }

  claim @is_reached(tree, slot, with_own, search.best), search.best.mark >= old search.best.mark
  claim every as_of: Revision {
    if span.from <= as_of <= span.until {
      search.is_at(self, tree, slot, with_own, as_of, @source(tree, span.folder, false, as_of))
    } else {
      search.decided.has(as_of) == (old search).decided.has(as_of)
    }
  }

  proof own_marks_decide(self, tree, span.folder)
  prove is_sound_list(marks_in(@folders, span.folder), span.folder)
  marks = @folders.get(span.folder) else return
  end = marks.partition_point(other => other.as_of <= span.until)
  for at in reverse 0..end {
    invariant @is_reached(tree, slot, with_own, search.best),
      search.best.mark >= old search.best.mark
    invariant every as_of: Revision {
      if span.from <= as_of <= span.until {
        search.is_at(self, tree, slot, with_own, as_of, @nearest_marked(tree, span.folder, as_of))
      } else {
        search.decided.has(as_of) == (old search).decided.has(as_of)
      }
    }

    invariant every i in at..end {
      marks[i].as_of <= search.best.mark or search.decided.has(marks[i].as_of)
    }

    mark = marks[at]
    if mark.as_of < span.from or mark.as_of <= search.best.mark { break }
    if search.decided.has(mark.as_of) { continue }
    prove @own(span.folder, mark.as_of) == mark.mark
    if mark.mark > search.best.mark { search.best = mark }
    if mark.as_of > search.best.mark { search.decided.add(mark.as_of) }
  }
}
