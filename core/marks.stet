// How far one reader has read. An item's mark is the revision at which they last looked at it.
//
// A folder's mark is for what was beneath the folder at some revision, wherever that has gone
// since. So a move never changes the marks. An item has the highest of the floor and the folder
// marks that cover it, unless it has a mark of its own, which can be either ahead of those or
// behind them.
//
// This file stores the marks, and each part has one job that uses them.
part search, survey, visits, branches, tidy
part proofs/cover, proofs/survey, proofs/visits, proofs/rewriting, proofs/thinning

import ./history { Revision }
import ./item { Slot }
import ./tree {
  LastMoves, Span, Steps, Trace, Tree, child_is_settled, had_no_cycle, has_no_cycle,
  in_any_through_parent, in_through_parent, is_in_root, last_move, nothing_is_later,
  parent_is_known, parents_differ_by_moves, passes_down, root, settled_beneath, spreads_at,
  stays_after_exit, was_in_at_present, was_in_one_way, was_in_through_parents,
}

// A mark for what was beneath a folder at the revision `as_of`, and not for the folder itself. Of
// those with the same `as_of`, only the nearest above an item covers it. A visit's mark is its
// `as_of`, and a lower one leaves a branch out of a mark further up.
pub data FolderMark { folder: Slot, as_of: Revision, mark: Revision }

pub type Folders = Map<Slot, List<FolderMark>>

pub type Marks {
  pub readonly floor: Revision,  // This is for the whole workspace.
  // Each list is in order of `as_of`, which is always after the floor.
  pub readonly folders: Folders,
  pub readonly items: Map<Slot, Revision>,  // Each is for the slot alone.
}
  claim are_sound(@folders)

pub fn Marks.new(floor: Revision) -> Marks { Marks { floor, folders: Map(), items: Map() } }

// Returns none if the folder marks couldn't have been made.
pub fn Marks.of(floor: Revision, folders: [FolderMark], take items: Map<Slot, Revision>) -> Marks? {
  claim if result is some(marks) {
    marks.floor == floor
      and identical(marks.items, items)
      and every mark: FolderMark { marks.has(mark) == folders.has(mark) }
  }

  var marks = Marks { floor, folders: Map(), items }
  for mark in folders {
    previous = marks.folders.get(mark.folder)?.last()?.as_of else floor
    if mark.as_of <= previous or mark.as_of < mark.mark { return none }
    marks.insert(mark)
  }

  marks
}

pub fn Marks.count(self) -> Int {
  var count = 1 + @items.size
  for _, marks in @folders { count += marks.size }
  count
}

pub fn Marks.count_on(self, folder: Slot) -> Int { @folders.get(folder)?.size else 0 }

// Returns all of the folders' marks, which are the ones that have an `as_of`.
pub fn Marks.dated_marks(self) -> List<FolderMark> {
  claim every mark: FolderMark { result.has(mark) == @has(mark) }

  var all = List<FolderMark>()
  for _, marks in @folders {
    invariant every mark: FolderMark {
      all.has(mark) == (not _rest.has(mark.folder) and marks_in(@folders, mark.folder).has(mark))
    }

    all.extend(marks)
  }

  all
}

// Returns the revisions at which the tree's shape decides what a folder mark covers. It doesn't for
// the root, which holds everything, or for a folder whose contents haven't moved since.
pub fn Marks.revisions(self, last: LastMoves) -> List<Revision> {
  claim every as_of: Revision { result.has(as_of) or not @uses_revision(last, as_of) }

  marks =
    @dated_marks().filter(mark => mark.folder != root and last_move(last, mark.folder) > mark.as_of)

  marks.map(mark => mark.as_of)
}

// Returns the mark that a folder itself has as of a revision.
inline fn Marks.mark_as_of(self, folder: Slot, as_of: Revision) -> Revision? {
  claim result == @own(folder, as_of)

  marks = try @folders.get(folder)
  first = try marks.get(marks.partition_point(mark => mark.as_of < as_of))
  if first.as_of == as_of { first.mark } else { none }
}

// Whether a span's folder has a mark as of one of its revisions.
pub fn Marks.has_mark_in(self, span: Span) -> Bool {
  claim result == @is_marked(span)

  marks = @folders.get(span.folder) else return false
  at = marks.partition_point(mark => mark.as_of < span.from)
  marks.get(at) is some(first) and first.as_of <= span.until
}

// Drops the marks of the items that no longer exist, and of the folders that have left no trace.
pub fn Marks.retain(edit self, tree: Tree) {
  claim @is_retained(old self, tree)

  @folders.retain((slot, _) => tree.knows(slot))
  @items.retain((slot, _) => tree.has(slot))
}

fn Marks.insert(edit self, mark: FolderMark) {
  require mark.mark <= mark.as_of
  claim (old self).own(mark.folder, mark.as_of) is none
  claim @floor == old @floor, identical(@items, old @items)
  claim every folder: Slot, as_of: Revision {
    @own(folder, as_of)
      == if folder == mark.folder and as_of == mark.as_of {
        some(mark.mark)
      } else {
        (old self).own(folder, as_of)
      }
  }

  prove is_sound_list(marks_in(@folders, mark.folder), mark.folder)
  edit marks = @folders.get_or_insert(mark.folder, [])
  at = marks.partition_point(other => other.as_of < mark.as_of)
  if marks.get(at)?.as_of == mark.as_of { panic("a folder has one mark as of each revision") }
  marks.insert(at, mark)
}

// Unlike `insert`, this takes the place of a mark that the folder has as of the same revision.
fn Marks.replace(edit self, mark: FolderMark) {
  claim @floor == old @floor, identical(@items, old @items)
  claim every folder: Slot, as_of: Revision {
    (folder == mark.folder and as_of == mark.as_of)
      or @own(folder, as_of) == (old self).own(folder, as_of)
  }

  if edit @folders.get(mark.folder) is some(marks) {
    marks.retain(other => other.as_of != mark.as_of)
  }

  @insert(mark)
}

fn Marks.retain_folder_marks(edit self, is_kept: fn(FolderMark) -> Bool) {
  claim @floor == old @floor, identical(@items, old @items)
  claim every folder: Slot, as_of: Revision {
    if (old self).own(folder, as_of) is some(mark) {
      answer(is_kept, FolderMark { folder, as_of, mark }) is some(kept)
        and @own(folder, as_of) == if kept { some(mark) } else { none }
    } else {
      @own(folder, as_of) is none
    }
  }

  prove every folder: Slot { is_sound_list(marks_in(@folders, folder), folder) }
  for _, edit marks in @folders { marks.retain(is_kept) }
  spec filtered = @folders
  prove every folder: Slot {
    marks_in(@folders, folder) == marks_in(old @folders, folder).filter(is_kept)
  }

  prove every folder: Slot {
    every mark in marks_in(old @folders, folder) { answer(is_kept, mark) is not none }
  }

  drop_empty(edit @folders)
}

// To a proof, this is none if the test doesn't return.
fn answer(is_kept: fn(FolderMark) -> Bool, mark: FolderMark) -> Bool? { is_kept(mark) }

inline fn drop_empty(edit folders: Folders) {
  claim every folder: Slot { marks_in(folders, folder) == marks_in(old folders, folder) }

  for slot in folders.filter_map((slot, marks) => if marks.is_empty() { slot } else { none }) {
    folders.swap_remove(slot)
  }
}
