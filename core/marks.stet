// How far one reader has read. An item's mark is the revision at which they last looked at it.
//
// A folder's mark is for what was beneath the folder at some revision, wherever that has gone
// since. So a move never changes the marks. An item has the highest of the floor and the folder
// marks that cover it, unless it has a mark of its own, which can be either ahead of those or
// behind them.
part branches, tidy, schedule
part proofs/cover, proofs/survey, proofs/visits, proofs/rewriting, proofs/thinning

import random
import ./history { Revision }
import ./item { Slot }
import ./tree {
  LastMoves, Span, Steps, Trace, Tree, child_is_settled, had_no_cycle, has_no_cycle,
  in_any_through_parent, in_through_parent, is_in_root, last_move, nothing_is_later,
  parent_is_known, parents_differ_by_moves, passes_down, root, settled_beneath, spreads_at,
  stays_after_exit, was_in_at_present, was_in_one_way, was_in_through_parents,
}

// A mark for what was beneath a folder at the revision `as_of`, and not for the folder itself. Of
// those with the same `as_of`, only the nearest above an item covers it. A visit's mark is its
// `as_of`, and a lower one leaves a branch out of a mark further up.
pub data FolderMark { folder: Slot, as_of: Revision, mark: Revision }

pub type Folders = Map<Slot, List<FolderMark>>

type Trails = Map<Slot, List<Slot>>

pub type Marks {
  pub readonly floor: Revision,  // This is for the whole workspace.
  // Each list is in order of `as_of`, which is always after the floor.
  pub readonly folders: Folders,
  pub readonly items: Map<Slot, Revision>,  // Each is for the slot alone.
  schedule: Schedule = Schedule {},
}
  claim are_sound(@folders)

// What a survey found of one item.
pub data Finding {
  slot: Slot,
  parent: Int?,  // The position of its parent's finding, or none for the surveyed folder.
  mark: Revision,
  inherited: FolderMark,  // The highest that covers the item.
  beneath: FolderMark,    // The highest that covers a child which has always been in it.
}

// The highest mark so far, and the revisions after it whose nearest mark has been found.
data Search { best: FolderMark, decided: Set<Revision> = Set() }

pub fn Marks.new(floor: Revision) -> Marks { Marks { floor, folders: Map(), items: Map() } }

// Returns none if the folder marks couldn't have been made.
pub fn Marks.of(floor: Revision, folders: [FolderMark], take items: Map<Slot, Revision>) -> Marks? {
  claim if result is some(marks) {
    marks.floor == floor
      and identical(marks.items, items)
      and every mark: FolderMark { marks.has(mark) == folders.has(mark) }
  }

  schedule = Schedule.after_load(folders.size + items.size)
  var marks = Marks { floor, folders: Map(), items, schedule }
  for mark in folders {
    previous = marks.folders.get(mark.folder)?.last()?.as_of else floor
    if mark.as_of <= previous or mark.as_of < mark.mark { return none }
    marks.insert(mark)
  }

  marks
}

pub fn Marks.count(self) -> Int {
  var count = 1 + @items.size
  for _, marks in @folders { count += marks.size }
  count
}

// Returns all of the folders' marks, which are the ones that have an `as_of`.
pub fn Marks.dated_marks(self) -> List<FolderMark> {
  claim every mark: FolderMark { result.has(mark) == @has(mark) }

  var all = List<FolderMark>()
  for _, marks in @folders {
    invariant every mark: FolderMark {
      all.has(mark) == (not _rest.has(mark.folder) and marks_in(@folders, mark.folder).has(mark))
    }

    all.extend(marks)
  }

  all
}

// Returns the revisions at which the tree's shape decides what a folder mark covers. It doesn't for
// the root, which holds everything, or for a folder whose contents haven't moved since.
pub fn Marks.revisions(self, last: LastMoves) -> List<Revision> {
  claim every as_of: Revision { result.has(as_of) or not @uses_revision(last, as_of) }

  marks =
    @dated_marks().filter(mark => mark.folder != root and last_move(last, mark.folder) > mark.as_of)

  marks.map(mark => mark.as_of)
}

// Whether a span's folder has a mark as of one of its revisions.
pub fn Marks.has_mark_in(self, span: Span) -> Bool {
  claim result == @is_marked(span)

  marks = @folders.get(span.folder) else return false
  at = marks.partition_point(mark => mark.as_of < span.from)
  marks.get(at) is some(first) and first.as_of <= span.until
}

pub fn Marks.mark(self, tree: Tree, slot: Slot) -> Revision {
  claim result == @mark_of(tree, slot)

  @items.get(slot) else @inherited(tree, slot).mark
}

// Returns the highest folder mark that covers a slot.
pub fn Marks.inherited(self, tree: Tree, slot: Slot) -> FolderMark {
  claim @is_highest(tree, slot, false, result)

  @highest(tree, slot, with_own: false)
}

// Returns the highest folder mark that covers a child which has always been in a folder.
pub fn Marks.beneath(self, tree: Tree, folder: Slot) -> FolderMark {
  claim @is_highest(tree, folder, true, result)

  @highest(tree, folder, with_own: true)
}

// Returns that mark for the root, and for each folder that has marks of its own.
pub fn Marks.beneath_folders(self, tree: Tree) -> Map<Slot, Revision> {
  claim every slot: Slot {
    if result.get(slot) is some(mark) {
      mark == @highest_of(tree, slot, true)
    } else {
      slot != root and not @folders.has(slot)
    }
  }

  var marks = Map<Slot, Revision>()
  marks[root] = @beneath(tree, root).mark
  for folder, _ in @folders {
    invariant every slot: Slot {
      if marks.get(slot) is some(mark) {
        mark == @highest_of(tree, slot, true)
      } else {
        slot != root and (_rest.has(slot) or not @folders.has(slot))
      }
    }

    marks[folder] = @beneath(tree, folder).mark
  }

  marks
}

// If nothing is higher, this returns the floor as a mark for the root.
fn Marks.highest(self, tree: Tree, slot: Slot, with_own: Bool) -> FolderMark {
  claim @is_highest(tree, slot, with_own, result)

  var search = Search { best: FolderMark { folder: root, as_of: @floor, mark: @floor } }
  if @folders.is_empty() { return search.best }
  first = Span { folder: slot, from: @floor, until: tree.revision() }
  if first.until <= @floor { return search.best }
  var trace = Trace.new(first)
  if with_own { @search_span(tree, slot, with_own, first, edit search) }
  loop {
    invariant @is_reached(tree, slot, with_own, search.best) and trace.span.until <= tree.now()
    invariant every as_of: Revision {
      as_of > tree.now()
        or search.is_at(
          self,
          tree,
          slot,
          with_own,
          as_of,
          @source(tree, trace.reached(as_of), false, as_of),
        )
    }

    span = trace.next(tree) else break
    if span.until <= search.best.mark { break }
    @search_span(tree, slot, with_own, span, edit search)
  }

  search.best
}

// Looks at the marks that a span's folder has as of its revisions.
inline fn Marks.search_span(
  self,
  tree: Tree,
  slot: Slot,
  with_own: Bool,
  span: Span,
  edit search: Search,
) {
  proved require @is_reached(tree, slot, with_own, search.best), span.until <= tree.now()
  proved require every as_of: Revision {
    if span.from <= as_of <= span.until {
      search.is_at(self, tree, slot, with_own, as_of, @nearest_marked(tree, span.folder, as_of))
    }
  }

  claim @is_reached(tree, slot, with_own, search.best), search.best.mark >= old search.best.mark
  claim every as_of: Revision {
    if span.from <= as_of <= span.until {
      search.is_at(self, tree, slot, with_own, as_of, @source(tree, span.folder, false, as_of))
    } else {
      search.decided.has(as_of) == (old search).decided.has(as_of)
    }
  }

  proof own_marks_decide(self, tree, span.folder)
  prove is_sound_list(marks_in(@folders, span.folder), span.folder)
  marks = @folders.get(span.folder) else return
  end = marks.partition_point(other => other.as_of <= span.until)
  for at in reverse 0..end {
    invariant @is_reached(tree, slot, with_own, search.best),
      search.best.mark >= old search.best.mark
    invariant every as_of: Revision {
      if span.from <= as_of <= span.until {
        search.is_at(self, tree, slot, with_own, as_of, @nearest_marked(tree, span.folder, as_of))
      } else {
        search.decided.has(as_of) == (old search).decided.has(as_of)
      }
    }

    invariant every i in at..end {
      marks[i].as_of <= search.best.mark or search.decided.has(marks[i].as_of)
    }

    mark = marks[at]
    if mark.as_of < span.from or mark.as_of <= search.best.mark { break }
    if search.decided.has(mark.as_of) { continue }
    prove @own(span.folder, mark.as_of) == mark.mark
    if mark.mark > search.best.mark { search.best = mark }
    if mark.as_of > search.best.mark { search.decided.add(mark.as_of) }
  }
}

// Two marks mean the same to a branch if it hasn't changed since either of them.
fn are_alike(a: Revision, b: Revision, latest: Revision) -> Bool { a == b or min(a, b) >= latest }

// A mark never goes back, so a visit that's reported late does no harm.
pub fn Marks.read_item(edit self, tree: Tree, slot: Slot, shown: Revision) {
  claim @has_folders_of(old self), @marks_as(tree, slot, max((old self).mark_of(tree, slot), shown))
  claim every other: Slot {
    other == slot
      or (@items.get(other) == (old @items).get(other)
        and @mark_of(tree, other) == (old self).mark_of(tree, other))
  }

  claim if (old self).is_by(tree.now()) and shown <= tree.now() { @is_by(tree.now()) }

  inherited = @inherited(tree, slot).mark
  mark = max(shown, @items.get(slot) else inherited)
  if are_alike(mark, inherited, tree.latest(slot)) {
    @items.swap_remove(slot)
  } else {
    @items[slot] = mark
  }

  proof same_folders_inherit_the_same(old self, self, tree)
}

// Covers what was beneath a folder at the revision `shown`.
pub fn Marks.read_folder(edit self, tree: Tree, folder: Slot, shown: Revision) {
  spec applies = (old self).is_by(tree.now()) and shown <= tree.now()

  claim if applies { @is_by(tree.now()) }
  claim if applies {
    every slot: Slot {
      was = (old self).mark_of(tree, slot)
      tree.above(slot) is none
        or @marks_as(
          tree,
          slot,
          if was_beneath(tree, slot, folder, shown) { max(was, shown) } else { was },
        )
    }
  }

  @mark_folder(tree, folder, shown)
  spec marked = self
  items = @items.keys().filter(slot => slot != folder and tree.was_within(slot, folder, shown))
  prove every slot: Slot {
    items.has(slot) == (@items.has(slot) and was_beneath(tree, slot, folder, shown))
  }

  for done, slot in items {
    invariant every other: Slot {
      if items[..done].has(other) {
        @marks_as(tree, other, max(marked.mark_of(tree, other), shown))
      } else {
        @mark_of(tree, other) == marked.mark_of(tree, other)
      }
    }

    @read_item(tree, slot, shown)
  }
}

// The part of a folder's visit that deals with folder marks.
fn Marks.mark_folder(edit self, tree: Tree, folder: Slot, shown: Revision) {
  spec applies = (old self).is_by(tree.now()) and shown <= tree.now()

  claim identical(@items, old @items), if applies { @is_by(tree.now()) }
  claim if applies {
    every slot: Slot {
      tree.above(slot) is none or @inherits_visit(old self, tree, folder, shown, slot)
    }
  }

  had = @folders.get(folder)?.size else 0

  // An earlier mark has to stay if something that it covers may have left the folder.
  since = min(tree.last_exit(folder), shown)
  @retain_folder_marks(mark => {
    not (since <= mark.as_of <= shown and tree.was_within(mark.folder, folder, mark.as_of))
  })

  prove every marked: Slot, as_of: Revision {
    @own(marked, as_of)
      == if is_replaced(tree, marked, as_of, folder, shown) {
        none
      } else {
        (old self).own(marked, as_of)
      }
  }

  proof was_in_through_parents(tree, folder, shown)
  if folder == root {
    @floor = max(@floor, shown)
  } else if not @has_read(tree, folder, shown) {
    @insert(FolderMark { folder, as_of: shown, mark: shown })
    if @folders[folder].size > max(had, 1) { @schedule.extra_marks_left -= 1 }
    proof nearest_through_parent(self, tree, folder, shown)
    prove @is_whole(tree, folder, shown, shown)
    prove not applies or @covers_folder(tree, folder, shown) by {
      prove every slot: Slot {
        not applies
          or not was_beneath(tree, slot, folder, shown)
          or @highest_of(tree, slot, false) >= shown
      } by {
        whole_mark_covers(self, tree, folder, shown, shown, slot)
      }
    }
  }

  prove every slot: Slot {
    if applies and tree.above(slot) is not none {
      @inherits_visit(old self, tree, folder, shown, slot)
    }
  } by {
    is_in_root(tree, slot)
    visit_is_inherited(old self, self, tree, folder, shown, slot)
  }
}

// Whether one mark is sure to cover all that a visit to a folder would.
fn Marks.has_read(self, tree: Tree, folder: Slot, shown: Revision) -> Bool {
  claim if result and folder != root and shown <= tree.now() { @covers_folder(tree, folder, shown) }

  if shown <= @floor { return true }
  if tree.last_exit(folder) > shown { return false }
  best = @beneath(tree, folder)
  latest = tree.latest_child_by(folder, tree.revision())
  if best.mark < min(shown, latest) { return false }
  is_whole = not @dated_marks().any(other => {
    other.as_of == best.as_of
      and other.mark < best.mark
      and tree.was_within(other.folder, folder, other.as_of)
  })

  proof if is_whole and folder != root and shown <= tree.now() {
    nothing_is_later(tree)
    prove every other: Slot {
      @own(other, best.as_of) is not some(mark)
        or mark >= best.mark
        or not tree.was_in(other, folder, best.as_of)
    }

    prove every slot: Slot {
      if tree.has(slot) and was_beneath(tree, slot, folder, shown) {
        @highest_of(tree, slot, false) >= min(shown, tree.changed_at(slot))
      }
    } by {
      earlier_visit_covers(self, tree, folder, shown, best, latest, slot)
    }
  }

  is_whole
}

// Drops the marks of the items that no longer exist, and of the folders that have left no trace.
pub fn Marks.retain(edit self, tree: Tree) {
  claim @is_retained(old self, tree)

  @folders.retain((slot, _) => tree.knows(slot))
  @items.retain((slot, _) => tree.has(slot))
}

fn Marks.insert(edit self, mark: FolderMark) {
  require mark.mark <= mark.as_of
  claim (old self).own(mark.folder, mark.as_of) is none
  claim @floor == old @floor, identical(@items, old @items)
  claim every folder: Slot, as_of: Revision {
    @own(folder, as_of)
      == if folder == mark.folder and as_of == mark.as_of {
        some(mark.mark)
      } else {
        (old self).own(folder, as_of)
      }
  }

  prove is_sound_list(marks_in(@folders, mark.folder), mark.folder)
  edit marks = @folders.get_or_insert(mark.folder, [])
  at = marks.partition_point(other => other.as_of < mark.as_of)
  if marks.get(at)?.as_of == mark.as_of { panic("a folder has one mark as of each revision") }
  marks.insert(at, mark)
}

fn Marks.retain_folder_marks(edit self, is_kept: fn(FolderMark) -> Bool) {
  claim @floor == old @floor, identical(@items, old @items)
  claim every folder: Slot, as_of: Revision {
    if (old self).own(folder, as_of) is some(mark) {
      answer(is_kept, FolderMark { folder, as_of, mark }) is some(kept)
        and @own(folder, as_of) == if kept { some(mark) } else { none }
    } else {
      @own(folder, as_of) is none
    }
  }

  prove every folder: Slot { is_sound_list(marks_in(@folders, folder), folder) }
  for _, edit marks in @folders { marks.retain(is_kept) }
  spec filtered = @folders
  prove every folder: Slot {
    marks_in(@folders, folder) == marks_in(old @folders, folder).filter(is_kept)
  }

  prove every folder: Slot {
    every mark in marks_in(old @folders, folder) { answer(is_kept, mark) is not none }
  }

  drop_empty(edit @folders)
}

// To a proof, this is none if the test doesn't return.
fn answer(is_kept: fn(FolderMark) -> Bool, mark: FolderMark) -> Bool? { is_kept(mark) }

inline fn drop_empty(edit folders: Folders) {
  claim every folder: Slot { marks_in(folders, folder) == marks_in(old folders, folder) }

  for slot in folders.filter_map((slot, marks) => if marks.is_empty() { slot } else { none }) {
    folders.swap_remove(slot)
  }
}

// Lists a folder, and then everything beneath it that has an exception or may have changed since
// its mark, with parents before their children. It doesn't enter the branches in `skipped`.
pub fn Marks.survey(self, tree: Tree, top: Slot, skipped: Set<Slot>) -> List<Finding> {
  spec applies = @is_by(tree.now()) and not tree.is_in_any(top, skipped)

  claim is_outline(result, tree, top)
  claim if applies { @is_survey(result, tree, top, skipped) }

  trails = @trails(tree)
  var findings: List<Finding> = [@finding(tree, top, none, @inherited(tree, top))], at = 0
  while at < findings.size {
    invariant every finding in findings {
      (finding.parent else -1) < at and tree.is_in(finding.slot, top)
    }

    invariant if applies {
      every finding in findings {
        @is_exact(tree, finding) and not tree.is_in_any(finding.slot, skipped)
      }
    }

    invariant every done in 0..at { is_expanded(findings, findings[done], trails, tree, skipped) }

    @expand(edit findings, at, trails, tree, skipped)
    at += 1
  }

  prove every slot: Slot {
    if applies and is_surveyed(tree, slot, top, skipped) {
      has_finding(findings, slot) or @is_passed_over(tree, slot)
    }
  } by {
    nothing_is_missed(self, findings, trails, tree, top, skipped, slot)
  }

  findings
}

// Adds a finding for each child that has to be entered, of the folder whose finding is at `at`.
inline fn Marks.expand(
  self,
  edit findings: List<Finding>,
  at: Int,
  trails: Trails,
  tree: Tree,
  skipped: Set<Slot>,
) {
  spec top = (old findings)[0].slot
  spec own = (old findings)[at]

  proved require 0 <= at < findings.size,
    is_outline(findings, tree, top),
    lists_children(trails, tree)
  proved require tree.is_in(own.slot, top),
    every finding in findings { (finding.parent else -1) < at }
  claim (old findings).is_prefix_of(findings), is_outline(findings, tree, top)
  claim is_expanded(findings, own, trails, tree, skipped)
  claim every finding in findings[old findings.size..] {
    @is_child_finding(finding, own, at, tree, top, skipped)
  }

  Finding { slot: folder, beneath, .. } = findings[at]
  children = due_children(trails, tree, folder, beneath.mark)
  prove every slot in children { not has_finding(findings, slot) } by {
    has_no_cycle(tree, slot, folder)
  }

  for done, slot in children {
    invariant (old findings).is_prefix_of(findings), is_outline(findings, tree, top)
    invariant every finding in findings[old findings.size..] {
      @is_child_finding(finding, own, at, tree, top, skipped)
    }

    invariant every i, child in children {
      has_finding(findings, child) == (i < done and not skipped.has(child))
    }

    if skipped.has(slot) { continue }
    proof in_through_parent(tree, slot, top)
    proof in_any_through_parent(tree, slot, skipped)
    findings.push(@finding(tree, slot, at, @passed_down(tree, folder, beneath, slot)))
  }
}

inline fn due_children(trails: Trails, tree: Tree, folder: Slot, beneath: Revision) -> List<Slot> {
  proved require lists_children(trails, tree)
  claim result.all_distinct(slot => slot)
  claim every slot: Slot {
    result.has(slot) == (tree.above(slot) == folder and is_due(trails, tree, slot, beneath))
  }

  var children = tree.children_since(folder, beneath)
  if trails.get(folder) is some(marked) {
    prove marked == trail_in(trails, folder)
    children.append(marked.filter(slot => tree.latest(slot) <= beneath))
  }

  children
}

// Returns what a child inherits, given its folder's mark.
inline fn Marks.passed_down(
  self,
  tree: Tree,
  folder: Slot,
  beneath: FolderMark,
  slot: Slot,
) -> FolderMark {
  proved require tree.above(slot) == folder
  claim if @is_highest(tree, folder, true, beneath) { @is_highest(tree, slot, false, result) }

  if tree.arrival(slot) > beneath.mark { return @inherited(tree, slot) }
  proof if @is_highest(tree, folder, true, beneath) { child_inherits(self, tree, slot, folder) }
  beneath
}

fn Marks.finding(self, tree: Tree, slot: Slot, parent: Int?, inherited: FolderMark) -> Finding {
  claim result.slot == slot, result.parent == parent
  claim if @is_by(tree.now()) and @is_highest(tree, slot, false, inherited) {
    @is_exact(tree, result)
  }

  proof own_marks_decide(self, tree, slot)
  prove is_sound_list(marks_in(@folders, slot), slot)
  var beneath = inherited
  if @folders.get(slot) is some(marks) {
    own = marks.max_by(mark => mark.mark) else panic("no list of marks is empty")
    prove @own(slot, own.as_of) == own.mark
    prove every as_of: Revision { (@own(slot, as_of) else 0) <= own.mark }
    if own.mark >= inherited.mark {
      beneath = own
    } else if marks.any(mark => mark.as_of == inherited.as_of) {
      beneath = @beneath(tree, slot)  // The branch is left out of the mark that it inherits.
    }
  }

  Finding { slot, parent, mark: @items.get(slot) else inherited.mark, inherited, beneath }
}

// Returns the children of each folder that lead to an exception. One that's behind can be in a
// branch that hasn't changed since the mark above it, where a search by revision wouldn't find it.
fn Marks.trails(self, tree: Tree) -> Trails {
  claim lists_children(result, tree), @are_trails(result, tree)

  var trails = Trails(), passed = Set<Slot>()
  marked = @folders.keys().filter(folder => tree.has(folder)) + @items.keys()
  for done, slot in marked {
    invariant is_laid(trails, passed, tree, none)
    invariant every i in 0..done { passed.has(marked[i]) or tree.above(marked[i]) is none }

    lay_trail(edit trails, edit passed, tree, slot)
  }

  prove every slot: Slot {
    not tree.has(slot) or not @folders.has(slot) or marked.has(slot)
  }

  prove every slot: Slot { not @items.has(slot) or marked.has(slot) }
  prove every slot: Slot {
    (tree.above(slot) is none) == (slot == root or not tree.has(slot))
  } by {
    is_in_root(tree, slot)
  }

  prove every slot: Slot {
    tree.above(slot) is none or tree.has(tree.above(slot) else root)
  } by {
    child_is_settled(tree, slot, tree.above(slot) else root)
  }

  trails
}

inline fn lay_trail(edit trails: Trails, edit passed: Set<Slot>, tree: Tree, slot: Slot) {
  proved require is_laid(trails, passed, tree, none)
  claim is_laid(trails, passed, tree, none), passed.has(slot) or tree.above(slot) is none
  claim every other: Slot { passed.has(other) or not (old passed).has(other) }

  var at = slot
  while tree.parent(at) is some(parent) and passed.add(at) {
    invariant is_laid(trails, passed, tree, at), at == slot or passed.has(slot)
    invariant every other: Slot { passed.has(other) or not (old passed).has(other) }

    trails.get_or_insert(parent, []).push(at)
    at = parent
  }
}
