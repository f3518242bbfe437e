// Rewrites a reader's marks in fewer entries, without changing what they've seen.
//
// Each folder can keep the marks that it has, or be raised to the present. Keeping them needs an
// exception for each item that was read since, and raising it needs one for each that's unread.
// This finds the cheapest choice for every folder at once, by counting up from the leaves. It
// writes that as folder marks as of the present, and drops the older ones that nothing relies on.
part of marks

// The unit of each cost here. It's large, so that the cost of an older mark can be shared among
// its uses.
const one_mark = 1 << 24

// What the marks beneath a folder cost, if it's kept and if it's raised. `left_out` is the further
// cost of keeping it by a mark of its own.
data Costs { kept: Int = 0, raised: Int = 0, left_out: Int = 0 }

// A mark for a folder, and what it costs along with the exceptions that it takes.
data Choice { mark: Revision, cost: Int }

// An item that relies on a folder mark, or if that's none, the folder's children that the survey
// left out. The folder and the item are positions in the survey.
data Use { folder: Int, item: Int?, mark: FolderMark }

// A mark above a folder that has been moving is likely to keep its next moves from being forgotten.
// That's worth a few marks further down.
const above_moved_folder = 8 * one_mark

// `show_the_same` says whether the reader would know the same of an item with either of two marks.
// Unless `may_leave_out`, the marks stay as they are if the new ones would leave a branch out of a
// folder's. Returns the survey that it began with.
pub fn Marks.tidy(
  edit self,
  tree: Tree,
  may_leave_out: Bool,
  show_the_same: fn(Slot, Revision, Revision) -> Bool,
) -> List<Finding> {
  spec applies = (old self).is_by(tree.now()) and is_likeness(tree, show_the_same)

  claim if applies { @shows_as(old self, tree, show_the_same) }

  findings = @survey_all(tree)
  var tidied = @rewritten(tree, findings, show_the_same)
  spec rewritten = tidied
  tidied.drop_unused(tree, show_the_same)
  proof if applies {
    shows_as_itself(self, tree, show_the_same)
    shows_as_in_turn(self, rewritten, tidied, tree, show_the_same)
  }

  // A share of an older mark is only saved if its other uses end too, so the costs can mislead.
  if tidied.count() <= @count() and (may_leave_out or not tidied.leaves_any_out()) { self = tidied }
  findings
}

fn Marks.leaves_any_out(self) -> Bool { @dated_marks().any(mark => mark.mark < mark.as_of) }

// Returns these marks, with those of items and those as of the present chosen afresh.
fn Marks.rewritten(
  self,
  tree: Tree,
  findings: [Finding],
  show_the_same: fn(Slot, Revision, Revision) -> Bool,
) -> Marks {
  spec applies = @is_full_survey(findings, tree) and is_likeness(tree, show_the_same)

  proved require is_outline(findings, tree, root)
  claim if applies { result.shows_as(self, tree, show_the_same) }

  now = tree.revision()
  kept = @present_marks(tree, findings)
  chosen = choose_all(tree, findings, kept, @costs(tree, findings, kept, show_the_same))
  items = exceptions(findings, kept, chosen, show_the_same)
  proof if applies { exceptions_are_by(self, tree, findings) }
  if chosen.all(mark => mark == now) {
    raised = Marks { floor: now, folders: Map(), items }
    prove every slot: Slot {
      if applies and tree.above(slot) is not none {
        show_the_same(slot, @mark_of(tree, slot), raised.mark_of(tree, slot))
      }
    } by {
      raising_shows_the_same(
        self,
        raised,
        tree,
        findings,
        kept,
        chosen,
        show_the_same,
        slot,
        tree.above(slot) else root,
      )
    }

    return raised
  }

  var rewritten = Marks { floor: @floor, folders: @folders, items }
  rewritten.write_present(findings, chosen, now)
  prove if applies { rewritten.is_rewritten(self, tree, findings, kept, chosen) }
  prove every slot: Slot {
    if applies and tree.above(slot) is not none {
      show_the_same(slot, @mark_of(tree, slot), rewritten.mark_of(tree, slot))
    }
  } by {
    rewriting_shows_the_same(
      self,
      rewritten,
      tree,
      findings,
      kept,
      chosen,
      show_the_same,
      slot,
      tree.above(slot) else root,
    )
  }

  rewritten
}

// These only decide how many marks there will be.
fn Marks.costs(
  self,
  tree: Tree,
  findings: [Finding],
  kept: [Revision],
  show_the_same: fn(Slot, Revision, Revision) -> Bool,
) -> List<Costs> {
  now = tree.revision()
  var costs = List.filled(findings.size, Costs {}), use_counts = Map<FolderMark, Int>()
  older_uses = @uses(tree, findings, show_the_same).filter(use => use.mark.as_of < now)
  for use in older_uses { use_counts.increment(use.mark) }
  for use in older_uses {
    costs[use.folder].kept += one_mark.ceil_div(use_counts[use.mark])
  }

  for at, finding in reverse findings {
    parent = finding.parent else continue
    costs[parent].kept += choose(tree, finding.slot, kept[at], costs[at], kept[parent]).cost
    costs[parent].raised += choose(tree, finding.slot, kept[at], costs[at], now).cost
    if not show_the_same(finding.slot, finding.mark, finding.inherited.mark) {
      costs[parent].kept += one_mark
    }

    if not show_the_same(finding.slot, finding.mark, now) { costs[parent].raised += one_mark }
    is_moved_folder = tree.has_children(finding.slot) and tree.arrival(finding.slot) > finding.mark
    if (is_moved_folder or costs[at].left_out > 0) and findings[parent].slot != root {
      costs[parent].left_out = above_moved_folder
    }
  }

  costs
}

// Returns the mark as of the present that each surveyed folder is to have.
fn choose_all(tree: Tree, findings: [Finding], kept: [Revision], costs: [Costs]) -> List<Revision> {
  spec applies = kept.size == findings.size and kept.all(mark => mark <= tree.now())

  proved require is_outline(findings, tree, root)
  claim result.size == findings.size, if applies { all_suit(tree, findings, kept, result) }

  proof nothing_is_later(tree)
  var chosen = List.filled(findings.size, own_mark(tree, kept[0], costs[0]).mark)
  for at, finding in findings {
    invariant chosen.size == findings.size, if applies { chosen.all(mark => mark <= tree.now()) }
    invariant if applies {
      every done in 0..max(at, 1) { suits(tree, findings[done].slot, kept[done], chosen[done]) }
    }

    parent = finding.parent else continue
    chosen[at] = choose(tree, finding.slot, kept[at], costs[at], chosen[parent]).mark
  }

  chosen
}

// Returns the marks of the items for which what they'll inherit won't do.
fn exceptions(
  findings: [Finding],
  kept: [Revision],
  chosen: [Revision],
  show_the_same: fn(Slot, Revision, Revision) -> Bool,
) -> Map<Slot, Revision> {
  proved require findings.all_distinct(finding => finding.slot)
  claim are_exceptions(result, findings, kept, chosen, show_the_same)

  var items = Map<Slot, Revision>()
  for at, finding in findings {
    invariant are_exceptions(items, findings[..at], kept, chosen, show_the_same)

    parent = finding.parent else continue
    inherited = if chosen[parent] == kept[parent] { finding.inherited.mark } else { chosen[parent] }
    if not show_the_same(finding.slot, finding.mark, inherited) {
      items[finding.slot] = finding.mark
    }
  }

  items
}

// Replaces the marks as of the present with the chosen ones.
fn Marks.write_present(edit self, findings: [Finding], chosen: [Revision], now: Revision) {
  proved require findings.all_distinct(finding => finding.slot), chosen.size == findings.size
  claim identical(@items, old @items), @writes(old self, findings, chosen, now)

  @retain_folder_marks(mark => mark.as_of < now)
  for at, finding in findings {
    invariant every folder: Slot, as_of: Revision {
      if as_of < now {
        @own(folder, as_of) == (old self).own(folder, as_of)
      } else {
        @own(folder, as_of) is none or (as_of == now and has_finding(findings[..at], folder))
      }
    }

    is_needed = if finding.parent is some(parent) {
      chosen[at] != chosen[parent]
    } else {
      chosen[at] > @floor
    }

    if is_needed {
      @insert(FolderMark { folder: finding.slot, as_of: now, mark: chosen[at] })
    }
  }
}

// Returns what the marks as of the present give each surveyed folder, or the floor if they don't
// reach it. A folder that keeps this value keeps whatever the older marks give it, too.
fn Marks.present_marks(self, tree: Tree, findings: [Finding]) -> List<Revision> {
  proved require is_outline(findings, tree, root)
  claim if @is_by(tree.now()) { @are_present(result, findings, tree) }

  now = tree.revision()
  var marks = List.filled(findings.size, @floor)
  for at, finding in findings {
    invariant marks.size == findings.size,
      every later in at..findings.size { marks[later] == @floor }
    invariant if @is_by(now) {
      every done in 0..at {
        max(@floor, marks[done]) == @present(tree, findings[done].slot) and marks[done] <= now
      }
    }

    proof found_slot_exists(findings, tree, at)
    proof present_through_parent(self, tree, finding.slot)
    if @mark_as_of(finding.slot, now) is some(mark) {
      marks[at] = mark
    } else if finding.parent is some(parent) {
      marks[at] = marks[parent]
    }
  }

  marks
}

// Chooses between the mark that a folder inherits and one of its own. The children that the survey
// left out haven't changed since they were read, so keeping and raising both suit them.
fn choose(tree: Tree, slot: Slot, kept: Revision, costs: Costs, inherited: Revision) -> Choice {
  claim suits(tree, slot, kept, result.mark), result.mark <= max(max(kept, inherited), tree.now())

  proof nothing_is_later(tree)
  own = own_mark(tree, kept, costs)
  cost = if inherited == kept or not tree.has_children(slot) {
    costs.kept
  } else if inherited >= tree.latest(slot) {
    costs.raised
  } else {
    return own
  }

  if (cost, own.mark) <= (own.cost, inherited) { Choice { mark: inherited, cost } } else { own }
}

// Here and in `choose`, a tie goes to the later mark, which makes later surveys shorter.
fn own_mark(tree: Tree, kept: Revision, costs: Costs) -> Choice {
  if costs.raised <= costs.kept + costs.left_out {
    Choice { mark: tree.revision(), cost: costs.raised + one_mark }
  } else {
    Choice { mark: kept, cost: costs.kept + costs.left_out + one_mark }
  }
}

// Finds what the floor wouldn't do for, each with the highest mark that covers it.
fn Marks.needs(
  self,
  tree: Tree,
  findings: [Finding],
  show_the_same: fn(Slot, Revision, Revision) -> Bool,
) -> List<Use> {
  spec applies = @is_full_survey(findings, tree) and is_likeness(tree, show_the_same)

  claim if applies {
    @are_uses(result, tree, findings, show_the_same) and result.all(use => @has(use.mark))
  }

  var uses = List<Use>()
  for at, finding in findings {
    invariant if applies {
      uses.all(use => @is_sound_use(use, tree, findings, show_the_same) and @has(use.mark))
    }

    invariant if applies {
      every done in 0..at { @is_served(uses, done, findings[done], tree, show_the_same) }
    }

    if @is_needed_beneath(tree, finding, show_the_same) {
      uses.push(Use { folder: at, item: none, mark: finding.beneath })
    }

    parent = finding.parent else continue
    if @is_needed_by_item(tree, finding, show_the_same) {
      uses.push(Use { folder: parent, item: at, mark: finding.inherited })
    }
  }

  uses
}

inline fn Marks.is_needed_beneath(
  self,
  tree: Tree,
  finding: Finding,
  _show_the_same: fn(Slot, Revision, Revision) -> Bool,
) -> Bool {
  claim if @is_exact(tree, finding) {
    will_do(
      tree,
      finding,
      false,
      if result { finding.beneath.mark } else { @floor },
      _show_the_same,
    )
      and (not result
        or (@has(finding.beneath) and @backs(tree, finding.slot, true, finding.beneath)))
  }

  proof if @is_exact(tree, finding) {
    found_mark_backs(self, self, tree, finding.slot, true, finding.beneath)
  }

  finding.beneath.mark > @floor
    and tree.latest_child_by(finding.slot, finding.beneath.mark) > @floor
}

inline fn Marks.is_needed_by_item(
  self,
  tree: Tree,
  finding: Finding,
  show_the_same: fn(Slot, Revision, Revision) -> Bool,
) -> Bool {
  spec applies = @is_exact(tree, finding)
    and is_likeness(tree, show_the_same)
    and tree.above(finding.slot) is not none

  claim if applies and result {
    will_do(tree, finding, true, finding.inherited.mark, show_the_same)
      and @has(finding.inherited)
      and @backs(tree, finding.slot, false, finding.inherited)
  }

  claim if applies and not result {
    @items.has(finding.slot) or will_do(tree, finding, true, @floor, show_the_same)
  }

  Finding { slot, mark, inherited, .. } = finding
  proof if applies { found_mark_backs(self, self, tree, slot, false, inherited) }

  inherited.mark > @floor
    and show_the_same(slot, mark, inherited.mark)
    and not show_the_same(slot, mark, @floor)
}

// Items that left a folder between different visits may all have been read by the first. So this
// takes the earliest marks first, and adds a later one only where those won't do.
fn Marks.uses(
  self,
  tree: Tree,
  findings: [Finding],
  show_the_same: fn(Slot, Revision, Revision) -> Bool,
) -> List<Use> {
  spec applies = @is_full_survey(findings, tree) and is_likeness(tree, show_the_same)

  claim if applies { @are_uses(result, tree, findings, show_the_same) }

  // The marks that leave branches out have to be there from the start.
  var taken = Marks { floor: @floor, folders: @folders, items: Map() }
  taken.retain_folder_marks(mark => mark.mark < mark.as_of)
  var is_taken = Set.of(taken.dated_marks())
  var uses = @needs(tree, findings, show_the_same)
  spec needs = uses
  uses.sort_by_int(use => use.mark.mark)
  spec sorted = uses
  for at in 0..uses.size {
    invariant uses.size == sorted.size,
      every later in at..uses.size { uses[later] == sorted[later] }
    invariant every i, use in uses {
      use.item == sorted[i].item and use.folder == sorted[i].folder
    }

    invariant if applies {
      taken.is_base_of(self) and uses.all(use => @is_sound_use(use, tree, findings, show_the_same))
    }

    use = uses[at]
    if is_taken.has(use.mark) { continue }
    if taken.substitute(use, tree, findings, show_the_same) is some(earlier) {
      proof if applies {
        found_mark_backs(
          self,
          taken,
          tree,
          findings[use.item else use.folder].slot,
          use.item is none,
          earlier,
        )
      }

      uses[at].mark = earlier
    } else {
      prove if applies { @has(use.mark) }
      taken.insert(use.mark)
      is_taken.add(use.mark)
    }
  }

  prove every at: Int, is_item: Bool {
    has_use(sorted, at, is_item) or not has_use(needs, at, is_item)
  }

  prove every at: Int, is_item: Bool {
    has_use(uses, at, is_item) or not has_use(sorted, at, is_item)
  }

  uses
}

// Returns the one of these marks that covers a use, if it will do.
inline fn Marks.substitute(
  self,
  use: Use,
  tree: Tree,
  findings: [Finding],
  show_the_same: fn(Slot, Revision, Revision) -> Bool,
) -> FolderMark? {
  spec finding = findings[use.item else use.folder]
  spec is_item = use.item is not none

  claim if result is some(earlier) {
    @is_reached(tree, finding.slot, not is_item, earlier)
      and (will_do(tree, finding, is_item, earlier.mark, show_the_same)
        or not will_do(tree, finding, is_item, use.mark.mark, show_the_same))
  }

  Finding { slot, mark, .. } = findings[use.item else use.folder]
  if use.item is none {
    earlier = @beneath(tree, slot)
    if earlier.mark >= tree.latest_child_by(slot, use.mark.mark) { earlier } else { none }
  } else {
    earlier = @inherited(tree, slot)
    if show_the_same(slot, mark, earlier.mark) { earlier } else { none }
  }
}

fn Marks.drop_unused(edit self, tree: Tree, show_the_same: fn(Slot, Revision, Revision) -> Bool) {
  spec applies = (old self).is_by(tree.now()) and is_likeness(tree, show_the_same)

  claim if applies { @shows_as(old self, tree, show_the_same) }

  proof if applies { shows_as_itself(self, tree, show_the_same) }
  if @folders.is_empty() { return }
  findings = @survey_all(tree)
  uses = @uses(tree, findings, show_the_same)
  @keep_used(Set.of(uses.map(use => use.mark)))
  prove if applies { @keeps_uses(old self, uses, tree, findings, show_the_same) }
  prove every slot: Slot {
    if applies and tree.above(slot) is not none {
      show_the_same(slot, (old self).mark_of(tree, slot), @mark_of(tree, slot))
    }
  } by {
    thinning_shows_the_same(old self, self, uses, tree, findings, show_the_same, slot)
  }
}

// A mark also stays if it may be leaving a branch out of a higher one that's in use.
fn Marks.keep_used(edit self, used: Set<FolderMark>) {
  claim @is_thinned(old self), every mark in used { @has(mark) or not (old self).has(mark) }

  var highest = Map<Revision, Revision>()
  for mark in used {
    invariant every done in used {
      _rest.has(done) or done.mark <= (highest.get(done.as_of) else 0)
    }

    highest[mark.as_of] = max(mark.mark, highest.get(mark.as_of) else 0)
  }

  @retain_folder_marks(mark => used.has(mark) or mark.mark < (highest.get(mark.as_of) else 0))
}
