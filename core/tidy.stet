// Rewrites a reader's marks in fewer entries, without changing what they've seen.
//
// Each folder can keep the mark that it has, or be raised to the present. Keeping it needs an
// exception for each item that was read since, and raising it needs one for each that's unread.
// This finds the cheapest choice for every folder at once, by counting up from the leaves.
part of marks

// The number of exceptions needed beneath a folder, if its mark is kept and if it's raised.
data Costs { kept: Int = 0, raised: Int = 0 }

// A mark for a folder, and the number of exceptions that it takes, including its own.
data Choice { mark: Revision, cost: Int }

// A tidy looks at every item in a survey, so the next waits for a visit for each few of those.
const items_per_visit = 4
const min_visits_between_tidies = 16

// Call this after each visit. It tidies often enough to keep the marks small, and seldom enough to
// cost a visit only a few steps on average.
pub fn Marks.tidy_if_due(
  edit self,
  tree: Tree,
  show_the_same: fn(Slot, Revision, Revision) -> Bool,
) {
  if @visits_until_tidy > 0 { @visits_until_tidy -= 1 } else { @tidy(tree, show_the_same) }
}

// `show_the_same` says whether the reader would know the same of an item with either of two marks.
fn Marks.tidy(edit self, tree: Tree, show_the_same: fn(Slot, Revision, Revision) -> Bool) {
  now = tree.latest(root)
  visits = @survey(tree, root, Set())
  var costs = List.filled(visits.size, Costs {})
  for at, visit in reverse visits {
    parent = visit.parent else continue
    kept = visits[parent].folder_mark
    costs[parent].kept += choose(tree, visit, costs[at], kept).cost
    costs[parent].raised += choose(tree, visit, costs[at], now).cost
    if not show_the_same(visit.slot, visit.mark, kept) { costs[parent].kept += 1 }
    if not show_the_same(visit.slot, visit.mark, now) { costs[parent].raised += 1 }
  }

  floor = own_mark(tree, visits[0], costs[0]).mark
  self = Marks.new(floor)
  @visits_until_tidy += visits.size / items_per_visit
  var folder_marks = List.filled(visits.size, floor)
  for at, visit in visits {
    inherited = folder_marks[visit.parent else continue]
    folder_marks[at] = choose(tree, visit, costs[at], inherited).mark
    if folder_marks[at] != inherited { @folders[visit.slot] = folder_marks[at] }
    if not show_the_same(visit.slot, visit.mark, inherited) { @items[visit.slot] = visit.mark }
  }
}

// Chooses between the mark that a folder inherits and one of its own. The children that the survey
// left out haven't changed since the folder's old mark, so that mark and the present both suit
// them.
fn choose(tree: Tree, visit: Visit, costs: Costs, inherited: Revision) -> Choice {
  own = own_mark(tree, visit, costs)
  cost = if inherited == visit.folder_mark or not tree.has_children(visit.slot) {
    costs.kept
  } else if inherited >= tree.latest(visit.slot) {
    costs.raised
  } else {
    return own
  }

  if cost <= own.cost { Choice { mark: inherited, cost } } else { own }
}

// A tie goes to the present, which makes later surveys shorter.
fn own_mark(tree: Tree, visit: Visit, costs: Costs) -> Choice {
  if costs.raised <= costs.kept {
    Choice { mark: tree.latest(root), cost: costs.raised + 1 }
  } else {
    Choice { mark: visit.folder_mark, cost: costs.kept + 1 }
  }
}
