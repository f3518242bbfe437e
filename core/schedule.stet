// Decides when a reader's marks are tidied. Nothing here affects what they've seen.
//
// A tidy looks at the reader's whole backlog, so after one, the next waits for enough visits to pay
// for that. But a backlog can go at a stroke, and by calls that never touch the marks. So a few of
// its items are watched, and the wait ends once those have been read. They're chosen at random, so
// that in whatever order the backlog is read, most of it has typically gone by then.
part of marks

const items_per_visit = 4
const min_visits_between_tidies = 16

// A folder gains an extra mark when it's visited again after something has left it. Only a tidy can
// tell whether the earlier mark is still needed, and few are, so these bring one on much sooner.
const items_per_extra_mark = 1024

// Up to this many marks aren't worth an early tidy.
const few_marks = 16

const watched_count = 4

data Schedule {
  visits_since_tidy: Int = 0,
  visits_left: Int = min_visits_between_tidies,
  extra_marks_left: Int = min_visits_between_tidies,
  watched: List<Slot> = [],  // Items that the reader was behind on when the wait began.
}

// What has just happened, which may make a tidy due.
pub type Occasion = visit | forgetting

// Tidies often enough to keep the marks small, and seldom enough to cost a visit only a few steps
// on average.
pub fn Marks.tidy_if_due(
  edit self,
  tree: Tree,
  occasion: Occasion,
  show_the_same: fn(Slot, Revision, Revision) -> Bool,
) {
  spec applies = (old self).is_by(tree.now()) and is_likeness(tree, show_the_same)

  claim if applies { @shows_as(old self, tree, show_the_same) }

  if occasion is :visit { @count_visit(tree, show_the_same) }
  proof same_folders_inherit_the_same(old self, self, tree)
  proof if applies { shows_as_itself(self, tree, show_the_same) }
  is_due = match occasion {
    :visit => @schedule.visits_left < 0 or @schedule.extra_marks_left <= 0
    :forgetting => @is_worth_tidying(tree, show_the_same)
  }

  if is_due { @tidy(tree, show_the_same) }
}

fn Marks.count_visit(edit self, tree: Tree, show_the_same: fn(Slot, Revision, Revision) -> Bool) {
  claim identical(self, Marks { ..old self, schedule: @schedule })

  @schedule.visits_since_tidy += 1
  @schedule.visits_left -= 1
  if @items.size + @folders.size <= few_marks { return }
  while @schedule.watched.last() is some(slot) {
    if tree.has(slot) and is_behind(tree, slot, @mark(tree, slot), show_the_same) { return }
    _ = @schedule.watched.pop()
    if @schedule.watched.is_empty() { @schedule.visits_left = -1 }
  }
}

// Whether the reader would know more of an item if they opened it now. It may have no badge.
fn is_behind(
  tree: Tree,
  slot: Slot,
  mark: Revision,
  show_the_same: fn(Slot, Revision, Revision) -> Bool,
) -> Bool {
  slot != root and not show_the_same(slot, mark, tree.latest(root))
}

fn Marks.is_worth_tidying(
  self,
  tree: Tree,
  show_the_same: fn(Slot, Revision, Revision) -> Bool,
) -> Bool {
  if @schedule.visits_since_tidy == 0 or @count() <= few_marks { return false }
  limit = @backlog_limit()
  @backlog(tree, limit, show_the_same).size < limit
}

// A tidy of a smaller backlog has been paid for by the visits, or else will halve the marks, since
// it needn't leave more than one for each item.
fn Marks.backlog_limit(self) -> Int {
  items_per_visit * (min_visits_between_tidies + @schedule.visits_since_tidy) + @count() / 2
}

// Returns at most `limit` items that the reader is behind on, without looking at the rest. It may
// leave out those in a branch that hasn't changed, which have marks of their own.
fn Marks.backlog(
  self,
  tree: Tree,
  limit: Int,
  show_the_same: fn(Slot, Revision, Revision) -> Bool,
) -> List<Slot> {
  var behind = List<Slot>(), folders: List<(Slot, FolderMark)> = [(root, @beneath(tree, root))]
  while folders.pop() is some((folder, beneath)) {
    var next = tree.newest_child(folder)
    while next is some(slot) and tree.latest(slot) > beneath.mark {
      invariant next is none or tree.above(next else root) == folder

      if behind.size == limit { return behind }
      visit = @visit(tree, slot, none, @passed_down(tree, folder, beneath, slot))
      if is_behind(tree, slot, visit.mark, show_the_same) { behind.push(slot) }
      if tree.has_children(slot) { folders.push((slot, visit.beneath)) }
      next = tree.older_sibling(slot)
    }
  }

  behind
}

// `visits` is the survey that a tidy began with.
fn Marks.next_schedule(
  self,
  tree: Tree,
  visits: [Visit],
  show_the_same: fn(Slot, Revision, Revision) -> Bool,
) -> Schedule {
  var size = visits.size
  var watched = some_of(tree, visits, 4 * watched_count)
    .filter(visit => is_behind(tree, visit.slot, visit.mark, show_the_same))

  // If most of it had been read, the next tidy may have far less to look at.
  if watched.size < watched_count {
    left = @survey_all(tree)
    size = left.size
    behind = left.filter(visit => is_behind(tree, visit.slot, visit.mark, show_the_same))
    watched = some_of(tree, behind, watched_count)
  }

  Schedule {
    visits_left: min_visits_between_tidies + size / items_per_visit,
    extra_marks_left: min_visits_between_tidies + @count() + size / items_per_extra_mark,
    watched: watched.first_items(watched_count).map(visit => visit.slot),
  }
}

// Draws at random, but always alike for the same workspace.
fn some_of(tree: Tree, visits: [Visit], count: Size) -> List<Visit> {
  if visits.is_empty() { return [] }
  var rng = random.new(tree.latest(root) + visits.size)
  List.filled_by(count, _ => visits[rng.below(visits.size)])
}
