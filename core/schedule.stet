// Decides when a reader's marks are tidied. Nothing here affects what they've seen.
//
// A tidy looks at the reader's whole backlog, so after one, the next waits for enough visits to pay
// for that. But a backlog can go at a stroke, and by calls that never touch the marks. So a few of
// its items are watched, and the wait ends once those have been read. They're chosen at random, so
// that in whatever order the backlog is read, most of it has typically gone by then.
//
// None of that is saved. So after a load, a visit first takes a short look at the backlog, and puts
// the tidy off if it's large.
part of marks

const items_per_visit = 4
const min_visits_between_tidies = 16

// A folder gains an extra mark when it's visited again after something has left it. Only a tidy can
// tell whether the earlier mark is still needed, and few are, so these bring one on much sooner.
const items_per_extra_mark = 1024

// Up to this many marks aren't worth an early tidy.
const few_marks = 16

const watched_count = 4

data Schedule {
  visits_since_tidy: Int = 0,
  visits_left: Int = min_visits_between_tidies,
  extra_marks_left: Int = min_visits_between_tidies,
  watched: List<Slot> = [],  // Items that the reader was behind on when the wait began.
  is_guess: Bool = false,    // The marks haven't been tidied since they were loaded.
}

fn Schedule.after_load(mark_count: Int) -> Schedule {
  Schedule {
    visits_left: 0,
    extra_marks_left: min_visits_between_tidies + mark_count,
    is_guess: true,
  }
}

// What has just happened, which may make a tidy due. One that's `paid_for` is made at any cost.
pub type Occasion = visit | forgetting | paid_for

// Tidies often enough to keep the marks small, and seldom enough to cost a visit only a few steps
// on average.
pub fn Marks.tidy_if_due(
  edit self,
  tree: Tree,
  occasion: Occasion,
  show_the_same: fn(Slot, Revision, Revision) -> Bool,
) {
  spec applies = (old self).is_by(tree.now()) and is_likeness(tree, show_the_same)

  claim if applies { @shows_as(old self, tree, show_the_same) }

  is_due = match occasion {
    :visit => @count_visit(tree, show_the_same)
    :forgetting => @is_worth_tidying(tree, show_the_same)
    :paid_for => true
  }

  proof same_folders_inherit_the_same(old self, self, tree)
  proof if applies { shows_as_itself(self, tree, show_the_same) }
  if is_due { @tidy(tree, show_the_same) }
}

pub fn Marks.are_many(self) -> Bool { @count() > few_marks }

// Returns whether a tidy is due.
fn Marks.count_visit(
  edit self,
  tree: Tree,
  show_the_same: fn(Slot, Revision, Revision) -> Bool,
) -> Bool {
  claim identical(self, Marks { ..old self, schedule: @schedule })

  @schedule.visits_since_tidy += 1
  @schedule.visits_left -= 1
  if @schedule.extra_marks_left <= 0 { return true }
  if @schedule.visits_left >= 0 and not @has_read_watched(tree, show_the_same) { return false }
  if not @schedule.is_guess { return true }

  limit = @backlog_limit()
  backlog = @backlog(tree, limit, show_the_same)
  if backlog.size < limit { return true }
  @schedule.visits_left = limit / items_per_visit
  @schedule.watched = some_of(tree, backlog, watched_count)
  false
}

// Stops watching the items that have been read, and returns true as the last of them goes.
fn Marks.has_read_watched(
  edit self,
  tree: Tree,
  show_the_same: fn(Slot, Revision, Revision) -> Bool,
) -> Bool {
  claim identical(self, Marks { ..old self, schedule: @schedule })

  if @items.size + @folders.size <= few_marks or @schedule.watched.is_empty() { return false }
  while @schedule.watched.last() is some(slot) {
    if tree.has(slot) and is_behind(tree, slot, @mark(tree, slot), show_the_same) { return false }
    _ = @schedule.watched.pop()
  }

  true
}

// Whether the reader would know more of an item if they opened it now. It may have no badge.
fn is_behind(
  tree: Tree,
  slot: Slot,
  mark: Revision,
  show_the_same: fn(Slot, Revision, Revision) -> Bool,
) -> Bool {
  slot != root and not show_the_same(slot, mark, tree.revision())
}

fn Marks.is_worth_tidying(
  self,
  tree: Tree,
  show_the_same: fn(Slot, Revision, Revision) -> Bool,
) -> Bool {
  is_tidy = @schedule.visits_since_tidy == 0 and not @schedule.is_guess
  if is_tidy or not @are_many() { return false }
  limit = @backlog_limit()
  @backlog(tree, limit, show_the_same).size < limit
}

// A tidy of a smaller backlog has been paid for by the visits, or else will halve the marks, since
// it needn't leave more than one for each item.
fn Marks.backlog_limit(self) -> Int {
  items_per_visit * (min_visits_between_tidies + @schedule.visits_since_tidy) + @count() / 2
}

// Returns the items that the reader is behind on. Unlike a survey, it stops once it has `limit`.
fn Marks.backlog(
  self,
  tree: Tree,
  limit: Int,
  show_the_same: fn(Slot, Revision, Revision) -> Bool,
) -> List<Slot> {
  // A mark that's behind can be in a branch that hasn't changed, so the search starts from each.
  var behind = @items.keys().filter(slot => is_behind(tree, slot, @items[slot], show_the_same))
  tops = [root] + @folders.keys().filter(folder => folder != root and tree.has(folder))
  var folders = tops.map(folder => (folder, @beneath(tree, folder)))
  while folders.pop() is some((folder, beneath)) {
    var next = tree.newest_child(folder)
    while next is some(slot) and tree.latest(slot) > beneath.mark {
      invariant next is none or tree.above(next else root) == folder

      if behind.size >= limit { return behind }
      inherited = @passed_down(tree, folder, beneath, slot)
      if not @items.has(slot) and is_behind(tree, slot, inherited.mark, show_the_same) {
        behind.push(slot)
      }

      if tree.has_children(slot) and not @folders.has(slot) { folders.push((slot, inherited)) }
      next = tree.older_sibling(slot)
    }
  }

  behind
}

// `findings` is the survey that a tidy began with.
fn Marks.next_schedule(
  self,
  tree: Tree,
  findings: [Finding],
  show_the_same: fn(Slot, Revision, Revision) -> Bool,
) -> Schedule {
  var size = findings.size
  var watched = some_of(tree, findings, 4 * watched_count)
    .filter(finding => is_behind(tree, finding.slot, finding.mark, show_the_same))

  // If most of it had been read, the next tidy may have far less to look at.
  if watched.size < watched_count {
    left = @survey_all(tree)
    size = left.size
    behind = left.filter(finding => is_behind(tree, finding.slot, finding.mark, show_the_same))
    watched = some_of(tree, behind, watched_count)
  }

  Schedule {
    visits_left: min_visits_between_tidies + size / items_per_visit,
    extra_marks_left: min_visits_between_tidies + @count() + size / items_per_extra_mark,
    watched: watched.first_items(watched_count).map(finding => finding.slot),
  }
}

// Draws at random, but always alike for the same workspace.
fn some_of<T: Copy + Owned>(tree: Tree, all: [T], count: Size) -> List<T> {
  if all.is_empty() { return [] }
  var rng = random.new(tree.revision() + all.size)
  List.filled_by(count, _ => all[rng.below(all.size)])
}
