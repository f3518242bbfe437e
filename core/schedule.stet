// Decides when a reader's marks are tidied. The workspace only says what has happened, and nothing
// here affects what anyone has seen.
//
// A tidy looks at the reader's whole backlog, so after one, the next waits for enough visits to pay
// for that. But a backlog can go at a stroke, and by calls that never touch the marks. So a few of
// its items are watched, and the wait ends once those have been read. They're chosen at random, so
// that in whatever order the backlog is read, most of it has typically gone by then.
//
// None of that is saved. So after a load, a visit first takes a short look at the backlog, and puts
// the tidy off if it's large, unless it can use the load's spare tidy.
import random
import ./history { Revision }
import ./item { Slot }
import ./marks { Finding, Marks, is_behind, is_likeness, shows_as_itself }
import ./tree { Tree }

const items_per_visit = 4
const min_visits_between_tidies = 16

// A folder gains an extra mark when it's visited again after something has left it. Only a tidy can
// tell whether the earlier mark is still needed, and few are, so these bring one on much sooner.
const items_per_extra_mark = 1024

// Up to this many marks aren't worth an early tidy.
const few_marks = 16

const watched_count = 4

// One reader's wait for their next tidy.
pub type Schedule {
  visits_since_tidy: Int = 0,
  visits_left: Int = min_visits_between_tidies,
  extra_marks_left: Int = min_visits_between_tidies,
  watched: List<Slot> = [],  // Items that the reader was behind on when the wait began.
  is_untidied_since_load: Bool = false,
}

pub fn Schedule.new() -> Schedule { Schedule {} }

pub fn Schedule.after_load(marks: Marks) -> Schedule {
  exception_count = marks.count() - 1
  Schedule {
    visits_left: 0,
    extra_marks_left: min_visits_between_tidies + exception_count,
    is_untidied_since_load: true,
  }
}

// A load costs more than tidying one reader's marks, so it pays for one tidy, which goes to the
// first visitor who has many. A program that loads its workspace for each visit would otherwise
// never tidy beside a large backlog.
pub type SpareTidy { is_available: Bool }

pub fn SpareTidy.new() -> SpareTidy { SpareTidy { is_available: false } }

pub fn SpareTidy.after_load() -> SpareTidy { SpareTidy { is_available: true } }

// What has just happened, which may make a tidy due.
pub type Occasion = item_visit | folder_visit(MarksOnFolder) | forgetting

// How many marks a folder itself had before a visit, and has after it.
pub data MarksOnFolder { before: Int, after: Int }

// Tidies often enough to keep the marks small, and seldom enough to cost a visit only a few steps
// on average.
pub fn Schedule.tidy_if_due(
  edit self,
  edit marks: Marks,
  edit spare: SpareTidy,
  tree: Tree,
  occasion: Occasion,
  show_the_same: fn(Slot, Revision, Revision) -> Bool,
) {
  spec applies = (old marks).is_by(tree.now()) and is_likeness(tree, show_the_same)

  claim if applies { marks.shows_as(old marks, tree, show_the_same) }
  claim if occasion is :forgetting { identical(spare, old spare) }

  is_due = match occasion {
    :item_visit | :folder_visit(_) => {
      @count_visit(occasion)
      spare.spend_on(marks) or @update_wait(marks, tree, show_the_same)
    }
    :forgetting => @is_worth_tidying(marks, tree, show_the_same)
  }

  proof if applies { shows_as_itself(marks, tree, show_the_same) }
  if not is_due { return }

  // Leaving a branch out makes the marks depend on its moves, which isn't worth it if they're few.
  findings = marks.tidy(tree, may_leave_out: are_many(marks), show_the_same)
  self = Schedule.after_tidy(marks, tree, findings, show_the_same)
}

fn are_many(marks: Marks) -> Bool { marks.count() > few_marks }

// This is a rougher `are_many`, which leaves out the floor and a folder's extra marks. Counting
// those takes a step for each marked folder, which is too slow to do at every visit.
fn are_on_many_slots(marks: Marks) -> Bool { marks.items.size + marks.folders.size > few_marks }

// Returns whether it was spent.
fn SpareTidy.spend_on(edit self, marks: Marks) -> Bool {
  if not (@is_available and are_many(marks)) { return false }
  @is_available = false
  true
}

fn Schedule.count_visit(edit self, occasion: Occasion) {
  @visits_since_tidy += 1
  @visits_left -= 1
  if occasion is :folder_visit(counts) and counts.after > max(counts.before, 1) {
    @extra_marks_left -= 1
  }
}

// Returns true if the wait is over. After a load, a large backlog begins another wait instead.
fn Schedule.update_wait(
  edit self,
  marks: Marks,
  tree: Tree,
  show_the_same: fn(Slot, Revision, Revision) -> Bool,
) -> Bool {
  if @extra_marks_left <= 0 { return true }
  if @visits_left >= 0 {
    if not are_on_many_slots(marks) or @watched.is_empty() { return false }
    @stop_watching_read(marks, tree, show_the_same)
    if not @watched.is_empty() { return false }
  }

  if not @is_untidied_since_load { return true }
  limit = @backlog_limit(marks)
  backlog = marks.backlog(tree, limit, show_the_same)
  if backlog.size < limit { return true }
  @visits_left = limit / items_per_visit
  @watched = some_of(tree, backlog, watched_count)
  false
}

// Drops watched items until it comes to one that the reader is still behind on.
fn Schedule.stop_watching_read(
  edit self,
  marks: Marks,
  tree: Tree,
  show_the_same: fn(Slot, Revision, Revision) -> Bool,
) {
  while @watched.last() is some(slot) {
    if tree.has(slot) and is_behind(tree, slot, marks.mark(tree, slot), show_the_same) { return }
    _ = @watched.pop()
  }
}

fn Schedule.is_worth_tidying(
  self,
  marks: Marks,
  tree: Tree,
  show_the_same: fn(Slot, Revision, Revision) -> Bool,
) -> Bool {
  is_tidy = @visits_since_tidy == 0 and not @is_untidied_since_load
  if is_tidy or not are_many(marks) { return false }
  limit = @backlog_limit(marks)
  marks.backlog(tree, limit, show_the_same).size < limit
}

// A tidy of a smaller backlog has been paid for by the visits, or else will halve the marks, since
// it needn't leave more than one for each item.
fn Schedule.backlog_limit(self, marks: Marks) -> Int {
  items_per_visit * (min_visits_between_tidies + @visits_since_tidy) + marks.count() / 2
}

// `findings` is the survey that the tidy began with.
fn Schedule.after_tidy(
  marks: Marks,
  tree: Tree,
  findings: [Finding],
  show_the_same: fn(Slot, Revision, Revision) -> Bool,
) -> Schedule {
  var size = findings.size
  var watched = some_of(tree, findings, 4 * watched_count)
    .filter(finding => is_behind(tree, finding.slot, finding.mark, show_the_same))

  // If most of it had been read, the next tidy may have far less to look at.
  if watched.size < watched_count {
    left = marks.survey_all(tree)
    size = left.size
    behind = left.filter(finding => is_behind(tree, finding.slot, finding.mark, show_the_same))
    watched = some_of(tree, behind, watched_count)
  }

  Schedule {
    visits_left: min_visits_between_tidies + size / items_per_visit,
    extra_marks_left: min_visits_between_tidies + marks.count() + size / items_per_extra_mark,
    watched: watched.first_items(watched_count).map(finding => finding.slot),
  }
}

// Draws at random, but always alike for the same workspace.
fn some_of<T: Copy + Owned>(tree: Tree, all: [T], count: Size) -> List<T> {
  if all.is_empty() { return [] }
  var rng = random.new(tree.revision() + all.size)
  List.filled_by(count, _ => all[rng.below(all.size)])
}
