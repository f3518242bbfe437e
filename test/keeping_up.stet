// Checks that a large backlog leaves a reader with few marks, and with quick calls.
import unseen { Workspace }

type Office = Workspace<Int, Int, Int>

const item_count = 200_000
const handful = 50
const ann = 0
const bob = -1

fn check(actual: Int, expected: Int) {
  if actual != expected { panic("expected {expected}, but got {actual}") }
}

fn check_marks(workspace: Office) {
  marks = workspace.mark_count(ann)
  if marks > handful { panic("expected a handful of marks, but got {marks}") }
}

fn within_limit<E>(label: Str, limit: Duration, work: fn() fails E) fails E {
  start = Clock.monotonic()
  work()
  time = Clock.monotonic() - start
  Console.print("{"{time.ms()}".pad_start(6)} ms  {label}")
  if time > limit { panic("it should take under {limit} to {label}") }
}

// Ann dips into a backlog, marks it all read, and then reads each new item as it comes.
fn after_a_backlog(joins_late: Bool, marks_pages: Bool) {
  var workspace = Office.new()
  if not joins_late { workspace.add_reader(ann) }
  for item in 0..item_count { workspace.add(bob, item, none, 0) }
  workspace.add_reader(ann, is_all_new: true)
  for item in 0..20 { workspace.mark_read(ann, item, workspace.revision) }
  workspace.mark_folder_read(ann, none, workspace.revision)
  workspace.forget_before(workspace.revision)
  within_limit("keep up with 49000 items", 2s, () => {
    for item in item_count..item_count + 49_000 {
      workspace.add(bob, item, none, 0)
      if marks_pages {
        workspace.mark_page_read(ann, workspace.feed(ann, none, 10).receipt)
      } else {
        workspace.mark_read(ann, item, workspace.revision)
      }

      check(workspace.count(ann), 0)
      check_marks(workspace)
    }
  })
}

fn all_but_one(per_folder: Int) {
  var workspace = Office.new()
  workspace.add_reader(ann)
  for item in 0..item_count {
    workspace.add(bob, item, if item == 0 { none } else { (item - 1) / per_folder }, 0)
  }

  for item in 0..item_count - 1 { workspace.mark_read(ann, item, workspace.revision) }
  workspace.forget_before(workspace.revision)
  check(workspace.count(ann), 1)
  check_marks(workspace)
}

fn main() {
  after_a_backlog(joins_late: false, marks_pages: false)
  after_a_backlog(joins_late: true, marks_pages: false)
  after_a_backlog(joins_late: false, marks_pages: true)
  for per_folder in [2, 4] { all_but_one(per_folder) }
}
