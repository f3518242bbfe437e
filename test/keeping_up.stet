// Checks that a large backlog leaves a reader with few marks, and with quick calls.
import unseen { Receipt }
import ./checks { check, within_limit }
import /tests/workspaces { IntWorkspace, through_bytes }

const item_count = 200_000
const reader_count = 1000
const max_marks_after_large_backlog = 50
const ann = 0
const bob = -1

fn check_marks(workspace: IntWorkspace) {
  marks = workspace.mark_count(ann)
  if marks > max_marks_after_large_backlog { panic("expected few marks, but got {marks}") }
}

// Ann dips into a backlog, marks it all read, and then reads each new item as it comes.
fn after_a_backlog(joins_late: Bool, marks_pages: Bool) {
  var workspace = IntWorkspace.new()
  if not joins_late { workspace.add_reader(ann) }
  for item in 0..item_count { workspace.add(bob, item, none, 0) }
  workspace.add_reader(ann, is_all_new: true)
  for item in 0..20 { workspace.mark_read(ann, item, workspace.revision) }
  workspace.mark_folder_read(ann, none, workspace.revision)
  workspace.forget_before(workspace.revision)
  within_limit("keep up with 49000 items", 2s, () => {
    for item in item_count..item_count + 49_000 {
      workspace.add(bob, item, none, 0)
      if marks_pages {
        workspace.mark_page_read(ann, workspace.feed(ann, none, 10).receipt)
      } else {
        workspace.mark_read(ann, item, workspace.revision)
      }

      check(workspace.count(ann), 0)
      check_marks(workspace)
    }
  })
}

fn all_but_one(per_folder: Int) {
  var workspace = IntWorkspace.new()
  workspace.add_reader(ann)
  for item in 0..item_count {
    workspace.add(bob, item, if item == 0 { none } else { (item - 1) / per_folder }, 0)
  }

  for item in 0..item_count - 1 { workspace.mark_read(ann, item, workspace.revision) }
  workspace.forget_before(workspace.revision)
  check(workspace.count(ann), 1)
  check_marks(workspace)
}

fn all_edited(folder_of: fn(Int) -> Int?) -> IntWorkspace {
  var workspace = IntWorkspace.new()
  for item in 0..item_count { workspace.add(bob, item, folder_of(item), 0) }
  for reader in 0..reader_count { workspace.add_reader(reader) }
  for item in 0..item_count { workspace.update(bob, item, 1) }
  workspace
}

fn after_a_load() {
  var workspace = through_bytes(all_edited(_ => none))
  within_limit("open an item for each reader, after a load", 1s, () => {
    for reader in 0..reader_count { workspace.mark_read(reader, 0, workspace.revision) }
  })

  check(workspace.count(ann), item_count - 1)
}

// What each reader does first after a load.
table Visits | count: Int {
  folder     | 1
  items      | 40
  page       | 40
  folders    | 40
}

// The readers keep their marks from one load to the next, so they have more each time.
fn after_each_load() {
  var workspace = all_edited(item => if item < 2000 { none } else { item % 2000 }), first = 0
  for visits in Visits.all[..] + Visits.all {
    workspace = through_bytes(workspace)
    ids = List.filled_by(visits.count, n => first + n)
    first += visits.count
    revision = workspace.revision
    receipt = Receipt { revision, items: ids }
    within_limit("mark each reader's {visits.name}, after a load", 2s, () => {
      for reader in 0..reader_count {
        match visits {
          :items => for id in ids { workspace.mark_read(reader, id, revision) }
          :page => workspace.mark_page_read(reader, receipt)
          :folder | :folders => for id in ids { workspace.mark_folder_read(reader, id, revision) }
        }
      }
    })
  }

  check(workspace.count(ann), item_count - 160 - 82 * 99)
}

// A tidy has raised these readers' marks, and left out the folder that holds their backlog.
fn after_a_tidy_and_a_load() {
  var workspace = IntWorkspace.new(), readers = 40
  for reader in 0..readers { workspace.add_reader(reader) }
  for item in 0..item_count {
    workspace.add(bob, item, if item <= 20 { none } else { 0 }, 0)
  }

  for reader in 0..readers {
    for item in 0..=20 { workspace.mark_read(reader, item, workspace.revision) }
  }

  workspace = through_bytes(workspace)
  within_limit("open an item for each reader, after a tidy and a load", 300ms, () => {
    for reader in 0..readers { workspace.mark_read(reader, 21, workspace.revision) }
  })

  check(workspace.count(ann), item_count - 22)
}

fn loaded_for_each_visit() {
  var workspace = IntWorkspace.new()
  workspace.add_reader(ann)
  for item in 0..2000 {
    workspace.add(bob, item, none, 0)
    workspace = through_bytes(workspace)
    workspace.mark_read(ann, item, workspace.revision)
    check_marks(workspace)
  }
}

fn main() {
  after_a_backlog(joins_late: false, marks_pages: false)
  after_a_backlog(joins_late: true, marks_pages: false)
  after_a_backlog(joins_late: false, marks_pages: true)
  for per_folder in [2, 4] { all_but_one(per_folder) }
  loaded_for_each_visit()
  after_each_load()
  after_a_load()
  after_a_tidy_and_a_load()
}
