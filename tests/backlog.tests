// Whatever backlog a reader once had, and however it went, their marks end up small.
import random
import ./workspaces { IntWorkspace, through_bytes }

const ann = 0
const bob = -1
const backlog = 0  // The folder that holds it.
const news = -1
const size = 2000
const max_marks_after_backlog = 25

// How the backlog came to be unseen, or in the last case, to look as though it might be.
type Cause = added | edited | joined_late | written_by_her

type Clearing = whole_workspace | its_folder | singly | by_pages | her_edits | her_removal

// Each folder has from one to all of the items, and some shapes have long chains.
fn with_backlog(cause: Cause, edit rng: random.Rng) -> IntWorkspace {
  var workspace = IntWorkspace.new()
  for folder in [backlog, news] { workspace.add(bob, folder, none, 0) }
  if cause is :added | :written_by_her { workspace.add_reader(ann) }
  per_folder = [2, 3, 4, 10, size][rng.below(5)]
  chain = [1, 1, 20][rng.below(3)]
  for item in 1..=size {
    folder = if item % chain == 0 { (item - 1) / per_folder } else { item - 1 }
    workspace.add(if cause is :written_by_her { ann } else { bob }, item, folder, 0)
  }

  workspace.add_reader(ann, is_all_new: cause is :joined_late)
  if cause is :edited {
    for item in 1..=size { workspace.update(bob, item, 1) }
  }

  workspace
}

fn in_some_order(edit rng: random.Rng) -> List<Int> {
  var items = List.filled_by(size + 1, item => item)
  match rng.below(3) {
    0 => items.reverse()
    1 => rng.shuffle(edit items)
    else => {}
  }

  items
}

fn open(edit workspace: IntWorkspace, items: [Int]) {
  for item in items { workspace.mark_read(ann, item, workspace.revision) }
}

fn mark_first_page(edit workspace: IntWorkspace) {
  workspace.mark_page_read(ann, workspace.feed(ann, none, 300).receipt)
}

fn clear(edit workspace: IntWorkspace, clearing: Clearing, items: [Int]) {
  match clearing {
    :whole_workspace => workspace.mark_folder_read(ann, none, workspace.revision)
    :its_folder => workspace.mark_folder_read(ann, backlog, workspace.revision)
    :singly => open(edit workspace, items)
    :by_pages => while workspace.count(ann) > 0 { mark_first_page(edit workspace) }
    :her_edits => for item in items { workspace.update(ann, item, 2) }
    :her_removal => workspace.remove(ann, backlog)
  }
}

fn maybe_reload(edit workspace: IntWorkspace, edit rng: random.Rng) {
  if rng.chance(0.3) { workspace = through_bytes(workspace) }
}

test "a reader who has caught up and keeps up has few marks, whatever backlog they had" {
  set_time_limit(120s)
  var rng = random.new(each(0..200))
  cause = Cause.all[rng.below(Cause.all.size)]
  var workspace = with_backlog(cause, edit rng)
  items = in_some_order(edit rng)
  open(edit workspace, items[..[20, 200, rng.below(size)][rng.below(3)]])
  maybe_reload(edit workspace, edit rng)
  clearing = Clearing.all[rng.below(Clearing.all.size)]
  clear(edit workspace, clearing, items)
  open(edit workspace, [backlog, news])

  // As README.md says, new items that were removed are a backlog until they're forgotten.
  were_never_seen = clearing is :her_removal and cause is :added | :joined_late
  if rng.chance(0.3) or were_never_seen { workspace.forget_before(workspace.revision) }
  maybe_reload(edit workspace, edit rng)
  marks_pages = rng.chance(0.3)
  for item in size + 1..size + 100 {
    workspace.add(bob, item, news, 0)
    if marks_pages { mark_first_page(edit workspace) } else { open(edit workspace, [item]) }
    expect workspace.count(ann) == 0
    expect workspace.mark_count(ann) <= max_marks_after_backlog
  }
}

test "once history is forgotten, a reader with a few items left has few marks" {
  set_time_limit(120s)
  var rng = random.new(each(0..100))
  var workspace = with_backlog([Cause.added, :edited, :joined_late][rng.below(3)], edit rng)
  open(edit workspace, in_some_order(edit rng)[..size - rng.below(10)])
  maybe_reload(edit workspace, edit rng)
  before = workspace.changes(ann)
  workspace.forget_before(workspace.revision - rng.below(2) * size)
  expect workspace.changes(ann) == before
  expect workspace.mark_count(ann) <= max_marks_after_backlog
}

// With no backlog, that holds even if someone else always makes the first visit after the load.
test "marks stay small in an app that loads its workspace for each visit, even with a backlog" {
  set_time_limit(120s)
  var rng = random.new(each(0..12))
  var workspace = with_backlog(Cause.all[rng.below(Cause.all.size)], edit rng)
  cy = 1
  workspace.add_reader(cy)
  is_second = rng.chance(0.3)
  if is_second { clear(edit workspace, :its_folder, []) }
  for item in size + 1..size + 60 {
    workspace.add(bob, item, news, 0)
    workspace = through_bytes(workspace)
    if is_second { workspace.mark_read(cy, item, workspace.revision) }
    open(edit workspace, [item])
    expect workspace.mark_count(ann) <= max_marks_after_backlog
  }
}
