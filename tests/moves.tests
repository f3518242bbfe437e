// Forgetting frees the moves that nobody's marks depend on.
import random
import ./workspaces { IntWorkspace, through_bytes }

const bob = -1
const reader_count = 30

// The items from 0 keep moving among themselves. The quiet folders, from 100, hold nothing that
// moves once people are reading them, though they may be inside what does, or move themselves.
const busy_count = 6
const quiet = 100
const quiet_count = 6

fn moves_kept(workspace: IntWorkspace) -> Int {
  workspace.stand_in().past.values().sum(stays => stays.size)
}

fn busy_and_quiet_folders(edit rng: random.Rng) -> IntWorkspace {
  var workspace = IntWorkspace.new()
  for item in 0..busy_count { workspace.add(bob, item, none, 0) }
  for n in 0..quiet_count {
    workspace.add(bob, quiet + n, if n < 3 { none } else { quiet + rng.below(n) }, 0)
  }

  for reader in 0..=reader_count { workspace.add_reader(reader) }
  workspace
}

// Adds an item to a quiet folder, moves a busy item or one of the first quiet folders, and has a
// reader visit that folder.
fn play_round(edit workspace: IntWorkspace, round: Int, take rng: random.Rng) {
  folder = quiet + rng.below(quiet_count)
  workspace.add(bob, 1000 + round, folder, 0)
  if rng.chance(0.2) { workspace.remove(bob, 1000 + round) }
  mover = if rng.chance(0.2) { quiet + rng.below(2) } else { rng.below(busy_count) }
  destination = if rng.chance(0.3) { none } else { some(rng.below(busy_count)) }
  workspace.move(bob, mover, destination) catch :move_into_itself {}
  workspace.mark_folder_read(round % reader_count, folder, workspace.revision - rng.below(2))
}

test "visits to folders that hold nothing that moves keep no move from being forgotten" {
  set_time_limit(120s)
  var rng = random.new(each(0..40)), workspace = busy_and_quiet_folders(edit rng)

  // One reader may be away, with a mark from before an item was filed in a quiet folder.
  is_one_away = rng.chance(0.5)
  if is_one_away {
    workspace.add(bob, 50, 0, 0)
    workspace.mark_folder_read(reader_count, 0, workspace.revision)
    workspace.move(bob, 50, quiet + rng.below(quiet_count))
  }

  var remembering = copy workspace
  for round in 0..150 {
    seed = rng.below(1 << 30)
    play_round(edit workspace, round, random.new(seed))
    play_round(edit remembering, round, random.new(seed))
    if rng.chance(0.2) { workspace.forget_before(workspace.revision - rng.below(2)) }
    if rng.chance(0.02) { workspace = through_bytes(workspace) }
  }

  workspace.forget_before(workspace.revision)
  expect moves_kept(workspace) <= if is_one_away { busy_count + 3 } else { 0 }
  for reader in 0..=reader_count {
    expect workspace.changes(reader) == remembering.changes(reader)
  }
}

// A tidy can mark the whole workspace read, and leave out the branch that a reader is behind on.
test "nor does tidying those visits' marks, while there are unseen edits in a folder that moves" {
  folder_count = each([10, 40])
  edit_count = each([0, 1, 5, 50])
  var workspace = IntWorkspace.new()
  for folder in 0..3 { workspace.add(bob, folder, none, 0) }
  workspace.add(bob, 3, 1, 0)
  for item in 1000..1050 { workspace.add(bob, item, 2, 0) }
  for folder in quiet..quiet + folder_count { workspace.add(bob, folder, none, 0) }
  for reader in 0..reader_count { workspace.add_reader(reader) }
  for item in 1000..1000 + edit_count { workspace.update(bob, item, 1) }
  for n in 0..folder_count { workspace.add(bob, 2000 + n, quiet + n, 0) }
  for round in 0..40 {
    for reader in 0..reader_count {
      workspace.move(bob, 2, if reader % 2 == 0 { 0 } else { 3 })
      workspace.mark_folder_read(reader, quiet + round % folder_count, workspace.revision)
    }
  }

  workspace.forget_before(workspace.revision)
  expect moves_kept(workspace) == 0
  for reader in 0..reader_count { expect workspace.count(reader) == 1 + edit_count }
}
