// Runs each call on a large, a flat and a deep workspace, checks the answers, and prints the times.
import ./checks { check, timed }
import /tests/workspaces { IntWorkspace, through_bytes }

const item_count = 200_000
const reader_count = 1000
const author = -1

// Item 0 is at the top, and each folder is filled before the next.
fn build(size: Int, per_folder: Int, readers: Int) -> IntWorkspace {
  var workspace = IntWorkspace.new()
  for reader in 0..readers { workspace.add_reader(reader) }
  Console.print("{size} items, {per_folder} to a folder, and {readers} readers")
  timed("add them", () => {
    for item in 0..size {
      workspace.add(author, item, if item == 0 { none } else { (item - 1) / per_folder }, 0)
    }
  })

  workspace
}

fn exercise(edit workspace: IntWorkspace, size: Int) {
  timed("count them, all unseen", () => check(workspace.counts(0)[0], size - 1))
  timed("list them", () => check(workspace.changes(0).changes.size, size))
  timed("show a page of them", () => check(workspace.feed(0, none, 50).remaining, size - 50))
  timed("show them in one page", () => check(workspace.feed(0, none, size).lines.size, size))
  timed("read all but one, singly and out of order", () => {
    for n in 1..size { workspace.mark_read(0, n * 7919 % size, workspace.revision) }
  })

  check(workspace.count(0), 1)
  check(workspace.mark_count(0), 2)

  workspace.mark_folder_read(1, none, workspace.revision)
  timed("edit, count and read, 1000 times", () => {
    for n in 1..=1000 {
      workspace.update(author, size - n, 1)
      check(workspace.count(1), 1)
      workspace.mark_folder_read(1, none, workspace.revision)
    }
  })

  timed("move 1000", () => for n in 1..=1000 { workspace.move(author, size - n, none) })
  check(workspace.count(1), 1000)
  timed("save and load", () => { workspace = through_bytes(workspace) })

  timed("remove the rest", () => workspace.remove(author, 0))
  timed("forget", () => workspace.forget_before(workspace.revision))
  check(workspace.count(1), size)
  check(workspace.count(2), 1000)
  catch_up_on_removal(edit workspace, size)
}

// Reader 1 has missed a removal, and before it 1000 moves.
fn catch_up_on_removal(edit workspace: IntWorkspace, size: Int) {
  timed("list the removal", () => check(workspace.changes(1).changes.size, size))
  timed(
    "show it in one line",
    () => check(workspace.feed(1, none, 1).lines[0].item_count, size - 1000),
  )
  timed("show what went with it", () => {
    check(workspace.feed(1, 0, size).lines.sum(line => line.item_count), size - 1001)
  })

  receipt = workspace.feed(1, none, 1).receipt
  timed("mark its line read", () => workspace.mark_page_read(1, receipt))
  check(workspace.count(1), 1000)
  check(workspace.mark_count(1), 3)
}

// Each item is removed by itself, from the bottom up, so each has a line.
fn catch_up_singly(size: Int, per_folder: Int) {
  var workspace = build(size, per_folder, 1)
  workspace.mark_folder_read(0, none, workspace.revision)
  for item in reverse 0..size { workspace.remove(author, item) }
  page = workspace.feed(0, none, size - 1)
  timed("mark all but one of their removals", () => workspace.mark_page_read(0, page.receipt))
  check(workspace.count(0), 1)
  check(workspace.mark_count(0), 2)
}

// Every reader has read item 0, which holds the rest. Those are then moved to another folder.
fn file_away(edit workspace: IntWorkspace, size: Int) {
  done = size
  workspace.add(author, done, none, 0)
  for reader in 0..reader_count { workspace.mark_folder_read(reader, 0, workspace.revision) }
  timed("file them", () => for item in 1..size { workspace.move(author, item, done) })
  timed("count them, all filed", () => check(workspace.count(0, done), size - 1))
  timed("save and load", () => { workspace = through_bytes(workspace) })

  for reader in 0..reader_count { check(workspace.mark_count(reader), 2) }
  for reader in 10..reader_count { workspace.mark_folder_read(reader, done, workspace.revision) }
  timed("forget, with 10 readers still away", () => workspace.forget_before(workspace.revision))
  check(workspace.changes(0, done).changes.count(change => change.seen?.parent == 0), size - 1)
  check(workspace.count(10, done), 0)
}

// Item 0 holds the rest, and a page of them all is marked after each has taken another's id.
fn change_ids(size: Int, per_folder: Int) {
  var workspace = build(size, per_folder, reader_count)
  page = workspace.feed(0, none, size - 1)
  timed("give the top folder a new id, 100000 times", () => flip_id(edit workspace, 0))
  timed("give an empty one a new id, 100000 times", () => flip_id(edit workspace, size - 1))
  timed("give each the next one's id", () => {
    for item in reverse 0..size { workspace.change_id(item, item + 1) }
  })

  check(workspace.count(0, 1), size - 1)
  check(workspace.mark_count(0), 1)
  timed("save and load", () => { workspace = through_bytes(workspace) })

  timed("mark a page from before that", () => workspace.mark_page_read(0, page.receipt))
  check(workspace.count(0), 1)
  check(workspace.count(0, 1), 0)
  timed("forget", () => workspace.forget_before(workspace.revision))
  check(workspace.changes(0).changes[0].item, 1)
}

fn flip_id(edit workspace: IntWorkspace, item: Int) {
  for _ in 0..50_000 {
    workspace.change_id(item, -1)
    workspace.change_id(-1, item)
  }
}

fn main() {
  var bushy = build(item_count, 10, reader_count)
  timed("every reader reads a folder", () => {
    for reader in 3..reader_count { bushy.mark_folder_read(reader, reader, bushy.revision) }
  })

  timed("one reader reads 10000 folders", () => {
    for folder in 10_000..20_000 { bushy.mark_folder_read(3, folder, bushy.revision) }
  })

  exercise(edit bushy, item_count)

  var flat = build(item_count, item_count, 3)
  exercise(edit flat, item_count)

  var inbox = build(item_count, item_count, reader_count)
  file_away(edit inbox, item_count)

  var deep = build(5000, 1, 3)
  exercise(edit deep, 5000)

  catch_up_singly(item_count, 10)
  catch_up_singly(item_count, item_count)
  catch_up_singly(5000, 1)

  change_ids(item_count, 10)
  change_ids(item_count, item_count)
  change_ids(5000, 1)
}
