// Filing items away mustn't leave a read mark for each.
import bytes
import random
import unseen { Change, State }
import ./workspaces { TextWorkspace, through_bytes }

const item_count = 10_000
const max_marks_after_filing = 50

fn inbox_and_done(readers: [Text] = ["ann"]) -> TextWorkspace {
  var workspace = TextWorkspace.new()
  for folder in ["inbox", "done"] { workspace.add("bob", folder, none, "v") }
  for reader in readers { workspace.add_reader(reader) }
  workspace
}

fn add_items(edit workspace: TextWorkspace) {
  for n in 0..item_count { workspace.add("bob", "item {n}", "inbox", "v") }
}

fn move_items(edit workspace: TextWorkspace, author: Text, folder: Text) {
  for n in 0..item_count { workspace.move(author, "item {n}", folder) }
}

// Bob adds the items to inbox, each reader reads it, and then the items are moved to done.
fn read_and_filed(author: Text, readers: [Text] = ["ann"]) -> TextWorkspace {
  var workspace = inbox_and_done(readers)
  add_items(edit workspace)
  for reader in readers {
    workspace.mark_folder_read(reader, "inbox", workspace.revision)
  }

  move_items(edit workspace, author, "done")
  workspace
}

fn expect_counts(workspace: TextWorkspace, inbox: Int, done: Int) {
  expect workspace.count("ann", "inbox") == inbox and workspace.count("ann", "done") == done
  expect workspace.mark_count("ann") <= max_marks_after_filing
}

fn state(folder: Text, value: Text) -> State<Text, Text> { State { parent: folder, value } }

// The changes for the items once they're filed, with the latest first.
fn filed(seen: State<Text, Text>?) -> List<Change<Text, Text>> {
  List.filled_by(item_count, n => Change {
    item: "item {item_count - 1 - n}",
    seen,
    current: state("done", "v"),
  })
}

test "items that were read are filed, and then history is forgotten and the workspace is saved" {
  var workspace = read_and_filed("bob")
  if each(false, true) { workspace.forget_before(workspace.revision) }
  if each(false, true) { workspace = through_bytes(workspace) }

  expect_counts(workspace, inbox: 0, done: item_count)
  expect workspace.changes("ann", "done").changes == filed(state("inbox", "v"))
}

test "items are added and filed while the reader is away" {
  var workspace = inbox_and_done()
  workspace.add("bob", "other", "inbox", "v")
  workspace.mark_folder_read("ann", "inbox", workspace.revision)
  for n in 0..item_count {
    workspace.add("bob", "item {n}", "inbox", "v")
    workspace.move("bob", "item {n}", "done")
  }

  expect_counts(workspace, inbox: 0, done: item_count)
  expect workspace.changes("ann", "done").changes == filed(none)
}

test "items are filed among those that were read in another visit" {
  var workspace = inbox_and_done()
  for n in 0..1000 { workspace.add("bob", "older {n}", "done", "v") }
  workspace.mark_folder_read("ann", "done", workspace.revision)
  workspace.update("bob", "older 7", "w")
  add_items(edit workspace)
  workspace.mark_folder_read("ann", "inbox", workspace.revision)
  move_items(edit workspace, "bob", "done")

  expect_counts(workspace, inbox: 0, done: item_count + 1)
  edited = Change { item: "older 7", seen: state("done", "v"), current: state("done", "w") }
  expect workspace.changes("ann", "done").changes == filed(state("inbox", "v")) + [edited]
}

test "items are filed and then moved back" {
  var workspace = read_and_filed("bob")
  move_items(edit workspace, "bob", "inbox")
  expect_counts(workspace, inbox: 0, done: 0)
}

test "the reader files the items" { expect_counts(read_and_filed("ann"), inbox: 0, done: 0) }

test "a visit is reported after the items have been filed" {
  var workspace = inbox_and_done()
  add_items(edit workspace)
  shown = workspace.revision
  workspace.update("bob", "item 0", "w")
  move_items(edit workspace, "bob", "done")
  workspace.mark_folder_read("ann", "inbox", shown)

  expect_counts(workspace, inbox: 0, done: item_count)
  var expected = filed(state("inbox", "v"))
  expected[item_count - 1].current = state("done", "w")
  expect workspace.changes("ann", "done").changes == expected
}

test "500 readers don't double the size of a saved workspace" {
  set_time_limit(120s)
  var with_readers = read_and_filed("bob", List.filled_by(499, n => "reader {n}") + ["ann"])
  var without = read_and_filed("bob", [])
  if each(false, true) {
    with_readers.forget_before(with_readers.revision)
    without.forget_before(without.revision)
  }

  expect_counts(with_readers, inbox: 0, done: item_count)
  expect bytes.encode(with_readers).size <= 2 * bytes.encode(without).size
}

test "items that were all read by one visit don't keep a mark for each later visit" {
  var workspace = inbox_and_done()
  workspace.add("bob", "unread", none, "v")
  for n in 0..1000 { workspace.add("bob", "unread {n}", "unread", "v") }
  are_folders = each(false, true)
  for n in 0..1000 {
    workspace.add("bob", "item {n}", "inbox", "v")
    if are_folders { workspace.add("bob", "page {n}", "item {n}", "v") }
  }

  for n in 0..1000 {
    workspace.add("bob", "later {n}", "inbox", "v")
    workspace.mark_folder_read("ann", "inbox", workspace.revision)
    workspace.move("bob", "item {n}", "done")
  }

  // The first visit after loading tidies.
  workspace = through_bytes(workspace)
  workspace.mark_folder_read("ann", "inbox", workspace.revision)
  expect_counts(workspace, inbox: 0, done: 1000)
  expect workspace.changes("ann", "done").changes.all(change => change.seen == state("inbox", "v"))
}

test "visits to inbox while its items are filed don't pile up" {
  set_time_limit(120s)
  var workspace = inbox_and_done()
  were_read = each(true, false)
  if were_read { add_items(edit workspace) }
  for n in 0..item_count {
    workspace.add("bob", "later {n}", "inbox", "v")
    workspace.mark_folder_read("ann", "inbox", workspace.revision)
    if not were_read { workspace.add("bob", "item {n}", "inbox", "v") }
    workspace.move("bob", "item {n}", "done")
    expect workspace.mark_count("ann") <= max_marks_after_filing
  }

  expect_counts(workspace, inbox: 0, done: item_count)
  expect workspace.changes("ann", "done").changes
    == filed(if were_read { state("inbox", "v") } else { none })
}

test "visits elsewhere after filing don't pile up" {
  var workspace = read_and_filed("bob")
  workspace.add("bob", "news", none, "v")
  for n in 0..5000 {
    workspace.add("bob", "story {n}", "news", "v")
    workspace.mark_folder_read("ann", "news", workspace.revision)
  }

  expect_counts(workspace, inbox: 0, done: item_count)
}

// Each batch is added to folders of its own, and is either read in one visit or left new. A shuffle
// of them all is moved to done, which is one of those folders, and another goes on to the archive.
test "batches from any folders, in any order, take no more than a mark for each visit" {
  var rng = random.new(each(0..30)), workspace = inbox_and_done(), visits = 0
  var seen = Map<Text, State<Text, Text>?>()
  workspace.add("bob", "archive", none, "v")
  tops = ["done", "inbox", "drafts", "shared"]
  for top in tops[2..] { workspace.add("bob", top, none, "v") }
  for n in 0..600 {
    top = tops[n % 4]
    folder = if rng.chance(0.5) { top } else { "folder {n}" }
    if folder != top { workspace.add("ann", folder, top, "v") }
    workspace.add("bob", "item {n}", folder, "v")
    seen["item {n}"] = none
    if rng.chance(0.01) {
      workspace.mark_folder_read("ann", top, workspace.revision)
      visits += 1
      for earlier in n % 4..=n by 4 { seen["item {earlier}"] = workspace.get("item {earlier}") }
    }
  }

  for folder in ["done", "archive"] {
    var items = seen.keys()
    rng.shuffle(edit items)
    for item in items {
      workspace.move("bob", item, folder)
      if rng.chance(0.01) { workspace.forget_before(workspace.revision - rng.below(2)) }
      if rng.chance(0.005) { workspace = through_bytes(workspace) }
      expect workspace.mark_count("ann") <= 1 + visits
    }

    for item, before in seen {
      change = Change { item, seen: before, current: workspace.get(item) }
      expect workspace.change("ann", item) == (if before == change.current { none } else { change })
    }
  }
}

// This is the limit that README.md gives.
test "items that were each read in a different visit keep a mark each, until they're read again" {
  var workspace = inbox_and_done()
  for n in 0..200 {
    workspace.add("bob", "item {n}", "inbox", "v")
    workspace.mark_folder_read("ann", "inbox", workspace.revision)
    workspace.move("bob", "item {n}", "done")
  }

  expect workspace.count("ann", "done") == 200 and workspace.mark_count("ann") <= 201
  for _ in 0..100 {
    workspace.mark_folder_read("ann", "done", workspace.revision)
  }

  expect workspace.count("ann") == 0 and workspace.mark_count("ann") == 1
}

test "a folder that was emptied and removed is forgotten, and what was read in it stays read" {
  var workspace = inbox_and_done()
  add_items(edit workspace)
  workspace.mark_folder_read("ann", "inbox", workspace.revision)
  move_items(edit workspace, "ann", "done")
  workspace.remove("ann", "inbox")
  workspace.forget_before(workspace.revision)
  workspace = through_bytes(workspace)
  expect workspace.count("ann", "inbox") fails :no_such_folder
  expect workspace.count("ann") == 0 and workspace.mark_count("ann") == 2
}
