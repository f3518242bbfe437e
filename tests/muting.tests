// The limits that come with a mute.
import ./helpers { docs_and_archive, told }
import ./workspaces { TextWorkspace }

test "a mute holds a removed item's id, until it has ended and history is forgotten" {
  var workspace = docs_and_archive()
  workspace.mute("ann", "c")
  workspace.remove("bob", "c")
  workspace.mark_folder_read("ann", none, 6)
  workspace.forget_before(6)
  expect workspace.change_id("a", "c") fails :id_in_use
  if each(true, false) { workspace.unmute("ann", "c") } else { workspace.remove_reader("ann") }
  expect workspace.change_id("a", "c") fails :id_in_use
  workspace.forget_before(6)
  workspace.change_id("a", "c")
  expect workspace.revision == 7
}

test "a muted edit that a folder's visit covered is the next change's old value" {
  var workspace = docs_and_archive()
  workspace.mute("ann", "a")
  workspace.update("bob", "a", "w")
  workspace.mark_folder_read("ann", "docs", 6)
  workspace.unmute("ann", "a")
  expect workspace.count("ann") == 0
  workspace.update("cy", "a", "x")
  expect told(workspace) == ["a: w in docs -> x in docs, edited by cy"]
}

const max_marks_after_muted_backlog = 50

fn add_and_open(edit workspace: TextWorkspace, item: Text) {
  workspace.add("bob", item, "docs", "v")
  workspace.mark_read("ann", item, workspace.revision)
  expect workspace.count("ann") == 0
}

// Ann has kept up with docs, while 2,000 items wait in archive.
fn with_muted_backlog() -> TextWorkspace {
  var workspace = docs_and_archive()
  workspace.mute("ann", "archive")
  for n in 0..2000 { workspace.add("bob", "muted {n}", "archive", "v") }
  for n in 0..200 { add_and_open(edit workspace, "item {n}") }
  workspace
}

test "a muted backlog has its badges once it's unmuted" {
  var workspace = with_muted_backlog()
  workspace.unmute("ann", "archive")
  expect workspace.count("ann") == 2000
}

test "marking a muted backlog read keeps marks small, and its badges don't come back" {
  var workspace = with_muted_backlog()
  workspace.mark_folder_read("ann", "archive", workspace.revision)
  for n in 200..400 {
    add_and_open(edit workspace, "item {n}")
    expect workspace.mark_count("ann") <= max_marks_after_muted_backlog
  }

  workspace.unmute("ann", "archive")
  expect workspace.count("ann") == 0
}
