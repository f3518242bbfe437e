import bytes { Bytes }
import json { Json }
import unseen { Receipt, State, Workspace }
import ./helpers { docs_and_archive, from_each_format, items, missed, through_each_format, told }
import ./samples
import ./workspaces { TextWorkspace, through_bytes, through_json }

test "a new id raises no badge and stores no marks, and the old one names nothing" {
  var workspace = docs_and_archive()
  marks = workspace.mark_count("ann")
  workspace.change_id("docs", "manuals")
  expect workspace.count("ann") == 0 and workspace.mark_count("ann") == marks
  expect workspace.get("a") == State<Text, Text> { parent: "manuals", value: "v" }
  expect workspace.get("docs") is none
  expect workspace.count("ann", "docs") fails :no_such_folder
}

const edit_of_z = "z: v in manuals -> w in manuals, edited by cy"

test "an unseen edit goes with its item, even through forgetting and saving" {
  var workspace = docs_and_archive()
  workspace.update("cy", "a", "w")
  workspace.change_id("a", "z")
  workspace.change_id("docs", "manuals")
  if each(false, true) {
    workspace.forget_before(workspace.revision)
    workspace = through_each_format(workspace)
  }

  expect workspace.count("ann", "manuals") == 1
  expect told(workspace, "manuals") == [edit_of_z]
  workspace.mark_page_read("ann", workspace.feed("ann", "manuals", 10).receipt)
  expect workspace.count("ann") == 0
}

test "a line gives an old folder by its new id" {
  var workspace = docs_and_archive()
  workspace.move("bob", "a", "archive")
  workspace.remove("bob", "b")
  workspace.change_id("docs", "manuals")
  expect told(workspace) == [
    "b: v in manuals -> nothing, removed by bob",
    "a: v in manuals -> v in archive, moved by bob",
  ]

  expect workspace.counts("ann") == Map.of_pairs<Text, Int>([("manuals", 1), ("archive", 1)])
}

test "an item keeps its mute and its place in the feed" {
  var workspace = docs_and_archive()
  workspace.mute("ann", "c")
  for item in ["a", "b", "c"] { workspace.update("bob", item, "w") }
  workspace.change_id("a", "y")
  workspace.change_id("c", "z")
  expect items(workspace.feed("ann", "docs", 10)) == ["b", "y"] and workspace.is_muted("ann", "z")
  workspace.unmute("ann", "z")
  expect items(workspace.feed("ann", "docs", 10)) == ["z", "b", "y"]
}

test "the old id is free at once, for another item or a new one" {
  var workspace = docs_and_archive()
  workspace.update("cy", "b", "w")
  workspace.change_id("a", "z")
  workspace.change_id("b", "a")
  workspace.add("bob", "b", "archive", "n")
  expect told(workspace)
    == ["b: nothing -> n in archive, added by bob", "a: v in docs -> w in docs, edited by cy"]
  expect workspace.get("z") == State<Text, Text> { parent: "docs", value: "v" }
  expect workspace.change("ann", "z") is none
}

test "a new id is refused for a missing item, and then for an id that isn't forgotten" {
  var workspace = docs_and_archive()
  workspace.remove("bob", "c")
  before = json.encode(workspace)
  expect workspace.change_id("a", each("b", "c")) fails :id_in_use
  expect workspace.change_id(each("c", "unknown"), each("z", "b", "c")) fails :no_such_item
  workspace.change_id("a", "a")
  expect json.encode(workspace) == before
  expect told(workspace) == ["c: v in docs -> nothing, removed by bob"]
  workspace.mark_folder_read("ann", "docs", workspace.revision)
  workspace.forget_before(workspace.revision)
  workspace.change_id("a", "c")
  expect workspace.count("ann") == 0 and workspace.get("c") is not none
}

test "a late visit is for the item that had its id, and not for one that has taken it" {
  var workspace = docs_and_archive()
  for item in ["a", "b"] { workspace.update("bob", item, "w") }
  workspace.change_id("b", "z")
  workspace.change_id("a", "b")
  if each(false, true) {
    workspace.forget_before(7)
    workspace = through_each_format(workspace)
  }

  workspace.mark_read("ann", "b", 7)
  expect told(workspace) == ["b: v in docs -> w in docs, edited by bob"]
  workspace.mark_read("ann", "b", 9)
  expect workspace.count("ann") == 0
}

test "a late visit is for the folder that had its id, and not for one that has taken it" {
  var workspace = docs_and_archive()
  workspace.update("bob", "a", "w")
  workspace.add("bob", "n", "archive", "v")
  workspace.change_id("archive", "z")
  workspace.change_id("docs", "archive")
  workspace.mark_folder_read("ann", "archive", 7)
  expect told(workspace) == ["a: v in archive -> w in archive, edited by bob"]
}

test "a late visit covers nothing if its id meant nothing then, and works if the id has gone" {
  var workspace = docs_and_archive()
  workspace.update("bob", "a", "w")
  workspace.change_id("a", "z")
  expect workspace.mark_read("ann", "y", 6) fails :no_such_item
  workspace.mark_read("ann", "z", 6)
  expect workspace.count("ann") == 1
  workspace.mark_read("ann", "a", 6)
  expect workspace.count("ann") == 0
}

test "a late visit to a forgotten item covers nothing of the one that has taken its id" {
  var workspace = docs_and_archive()
  workspace.update("bob", "a", "w")
  workspace.remove("bob", "archive")
  workspace.mark_read("ann", "archive", 7)
  workspace.forget_before(7)
  expect workspace.mark_read("ann", "archive", 7) fails :no_such_item
  workspace.change_id("a", "archive")
  workspace.mark_read("ann", "archive", 7)
  expect workspace.count("ann") == 1
}

test "a late visit is refused if an item only had its id between then and now" {
  var workspace = docs_and_archive()
  workspace.add("bob", "n", "docs", "v")
  workspace.change_id("n", "z")
  expect workspace.mark_read("ann", "n", 5) fails :no_such_item
  expect workspace.mark_folder_read("ann", "n", 5) fails :no_such_folder
}

test "a visit that's too late is told so, as long as its old id is remembered" {
  var workspace = docs_and_archive()
  workspace.change_id("docs", "manuals")
  workspace.forget_before(5)
  expect workspace.mark_read("ann", "docs", 4) fails :forgotten_revision
  expect workspace.mark_folder_read("ann", "docs", 4) fails :forgotten_revision
  workspace.forget_before(6)
  expect workspace.mark_read("ann", "docs", 4) fails :no_such_item
  expect workspace.mark_folder_read("ann", "docs", 4) fails :no_such_folder
}

test "a late visit covers what a folder held, though a new folder has taken its id" {
  var workspace = docs_and_archive()
  for item in ["a", "b"] { workspace.update("bob", item, "w") }
  workspace.move("bob", "b", "archive")
  workspace.change_id("docs", "manuals")
  workspace.add("bob", "docs", none, "v")
  workspace.add("bob", "n", "docs", "v")
  workspace.forget_before(7)
  workspace = through_each_format(workspace)
  workspace.mark_folder_read("ann", "docs", 7)
  expect missed(workspace)
    == ["n: nothing -> v in docs", "docs: nothing -> v in top", "b: w in manuals -> w in archive"]

  expect workspace.count("ann", "manuals") == 0
}

test "a visit is refused for its id, then for its revision, and then for its reader" {
  var workspace = docs_and_archive()
  workspace.forget_before(5)
  expect workspace.mark_read("eve", "y", 9) fails :no_such_item
  expect workspace.mark_folder_read("eve", "y", 9) fails :no_such_folder
  expect workspace.mark_read("eve", "a", 9) fails :future_revision
  expect workspace.mark_read("eve", "a", 4) fails :forgotten_revision
  expect workspace.mark_read("eve", "a", 5) fails :no_such_reader
}

test "the items of an earlier save can be given new ids" {
  var workspace = from_each_format(samples.v3_docs_json, samples.v3_docs_bytes)
  workspace.change_id("a", "z")
  workspace.change_id("docs", "manuals")
  expect told(workspace, "manuals") == [edit_of_z]
}

// Ann's page has a, and not b, which Cy edited too.
fn with_page_of_a(edit workspace: TextWorkspace) -> Receipt<Text> {
  for item in ["b", "a"] { workspace.update("cy", item, "w") }
  workspace.feed("ann", none, 1).receipt
}

test "a receipt covers the item that its page showed, and not one that has taken its id" {
  var workspace = docs_and_archive()
  receipt = with_page_of_a(edit workspace)
  workspace.change_id("a", "z")
  workspace.change_id("b", "a")
  is_swap = each(false, true)
  if is_swap { workspace.change_id("z", "b") } else { workspace.add("ann", "b", none, "v") }
  if each(false, true) {
    workspace.forget_before(receipt.revision)
    workspace = through_each_format(workspace)
  }

  workspace.mark_page_read("ann", receipt)
  expect told(workspace) == ["a: v in docs -> w in docs, edited by cy"]
}

test "receipts from before and after a swap have the same id, and cover different items" {
  var workspace = docs_and_archive()
  first = with_page_of_a(edit workspace)
  for (item, new_id) in [("a", "z"), ("b", "a"), ("z", "b")] { workspace.change_id(item, new_id) }
  second = workspace.feed("ann", none, 1, workspace.feed("ann", none, 1).bookmark).receipt
  expect first.items == ["a"] and second.items == ["a"]
  workspace.change_id("a", "y")
  is_first = each(false, true)
  workspace.mark_page_read("ann", if is_first { first } else { second })
  expect items(workspace.feed("ann", none, 10)) == if is_first { ["y"] } else { ["b"] }
}

test "a receipt passes over a forgotten item, and the item that has taken its id" {
  var workspace = docs_and_archive()
  workspace.update("cy", "a", "w")
  workspace.remove("bob", "c")
  receipt = workspace.feed("ann", none, 1).receipt
  workspace.mark_read("ann", "c", receipt.revision)
  workspace.forget_before(receipt.revision)
  workspace.change_id("a", "c")
  workspace = through_each_format(workspace)
  workspace.mark_page_read("ann", receipt)
  expect told(workspace) == ["c: v in docs -> w in docs, edited by cy"]
}

test "a removed folder's line covers what went with it, once the folder is back with a new id" {
  var workspace = docs_and_archive()
  workspace.remove("bob", "docs")
  receipt = workspace.feed("ann", none, 1).receipt
  workspace.add("cy", "docs", none, "v")
  workspace.change_id("docs", "manuals")
  workspace.mark_page_read("ann", receipt)
  expect told(workspace) == ["manuals: nothing -> v in top, added by cy"]
}

test "a receipt that an earlier version gave out follows its item" {
  var workspace = from_each_format(samples.v3_docs_json, samples.v3_docs_bytes)
  workspace.change_id("a", "z")
  workspace.mark_page_read("ann", json.decode<Receipt<Text>>(`{"revision":6,"items":["a"]}`))
  expect workspace.count("ann") == 0
}

test "a bookmark keeps its place when the items around it get new ids" {
  var workspace = docs_and_archive()
  for item in ["a", "b", "c"] { workspace.update("bob", item, "w") }
  bookmark = workspace.feed("ann", none, 2).bookmark
  for (item, new_id) in [("b", "y"), ("a", "b"), ("c", "a")] { workspace.change_id(item, new_id) }
  expect items(workspace.feed("ann", none, 2, bookmark)) == ["b"]
}

test "an old id is saved until no page can have shown it" {
  var workspace = docs_and_archive()
  workspace.change_id("a", "draft")
  workspace.change_id("draft", "z")
  workspace.forget_before(workspace.revision - 1)
  expect json.encode(workspace).contains("draft") and not json.encode(workspace).contains(`"a"`)
  workspace.forget_before(workspace.revision)
  expect not json.encode(workspace).contains("past_holders")
}

data Key is Json, Bytes { project: Text, number: Int? }

test "the old ids are saved whatever their type" {
  (draft, final) = (Key { project: "web", number: none }, Key { project: "web", number: 7 })
  var workspace = Workspace<Key, Int, Int>.new()
  workspace.add_reader(1)
  workspace.add(0, draft, none, 0)
  receipt = workspace.feed(1, none, 1).receipt
  workspace.change_id(draft, final)
  workspace = through_json(workspace)
  workspace = through_bytes(workspace)
  expect workspace.change(1, final) is not none
  workspace.mark_page_read(1, receipt)
  expect workspace.count(1) == 0
}
