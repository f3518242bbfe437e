import json
import unseen { Bookmark, PageSize, Receipt }
import ./helpers {
  docs_and_archive, from_json, items, line_in_words, missed, through_each_format, told,
}
import ./samples
import ./workspaces { TextWorkspace, through_json }

const letters: List<Text> = ["a", "b", "c", "d", "e"]

// docs holds a to e, and archive is empty. Nobody has joined.
fn letters_with_no_reader() -> TextWorkspace {
  var workspace = TextWorkspace.new()
  for folder in ["docs", "archive"] { workspace.add("bob", folder, none, "v") }
  for item in letters { workspace.add("bob", item, "docs", "v") }
  workspace
}

fn seen_letters() -> TextWorkspace {
  var workspace = letters_with_no_reader()
  workspace.add_reader("ann")
  workspace
}

fn edited_letters() -> TextWorkspace {
  var workspace = seen_letters()
  for item in letters { workspace.update("bob", item, "w") }
  workspace
}

test "a feed comes a page at a time, with the latest change first" {
  var workspace = edited_letters()
  first = workspace.feed("ann", "docs", 2)
  expect first.lines.map(line_in_words)
    == ["e: v in docs -> w in docs, edited by bob", "d: v in docs -> w in docs, edited by bob"]
  expect first.remaining == 3 and first.revision == workspace.revision
  workspace.mark_page_read("ann", first.receipt)
  expect workspace.count("ann", "docs") == 3
  second = workspace.feed("ann", "docs", 2, first.bookmark)
  expect items(second) == ["c", "b"] and second.remaining == 1
  third = workspace.feed("ann", "docs", 2, second.bookmark)
  expect items(third) == ["a"] and third.remaining == 0 and third.bookmark is none
  expect workspace.count("ann", "docs") == 3
  empty = workspace.feed("ann", "archive", 2)
  expect empty.lines.is_empty() and empty.remaining == 0 and empty.bookmark is none
}

expect PageSize.of(0) is none and PageSize.of(1) == 1

test "a line names who made the difference, even after forgetting, saving and their leaving" {
  var workspace = seen_letters()
  workspace.move("bob", "a", "archive")
  workspace.update("cy", "a", "w")
  workspace.update("dee", "a", "w")
  workspace.move("dee", "a", "archive")
  workspace.add("cy", "n", "docs", "v")
  workspace.update("dee", "n", "w")
  workspace.update("bob", "b", "w")
  workspace.move("cy", "b", "archive")
  workspace.move("dee", "b", "docs")
  expected: List<Text> = [
    "b: v in docs -> w in docs, edited by bob",
    "n: nothing -> w in docs, added by cy",
    "a: v in docs -> w in archive, edited by cy, moved by bob",
  ]

  expect told(workspace) == expected
  workspace.add_reader("cy")
  workspace.remove_reader("cy")
  workspace.forget_before(workspace.revision)
  expect told(workspace) == expected
  expect told(through_each_format(workspace)) == expected
}

test "what an earlier version recorded names nobody" {
  var workspace = from_json(samples.v2_letters_json)
  workspace.move("cy", "a", "archive")
  expect told(workspace) == ["a: v in docs -> w in archive, moved by cy"]
  workspace.update("dee", "a", "w")
  expect told(through_each_format(workspace)) == ["a: v in docs -> w in archive, moved by cy"]
  workspace.add_reader("eve", is_all_new: true)
  expect workspace.feed("eve", none, 1).lines.map(line_in_words) == ["a: nothing -> w in archive"]
}

test "any bookmark that can be read is a place in the feed" {
  workspace = edited_letters()
  numbers = ["-1", "0", "10", "{Int.max_value()}", "1e99", "null"]
  text = `{"changed_at":` + numbers[each(0..6)] + `,"position":` + numbers[each(0..6)] + "}"
  bookmark = json.try_decode<Bookmark>(text) else return
  page = workspace.feed("ann", "docs", 5, bookmark)
  expect items(page) == items(workspace.feed("ann", "docs", 5)).last_items(page.lines.size)
}

test "a bookmark is only a place, so it works for another reader and folder" {
  var workspace = docs_and_archive()
  workspace.add_reader("cy")
  workspace.add("bob", "m", "archive", "v")
  for item in ["a", "b"] { workspace.update("bob", item, "w") }
  workspace.add("bob", "n", "archive", "v")
  anns = workspace.feed("ann", "docs", 1)
  expect items(anns) == ["b"] and anns.remaining == 1
  workspace.forget_before(9)
  cys = workspace.feed("cy", none, 10, anns.bookmark)
  expect items(cys) == ["a", "m"] and cys.remaining == 0
  expect workspace.count("cy") == 4
}

test "a receipt may repeat an id, or list an unknown one" {
  var workspace = docs_and_archive()
  for item in ["a", "b"] { workspace.update("bob", item, "w") }
  workspace.mark_page_read("ann", Receipt { revision: 7, items: ["b", "y", "b"] })
  expect missed(workspace) == ["a: v in docs -> w in docs"]
}

// docs also held old, with 10,000 items. Cy edited a and removed one of those, and Bob removed old.
fn with_old_removed() -> TextWorkspace {
  var workspace = letters_with_no_reader()
  workspace.add("bob", "old", "docs", "v")
  for n in 0..10_000 { workspace.add("bob", "old {n}", "old", "v") }
  workspace.add_reader("ann")
  workspace.update("cy", "a", "w")
  workspace.remove("cy", "old 77")
  workspace.remove("bob", "old")
  workspace
}

test "a removed folder takes one line, with what went in the same removal" {
  var workspace = with_old_removed()
  expect workspace.count("ann", "docs") == 10_002
  expect told(workspace, "docs") == [
    "old: v in docs -> nothing, removed by bob, for 10000 items",
    "old 77: v in old -> nothing, removed by cy",
    "a: v in docs -> w in docs, edited by cy",
  ]

  page = workspace.feed("ann", "docs", 1)
  expect json.encode(page.receipt) == `{"revision":10011,"items":["old"]}`
  workspace.mark_page_read("ann", page.receipt)
  expect workspace.count("ann", "docs") == 2
  expect items(workspace.feed("ann", "docs", 5)) == ["old 77", "a"]
  expect workspace.mark_count("ann") == 4  // The floor, what old held, old itself and old 77.
}

test "a removed folder's own feed shows what went with it" {
  var workspace = seen_letters()
  workspace.move("ann", "b", "a")
  workspace.remove("bob", "docs")
  expect told(workspace, "docs").sorted() == [
    "a: v in docs -> nothing, removed by bob, for 2 items",
    "c: v in docs -> nothing, removed by bob",
    "d: v in docs -> nothing, removed by bob",
    "e: v in docs -> nothing, removed by bob",
  ]
}

test "a line leaves out what's muted, and a folder that the reader never knew has none" {
  var workspace = seen_letters()
  workspace.mute("ann", "c")
  workspace.add("bob", "box", "archive", "v")
  for item in ["a", "b"] { workspace.move("bob", item, "box") }
  workspace.remove("bob", "box")
  workspace.remove("bob", "docs")
  expect workspace.count("ann") == 5
  lines = told(workspace)
  expect lines[0] == "docs: v in top -> nothing, removed by bob, for 3 items"
  expect lines[1..].sorted()
    == ["a: v in docs -> nothing, removed by bob", "b: v in docs -> nothing, removed by bob"]
  workspace.mark_page_read("ann", workspace.feed("ann", none, 1).receipt)
  workspace.unmute("ann", "c")
  expect workspace.count("ann") == 2
}

test "an item is folded past a folder that the reader never knew" {
  var workspace = seen_letters()
  workspace.add("bob", "box", "docs", "v")
  workspace.move("bob", "a", "box")
  workspace.remove("bob", "docs")
  expect told(workspace) == ["docs: v in top -> nothing, removed by bob, for 6 items"]
}

test "a folder that has been brought back folds nothing" {
  var workspace = seen_letters()
  workspace.remove("bob", "docs")
  workspace.add("cy", "docs", none, "w")
  lines = told(workspace)
  expect lines[0] == "docs: v in top -> w in top, edited by cy"
  expect lines[1..].sorted() == letters.map(item => "{item}: v in docs -> nothing, removed by bob")
}

test "an item that changes while its reader pages waits for the next first page" {
  var workspace = edited_letters()
  first = workspace.feed("ann", "docs", 2)
  for item in ["e", "b"] { workspace.update("cy", item, "x") }
  workspace.mark_page_read("ann", first.receipt)
  second = workspace.feed("ann", "docs", 2, first.bookmark)
  expect items(second) == ["c", "a"] and second.remaining == 0
  workspace.mark_page_read("ann", second.receipt)
  expect workspace.count("ann", "docs") == 2
  expect told(workspace, "docs")
    == ["b: v in docs -> x in docs, edited by cy", "e: w in docs -> x in docs, edited by cy"]
}

test "one removal can be paged through, with forgetting and saving between the pages" {
  set_time_limit(120s)
  var workspace = with_old_removed(), bookmark: Bookmark? = none
  var sizes = List<Int>(), paged = List<Text>()
  loop {
    page = workspace.feed("ann", "old", 3000, bookmark)
    expect page.lines.all(line => line.item_count == 1)
    sizes.push(page.lines.size)
    paged.append(items(page))
    workspace.mark_page_read("ann", page.receipt)
    workspace.forget_before(workspace.revision)
    workspace = through_json(workspace)
    bookmark = through_json(page.bookmark else break)
  }

  expect sizes == [3000, 3000, 3000, 1000]
  expect Set.of(paged).size == 10_000 and paged.last() == "old 77"
  expect workspace.count("ann", "docs") == 2
  expect items(workspace.feed("ann", "docs", 5)) == ["old", "a"]
}

test "an item that's brought back before its page is marked is new" {
  var workspace = seen_letters()
  workspace.remove("bob", "docs")
  expect told(workspace) == ["docs: v in top -> nothing, removed by bob, for 6 items"]
  page = workspace.feed("ann", none, 10)
  workspace.add("cy", "a", "archive", "v")
  workspace.mark_page_read("ann", page.receipt)
  expect told(workspace) == ["a: nothing -> v in archive, added by cy"]
}

test "a removed folder's line doesn't cover a branch that had been brought back" {
  var workspace = seen_letters()
  workspace.move("ann", "b", "a")
  workspace.remove("bob", "docs")
  workspace.add("cy", "a", "archive", "v")
  if each(false, true) { workspace.remove("dee", "a") }
  page = workspace.feed("ann", none, 10)
  expect items(page).sorted() == ["a", "b", "docs"]
  workspace.mark_page_read("ann", Receipt { ..page.receipt, items: ["docs"] })
  expect workspace.feed("ann", none, 10).lines
    == page.lines.filter(line => line.change.item != "docs")
}

test "a page is refused whole for an unknown reader, or a future or forgotten revision" {
  var workspace = seen_letters()
  workspace.update("bob", "a", "w")
  receipt = workspace.feed("ann", none, 10).receipt
  expect workspace.mark_page_read("eve", receipt) fails :no_such_reader
  expect workspace.mark_page_read("ann", Receipt { ..receipt, revision: 9 }) fails :future_revision
  workspace.update("bob", "b", "w")
  workspace.forget_before(workspace.revision)
  expect workspace.mark_page_read("ann", receipt) fails :forgotten_revision
  expect workspace.count("ann") == 2
}

test "marking a page passes over an item that has been forgotten, even if its id is in use again" {
  var workspace = seen_letters()
  workspace.update("bob", "a", "w")
  workspace.remove("bob", "e")
  page = workspace.feed("ann", none, 10)
  workspace.mark_read("ann", "e", page.revision)
  workspace.forget_before(page.revision)
  expect workspace.change("ann", "e") fails :no_such_item
  workspace = through_each_format(workspace)
  is_added = each(false, true)
  if is_added { workspace.add("cy", "e", "docs", "v") }
  workspace.mark_page_read("ann", page.receipt)
  expect told(workspace) == if is_added { ["e: nothing -> v in docs, added by cy"] } else { [] }
}

// Ann has seen the folder old, which holds these, each with as many items as it says.
fn with_old(folders: [(Str, Int)]) -> TextWorkspace {
  var workspace = letters_with_no_reader()
  workspace.add("bob", "old", none, "v")
  for (folder, size) in folders {
    workspace.add("bob", folder, "old", "v")
    for n in 0..size { workspace.add("bob", "{folder} {n}", folder, "v") }
  }

  workspace.add_reader("ann")
  workspace
}

test "a branch that was removed earlier is left out of a folder's line with two marks" {
  var workspace = with_old([("first", 1000), ("last", 1000)])
  workspace.remove("cy", "first")
  workspace.remove("bob", "old")
  workspace.mark_page_read("ann", workspace.feed("ann", none, 1).receipt)
  expect workspace.mark_count("ann") <= 5
  workspace.forget_before(workspace.revision)
  expect told(through_each_format(workspace))
    == ["first: v in old -> nothing, removed by cy, for 1001 items"]
}

test "a removed folder's line takes few marks, even if the removal is undone before it's marked" {
  var workspace = with_old([("box", 1000)])
  workspace.remove("bob", "old")
  page = workspace.feed("ann", none, 1)
  for n in 0..1000 { workspace.add("cy", "box {n}", "archive", "v") }
  workspace.mark_page_read("ann", page.receipt)
  expect workspace.mark_count("ann") <= 3
  expect workspace.changes("ann").changes.count(change => change.seen is none) == 1000
}

test "items that were removed singly from a folder take marks, but only while they're unread" {
  var workspace = with_old([("box", 1000)])
  singly = each(10, 500, 990)
  for n in 0..singly { workspace.remove("cy", "box {n}") }
  is_read = each(false, true)
  if is_read { workspace.mark_folder_read("ann", "box", workspace.revision) }
  workspace.remove("bob", "old")
  workspace.mark_page_read("ann", workspace.feed("ann", none, 1).receipt)
  unread = if is_read { 0 } else { singly }
  expect workspace.count("ann") == unread
  expect workspace.mark_count("ann") <= 4 + min(unread, 1000 - singly)
}
