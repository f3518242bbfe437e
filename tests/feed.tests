import bytes
import json
import unseen { Bookmark, Line, Page, State, Workspace }

type Office = Workspace<Text, Text, Text>

const letters: List<Text> = ["a", "b", "c", "d", "e"]

// docs holds a to e, and archive is empty. Nobody has joined.
fn unread_office() -> Office {
  var workspace = Office.new()
  for folder in ["docs", "archive"] { workspace.add("bob", folder, none, "v") }
  for item in letters { workspace.add("bob", item, "docs", "v") }
  workspace
}

fn office() -> Office {
  var workspace = unread_office()
  workspace.add_reader("ann")
  workspace
}

fn edited_office() -> Office {
  var workspace = office()
  for item in letters { workspace.update("bob", item, "w") }
  workspace
}

fn reloaded(workspace: Office) -> Office {
  if each(true, false) { return json.decode<Office>(json.encode(workspace)) }
  bytes.try_decode<Office>(bytes.encode(workspace)) else panic("it reads back")
}

fn items(page: Page<Text, Text, Text>) -> List<Text> { page.lines.map(line => line.change.item) }

// Ann's first page, in words.
fn told(workspace: Office, folder: Text? = none) -> List<Text> {
  workspace.feed("ann", folder, 100).lines.map(in_words)
}

fn in_words(line: Line<Text, Text, Text>) -> Text {
  Line { change, names, .. } = line
  var text = "{change.item}: {shown(change.seen)} -> {shown(change.current)}"
  if names.added_by is some(name) { text += ", added by {name}" }
  if names.edited_by is some(name) { text += ", edited by {name}" }
  if names.moved_by is some(name) { text += ", moved by {name}" }
  if names.removed_by is some(name) { text += ", removed by {name}" }
  text
}

fn shown(state: State<Text, Text>?) -> Text {
  State { parent, value } = state else return "nothing"
  "{value} in {parent else "top"}"
}

test "a feed comes a page at a time, with the latest change first" {
  var workspace = edited_office()
  first = workspace.feed("ann", "docs", 2)
  expect first.lines.map(in_words)
    == ["e: v in docs -> w in docs, edited by bob", "d: v in docs -> w in docs, edited by bob"]
  expect first.remaining == 3 and first.revision == workspace.revision
  second = workspace.feed("ann", "docs", 2, first.bookmark)
  expect items(second) == ["c", "b"] and second.remaining == 1
  third = workspace.feed("ann", "docs", 2, second.bookmark)
  expect items(third) == ["a"] and third.remaining == 0 and third.bookmark is none
  empty = workspace.feed("ann", "archive", 2)
  expect empty.lines.is_empty() and empty.remaining == 0 and empty.bookmark is none
}

test "a line names who made the difference, even after forgetting, saving and their leaving" {
  var workspace = office()
  workspace.move("bob", "a", "archive")
  workspace.update("cy", "a", "w")
  workspace.update("dee", "a", "w")
  workspace.move("dee", "a", "archive")
  workspace.add("cy", "n", "docs", "v")
  workspace.update("dee", "n", "w")
  workspace.update("bob", "b", "w")
  workspace.move("cy", "b", "archive")
  workspace.move("dee", "b", "docs")
  expected: List<Text> = [
    "b: v in docs -> w in docs, edited by bob",
    "n: nothing -> w in docs, added by cy",
    "a: v in docs -> w in archive, edited by cy, moved by bob",
  ]

  expect told(workspace) == expected
  workspace.add_reader("cy")
  workspace.remove_reader("cy")
  workspace.forget_before(workspace.revision)
  expect told(workspace) == expected
  expect told(reloaded(workspace)) == expected
}

// The version before the feed wrote this, just after Bob edited a to w.
const before_names = `{"revision":8,"oldest_revision":0,"items":[`
  + `{"id":"docs","slot":1,"values":[{"revision":1,"author":"bob","value":"v"}],`
  + `"parents":[{"revision":1,"author":"bob","value":0}]},`
  + `{"id":"archive","slot":2,"values":[{"revision":2,"author":"bob","value":"v"}],`
  + `"parents":[{"revision":2,"author":"bob","value":0}]},`
  + `{"id":"a","slot":3,"values":[{"revision":3,"author":"bob","value":"v"},`
  + `{"revision":8,"author":"bob","value":"w"}],`
  + `"parents":[{"revision":3,"author":"bob","value":1}]},`
  + `{"id":"b","slot":4,"values":[{"revision":4,"author":"bob","value":"v"}],`
  + `"parents":[{"revision":4,"author":"bob","value":1}]},`
  + `{"id":"c","slot":5,"values":[{"revision":5,"author":"bob","value":"v"}],`
  + `"parents":[{"revision":5,"author":"bob","value":1}]},`
  + `{"id":"d","slot":6,"values":[{"revision":6,"author":"bob","value":"v"}],`
  + `"parents":[{"revision":6,"author":"bob","value":1}]},`
  + `{"id":"e","slot":7,"values":[{"revision":7,"author":"bob","value":"v"}],`
  + `"parents":[{"revision":7,"author":"bob","value":1}]}],`
  + `"readers":[{"reader":"ann","folder_marks":[[0,7]],"item_marks":[],"muted":[]}]}`

test "what an earlier version recorded names nobody" {
  var workspace = json.decode<Office>(before_names)
  workspace.move("cy", "a", "archive")
  expect told(workspace) == ["a: v in docs -> w in archive, moved by cy"]
  workspace.update("dee", "a", "w")
  expect told(reloaded(workspace)) == ["a: v in docs -> w in archive, moved by cy"]
  workspace.add_reader("eve", is_all_new: true)
  expect workspace.feed("eve", none, 1).lines.map(in_words) == ["a: nothing -> w in archive"]
}

test "any bookmark that can be read is a place in the feed" {
  workspace = edited_office()
  numbers = ["-1", "0", "10", "{Int.max_value()}", "1e99", "null"]
  text = `{"changed_at":` + numbers[each(0..6)] + `,"position":` + numbers[each(0..6)] + "}"
  bookmark = json.try_decode<Bookmark>(text) else return
  page = workspace.feed("ann", "docs", 5, bookmark)
  expect items(page) == items(workspace.feed("ann", "docs", 5)).last_items(page.lines.size)
}
