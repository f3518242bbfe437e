// What the tests share. Their reader is Ann.
import bytes
import codec
import json
import unseen { Change, Line, Page, State }
import ./workspaces { TextWorkspace, through_bytes, through_json }

// docs holds a, b and c, and archive is empty. Ann has seen it all, and the revision is 5.
pub fn docs_and_archive() -> TextWorkspace {
  var workspace = TextWorkspace.new()
  for folder in ["docs", "archive"] { workspace.add("bob", folder, none, "v") }
  for item in ["a", "b", "c"] { workspace.add("bob", item, "docs", "v") }
  workspace.add_reader("ann")
  workspace
}

// The rest of the test runs once for each format.
pub fn through_each_format(workspace: TextWorkspace) -> TextWorkspace {
  if each(true, false) { through_json(workspace) } else { through_bytes(workspace) }
}

// Loads a sample. The rest of the test runs once for each format.
pub fn from_each_format(text: Str, base64: Str) -> TextWorkspace {
  if each(true, false) { from_json(text) } else { from_bytes(base64) }
}

pub fn from_json(text: Str) -> TextWorkspace { json.decode<TextWorkspace>(text) }

pub fn from_bytes(base64: Str) -> TextWorkspace {
  bytes.try_decode<TextWorkspace>(codec.from_base64(base64) else panic("it's base64"))
    else panic("it reads back")
}

pub fn items(page: Page<Text, Text, Text>) -> List<Text> {
  page.lines.map(line => line.change.item)
}

// Ann's changes, in words.
pub fn missed(workspace: TextWorkspace, folder: Text? = none) -> List<Text> {
  workspace.changes("ann", folder).changes.map(change_in_words)
}

// Ann's first page, in words.
pub fn told(workspace: TextWorkspace, folder: Text? = none) -> List<Text> {
  workspace.feed("ann", folder, 100).lines.map(line_in_words)
}

pub fn line_in_words(line: Line<Text, Text, Text>) -> Text {
  Line { change, names, item_count } = line
  var text = change_in_words(change)
  if names.added_by is some(name) { text += ", added by {name}" }
  if names.edited_by is some(name) { text += ", edited by {name}" }
  if names.moved_by is some(name) { text += ", moved by {name}" }
  if names.removed_by is some(name) { text += ", removed by {name}" }
  if item_count != 1 { text += ", for {item_count} items" }
  text
}

fn change_in_words(change: Change<Text, Text>) -> Text {
  "{change.item}: {state_in_words(change.seen)} -> {state_in_words(change.current)}"
}

pub fn state_in_words(state: State<Text, Text>?) -> Text {
  State { parent, value } = state else return "nothing"
  "{value} in {parent else "top"}"
}
