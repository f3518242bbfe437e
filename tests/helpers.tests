// What the tests of the feed and of new ids share.
import bytes
import json
import unseen { Line, Page, State, Workspace }

pub type Office = Workspace<Text, Text, Text>

pub fn reloaded(workspace: Office) -> Office {
  if each(true, false) { return json.decode<Office>(json.encode(workspace)) }
  bytes.try_decode<Office>(bytes.encode(workspace)) else panic("it reads back")
}

pub fn items(page: Page<Text, Text, Text>) -> List<Text> {
  page.lines.map(line => line.change.item)
}

// Ann's first page, in words.
pub fn told(workspace: Office, folder: Text? = none) -> List<Text> {
  workspace.feed("ann", folder, 100).lines.map(in_words)
}

pub fn in_words(line: Line<Text, Text, Text>) -> Text {
  Line { change, names, item_count } = line
  var text = "{change.item}: {shown(change.seen)} -> {shown(change.current)}"
  if names.added_by is some(name) { text += ", added by {name}" }
  if names.edited_by is some(name) { text += ", edited by {name}" }
  if names.moved_by is some(name) { text += ", moved by {name}" }
  if names.removed_by is some(name) { text += ", removed by {name}" }
  if item_count != 1 { text += ", for {item_count} items" }
  text
}

fn shown(state: State<Text, Text>?) -> Text {
  State { parent, value } = state else return "nothing"
  "{value} in {parent else "top"}"
}
