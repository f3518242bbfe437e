import bytes
import codec
import json
import unseen { State }
import ./helpers { Office, items, reloaded, told }

// docs holds a, b and c, and archive is empty. Ann has seen it all.
fn office() -> Office {
  var workspace = Office.new()
  for folder in ["docs", "archive"] { workspace.add("bob", folder, none, "v") }
  for item in ["a", "b", "c"] { workspace.add("bob", item, "docs", "v") }
  workspace.add_reader("ann")
  workspace
}

test "a new id raises no badge and stores no marks, and the old one names nothing" {
  var workspace = office()
  marks = workspace.mark_count("ann")
  workspace.change_id("docs", "manuals")
  expect workspace.count("ann") == 0 and workspace.mark_count("ann") == marks
  expect workspace.get("a") == State<Text, Text> { parent: "manuals", value: "v" }
  expect workspace.get("docs") is none
  expect workspace.count("ann", "docs") fails :no_such_folder
}

const edit_of_z = "z: v in manuals -> w in manuals, edited by cy"

test "an unseen edit goes with its item, even through forgetting and saving" {
  var workspace = office()
  workspace.update("cy", "a", "w")
  workspace.change_id("a", "z")
  workspace.change_id("docs", "manuals")
  if each(false, true) {
    workspace.forget_before(workspace.revision)
    workspace = reloaded(workspace)
  }

  expect workspace.count("ann", "manuals") == 1
  expect told(workspace, "manuals") == [edit_of_z]
  workspace.mark_page_read("ann", workspace.feed("ann", "manuals", 10).receipt)
  expect workspace.count("ann") == 0
}

test "a line gives an old folder by its new id" {
  var workspace = office()
  workspace.move("bob", "a", "archive")
  workspace.remove("bob", "b")
  workspace.change_id("docs", "manuals")
  expect told(workspace) == [
    "b: v in manuals -> nothing, removed by bob",
    "a: v in manuals -> v in archive, moved by bob",
  ]

  expect workspace.counts("ann") == Map.of_pairs<Text, Int>([("manuals", 1), ("archive", 1)])
}

test "an item keeps its mute and its place in the feed" {
  var workspace = office()
  workspace.mute("ann", "c")
  for item in ["a", "b", "c"] { workspace.update("bob", item, "w") }
  workspace.change_id("a", "y")
  workspace.change_id("c", "z")
  expect items(workspace.feed("ann", "docs", 10)) == ["b", "y"] and workspace.is_muted("ann", "z")
  workspace.unmute("ann", "z")
  expect items(workspace.feed("ann", "docs", 10)) == ["z", "b", "y"]
}

test "the old id is free at once, for another item or a new one" {
  var workspace = office()
  workspace.update("cy", "b", "w")
  workspace.change_id("a", "z")
  workspace.change_id("b", "a")
  workspace.add("bob", "b", "archive", "n")
  expect told(workspace)
    == ["b: nothing -> n in archive, added by bob", "a: v in docs -> w in docs, edited by cy"]
  expect workspace.get("z") == State<Text, Text> { parent: "docs", value: "v" }
  expect workspace.change("ann", "z") is none
}

test "a new id is refused for a missing item, and then for an id that isn't forgotten" {
  var workspace = office()
  workspace.remove("bob", "c")
  before = json.encode(workspace)
  expect workspace.change_id("a", each("b", "c")) fails :id_in_use
  expect workspace.change_id(each("c", "unknown"), each("z", "b", "c")) fails :no_such_item
  workspace.change_id("a", "a")
  expect json.encode(workspace) == before
  expect told(workspace) == ["c: v in docs -> nothing, removed by bob"]
  workspace.mark_folder_read("ann", "docs", workspace.revision)
  workspace.forget_before(workspace.revision)
  workspace.change_id("a", "c")
  expect workspace.count("ann") == 0 and workspace.get("c") is not none
}

test "a visit that's reported late names its item by the id that it has now" {
  var workspace = office()
  for item in ["a", "b"] { workspace.update("cy", item, "w") }
  shown = workspace.revision
  workspace.change_id("a", "z")
  workspace.change_id("b", "a")
  expect workspace.mark_read("ann", "b", shown) fails :no_such_item
  workspace.mark_read("ann", "a", shown)
  expect items(workspace.feed("ann", none, 10)) == ["z"]
  workspace.change_id("docs", "manuals")
  workspace.mark_folder_read("ann", "manuals", shown)
  expect workspace.count("ann") == 0
}

// The version before new ids wrote these, just after Cy edited a to w.
const earlier_json = `{"revision":6,"oldest_revision":0,"items":[`
  + `{"id":"docs","slot":1,"values":[{"revision":1,"author":"bob","value":"v"}],`
  + `"parents":[{"revision":1,"author":"bob","value":0}],"names":{"added_by":"bob"}},`
  + `{"id":"archive","slot":2,"values":[{"revision":2,"author":"bob","value":"v"}],`
  + `"parents":[{"revision":2,"author":"bob","value":0}],"names":{"added_by":"bob"}},`
  + `{"id":"a","slot":3,"values":[{"revision":3,"author":"bob","value":"v"},`
  + `{"revision":6,"author":"cy","value":"w"}],`
  + `"parents":[{"revision":3,"author":"bob","value":1},`
  + `{"revision":6,"author":"cy","value":1}],"names":{"added_by":"bob","edited_by":"cy"}},`
  + `{"id":"b","slot":4,"values":[{"revision":4,"author":"bob","value":"v"}],`
  + `"parents":[{"revision":4,"author":"bob","value":1}],"names":{"added_by":"bob"}},`
  + `{"id":"c","slot":5,"values":[{"revision":5,"author":"bob","value":"v"}],`
  + `"parents":[{"revision":5,"author":"bob","value":1}],"names":{"added_by":"bob"}}],`
  + `"readers":[{"reader":"ann","folder_marks":[[0,5]],"item_marks":[],"muted":[]}]}`

const earlier_bytes = "hfYJjUSOuVPAZ/ylBeQ32F18eGqXzqMBRGRvY3OhA5SRjrks9UF2AUNib2KEyQGP"
  + "WPekIN/g4OBDYm9ioQOUkY65LPUAAUNib2ICR2FyY2hpdmWhA5SRjrks9UF2AkNib2KEyQGPWPekIN/g4OBDYm9i"
  + "oQOUkY65LPUAAkNib2IDQWGiA5SRjrks9UF2A0Nib2JBdwZCY3mEyQGPWPekIN/gQmN54ENib2KiA5SRjrks9QED"
  + "Q2JvYgEGQmN5BEFioQOUkY65LPVBdgRDYm9ihMkBj1j3pCDf4ODgQ2JvYqEDlJGOuSz1AQRDYm9iBUFjoQOUkY65"
  + "LPVBdgVDYm9ihMkBj1j3pCDf4ODgQ2JvYqEDlJGOuSz1AQVDYm9iAAahBfyE8Yo1nyXHMvJgYgAFYENhbm5gYA=="

fn earlier_office() -> Office {
  if each(true, false) { return json.decode<Office>(earlier_json) }
  bytes.try_decode<Office>(codec.from_base64(earlier_bytes) else panic("it's base64"))
    else panic("an earlier save reads back")
}

test "the items of an earlier save can be given new ids" {
  var workspace = earlier_office()
  workspace.change_id("a", "z")
  workspace.change_id("docs", "manuals")
  expect told(workspace, "manuals") == [edit_of_z]
}
