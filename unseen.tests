type Office = Workspace<Text, Text, Text>

// docs/ holds plan and drafts/, which holds memo. photos/ is empty.
fn office() -> Office {
  var workspace = Office.new()
  workspace.add("bob", "docs", none, "Docs")
  workspace.add("bob", "plan", "docs", "v1")
  workspace.add("bob", "drafts", "docs", "Drafts")
  workspace.add("bob", "memo", "drafts", "v1")
  workspace.add("bob", "photos", none, "Photos")
  workspace
}

test "edits and moves are recorded, each with the next revision" {
  var workspace = office()
  workspace.update("bob", "plan", "v2")
  workspace.move("bob", "plan", none)
  expect workspace.get("plan") == State<Text, Text> { parent: none, value: "v2" }
  expect workspace.revision == 7
}

test "removing a folder removes what's beneath it, and adding it again doesn't bring that back" {
  var workspace = office()
  workspace.remove("bob", "docs")
  expect workspace.get(each("docs", "plan", "drafts", "memo")) is none
  workspace.add("bob", "docs", "photos", "Docs")
  expect workspace.get("docs")?.parent == "photos" and workspace.get("plan") is none
}

test "a change that makes no sense is refused" {
  var workspace = office()
  workspace.remove("bob", "photos")
  missing = each("photos", "never added")
  expect workspace.add("bob", "plan", none, "again") fails :id_in_use
  expect workspace.add("bob", "cat", missing, "Cat") fails :no_such_folder
  expect workspace.update("bob", missing, "v2") fails :no_such_item
  expect workspace.move("bob", missing, none) fails :no_such_item
  expect workspace.move("bob", "plan", missing) fails :no_such_folder
  expect workspace.move("bob", "docs", each("docs", "memo")) fails :move_into_itself
  expect workspace.remove("bob", missing) fails :no_such_item
  expect workspace.revision == 6
}
