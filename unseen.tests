import ./tests/helpers { missed, state_in_words }
import ./tests/workspaces { TextWorkspace }

// docs/ holds plan and drafts/, which holds memo. photos/ is empty. Ann has seen it all.
fn docs_and_photos() -> TextWorkspace {
  var workspace = TextWorkspace.new()
  workspace.add("bob", "docs", none, "Docs")
  workspace.add("bob", "plan", "docs", "v1")
  workspace.add("bob", "drafts", "docs", "Drafts")
  workspace.add("bob", "memo", "drafts", "v1")
  workspace.add("bob", "photos", none, "Photos")
  workspace.add_reader("ann")
  workspace
}

test "edits and moves are recorded, each with the next revision" {
  var workspace = docs_and_photos()
  workspace.update("bob", "plan", "v2")
  workspace.move("bob", "plan", none)
  expect workspace.get("plan") == State<Text, Text> { parent: none, value: "v2" }
  expect workspace.revision == 7
}

test "removing a folder removes what's beneath it, and adding it again doesn't bring that back" {
  var workspace = docs_and_photos()
  workspace.remove("bob", "docs")
  expect workspace.get(each("docs", "plan", "drafts", "memo")) is none
  workspace.add("bob", "docs", "photos", "Docs")
  expect workspace.get("docs")?.parent == "photos" and workspace.get("plan") is none
}

test "a change that makes no sense is refused" {
  var workspace = docs_and_photos()
  workspace.remove("bob", "photos")
  missing = each("photos", "never added")
  expect workspace.add("bob", "plan", none, "again") fails :id_in_use
  expect workspace.add("bob", "cat", missing, "Cat") fails :no_such_folder
  expect workspace.update("bob", missing, "v2") fails :no_such_item
  expect workspace.move("bob", missing, none) fails :no_such_item
  expect workspace.move("bob", "plan", missing) fails :no_such_folder
  expect workspace.move("bob", "docs", each("docs", "memo")) fails :move_into_itself
  expect workspace.remove("bob", missing) fails :no_such_item
  expect workspace.revision == 6
}

test "counts roll up through the folders, and leave out the folder itself" {
  var workspace = docs_and_photos()
  workspace.update("bob", "memo", "v2")
  workspace.update("bob", "memo", "v3")
  workspace.update("bob", "drafts", "Sketches")
  workspace.add("bob", "cat", "photos", "Cat")
  expect workspace.counts("ann")
    == Map.of_pairs<Text, Int>([("docs", 2), ("drafts", 1), ("photos", 1)])
  expect workspace.count("ann") == 3 and workspace.count("ann", "docs") == 2
  expect workspace.change("ann", "drafts") is not none and workspace.change("ann", "docs") is none
  expect missed(workspace) == [
    "cat: nothing -> Cat in photos",
    "drafts: Drafts in docs -> Sketches in docs",
    "memo: v1 in drafts -> v3 in drafts",
  ]
}

test "marking an item read doesn't cover an edit made while it was on screen" {
  var workspace = docs_and_photos()
  workspace.update("bob", "plan", "v2")
  digest = workspace.changes("ann")
  workspace.update("bob", "plan", "v3")
  workspace.mark_read("ann", "plan", digest.revision)
  expect missed(workspace) == ["plan: v2 in docs -> v3 in docs"]
}

test "a visit that's reported late doesn't bring a badge back" {
  var workspace = docs_and_photos()
  workspace.update("bob", "plan", "v2")
  workspace.mark_read("ann", "plan", 6)
  workspace.mark_read("ann", "plan", 5)
  expect workspace.count("ann") == 0
}

test "a reader's own changes raise no badge" {
  var workspace = docs_and_photos()
  workspace.add("ann", "cat", "photos", "Cat")
  workspace.update("ann", "plan", "v2")
  workspace.move("ann", "plan", "photos")
  workspace.remove("ann", "docs")
  expect workspace.count("ann") == 0
}

test "a reader's edit clears the badge from someone else's edit, but not from their move" {
  var workspace = docs_and_photos()
  workspace.update("bob", "plan", "v2")
  workspace.move("bob", "memo", "photos")
  for item in ["plan", "memo"] { workspace.update("ann", item, "v3") }
  expect missed(workspace) == ["memo: v3 in drafts -> v3 in photos"]
}

test "a removed item counts in the folder that it was removed from" {
  var workspace = docs_and_photos()
  workspace.move("bob", "plan", "photos")
  workspace.remove("bob", "plan")
  expect missed(workspace, "photos") == ["plan: v1 in docs -> nothing"]
  expect workspace.count("ann", "docs") == 0
}

test "changes that were reversed raise no badge" {
  var workspace = docs_and_photos()
  for value in ["v2", "v1"] { workspace.update("bob", "plan", value) }
  for folder in ["photos", "docs"] { workspace.move("bob", "drafts", folder) }
  workspace.add("bob", "cat", "photos", "Cat")
  workspace.remove("bob", "photos")
  workspace.add("bob", "photos", none, "Photos")
  expect workspace.count("ann") == 0
}

test "a reader hears when their own edit is reversed" {
  var workspace = docs_and_photos()
  workspace.update("ann", "plan", "v2")
  workspace.update("bob", "plan", "v1")
  expect missed(workspace) == ["plan: v2 in docs -> v1 in docs"]
}

test "a moved folder is one change, and a removed one is a change for each item" {
  var workspace = docs_and_photos()
  workspace.move("bob", "drafts", "photos")
  expect missed(workspace, "photos") == ["drafts: Drafts in docs -> Drafts in photos"]
  expect workspace.count("ann", "docs") == 0
  workspace.remove("bob", "drafts")
  expect workspace.count("ann", "photos") == 2
  expect missed(workspace, "drafts") == ["memo: v1 in drafts -> nothing"]
}

test "a new reader starts with nothing unseen, or with all that others wrote" {
  var workspace = docs_and_photos()
  workspace.add("cy", "cat", "photos", "Cat")
  workspace.add_reader("cy", is_all_new: true)
  workspace.add_reader("di")
  workspace.add_reader("ann")
  expect workspace.count("cy") == 5 and workspace.count("di") == 0 and workspace.count("ann") == 1
  workspace.remove_reader("cy")
  expect workspace.count("cy") fails :no_such_reader
}

test "a visit or a question that makes no sense is refused" {
  var workspace = docs_and_photos()
  expect workspace.mark_read("ann", "plan", 6) fails :future_revision
  expect workspace.mark_read("ann", "cat", 5) fails :no_such_item
  expect workspace.mark_read("cy", "plan", 5) fails :no_such_reader
  expect workspace.mark_folder_read("ann", none, 6) fails :future_revision
  expect workspace.mark_folder_read("ann", "cat", 5) fails :no_such_folder
  expect workspace.mark_folder_read("cy", none, 5) fails :no_such_reader
  expect workspace.mute("ann", "cat") fails :no_such_item
  expect workspace.unmute("cy", "plan") fails :no_such_reader
  expect workspace.changes("ann", "cat") fails :no_such_folder
  expect workspace.change("ann", "cat") fails :no_such_item
  expect workspace.change("cy", "plan") fails :no_such_reader
}

test "reading a folder takes one mark, however much is in it" {
  var workspace = docs_and_photos()
  for n in 0..1000 {
    workspace.add("bob", "item {n}", ["photos", "drafts"][n % 2], "v1")
  }

  workspace.mark_folder_read("ann", "docs", workspace.revision)
  expect workspace.count("ann") == 500 and workspace.mark_count("ann") == 2
  workspace.mark_folder_read("ann", none, workspace.revision)
  expect workspace.count("ann") == 0 and workspace.mark_count("ann") == 1
}

test "reading a folder covers what it held when it was shown, and not what it holds now" {
  var workspace = docs_and_photos()
  workspace.add("bob", "cat", "photos", "v1")
  workspace.update("bob", "memo", "v2")
  digest = workspace.changes("ann", "docs")
  workspace.move("ann", "cat", "drafts")
  workspace.move("ann", "memo", "photos")
  workspace.update("bob", "plan", "v2")
  workspace.mark_folder_read("ann", "docs", digest.revision)
  expect missed(workspace) == ["plan: v1 in docs -> v2 in docs", "cat: nothing -> v1 in drafts"]
}

test "a branch stays read or unread when it moves" {
  var workspace = docs_and_photos()
  workspace.update("bob", "memo", "v2")
  workspace.add("bob", "cat", "photos", "v1")
  workspace.mark_folder_read("ann", "photos", workspace.revision)
  workspace.move("ann", "drafts", "photos")
  workspace.move("ann", "cat", "docs")
  expect missed(workspace) == ["memo: v1 in drafts -> v2 in drafts"]
}

test "a muted branch has no badges, until it's unmuted" {
  var workspace = docs_and_photos()
  workspace.mute("ann", "drafts")
  for item in ["plan", "drafts", "memo"] { workspace.update("bob", item, "v2") }
  expect missed(workspace) == ["plan: v1 in docs -> v2 in docs"]
  expect workspace.count("ann", "drafts") == 0 and workspace.change("ann", "memo") is none
  workspace.unmute("ann", "memo")
  expect workspace.is_muted("ann", "memo")
  workspace.unmute("ann", "drafts")
  expect workspace.count("ann", "docs") == 3
}

test "an item is muted by where it is now" {
  var workspace = docs_and_photos()
  workspace.mute("ann", "drafts")
  workspace.move("bob", "plan", "drafts")
  workspace.move("bob", "memo", "docs")
  expect missed(workspace) == ["memo: v1 in drafts -> v1 in docs"]
}

test "moving a branch out of a muted folder shows the mover the badges that were hidden" {
  var workspace = docs_and_photos()
  workspace.mute("ann", "docs")
  workspace.update("bob", "memo", "v2")
  workspace.move("ann", "drafts", "photos")
  expect missed(workspace) == ["memo: v1 in drafts -> v2 in drafts"]
}

test "reading a folder covers its muted branches" {
  var workspace = docs_and_photos()
  workspace.mute("ann", "drafts")
  workspace.update("bob", "memo", "v2")
  workspace.mark_folder_read("ann", "docs", workspace.revision)
  workspace.unmute("ann", "drafts")
  expect workspace.count("ann") == 0
}

test "reading items one at a time doesn't leave a mark for each" {
  var workspace = docs_and_photos()
  for n in 0..2000 { workspace.add("bob", "item {n}", "photos", "v1") }
  for n in 1..2000 {
    workspace.mark_read("ann", "item {n * 7 % 2000}", workspace.revision)
  }

  expect missed(workspace) == ["item 0: nothing -> v1 in photos"]
  expect workspace.mark_count("ann") == 2
}

test "one item that's never read doesn't make the marks grow" {
  var workspace = docs_and_photos()
  workspace.update("bob", "plan", "v2")
  for n in 0..2000 {
    workspace.add("bob", "item {n}", "docs", "v1")
    workspace.mark_read("ann", "item {n}", workspace.revision)
    expect workspace.mark_count("ann") <= 25
  }

  expect missed(workspace) == ["plan: v1 in docs -> v2 in docs"]
}

// This is a limit that README.md gives.
test "items that were opened singly and have changed since keep a mark each, until they're read" {
  var workspace = docs_and_photos()
  for n in 0..200 { workspace.add("bob", "item {n}", "photos", "v1") }
  shown = workspace.revision
  for n in 0..200 { workspace.update("bob", "item {n}", "v2") }
  for n in 0..200 { workspace.mark_read("ann", "item {n}", shown) }
  expect missed(workspace)
    == List.filled_by(200, n => "item {199 - n}: v1 in photos -> v2 in photos")
  expect workspace.mark_count("ann") <= 201
  workspace.mark_folder_read("ann", "photos", workspace.revision)
  expect workspace.count("ann") == 0 and workspace.mark_count("ann") <= 2
}

test "a late visit to a value that was since reversed raises a badge, even after tidying" {
  var workspace = docs_and_photos()
  workspace.update("bob", "plan", "v2")
  shown_at = workspace.revision
  workspace.update("bob", "plan", "v1")
  for n in 0..100 {
    workspace.add("bob", "item {n}", "docs", "v1")
    workspace.mark_read("ann", "item {n}", workspace.revision)
  }

  workspace.mark_read("ann", "plan", shown_at)
  expect missed(workspace) == ["plan: v2 in docs -> v1 in docs"]
}

fn values_kept(workspace: TextWorkspace, item: Str) -> List<Text?> {
  workspace.items[workspace.slots[item]].values.entries.map(entry => entry.value)
}

test "forgetting keeps what a reader last saw, and what a recent screen may show" {
  var workspace = docs_and_photos()
  for n in 2..=9 { workspace.update("bob", "plan", "v{n}") }
  workspace.forget_before(workspace.revision - 1)
  expect values_kept(workspace, "plan") == ["v1", "v8", "v9"]
  expect missed(workspace) == ["plan: v1 in docs -> v9 in docs"]
  expect workspace.mark_read("ann", "plan", workspace.revision - 2) fails :forgotten_revision
  expect workspace.mark_folder_read("ann", none, workspace.revision - 2) fails :forgotten_revision
  workspace.mark_read("ann", "plan", workspace.revision - 1)
  expect missed(workspace) == ["plan: v8 in docs -> v9 in docs"]
}

test "what's forgotten stays forgotten, and the future can't be" {
  var workspace = docs_and_photos()
  workspace.forget_before(4)
  workspace.forget_before(2)
  expect workspace.forget_before(6) fails :future_revision
  expect workspace.oldest_revision == 4
}

test "a removed item is forgotten once every reader knows" {
  var workspace = docs_and_photos()
  workspace.remove("bob", "docs")
  workspace.forget_before(workspace.revision)
  expect workspace.count("ann") == 4
  workspace.mark_folder_read("ann", none, workspace.revision)
  workspace.forget_before(workspace.revision)
  expect workspace.slots.keys() == ["photos"] and workspace.items.size == 1
}

test "an old value is forgotten, even if a reader last saw the item where it was then" {
  var workspace = docs_and_photos()
  workspace.update("bob", "plan", "v2")
  workspace.mark_read("ann", "plan", workspace.revision)
  workspace.move("bob", "plan", "photos")
  workspace.forget_before(workspace.revision)
  expect values_kept(workspace, "plan") == ["v2"]
  expect missed(workspace) == ["plan: v2 in docs -> v2 in photos"]
}

test "an item that a reader removed is forgotten, even if they never saw its last move" {
  var workspace = docs_and_photos()
  workspace.move("bob", "plan", "photos")
  workspace.remove("ann", "plan")
  workspace.forget_before(workspace.revision)
  expect workspace.change("ann", "plan") fails :no_such_item
}

test "a removed folder is forgotten, even if a reader last saw a value that was added to it" {
  var workspace = docs_and_photos()
  workspace.update("bob", "memo", "v2")
  workspace.move("ann", "memo", "docs")
  workspace.remove("ann", "drafts")
  workspace.forget_before(workspace.revision)
  expect workspace.count("ann", "drafts") fails :no_such_folder
  expect missed(workspace) == ["memo: v1 in docs -> v2 in docs"]
}

test "a removed item that's muted is still muted when it comes back" {
  var workspace = docs_and_photos()
  workspace.mute("ann", "photos")
  workspace.remove("ann", "photos")
  workspace.forget_before(workspace.revision)
  workspace.add("bob", "photos", none, "Photos")
  expect workspace.count("ann") == 0
}

test "an author who joins later is never given an older version of theirs as the last" {
  var workspace = docs_and_photos()
  workspace.add("cy", "cat", "photos", "v1")
  workspace.mark_read("ann", "cat", workspace.revision)  // So v1 has to be kept.
  workspace.update("cy", "cat", "v2")
  value = each("v1", "v3")
  workspace.update("bob", "cat", value)
  workspace.forget_before(workspace.revision)
  workspace.add_reader("cy", is_all_new: true)
  change = workspace.change("cy", "cat") else panic("Bob has changed it")
  expect state_in_words(change.seen) == "v2 in photos" and change.current?.value == value
}

test "a reader who leaves loses what they saw and muted, but not what they wrote" {
  var workspace = docs_and_photos()
  workspace.add("ann", "cat", "photos", "Cat")
  workspace.update("ann", "plan", "v2")
  workspace.mute("ann", "drafts")
  workspace.remove_reader("ann")
  workspace.update("bob", "cat", "Kitten")
  workspace.add_reader("ann", is_all_new: true)
  expect missed(workspace) == [
    "cat: Cat in photos -> Kitten in photos",
    "plan: nothing -> v2 in docs",
    "photos: nothing -> Photos in top",
    "memo: nothing -> v1 in drafts",
    "drafts: nothing -> Drafts in docs",
    "docs: nothing -> Docs in top",
  ]
}
