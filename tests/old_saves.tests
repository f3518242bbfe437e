// The first version saved its folder marks in another form, which loading upgrades.
import ./helpers { from_each_format, missed }
import ./samples
import ./workspaces { through_json }

test "an old workspace gives the answers that it did, and still does once it's saved again" {
  var workspace = from_each_format(samples.v1_inbox_json, samples.v1_inbox_bytes)
  for _ in 0..2 {
    expect missed(workspace) == [
      "d: nothing -> v1 in inbox",
      "a: v1 in inbox -> v2 in inbox",
      "f: v1 in inbox -> v1 in done",
      "g: nothing -> v1 in later",
      "e: nothing -> v1 in done",
    ]
    expect workspace.counts("ann")
      == Map.of_pairs<Text, Int>([("inbox", 3), ("later", 1), ("done", 2)])
    workspace.forget_before(workspace.revision)
    workspace = through_json(workspace)
  }
}

test "an old workspace takes moves, and a visit that was shown before it was saved" {
  var workspace = from_each_format(samples.v1_inbox_json, samples.v1_inbox_bytes)
  workspace.move("bob", "g", "inbox")
  workspace.move("bob", "b", "later")
  workspace.mark_folder_read("ann", "done", 14)
  expect missed(workspace) == [
    "b: v1 in inbox -> v1 in later",
    "g: nothing -> v1 in inbox",
    "d: v1 in done -> v1 in inbox",
    "a: v1 in inbox -> v2 in inbox",
  ]
}
