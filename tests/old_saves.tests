// One workspace, as the package's first version wrote it. Users have workspaces in these forms, so
// don't write them again with a later version.
//
// Ann's marks are ahead for inbox, and behind for the folder "later" inside it. That folder was in
// done when she read inbox, which has been forgotten. Revisions 13 to 15 can still be marked read.
import bytes
import codec
import json
import ./helpers { missed }
import ./workspaces { TextWorkspace, through_json }

const as_json = `{"revision":15,"oldest_revision":13,"items":[`
  + `{"id":"inbox","slot":1,"values":[{"revision":1,"author":"bob","value":"v1"}],`
  + `"parents":[{"revision":1,"author":"bob","value":0}]},`
  + `{"id":"done","slot":2,"values":[{"revision":2,"author":"bob","value":"v1"}],`
  + `"parents":[{"revision":2,"author":"bob","value":0}]},`
  + `{"id":"later","slot":3,"values":[{"revision":3,"author":"bob","value":"v1"}],`
  + `"parents":[{"revision":3,"author":"bob","value":1},`
  + `{"revision":12,"author":"bob","value":1}]},`
  + `{"id":"a","slot":4,"values":[{"revision":4,"author":"bob","value":"v1"},`
  + `{"revision":14,"author":"bob","value":"v2"}],`
  + `"parents":[{"revision":4,"author":"bob","value":1}]},`
  + `{"id":"b","slot":5,"values":[{"revision":5,"author":"bob","value":"v1"}],`
  + `"parents":[{"revision":5,"author":"bob","value":1}]},`
  + `{"id":"c","slot":6,"values":[{"revision":6,"author":"bob","value":"v1"}],`
  + `"parents":[{"revision":6,"author":"bob","value":1}]},`
  + `{"id":"d","slot":7,"values":[{"revision":7,"author":"bob","value":"v1"}],`
  + `"parents":[{"revision":7,"author":"bob","value":2},`
  + `{"revision":15,"author":"bob","value":1}]},`
  + `{"id":"e","slot":8,"values":[{"revision":8,"author":"bob","value":"v1"}],`
  + `"parents":[{"revision":8,"author":"bob","value":2}]},`
  + `{"id":"f","slot":9,"values":[{"revision":9,"author":"bob","value":"v1"}],`
  + `"parents":[{"revision":9,"author":"bob","value":1},`
  + `{"revision":13,"author":"bob","value":2}]},`
  + `{"id":"g","slot":10,"values":[{"revision":11,"author":"bob","value":"v1"}],`
  + `"parents":[{"revision":11,"author":"bob","value":3}]}],`
  + `"readers":[{"reader":"ann","folder_marks":[[0,6],[1,11],[3,6]],`
  + `"item_marks":[[3,6],[9,11],[7,6]],"muted":[]}]}`

const as_bytes = "hPYJjUSOuVPAqgTkN9hdfHjOowFFaW5ib3ihA5SRjrks9UJ2MQFDYm9ioQOUkY65LPUAAUNib2ICRGRv"
  + "bmWhA5SRjrks9UJ2MQJDYm9ioQOUkY65LPUAAkNib2IDRWxhdGVyoQOUkY65LPVCdjEDQ2JvYqIDlJGO"
  + "uSz1AQNDYm9iAQxDYm9iBEFhogOUkY65LPVCdjEEQ2JvYkJ2Mg5DYm9ioQOUkY65LPUBBENib2IFQWKh"
  + "A5SRjrks9UJ2MQVDYm9ioQOUkY65LPUBBUNib2IGQWOhA5SRjrks9UJ2MQZDYm9ioQOUkY65LPUBBkNi"
  + "b2IHQWShA5SRjrks9UJ2MQdDYm9iogOUkY65LPUCB0Nib2IBD0Nib2IIQWWhA5SRjrks9UJ2MQhDYm9i"
  + "oQOUkY65LPUCCENib2IJQWahA5SRjrks9UJ2MQlDYm9iogOUkY65LPUBCUNib2ICDUNib2IKQWehA5SR"
  + "jrks9UJ2MQtDYm9ioQOUkY65LPUDC0Nib2IND6EE/ITxiiXHMvJgZgAGAQsDBkNhbm5mAwYJCwcG"

fn loaded() -> TextWorkspace {
  if each(true, false) { return json.decode<TextWorkspace>(as_json) }
  bytes.try_decode<TextWorkspace>(codec.from_base64(as_bytes) else panic("it's base64"))
    else panic("an old workspace reads back")
}

test "an old workspace gives the answers that it did, and still does once it's saved again" {
  var workspace = loaded()
  for _ in 0..2 {
    expect missed(workspace) == [
      "d: nothing -> v1 in inbox",
      "a: v1 in inbox -> v2 in inbox",
      "f: v1 in inbox -> v1 in done",
      "g: nothing -> v1 in later",
      "e: nothing -> v1 in done",
    ]
    expect workspace.counts("ann")
      == Map.of_pairs<Text, Int>([("inbox", 3), ("later", 1), ("done", 2)])
    workspace.forget_before(workspace.revision)
    workspace = through_json(workspace)
  }
}

test "an old workspace takes moves, and a visit that was shown before it was saved" {
  var workspace = loaded()
  workspace.move("bob", "g", "inbox")
  workspace.move("bob", "b", "later")
  workspace.mark_folder_read("ann", "done", 14)
  expect missed(workspace) == [
    "b: v1 in inbox -> v1 in later",
    "g: nothing -> v1 in inbox",
    "d: v1 in done -> v1 in inbox",
    "a: v1 in inbox -> v2 in inbox",
  ]
}
