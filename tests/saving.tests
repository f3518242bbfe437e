import bytes
import codec
import json
import unseen { Receipt, Workspace }
import ./helpers { docs_and_archive }
import ./workspaces { TextWorkspace, through_bytes, through_json }

// Users have workspaces saved in this form, which has no names, so it has to stay readable.
const saved = `{"revision":4,"oldest_revision":0,"items":[`
  + `{"id":"docs","slot":1,"values":[{"revision":1,"author":"bob","value":"Docs"}],`
  + `"parents":[{"revision":1,"author":"bob","value":0}]},`
  + `{"id":"plan","slot":2,"values":[{"revision":2,"author":"bob","value":"v1"},`
  + `{"revision":4,"author":"bob"}],"parents":[{"revision":2,"author":"bob","value":1}]},`
  + `{"id":"memo","slot":3,"values":[{"revision":3,"author":"bob","value":"v1"}],`
  + `"parents":[{"revision":3,"author":"bob","value":1}]}],`
  + `"readers":[{"reader":"ann","folder_marks":[[0,0]],"item_marks":[[2,3]],"muted":[3]}]}`

// Returns what's written today for one of those samples, given the names of each of its items.
fn with_names(sample: Str, names: [Str]) -> Text {
  (items, rest) = sample.cut_text(`}],"readers":`)
  named = items.split_text(`},{"id":`).list()
  expect named.size == names.size
  parts = List.filled_by(names.size, at => "{named[at]},\"names\":\{{names[at]}\}")
  parts.join(`},{"id":`) + `}],"readers":` + (rest else panic("a sample has readers"))
}

const by_bob = `"added_by":"bob"`

test "a workspace is written as JSON, and reads back" {
  var workspace = TextWorkspace.new()
  workspace.add_reader("ann")
  workspace.add("bob", "docs", none, "Docs")
  workspace.add("bob", "plan", "docs", "v1")
  workspace.add("bob", "memo", "docs", "v1")
  workspace.mark_read("ann", "plan", 3)
  workspace.mute("ann", "memo")
  workspace.remove("bob", "plan")
  expect json.encode(workspace)
    == with_names(saved, [by_bob, by_bob + `,"removed_by":"bob"`, by_bob])
  expect json.decode<TextWorkspace>(saved).changes("ann") == workspace.changes("ann")
}

test "a value of none isn't mistaken for a removal" {
  var workspace = Workspace<Int, Int, Int?>.new()
  workspace.add(0, 1, none, none)
  expect through_json(workspace).get(1) is not none
  expect through_bytes(workspace).get(1) is not none
}

test "an author of none isn't mistaken for nobody" {
  var workspace = Workspace<Int, Int?, Int>.new()
  workspace.add_reader(7)
  workspace.add(none, 1, none, 0)
  page = workspace.feed(7, none, 1)
  expect page.lines[0].names.added_by is not none
  expect through_json(workspace).feed(7, none, 1) == page
  expect through_bytes(workspace).feed(7, none, 1) == page
}

const docs_at_top = `{"revision":1,"author":"bob","value":0}`

table Damage           | good: Str                     | bad: Str {
  oldest_in_future     | `"oldest_revision":0`         | `"oldest_revision":5`
  entry_in_future      | `{"revision":4,"author"`      | `{"revision":5,"author"`
  entries_out_of_order | `{"revision":4,"author"`      | `{"revision":2,"author"`
  no_entries           | docs_at_top                   | ""
  repeated_id          | `"id":"memo"`                 | `"id":"plan"`
  repeated_slot        | `"slot":3`                    | `"slot":2`
  root_as_item         | `"slot":3`                    | `"slot":0`
  missing_parent       | `3,"author":"bob","value":1`  | `3,"author":"bob","value":9`
  parent_added_later   | `2,"author":"bob","value":1`  | `2,"author":"bob","value":3`
  removed_parent       | `3,"author":"bob","value":1`  | `3,"author":"bob","value":2`
  cycle                | docs_at_top                   | docs_at_top + `,{"revision":4,"author":"bob","value":3}`
  past_cycle           | `1,"author":"bob","value":0}` | `1,"author":"bob","value":1},{"revision":2,"author":"bob","value":0}`
  no_root_mark         | `[[0,0]]`                     | `[[1,0]]`
  mark_in_future       | `[[2,3]]`                     | `[[2,5]]`
  mark_on_nothing      | `[[2,3]]`                     | `[[9,3]]`
  mute_on_nothing      | `"muted":[3]`                 | `"muted":[9]`
  repeated_reader      | `"readers":[`                 | `"readers":[{"reader":"ann","folder_marks":[[0,0]],"item_marks":[],"muted":[]},`
}

test "a workspace that doesn't hold together isn't read" {
  damage = each(Damage.all)
  expect saved.count(damage.good) == 1
  expect json.try_decode<TextWorkspace>(saved.replace(damage.good, damage.bad)) is none
}

// Ann read memo in the folder "old". She moved it to the top, and "old" has been forgotten.
const with_past = `{"revision":5,"oldest_revision":5,"items":[`
  + `{"id":"docs","slot":1,"values":[{"revision":1,"author":"bob","value":"Docs"}],`
  + `"parents":[{"revision":1,"author":"bob","value":0}]},`
  + `{"id":"memo","slot":3,"values":[{"revision":3,"author":"bob","value":"v1"}],`
  + `"parents":[{"revision":4,"author":"ann","value":0}]}],`
  + `"readers":[{"reader":"ann","folder_marks":[[0,0]],"item_marks":[],"muted":[],`
  + `"dated_marks":[{"folder":1,"as_of":3,"mark":3}]}],`
  + `"past":[[3,[{"parent":2,"until":3}]],[2,[{"parent":1,"until":3}]]]}`

test "a folder's mark is written with the past that it needs" {
  var workspace = TextWorkspace.new()
  workspace.add_reader("ann")
  workspace.add("bob", "docs", none, "Docs")
  workspace.add("bob", "old", "docs", "Old")
  workspace.add("bob", "memo", "old", "v1")
  workspace.mark_folder_read("ann", "docs", 3)
  workspace.move("ann", "memo", none)
  workspace.remove("ann", "old")
  workspace.forget_before(5)
  expect json.encode(workspace) == with_names(with_past, [by_bob, by_bob + `,"moved_by":"ann"`])
  expect json.decode<TextWorkspace>(with_past).changes("ann").changes.map(change => change.item)
    == ["docs"]
}

// The same two workspaces as bytes, from before there were names.
const saved_bytes = "hfYJjUSOuVPAZ/yjBOQ32F18eM6jAURkb2NzoQOUkY65LPVERG9jcwFDYm9ioQOUkY65"
  + "LPUAAUNib2ICRHBsYW6iA5SRjrks9UJ2MQJDYm9i4ARDYm9ioQOUkY65LPUBAkNib2IDRG1lbW+hA5SR"
  + "jrks9UJ2MQNDYm9ioQOUkY65LPUBA0Nib2IABKEF/ITxijWfJccy8mEDYgAAYENhbm5iAgNg"

const with_past_bytes = "hfYJjUSOuVPAZ/yiBOQ32F18eM6jAURkb2NzoQOUkY65LPVERG9jcwFDYm9ioQOUkY65"
  + "LPUAAUNib2IDRG1lbW+hA5SRjrks9UJ2MQNDYm9ioQOUkY65LPUABENhbm4FBaEF/ITxijWfJccy8mBi"
  + "AAChA1MO2iOzbAMDAUNhbm5gZAOhAjAW+psCAwKhAjAW+psBAw=="

test "bytes from before there were names read back, and name nobody" {
  (text, base64, item_count) = each((saved, saved_bytes, 3), (with_past, with_past_bytes, 2))
  expect json.encode(from_bytes(base64)) == with_names(text, List.filled<Str>(item_count, ""))
  expect json.encode(json.decode<TextWorkspace>(text)) == json.encode(from_bytes(base64))
}

fn from_bytes(base64: Str) -> TextWorkspace {
  bytes.try_decode<TextWorkspace>(codec.from_base64(base64) else panic("it's base64"))
    else panic("it reads back")
}

// And with names, from before an item could be given a new id.
const named_bytes = "hfYJjUSOuVPAZ/yjBeQ32F18eGqXzqMBRGRvY3OhA5SRjrks9UREb2NzAUNi"
  + "b2KEyQGPWPekIN/g4OBDYm9ioQOUkY65LPUAAUNib2ICRHBsYW6iA5SRjrks9UJ2MQJDYm9i4ARDYm9i"
  + "hMkBj1j3pCDf4OBDYm9i4KEDlJGOuSz1AQJDYm9iA0RtZW1voQOUkY65LPVCdjEDQ2JvYoTJAY9Y96Qg"
  + "3+Dg4ENib2KhA5SRjrks9QEDQ2JvYgAEoQX8hPGKNZ8lxzLyYQNiAABgQ2FubmICA2A="

const named_with_past_bytes = "hfYJjUSOuVPAZ/yiBeQ32F18eGqXzqMBRGRvY3OhA5SRjrks9UREb2NzAUNi"
  + "b2KEyQGPWPekIN/g4OBDYm9ioQOUkY65LPUAAUNib2IDRG1lbW+hA5SRjrks9UJ2MQNDYm9ihMkBj1j3"
  + "pCDfQ2FubkJjeeDgoQOUkY65LPUABENhbm4FBaEF/ITxijWfJccy8mBiAAChA1MO2iOzbAMDAUNhbm5g"
  + "ZAOhAjAW+psCAwKhAjAW+psBAw=="

fn named() -> Text { with_names(saved, [by_bob, `"removed_by":"bob"`, by_bob]) }

fn named_with_past() -> Text {
  with_names(with_past, [by_bob, `"edited_by":"cy","moved_by":"ann"`])
}

test "bytes from before there were new ids read back" {
  (text, base64) = each((named(), named_bytes), (named_with_past(), named_with_past_bytes))
  expect json.encode(from_bytes(base64)) == text
}

// The item that's now called plan was added as draft, and then was memo.
const with_holders = `{"revision":4,"oldest_revision":1,"items":[`
  + `{"id":"plan","slot":1,"values":[{"revision":1,"author":"bob","value":"v1"}],`
  + `"parents":[{"revision":1,"author":"bob","value":0}],"names":{"added_by":"bob"}},`
  + `{"id":"draft","slot":2,"values":[{"revision":4,"author":"bob","value":"v1"}],`
  + `"parents":[{"revision":4,"author":"bob","value":0}],"names":{"added_by":"bob"}}],`
  + `"readers":[],"past_holders":{"draft":[{"slot":1,"until":1}],`
  + `"memo":[{"until":1},{"slot":1,"until":2}],"plan":[{"until":2}]}}`

test "a workspace is written with the items that had each id" {
  var workspace = TextWorkspace.new()
  workspace.add("bob", "draft", none, "v1")
  workspace.change_id("draft", "memo")
  workspace.change_id("memo", "plan")
  workspace.add("bob", "draft", none, "v1")
  workspace.forget_before(1)
  expect json.encode(workspace) == with_holders
}

table HolderDamage | good: Str                       | bad: Str {
  not_yet_given_up | `[{"until":2}]`                 | `[{"until":4}]`
  forgotten        | `[{"until":2}]`                 | `[{"until":0}]`
  out_of_order     | `[{"until":1},`                 | `[{"until":2},`
  missing_item     | `"slot":1,"until":1`            | `"slot":9,"until":1`
  root_as_item     | `"slot":1,"until":1`            | `"slot":0,"until":1`
  item_added_later | `"slot":1,"until":1`            | `"slot":2,"until":1`
  removed_item     | `1,"author":"bob","value":"v1"` | `1,"author":"bob"`
}

test "a workspace whose old ids don't hold together isn't read" {
  damage = each(HolderDamage.all)
  expect with_holders.count(damage.good) == 1
  expect json.try_decode<TextWorkspace>(with_holders.replace(damage.good, damage.bad)) is none
}

// The three workspaces as they're written today. Between them, they use every field that's saved.
const todays_bytes = "hvYJjURpjY65U8Bn/KMF5DfYXXx4apfOowFEZG9jc6EDlJGOuSz1RERvY3MB"
  + "Q2JvYoTJAY9Y96Qg3+Dg4ENib2KhA5SRjrks9QABQ2JvYgJEcGxhbqIDlJGOuSz1QnYxAkNib2LgBENi"
  + "b2KEyQGPWPekIN/g4ENib2LgoQOUkY65LPUBAkNib2IDRG1lbW+hA5SRjrks9UJ2MQNDYm9ihMkBj1j3"
  + "pCDf4ODgQ2JvYqEDlJGOuSz1AQNDYm9iAGAEoQX8hPGKNZ8lxzLyYQNiAABgQ2FubmICA2A="

const todays_with_past_bytes = "hvYJjURpjY65U8Bn/KIF5DfYXXx4apfOowFEZG9jc6EDlJGOuSz1RERvY3MB"
  + "Q2JvYoTJAY9Y96Qg3+Dg4ENib2KhA5SRjrks9QABQ2JvYgNEbWVtb6EDlJGOuSz1QnYxA0Nib2KEyQGP"
  + "WPekIN9DYW5uQmN54OChA5SRjrks9QAEQ2FubgVgBaEF/ITxijWfJccy8mBiAAChA1MO2iOzbAMDAUNh"
  + "bm5gZAOhAjAW+psCAwKhAjAW+psBAw=="

const with_holders_bytes = "hvYJjURpjY65U8Bn/KIF5DfYXXx4apfOowFEcGxhbqEDlJGOuSz1QnYxAUNi"
  + "b2KEyQGPWPekIN/g4OBDYm9ioQOUkY65LPUAAUNib2ICRWRyYWZ0oQOUkY65LPVCdjEEQ2JvYoTJAY9Y"
  + "96Qg3+Dg4ENib2KhA5SRjrks9QAEQ2JvYgFmRWRyYWZ0oQLkN/qbAQFEbWVtb6IC5Df6m+ABAQJEcGxh"
  + "bqEC5Df6m+ACBGBg"

test "a workspace is written as bytes, and reads back" {
  (text, base64) = each(
    (named(), todays_bytes),
    (named_with_past(), todays_with_past_bytes),
    ("{with_holders}", with_holders_bytes),
  )

  expect codec.base64(bytes.encode(json.decode<TextWorkspace>(text))) == base64
  expect json.encode(from_bytes(base64)) == text
}

table PastDamage       | good: Str                | bad: Str {
  as_of_in_future      | `"as_of":3`              | `"as_of":6`
  mark_after_as_of     | `"mark":3`               | `"mark":4`
  as_of_at_floor       | `[[0,0]]`                | `[[0,3]]`
  mark_on_nothing      | `"folder":1`             | `"folder":9`
  repeated_mark        | `"mark":3}`              | `"mark":3},{"folder":1,"as_of":3,"mark":0}`
  missing_parent       | `"parent":1`             | `"parent":9`
  parent_gone_too_soon | `"parent":1,"until":3`   | `"parent":1,"until":2`
  cycle                | `"parent":1`             | `"parent":3`
  stay_after_oldest    | `"parent":1,"until":3`   | `"parent":1,"until":5`
  stays_out_of_order   | `"parent":2,"until":3}`  | `"parent":2,"until":3},{"parent":1,"until":2}`
  stay_after_change    | `"parent":2,"until":3`   | `"parent":1,"until":4`
  no_stays             | `{"parent":2,"until":3}` | ""
  root_moved           | `[3,[{`                  | `[0,[{`
}

test "a workspace whose past doesn't hold together isn't read" {
  damage = each(PastDamage.all)
  expect with_past.count(damage.good) == 1
  expect json.try_decode<TextWorkspace>(with_past.replace(damage.good, damage.bad)) is none
}

test "whatever is read after a digit is changed can be used" {
  text = each(saved, with_past)
  for at, byte in text.bytes {
    if not byte.is_digit() { continue }
    for digit in 0..=5 {
      var workspace =
        json.try_decode<TextWorkspace>("{text[..at]}{digit}{text[at + 1..]}") else continue
      expect workspace.count("ann") == workspace.changes("ann").changes.size
      page = workspace.feed("ann", none, 9)
      expect page.lines.sum(line => line.item_count) == workspace.count("ann")
      for shown in workspace.oldest_revision..=workspace.revision {
        workspace.mark_page_read("ann", Receipt {
          revision: shown,
          items: ["memo", "plan", "docs"],
        })

        workspace.mark_folder_read("ann", "docs", shown)
      }

      workspace.mark_folder_read("ann", none, workspace.revision)
      workspace.forget_before(workspace.revision)
      expect workspace.count("ann") == 0
    }
  }
}

test "whatever old ids are read after a digit is changed can be used, and saved again" {
  for at, byte in with_holders.bytes {
    if not byte.is_digit() { continue }
    for digit in 0..=5 {
      text = "{with_holders[..at]}{digit}{with_holders[at + 1..]}"
      var workspace = json.try_decode<TextWorkspace>(text) else continue
      workspace.add_reader("ann", is_all_new: true)
      workspace.change_id("draft", "memo")
      for revision in workspace.oldest_revision..=workspace.revision {
        workspace.forget_before(revision)
        workspace = through_json(workspace)
        workspace.mark_page_read("ann", Receipt { revision, items: ["draft", "memo", "plan"] })
      }

      expect workspace.count("ann") == 0
    }
  }
}

test "marks stay small in a program that loads its workspace for each visit" {
  var workspace = TextWorkspace.new()
  workspace.add_reader("ann")
  for n in 0..100 {
    workspace = through_json(workspace)
    workspace.add("bob", "item {n}", none, "v1")
    workspace.mark_read("ann", "item {n}", workspace.revision)
  }

  expect workspace.mark_count("ann") == 1
}

// This is the limit that README.md gives, and the reason that an app has to discard such a receipt.
test "going back to an earlier save uses revisions again, so a lost receipt covers a new edit" {
  var workspace = docs_and_archive()
  earlier = json.encode(workspace)
  workspace.update("bob", "a", "w")
  receipt = workspace.feed("ann", none, 20).receipt

  workspace = json.decode<TextWorkspace>(earlier)
  expect workspace.mark_page_read("ann", receipt) fails :future_revision
  workspace.update("cy", "a", "x")
  expect workspace.count("ann") == 1
  workspace.mark_page_read("ann", receipt)
  expect workspace.count("ann") == 0
}
