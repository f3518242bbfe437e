import bytes
import codec
import json
import unseen { Receipt, Workspace }
import ./helpers { docs_and_archive, from_bytes, from_json }
import ./samples
import ./workspaces { TextWorkspace, through_bytes, through_json }

// Returns what's written today for a sample with no names, given those of each of its items.
fn with_names(sample: Str, names: [Str]) -> Text {
  (items, rest) = sample.cut_text(`}],"readers":`)
  named = items.split_text(`},{"id":`).list()
  expect named.size == names.size
  parts = List.filled_by(names.size, at => "{named[at]},\"names\":\{{names[at]}\}")
  parts.join(`},{"id":`) + `}],"readers":` + (rest else panic("a sample has readers"))
}

const by_bob = `"added_by":"bob"`

test "a workspace is written as JSON, and reads back" {
  var workspace = TextWorkspace.new()
  workspace.add_reader("ann")
  workspace.add("bob", "docs", none, "Docs")
  workspace.add("bob", "plan", "docs", "v1")
  workspace.add("bob", "memo", "docs", "v1")
  workspace.mark_read("ann", "plan", 3)
  workspace.mute("ann", "memo")
  workspace.remove("bob", "plan")
  expect json.encode(workspace)
    == with_names(samples.v1_memo_json, [by_bob, by_bob + `,"removed_by":"bob"`, by_bob])
  expect from_json(samples.v1_memo_json).changes("ann") == workspace.changes("ann")
}

test "a value of none isn't mistaken for a removal" {
  var workspace = Workspace<Int, Int, Int?>.new()
  workspace.add(0, 1, none, none)
  expect through_json(workspace).get(1) is not none
  expect through_bytes(workspace).get(1) is not none
}

test "an author of none isn't mistaken for nobody" {
  var workspace = Workspace<Int, Int?, Int>.new()
  workspace.add_reader(7)
  workspace.add(none, 1, none, 0)
  page = workspace.feed(7, none, 1)
  expect page.lines[0].names.added_by is not none
  expect through_json(workspace).feed(7, none, 1) == page
  expect through_bytes(workspace).feed(7, none, 1) == page
}

const docs_at_top = `{"revision":1,"author":"bob","value":0}`

table Damage           | good: Str                     | bad: Str {
  oldest_in_future     | `"oldest_revision":0`         | `"oldest_revision":5`
  entry_in_future      | `{"revision":4,"author"`      | `{"revision":5,"author"`
  entries_out_of_order | `{"revision":4,"author"`      | `{"revision":2,"author"`
  no_entries           | docs_at_top                   | ""
  repeated_id          | `"id":"memo"`                 | `"id":"plan"`
  repeated_slot        | `"slot":3`                    | `"slot":2`
  root_as_item         | `"slot":3`                    | `"slot":0`
  missing_parent       | `3,"author":"bob","value":1`  | `3,"author":"bob","value":9`
  parent_added_later   | `2,"author":"bob","value":1`  | `2,"author":"bob","value":3`
  removed_parent       | `3,"author":"bob","value":1`  | `3,"author":"bob","value":2`
  cycle                | docs_at_top                   | docs_at_top + `,{"revision":4,"author":"bob","value":3}`
  past_cycle           | `1,"author":"bob","value":0}` | `1,"author":"bob","value":1},{"revision":2,"author":"bob","value":0}`
  no_root_mark         | `[[0,0]]`                     | `[[1,0]]`
  mark_in_future       | `[[2,3]]`                     | `[[2,5]]`
  mark_on_nothing      | `[[2,3]]`                     | `[[9,3]]`
  mute_on_nothing      | `"muted":[3]`                 | `"muted":[9]`
  repeated_reader      | `"readers":[`                 | `"readers":[{"reader":"ann","folder_marks":[[0,0]],"item_marks":[],"muted":[]},`
}

test "a workspace that doesn't hold together isn't read" {
  damage = each(Damage.all)
  expect samples.v1_memo_json.count(damage.good) == 1
  expect json.try_decode<TextWorkspace>(samples.v1_memo_json.replace(damage.good, damage.bad))
    is none
}

test "a folder's mark is written with the past that it needs" {
  var workspace = TextWorkspace.new()
  workspace.add_reader("ann")
  workspace.add("bob", "docs", none, "Docs")
  workspace.add("bob", "old", "docs", "Old")
  workspace.add("bob", "memo", "old", "v1")
  workspace.mark_folder_read("ann", "docs", 3)
  workspace.move("ann", "memo", none)
  workspace.remove("ann", "old")
  workspace.forget_before(5)
  expect json.encode(workspace)
    == with_names(samples.v2_past_json, [by_bob, by_bob + `,"moved_by":"ann"`])
  expect from_json(samples.v2_past_json).changes("ann").changes.map(change => change.item)
    == ["docs"]
}

test "bytes from before there were names read back, and name nobody" {
  (text, base64, item_count) = each(
    (samples.v1_memo_json, samples.v2_memo_bytes, 3),
    (samples.v2_past_json, samples.v2_past_bytes, 2),
  )
  expect json.encode(from_bytes(base64)) == with_names(text, List.filled<Str>(item_count, ""))
  expect json.encode(from_json(text)) == json.encode(from_bytes(base64))
}

fn memo_with_names() -> Text {
  with_names(samples.v1_memo_json, [by_bob, `"removed_by":"bob"`, by_bob])
}

fn past_with_names() -> Text {
  with_names(samples.v2_past_json, [by_bob, `"edited_by":"cy","moved_by":"ann"`])
}

test "bytes from before there were new ids read back" {
  (text, base64) =
    each((memo_with_names(), samples.v3_memo_bytes), (past_with_names(), samples.v3_past_bytes))
  expect json.encode(from_bytes(base64)) == text
}

test "a workspace is written with the items that had each id" {
  var workspace = TextWorkspace.new()
  workspace.add("bob", "draft", none, "v1")
  workspace.change_id("draft", "memo")
  workspace.change_id("memo", "plan")
  workspace.add("bob", "draft", none, "v1")
  workspace.forget_before(1)
  expect json.encode(workspace) == samples.v4_holders_json
}

table HolderDamage | good: Str                       | bad: Str {
  not_yet_given_up | `[{"until":2}]`                 | `[{"until":4}]`
  forgotten        | `[{"until":2}]`                 | `[{"until":0}]`
  out_of_order     | `[{"until":1},`                 | `[{"until":2},`
  missing_item     | `"slot":1,"until":1`            | `"slot":9,"until":1`
  root_as_item     | `"slot":1,"until":1`            | `"slot":0,"until":1`
  item_added_later | `"slot":1,"until":1`            | `"slot":2,"until":1`
  removed_item     | `1,"author":"bob","value":"v1"` | `1,"author":"bob"`
}

test "a workspace whose old ids don't hold together isn't read" {
  damage = each(HolderDamage.all)
  expect samples.v4_holders_json.count(damage.good) == 1
  expect json.try_decode<TextWorkspace>(samples.v4_holders_json.replace(damage.good, damage.bad))
    is none
}

test "a workspace is written as bytes, and reads back" {
  (text, base64) = each(
    (memo_with_names(), samples.v4_memo_bytes),
    (past_with_names(), samples.v4_past_bytes),
    ("{samples.v4_holders_json}", samples.v4_holders_bytes),
  )

  expect codec.base64(bytes.encode(from_json(text))) == base64
  expect json.encode(from_bytes(base64)) == text
}

table PastDamage       | good: Str                | bad: Str {
  as_of_in_future      | `"as_of":3`              | `"as_of":6`
  mark_after_as_of     | `"mark":3`               | `"mark":4`
  as_of_at_floor       | `[[0,0]]`                | `[[0,3]]`
  mark_on_nothing      | `"folder":1`             | `"folder":9`
  repeated_mark        | `"mark":3}`              | `"mark":3},{"folder":1,"as_of":3,"mark":0}`
  missing_parent       | `"parent":1`             | `"parent":9`
  parent_gone_too_soon | `"parent":1,"until":3`   | `"parent":1,"until":2`
  cycle                | `"parent":1`             | `"parent":3`
  stay_after_oldest    | `"parent":1,"until":3`   | `"parent":1,"until":5`
  stays_out_of_order   | `"parent":2,"until":3}`  | `"parent":2,"until":3},{"parent":1,"until":2}`
  stay_after_change    | `"parent":2,"until":3`   | `"parent":1,"until":4`
  no_stays             | `{"parent":2,"until":3}` | ""
  root_moved           | `[3,[{`                  | `[0,[{`
}

test "a workspace whose past doesn't hold together isn't read" {
  damage = each(PastDamage.all)
  expect samples.v2_past_json.count(damage.good) == 1
  expect json.try_decode<TextWorkspace>(samples.v2_past_json.replace(damage.good, damage.bad))
    is none
}

test "whatever is read after a digit is changed can be used" {
  text = each(samples.v1_memo_json, samples.v2_past_json)
  for at, byte in text.bytes {
    if not byte.is_digit() { continue }
    for digit in 0..=5 {
      var workspace =
        json.try_decode<TextWorkspace>("{text[..at]}{digit}{text[at + 1..]}") else continue
      expect workspace.count("ann") == workspace.changes("ann").changes.size
      page = workspace.feed("ann", none, 9)
      expect page.lines.sum(line => line.item_count) == workspace.count("ann")
      for shown in workspace.oldest_revision..=workspace.revision {
        workspace.mark_page_read("ann", Receipt {
          revision: shown,
          items: ["memo", "plan", "docs"],
        })

        workspace.mark_folder_read("ann", "docs", shown)
      }

      workspace.mark_folder_read("ann", none, workspace.revision)
      workspace.forget_before(workspace.revision)
      expect workspace.count("ann") == 0
    }
  }
}

test "whatever old ids are read after a digit is changed can be used, and saved again" {
  for at, byte in samples.v4_holders_json.bytes {
    if not byte.is_digit() { continue }
    for digit in 0..=5 {
      text = "{samples.v4_holders_json[..at]}{digit}{samples.v4_holders_json[at + 1..]}"
      var workspace = json.try_decode<TextWorkspace>(text) else continue
      workspace.add_reader("ann", is_all_new: true)
      workspace.change_id("draft", "memo")
      for revision in workspace.oldest_revision..=workspace.revision {
        workspace.forget_before(revision)
        workspace = through_json(workspace)
        workspace.mark_page_read("ann", Receipt { revision, items: ["draft", "memo", "plan"] })
      }

      expect workspace.count("ann") == 0
    }
  }
}

test "marks stay small in a program that loads its workspace for each visit" {
  var workspace = TextWorkspace.new()
  workspace.add_reader("ann")
  for n in 0..100 {
    workspace = through_json(workspace)
    workspace.add("bob", "item {n}", none, "v1")
    workspace.mark_read("ann", "item {n}", workspace.revision)
  }

  expect workspace.mark_count("ann") == 1
}

// This is the limit that README.md gives, and the reason that an app has to discard such a receipt.
test "going back to an earlier save uses revisions again, so a lost receipt covers a new edit" {
  var workspace = docs_and_archive()
  earlier = json.encode(workspace)
  workspace.update("bob", "a", "w")
  receipt = workspace.feed("ann", none, 20).receipt

  workspace = from_json(earlier)
  expect workspace.mark_page_read("ann", receipt) fails :future_revision
  workspace.update("cy", "a", "x")
  expect workspace.count("ann") == 1
  workspace.mark_page_read("ann", receipt)
  expect workspace.count("ann") == 0
}
