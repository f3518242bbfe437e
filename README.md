# unseen: New Since You Looked

This Stet package is for an app that puts a badge on whatever has changed since a person last looked, such as a wiki or a shared drive. The app tells it about each change to a tree of items, and about each reader's visits. The package then gives any reader a count for each folder, and the old and current values of what they missed. A reader's own edits raise no badge, and nor do edits that were reversed before they looked.

It doesn't store a flag for each item. It keeps a few *read marks* for each reader, which say how far they've read, and it *tidies* those by merging them as they pile up. It does no input or output.

## Showing what a reader missed

In your project, run `stet add PATH_TO_THIS_FOLDER team/unseen`. Put this in src/main.stet, and run it with `stet run`.

```stet
import team/unseen { Revision, Workspace }

fn main() {
  // These are the types of an item's id, a reader's id, and an item's value.
  var wiki = Workspace<Text, Text, Text>.new()
  wiki.add("bob", "plans", none, "Plans")
  wiki.add("bob", "launch", "plans", "May")
  wiki.add_reader("ann")
  wiki.update("bob", "launch", "June")

  Console.print("plans ({wiki.count("ann", "plans")})")
  digest = wiki.changes("ann", "plans")
  for change in digest.changes {
    before = change.seen?.value else "(new)"
    after = change.current?.value else "(removed)"
    Console.print("{change.item}: {before} -> {after}")
  }

  // Ann's client gets the revision with her screen, and sends it back. Bob edits in between.
  from_client: Int = digest.revision
  wiki.update("bob", "launch", "July")
  shown = Revision.of(from_client) else return
  wiki.mark_folder_read("ann", "plans", shown)
  Console.print("plans ({wiki.count("ann", "plans")})")
}
```

Ann was never shown July, so the folder still has a badge after her visit:

```text
plans (1)
launch: May -> June
plans (1)
```

[demo/main.stet](demo/main.stet) is a longer example, with moves, removals, muting, saving, a new id and the feed. Run it in this folder with `stet run demo/main.stet`.

- **Each change takes the next number, which is its revision.** A visit's `shown` is the revision from when you drew the screen: a digest's `revision`, or the workspace's at that time. Send it to the client, and have it sent back. If you pass the workspace's revision from when the click arrives, you'll hide what changed in between.
- **Check a revision from a client with `Revision.of`.** It returns none for a negative number, which would panic if you passed it to a call.
- **Call `forget_before` now and then,** or history will keep growing. Pass a revision that's older than any screen that may still be open. No badge changes, but an older visit then fails with `:forgotten_revision`, and you should show the reader a fresh screen. If its id has been forgotten too, it's refused as unknown.
- **To save a workspace,** use `json.encode` and `json.decode`, or `bytes.encode` and `bytes.try_decode`. One that doesn't hold together is refused. What an earlier version saved still opens.
- **A call that makes no sense fails with a `Refusal`,** such as `:no_such_item` or `:move_into_itself`.
- **Read [the limits](#limits)** before you ship, since some of them ask something of your app.

### Calls

Any item can be a folder, and a folder of `none` is the top level. Values are compared with `==`. For a large document, a hash or a version's id makes a good value.

| Call | What it does |
|-|-|
| `add(author, item, folder, value)` | Adds an item, or brings back one that was removed. |
| `update(author, item, value)` | Records an edit. |
| `move(author, item, folder)` | Moves an item and its branch. Only the item itself counts as changed. |
| `remove(author, item)` | Removes an item and its branch. Each item counts as removed. |
| `change_id(item, new_id)` | Gives an item or a folder a new id. It has no author, and raises no badge. |
| `get(item)` | Returns an item's parent and value. |
| `add_reader(reader)`, `remove_reader(reader)` | A reader starts with nothing unseen, unless you pass `is_all_new: true`. An author needn't be a reader. |
| `count(reader, folder)` | Counts the unmuted items with unseen changes beneath a folder, not including the folder. |
| `counts(reader)` | Returns every folder's count that isn't 0. Use it to draw a whole tree. |
| `changes(reader, folder)` | Returns the items that `count` counts, each as it was `seen` and as it's `current`, and the `revision` that this shows. |
| `change(reader, item)` | Returns the change to one item, or none if it has no badge of its own. |
| `mark_read(reader, item, shown)` | Records a visit to the item that had that id at the revision `shown`. |
| `mark_folder_read(reader, folder, shown)` | Records a visit to all that was beneath a folder at the revision `shown`, including its muted branches. |
| `feed(reader, folder, size, after)` | Returns a page of at most `size` lines: the first, or the one after a bookmark. |
| `mark_page_read(reader, receipt)` | Records a visit to what a page showed. |
| `mute(reader, item)`, `unmute`, `is_muted` | Hides a branch's badges. Once it's unmuted, the changes that are still unseen count again. Marking a folder above it read covers them, so those don't come back, and they become the old values of later changes. |
| `forget_before(revision)` | Frees the old values, old ids and removed items that no reader needs. If a reader needs one of an author's versions, that author's last is kept too, in case they join. It also tidies read marks that have piled up. |
| `mark_count(reader)` | Says how many read marks are stored for a reader. |

### The feed

`feed` lists what a reader missed a page at a time, with the latest change first, and says who made each change. It stands for the same items that `count` counts. Asking for a page stores nothing.

```stet
import team/unseen { Bookmark, Workspace }

fn main() {
  var wiki = Workspace<Text, Text, Text>.new()
  wiki.add("bob", "plans", none, "Plans")
  wiki.add_reader("ann")
  for item in ["launch", "budget", "venue"] { wiki.add("bob", item, "plans", "Draft") }

  var after: Bookmark? = none
  loop {
    page = wiki.feed("ann", "plans", 2, after)
    for line in page.lines {
      Console.print("{line.change.item}, added by {line.names.added_by else "someone"}")
    }

    Console.print("{page.remaining} more")
    wiki.mark_page_read("ann", page.receipt)
    after = page.bookmark else break
  }
}
```

It prints two pages:

```text
venue, added by bob
budget, added by bob
1 more
launch, added by bob
0 more
```

- **A page** has its `lines`, the `revision` that it shows, how many lines are `remaining`, a `bookmark` if any are, and a `receipt`. The size has to be at least 1, or the call panics, so check one from a client with `PageSize.of`.
- **A line** has a `change` like those that `changes` lists, its `names` and an `item_count`. A removed item is folded into the line of the highest folder above it that went in the same removal and is in this feed. To see what went with a folder, ask for that folder's feed. Lines from one removal come in no set order.
- **`names`** has `added_by` if the item is new to the reader, and `removed_by` if it's gone. Otherwise it has `edited_by` if the value differs, and `moved_by` if the folder does. Each is the last person to do that. An edit or a move that left the item as it was doesn't count, and bringing it back counts as adding, editing and moving it. Names outlast forgetting, saving and the person's leaving. What an earlier version saved names nobody.
- **A bookmark** gives the lines after its place as they stand now, whether or not earlier pages were marked read. An item that has changed since is at the front, and waits for the next first page.
- **A receipt** covers each line's item as of the page's revision, whatever id it has by then. For a removed folder it also covers all that went with it, muted or not, but not what was removed from it earlier. It's refused whole for an unknown reader, or a future or forgotten revision, and passes over an item that has been forgotten.
- **To send a `Bookmark` or a `Receipt` to a client,** use `json.encode` and `json.decode`. A bookmark is two numbers, and a receipt is the revision and one id for each line. They aren't signed, so a client that alters one gets another place in its feed, or marks other items read for its reader.

### Giving an item a new id

When a draft gets its permanent key, or a folder gets a better address, call `change_id`.

```stet
import team/unseen { Workspace }

fn main() {
  var wiki = Workspace<Text, Text, Text>.new()
  wiki.add("bob", "plans", none, "Plans")
  wiki.add_reader("ann")
  wiki.add("bob", "launch", "plans", "May")
  wiki.change_id("plans", "roadmap")
  Console.print("roadmap ({wiki.count("ann", "roadmap")})")
}
```

It prints the count that plans had:

```text
roadmap (1)
```

- **It's still the same item,** with the same value, folder, contents and place in the feed. Its unseen changes, old values, names and mutes stay with it, through forgetting and saving too.
- **Every answer then uses the new id,** also for another item's old or current folder. The old id is free at once, for another item to take, or for an add, which makes a new item.
- **It's refused** with `:no_such_item` if the item doesn't exist or has been removed. Otherwise it's refused with `:id_in_use` if another item has the new id, even a removed one that hasn't been forgotten. Giving an item the id that it has does nothing.
- **It takes a revision,** as a change does. The workspace keeps the old id until that revision is passed to `forget_before`, or a later one is.
- **Receipts and bookmarks from before it still work.** Pass a receipt back as it was, with its old ids. It covers the items that its page showed, and never one that has since taken one of their ids.
- **So do visits.** `mark_read` and `mark_folder_read` are for the item that had the id at the revision `shown`, so pass back the id that was on the screen. If no item had it then, or that item has been forgotten, the visit covers nothing. It then succeeds if an item has the id now, and is otherwise refused with `:no_such_item` or `:no_such_folder`.
- **Every other call takes today's ids.**

## What's proved, and what's only tested

The following rules are proved for any workspace, whether it's new or was loaded, after any calls. The claims are on the calls themselves, in the words that [rules.stet](rules.stet) defines.
- `count` and `counts` give the number of unmuted items beneath a folder that have unseen changes. `changes` lists just those items, once each and with the latest first. It and `change` give the reader's old value and the current one. None of them is refused if the reader and the item or folder exist.
- An item is muted exactly when it or a folder that it's now in is. `mute` and `unmute` change nothing else.
- A visit covers the item that had its id at the revision that was shown, or what was then beneath the folder that had it, and covers it only up to that revision. If none had it, or that one has been forgotten, it covers nothing. It never undoes a newer visit, and leaves every other item and reader alone. That holds even when the visit tidies the reader's marks. A visit at the present revision clears the item's badge or the folder's count.
- A page is refused exactly when a count would be. Its lines are for counted items, with the reader's old value and the current one, in order, with none twice and none from before the bookmark that was passed. Each counted item after that bookmark is on the page or after the page's own bookmark, unless it went with a folder in the feed. If the whole feed fits on one page, its lines' `item_count`s add up to the count.
- An add records its author, and bringing an item back records them as its editor and mover too. An edit or a move records its author, unless it left the item as it was. None of them changes another item's names. A removal records its author for just the items that it took. A line gives the recorded name for each difference that it shows, and no other.
- Marking a page covers each line's item, up to the page's revision. For a removed folder, it also covers what went with it and was still beneath it at that revision. It hides no later change, and leaves every other item and reader alone. It's refused exactly when its reader is unknown, or its revision is in the future or has been forgotten.
- An add, an edit or a move takes effect, and alters no other item. A removal takes the item's whole branch, and nothing else. No change stores a mark, or alters a reader's mark for an item, wherever the item goes. Everyone but its author keeps their old values, and a visit that they report later still covers what they were shown.
- Your own changes make no item unseen for you, though moving a branch out of a muted folder can show you the badges that were hidden. Your edit doesn't hide someone else's move of an item that you knew, nor your move their edit.
- No two items have the same id. `change_id` gives its item the new id and frees the old one. It changes no other id, no item's value, folder, names or place in the feed, and nobody's marks, old values, badges, counts or mutes. The ids in a visit or a receipt go on meaning the items that were shown, until those items or its revision are forgotten. No call, and no saving and loading, makes one mean another item that was there.
- A reader who joins without `is_all_new` starts with nothing unseen. One who's removed is no longer a reader. Neither call affects anyone else.
- Forgetting changes no item's value or folder, no id or names of an item that it keeps, and no reader's old values, badges, counts or mutes.
- If what today's version saved is loaded, its items have the same ids, values, folders and names, and its readers the same old values, badges, counts and mutes.
- A change is refused exactly when its item or folder isn't there, its id is in use or it would put an item in its own branch. A new id is refused exactly when its item isn't there, or another item has that id and hasn't been forgotten. A visit is refused exactly when its reader is unknown, its revision is in the future or has been forgotten, or no item that's remembered had its id then or has it now. Only `forget_before` forgets revisions, and only those that it's asked to. A call that's refused changes nothing.

Whether an item is unseen, and its old value, are worked out from its history and the reader's mark, which is the revision at which they last looked at it. These are proved of that step, with numbers as readers and values ([proved.stet](proved.stet)):
- An item is unseen exactly when it differs from what the reader last saw or wrote.
- A reader's own change never makes it unseen, and their edit or move doesn't hide someone else's change of the other kind to an item that they knew.
- What others do after the revision that was shown leaves the reader's old value alone. An item that they had read becomes unseen if it ends up different, and not if it's put back.
- Later changes don't alter which removal an item had gone in at the revision that was shown.
- Tidying marks changes no answer, even after a later change or visit.

The proofs are for the types that the demo and the large test use, which are all `Text` or all `Int`. They cover the calls that return, and don't rule out a panic or an endless loop. These are checked at run time, and panic if they're false: lookups by the package's own indexes, that an item isn't brought back into its own branch, that entries are written in order, that a folder has one mark as of each revision, and that forgetting leaves no gap in the past that it keeps, and drops no folder that a page could have shown an item in.

The rest is only tested.
- A reader's visits leave few marks, with or without a backlog, within the limits below.
- Visits are quick after a load, and the time that forgetting takes for moved items doesn't grow with the number of visits. The time that a new id takes is only measured.
- Forgetting keeps no version, item or old id without a use. It keeps no move for a visit to a folder whose contents never moved.
- An item that went with a folder in the feed has no line of its own, and is folded into the right line. The number of lines `remaining` is exact. So it's only tested that a feed's pages stand for each item exactly once, and that what a removed folder's line covers is in no other line.
- Forgetting and loading leave the changes and the feed in the same order, with the same items folded into each line, so that a bookmark keeps its place.
- A bookmark or a receipt means the same after JSON, and a damaged one doesn't panic.
- A refusal gives the right reason.
- A visit or a receipt that's reported after forgetting or loading covers the same as it would have before.
- A reader who joins with `is_all_new` starts with the right badges, whether or not they've written or been a reader before.
- The JSON and the bytes keep their form. A sound save is accepted, and a damaged one is refused. Earlier versions' saves give the answers that they did, and name nobody if they had no names. The fixed samples in [tests/samples.tests](tests/samples.tests) pin all four versions in both formats.

The main test compares every answer, its order and the reason for every refusal, after every step of random runs, with a model that keeps a copy of each item for each reader. In those runs people write before they join, leave, and join again, ids pass from one item to another, and readers keep pages to go on from or mark later. It also checks that nobody gained more marks than they made visits, and what each `forget_before` kept.

To run the proofs and the tests, use `stet prove --thorough` and then `stet test --thorough --scripts`. That also runs the examples on this page.

## Limits

### Saves and ids

- **Going back to an earlier save uses revisions again,** as after a crash, and the package can't tell the lost ones from the new ones. A visit or a receipt from a lost revision is refused as `:future_revision` at first. Once the workspace has caught up it's accepted, and can hide an edit that the reader never saw. A bookmark can skip or repeat lines. So discard the visits, receipts and bookmarks from screens that were drawn after that save.
  - To keep to this, make a random token whenever your app starts or restores a save, and keep it out of the save. Send it with every screen, and have it sent back with `shown`, a receipt or a bookmark. If it isn't the present token, don't make the call, and draw a fresh screen. That also drops some good visits, which only leaves their badges on.
- **An earlier version can't open a newer save safely.** It would refuse it, or lose its names, folder marks and old ids. If you may go back to an earlier version, keep a save that it wrote.
- **A hand-made save at the largest revision loads, and its next change panics.** That revision is `Int.max_value()`, which no real workspace reaches. Load only what the package wrote, or check after loading that the workspace's `revision` is one that your app could have reached.
- **A mute holds a removed item's id.** The mute outlasts the removal, and applies if an item is added with that id. So the item isn't forgotten, and `change_id` to its id is refused as in use. To free the id, have everyone who muted the item unmute it or leave, and then call `forget_before`.

### When a reader has many marks

`mark_count` says how many marks a reader has. Each of their counts and folder visits looks at all of them.

**Marks pile up beside a backlog,** which is all that the reader is behind on. They can grow to about one for each four items in it. A backlog includes changes that have no badge: those that are muted or were reversed, and new items that were removed and haven't been forgotten. Marking a folder above them read clears it. So mark a busy muted folder read now and then, if its badges needn't come back.

**An app that loads its workspace every few visits can leave more.** It can leave a mark for each item that's opened beside a backlog, until there are about twice as many as the backlog has items. To avoid that, keep the workspace in memory, or else load it for every visit.

Each of the following can take a mark for each item. Those marks are tidied some time after the reader reads the folder that the items are now in. So offer readers a way to mark a whole folder read, and use `mark_folder_read` when a screen showed all of one.
- **The reader opens some items one by one, and leaves others.** A reader who has opened a random half needs a mark for each of those. So a half-read forum is slow. Opening a random half of 40,000 threads, with `mark_read` and `mark_folder_read` for each, leaves about 40,000 marks and takes 14 s in all.
- **The reader opens items one by one, and they then change.** If each is edited soon after the reader opens it, or before their visit is reported, each keeps its mark, even if they opened them all from one digest.
- **Each item is read in a different visit, and is then moved away.** A visit keeps its mark while it's the only one to cover something. So an inbox that someone else files gets slower with each item. If one item arrives, the reader reads the inbox and someone else files the item, 50,000 such rounds leave about 50,000 marks and take 10 to 25 s. File items in batches if you can, since a batch of any size takes one mark.
- **Items are removed one by one, from a folder that's then removed.** A removed folder's line usually takes two marks, however many items went with it. Each earlier removal from beneath it that the reader hasn't been shown can take one more, or two if that took a branch, even if they never knew the item. It never takes more than one for each item that it covers. So if 5,000 items were removed singly and 5,000 went with the folder, marking just its line takes 5,000. Any other line counts as opening its item.
- **Items were filed under the package's first version.** A workspace that it saved opens with the marks that it had.

### Slow calls

- **Paging through a very long feed is slow,** since each page looks at the whole feed. Reading and marking 200,000 lines, 50 at a time, takes 80 to 100 s, where 5,000 at a time takes 1 s. Use larger pages or a smaller folder's feed, or offer to mark the folder read.
- **Forgetting is slow while many readers are away.** It checks each move that a reader's marks depend on, for each reader who hasn't seen it. If 200,000 items are filed while 1,000 readers who had read them are away, each `forget_before` takes about 45 s. Once they've read the new folder, it takes under a second. Call it at a quiet time, and remove the readers who won't be back.
- **A tidy can make that happen for a folder that the readers never visited.** Once a reader has more than 16 marks, a tidy may swap them for one on a folder that they're behind on. If 10,000 items are later filed out of that folder, and 1,000 such readers haven't seen it, `forget_before` takes about 5 s until they do. Counts stay quick, and the same advice applies.
- **Forgetting takes longer when many readers have marks to merge,** since it tidies each one's in turn. A reader who is partway through 200,000 items adds about 70 ms, and then isn't tidied again until they've made another visit or the workspace is loaded. Call it at a quiet time, and often enough that few readers are waiting.
- **History that hasn't been forgotten costs time as well as memory.** Finding an item's mark, as an edit, a visit, a count or forgetting may have to, can go through each earlier move of the item and of the folders above it. So if one folder is moved 10,000 times and 10,000 items are then filed out of it, a count takes 6 s and the next `forget_before` 23 s, after which both take milliseconds. Call it often.

## How it works, and what it costs

A read mark is a revision. A reader has one for the whole workspace, and exceptions for folders or items that are ahead of it or behind it. A folder's mark is for what the folder held at the visit, wherever that has gone since. So moving items never adds a mark, whoever moves them and whatever the destination holds. Only a reader's own visit adds one. Exceptions are tidied as they pile up, and by `forget_before`. So a reader who has caught up and keeps up has about 20 marks at most, whatever backlog they once had. So does one who has opened all but one of 200,000 items, in any folders, at the latest once history is next forgotten.

A tidy looks at the reader's whole backlog, so it waits until they've made enough visits to pay for that. After a load, a reader's first visit takes time for their marks, and not for their backlog. It tidies them if the backlog is small, or if that will halve them. The first visitor with more than 16 marks has them tidied whatever their backlog, which takes less time than the load did, so an app that loads its workspace for each visit keeps few marks.

An edit or a move costs the item's depth, however many readers there are. A new id costs the same for any item, whatever it holds, and stores no marks. A count looks only at what changed since the reader's marks, including their own changes, and at their exceptions, which a folder visit looks at too. A page looks at all that its folder's count does, however few lines it has. Marking a removed folder's line costs the depth of each item beneath it, and looks at what has changed since the page.

`forget_before` keeps the moves that a reader's marks depend on, and checks each of those for each reader who hasn't seen it. A folder's mark depends on them only if something that has been beneath that folder has moved since. The workspace then remembers where every item was at that visit. Visits to other folders keep nothing.

With 200,000 items and 1,000 readers ([test/large.stet](test/large.stet)), these were typical:

| Job | Time |
|-|-|
| Add an item | under 1 µs |
| Mark an item read | 2 µs on average |
| Mark an item read just after a load, with everything unseen | 2 µs |
| Move an item | under 1 µs |
| Give the folder that holds them all a new id | under 1 µs |
| Count every folder, with everything unseen | 20 ms |
| Count a folder that they were all filed in | 55 ms |
| Forget after that, with 10 readers who haven't seen it | 1 s |
| Show a page of 50 lines, with everything unseen | 45 ms, where `changes` takes 85 ms |
| Mark the line of a removed folder that held them all | 0.2 s |
| Edit, count and mark read, for a reader who's caught up | about 1 µs |
| Mark a folder read, for a reader with thousands of exceptions | 0.3 ms |
