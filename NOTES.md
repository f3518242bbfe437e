# Notes

## Open questions about the spec
- Has a reader caught up (rule 15) if they've muted a large backlog, or if it was reversed, or was added and removed before they looked? Today they haven't, though their count is 0, since unmuting or a late visit can still bring its badges back. So their marks can grow to about a quarter of it, until they mark it read or its removed items are forgotten. Keeping them small sooner would take a fold that passes over whole branches.

## Rules that must always hold
1. A folder's count is the number of unmuted items beneath it that have changes I haven't seen.
2. Marking something read covers only what it held at the revision that I was shown. I never miss a later edit, or an item that was moved in afterward.
3. My own edits, moves and removals never make an item unseen for me.
4. A change that was reversed before I looked raises no badge.
5. The old value that I'm given is the last one that I saw or wrote, and the current one is what the item holds now.
6. Wherever an item is moved, and whatever other readers do, what I've read stays read, and what I haven't stays unseen.
7. My read marks stay small: reading a folder doesn't store a flag for each item in it.
8. My read marks stay small when items are filed away, even if I never come back. Only a visit of mine adds a mark, and it adds at most one. Marking a page counts as a visit to each item that it covers, but a removed folder's line doesn't leave a mark for each, within the limit that README.md gives.
9. If nothing changes but my marking its pages read, a feed's pages stand for each item in the folder's count exactly once.
10. Marking a page read never hides a later change, or one that belongs to another line.
11. A line never names the wrong person.
12. Giving an item a new id changes nobody's badges, counts, old values or mutes.
13. No two items ever have the same id at once.
14. My visit never marks an item that took the id after the revision that I was shown.
15. If I've caught up and keep up, my marks stay small, whatever backlog I once had.
16. Forgetting, saving and loading change none of my badges, counts or old values.
17. An app that goes back to an earlier save must discard the visits, receipts and bookmarks from screens that were drawn after that save. The package can't tell them from new ones, so rules 2, 10 and 14 depend on this.

## Other rules
- My edit clears the badge from someone else's earlier edit, but not from their move. My move doesn't hide their edit.
- A removed item counts in the folder that it was removed from, for each reader who had seen it, until they're shown that it's gone.
- Editing an item that's new to me clears its badge. Moving it doesn't, since I haven't seen what it holds.
- Removing an item clears my badge for it, even if I never saw someone else's edit.
- An item counts only in the folders that it's in now, and not in one that it was moved out of.
- Muting goes by where an item is now. If I move a branch out of a muted folder, other people's changes in it count again. The move only uncovers those badges, so rule 3 allows it.
- A mute outlasts its item's removal, and applies if the item comes back. So the item isn't forgotten, and its id stays in use, until everyone who muted it has unmuted it or left.
- A visit that's reported late never undoes a newer one. But if it showed a value that has since been reversed, I'm told of the reversal.
- Changes are listed with the latest first. Items that were removed together come in no set order.
- A removed item's id can be visited, muted and asked about until it's forgotten, and is then refused like one that never existed.
- A reader who leaves loses what they saw and what they muted, but not what they wrote.
- A reader who joins with everything new may be told that an item they once wrote is new, if someone else has changed it and their version has been forgotten. They're never given an earlier version of theirs in place of their last.
- If I leave and join again with everything new, an item that someone else added is new to me even if its latest change is my edit, since I've lost what I saw of where it is. If I made that edit before I ever joined, it has no badge.
- Items that I opened one by one, and that have changed since, may take a mark each, even if one digest showed them all.
- Any change takes an item to the front of the feed, as it does in the list of changes, even one of my own or one that left the item as it was.
- A folder that has been brought back folds nothing. What went with it and is still removed has lines of its own.
- Marking a removed folder's line leaves alone an item that had been brought back by the page's revision. It also leaves alone what's beneath a subfolder that had been brought back elsewhere, which has lines of its own.
- A bookmark is only a place in the order. It isn't tied to a reader or a folder, and never expires, except under rule 17.
- A new id takes a revision, but isn't a change to the item, so it keeps its place in the feed.
- A receipt covers the items that its page showed, whatever ids they've been given since, and never another item that has taken one of their ids (rule 10).
- A visit that's too old is refused as a forgotten revision if an item has its id now, or had it at the oldest revision. Otherwise there's no telling that the id ever meant anything, and it's refused as no such item or folder.
