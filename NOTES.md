# Notes

## Rules that must always hold
1. A folder's count is the number of unmuted items beneath it that have changes I haven't seen.
2. Marking an item, a folder or a page read covers only what it held at the revision that I was shown. It never hides a later change, an item that was moved in or took the id afterward, or a change that belongs to another line of the feed.
3. My own edits, moves and removals never make an item unseen for me.
4. A change that was reversed before I looked raises no badge.
5. The old value that I'm given is the last one that I saw or wrote, and the current one is what the item holds now.
6. Wherever an item is moved, and whatever other readers do, what I've read stays read, and what I haven't stays unseen.
7. My read marks stay small, within the limits that README.md gives.
   - Only a visit of mine adds a mark, and it adds at most one. So reading a folder doesn't store a flag for each item in it, and filing items away adds no mark, even if I never come back.
   - Marking a page counts as a visit to each item that it covers, and as another each time that its receipt repeats an item's id. But a removed folder's line doesn't leave a mark for each.
   - If I've caught up and keep up, I have few marks, whatever backlog I once had.
8. If nothing changes but my marking its pages read, a feed's pages stand for each item in the folder's count exactly once.
9. A line never names the wrong person.
10. No two items ever have the same id at once.
11. A new id, forgetting, saving and loading change nobody's badges, counts, old values or mutes.
12. An app that goes back to an earlier save must discard the visits, receipts and bookmarks from screens that were drawn after that save. The package can't tell them from new ones, so rule 2 depends on this.

## Other rules
- My edit clears the badge from someone else's earlier edit, and from an item that's new to me. Moving a new item doesn't, since I haven't seen what it holds.
- Removing an item clears my badge for it, even if I never saw someone else's edit.
- An item counts only in the folders that it's in now, and not in one that it was moved out of. A removed item counts in the folder that it was removed from, for each reader who had seen it, until they're shown that it's gone.
- If a visit that's reported late showed a value that has since been reversed, I'm told of the reversal, unless a newer visit has covered it.
- Items that were removed together come in no set order in the list of changes.
- A removed item's id can be visited, muted and asked about until it's forgotten, and is then refused like one that never existed.
- A visit that's too old is refused as a forgotten revision if an item has its id now, or had it at the oldest revision. Otherwise there's no telling that the id ever meant anything, and it's refused as no such item or folder.
- A reader who leaves loses what they saw and what they muted, but not what they wrote.
- A reader who joins with everything new may be told that an item they once wrote is new, if someone else has changed it and their version has been forgotten. They're never given an earlier version of theirs in place of their last.
- If I leave and join again with everything new, an item that someone else added is new to me even if its latest change is my edit, since I've lost what I saw of where it is. If I made that edit before I ever joined, it has no badge.
- Any change takes an item to the front of the feed, as it does in the list of changes, even one of my own or one that left the item as it was.
- A folder that has been brought back folds nothing. What went with it and is still removed has lines of its own.
- Marking a removed folder's line leaves alone an item that had been brought back by the page's revision. It also leaves alone what's beneath a subfolder that had been brought back elsewhere, which has lines of its own.
- A bookmark is only a place in the order. It isn't tied to a reader or a folder, and never expires, except under rule 12.
