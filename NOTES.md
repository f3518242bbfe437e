# Notes

## Open questions about the spec
- Should someone who leaves, and joins again with everything new, be told of an item whose latest change is their own edit? Today it's new to them if someone else added it, since they've lost what they saw of where it is. The edit isn't what raises the badge, but rules 3 and 5 could be read as forbidding it, and someone who made the same edit before they ever joined gets no badge. The alternative is to take them to know where the item was when they edited it. Forgetting would then have to keep that place for each author.
- Should items that were opened one by one, and have changed since, take a mark each? Today they do, as README.md says, even if one digest showed them all. The alternative is for tidying to try a folder mark as of the revision that was shown, and not only as of the present. That would help with one digest, but not with items that were each opened at a different time.
- Should my moving a branch out of a muted folder show me the badges that were hidden? Today it does, though SPEC.md says that my own edits never raise one. The alternative is for the mute to go with the branch.

## Rules that must always hold
1. A folder's count is the number of unmuted items beneath it that have changes I haven't seen.
2. Marking something read covers only what it held at the revision that I was shown. I never miss a later edit, or an item that was moved in afterward.
3. My own edits, moves and removals never make an item unseen for me.
4. A change that was reversed before I looked raises no badge.
5. The old value that I'm given is the last one that I saw or wrote, and the current one is what the item holds now.
6. Wherever an item is moved, and whatever other readers do, what I've read stays read, and what I haven't stays unseen.
7. My read marks stay small: reading a folder doesn't store a flag for each item in it.
8. My read marks stay small when items are filed away, even if I never come back. Only a visit of mine adds a mark, and it adds at most one.

## Other rules
- My edit clears the badge from someone else's earlier edit, but not from their move. My move doesn't hide their edit.
- A removed item counts in the folder that it was removed from, for each reader who had seen it, until they're shown that it's gone.
- Editing an item that's new to me clears its badge. Moving it doesn't, since I haven't seen what it holds.
- Removing an item clears my badge for it, even if I never saw someone else's edit.
- An item counts only in the folders that it's in now, and not in one that it was moved out of.
- Muting goes by where an item is now. If I move a branch out of a muted folder, other people's changes in it count again.
- A mute outlasts its item's removal, and applies if the item comes back.
- A visit that's reported late never undoes a newer one. But if it showed a value that has since been reversed, I'm told of the reversal.
- Changes are listed with the latest first. Items that were removed together come in no set order.
- A removed item's id can be visited, muted and asked about until it's forgotten, and is then refused like one that never existed.
- A reader who leaves loses what they saw and what they muted, but not what they wrote.
- A reader who joins with everything new may be told that an item they once wrote is new, if someone else has changed it and their version has been forgotten. They're never given an earlier version of theirs in place of their last.
