# Notes

## Open questions about the spec
- **Does a reader's edit clear a badge that someone else's edit raised?** Here it does: a reader has seen the value that they wrote, even if it replaced one that they never saw. It doesn't hide someone else's move, and their own move doesn't hide someone else's edit.
- **Does marking a folder read cover the muted branches in it?** Here it does. Marking each listed change instead leaves them unseen.
- **Is a removed item still "beneath" a folder?** Here it counts in the folder that it was removed from, for each reader who had seen it, until they're shown that it's gone.

## Rules that must always hold
1. A folder's count is the number of unmuted items beneath it that have changes I haven't seen.
2. Marking something read covers only what it held at the revision that I was shown. I never miss a later edit, or an item that was moved in afterward.
3. My own edits, moves and removals never make an item unseen for me.
4. A change that was reversed before I looked raises no badge.
5. The old value that I'm given is the last one that I saw or wrote, and the current one is what the item holds now.
6. What I've read stays read, wherever it's moved and whatever other readers do.
7. My read marks stay small: reading a folder doesn't store a flag for each item in it.
