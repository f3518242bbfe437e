# Reviews

## 2027-01-07, at 7911a1e

One bug, which costs time and space. I found no wrong answer, lost data or panic.

### What I tried
- About 39,000 new runs of 600 steps against tests/model.tests, each with its own mix of calls, including late visits, forgetting, new ids and reloads.
- A new id, a JSON save and an older receipt, with odd ids (empty text, NUL, extreme numbers, bytes, tuples, variants and none) and odd values (none, JSON's null, infinity and NaN).
- README.md's first example, from another project by `stet add`.
- 200,000 items and 1,000 readers: mixed work with forgetting and reloads, filing everything, and paging through a whole feed.
- The gaps in README.md and NOTES.md that are listed below.

### Bug: reading unrelated folders stops moves from being forgotten, so a count takes 7 s however often the app forgets
**Input,** in a `Workspace<Int, Int, Int>`, with one author who isn't a reader:
1. Add the folders 0 to 3 and 10 to 19 at the top level, and the items 100 to 10,099 to folder 2.
2. Add the readers 0 to 1,000. Then add one item to each of the folders 10 to 19. Nothing ever moves into or out of those.
3. Reader 0 marks folder 10 read.
4. For each i in `0..10000`, move folder 2 into folder `i % 2`, and have reader `1 + i % 1000` mark folder `10 + i / 1000` read at the present revision. Call `forget_before(revision)` after every 100th move.
5. Move the 10,000 items to folder 3.
6. Three times over, call `forget_before(revision)` and then `count(0)`.

**The right answer** is that both take milliseconds. README.md gives this very case, says that after a `forget_before` "both take milliseconds", and advises "Call it often". It says that forgetting "keeps the moves that a reader's marks depend on", and no mark here is on a folder that ever held anything that moved.

**What it did:** all 10,000 moves of folder 2 were still in the save's `past` after step 4. In step 6, every `forget_before` took 15 s and every count 7 s, with no gain from one round to the next. The count itself, 10,010, was right. Without the visits in step 4, one move is kept, and the two calls take 6 ms and 1 ms. With 1,000 moves and a visit after each, they take 1.2 s and 0.6 s.

### For the owner to decide
Each of these looks deliberate, but could hurt a user. README.md doesn't mention the first two.
- **Each reader's first visit after a load is slow.** With 200,000 unseen edits, one `mark_read` by each of 1,000 readers took under 1 ms in all. After a save and load, the same calls took 47 to 60 s, and did so after each load. README.md gives 2 µs on average.
- **Going back to an earlier save reuses revisions.** Save, let Bob edit an item, and show Ann the page. Load the save, as after a crash, and let Cy edit the item. Ann's receipt is accepted, and hides Cy's edit, which she never saw.
- **A late visit can mark the wrong item** (the open question in NOTES.md). Items 1 and 2 are edited and shown. Then 1 becomes 9, and 2 becomes 1. `mark_read` of 1 from that screen clears the badge of the item that wasn't opened, and leaves the other.
- **One reader's mute holds a removed item's id until they unmute it or leave.** `change_id` to that id is still refused as in use after everything is read and forgotten. An item that's added with the id is muted for that reader from the start.
- **Marking a folder read covers its muted branches.** Once they're unmuted, those changes have no badge, and the next change gives an old value that the reader was never shown.
- **Forgetting is slow while readers are away.** After 200,000 items were filed, with 1,000 readers who hadn't seen that, each `forget_before` took 44 s.
- **Paging costs the whole feed for each page.** Reading and marking 200,000 lines, 50 at a time, took 101 s. The reader had up to 55,000 marks on the way, and 59 at the end.

### Not bugs
- **The model is wrong in one rare case, which could fail a generated test.** An item is added, removed and forgotten, and its id is added again. Ann joins, edits it, leaves, joins with everything new, and marks the workspace read as of the removal. The package says that it's new to her, as NOTES.md does. The model takes it for the forgotten item, and gives no badge.
- A receipt that's been altered to repeat an id can add a mark for each time that it's listed. The tests' limit counts it once, so that could fail a generated test too.

## 2027-01-07, a second review, at 7cc21b5

One more bug, which also costs time and space. I found no wrong answer, lost data or panic. The code is as it was for the review above, so that one's bug and questions still stand.

### What I tried
- 40,000 random workspaces, saved in both formats by four earlier commits (3eec7ca, ed176f2, de17b0c and f5691dc). Today's version opened them all, and gave the same changes and counts as the old one through 80 more calls. Reloading after each further call changed no answer and no feed.
- 300 saves, cut short at every byte in both formats, and with each bit of their bytes flipped. Every cut was refused. The 82,000 flips that opened took 40 more calls with no panic, and could be saved again.
- Another project that imports the package, through `stet release`. Its ids, readers and values included records, lists, `()`, `Frozen`, floats and i128, and were saved in both formats. Also a JSON save after 200,000 new ids.
- How many marks a reader has over time: 400 days of catching up by item, page or folder, with and without mutes and forgetting, and opening 200,000 items in four orders and several shapes of tree.
- The time that a board, an inbox, a forum and a workspace with 100,000 readers take.

### Bug: after a large backlog, a reader who has read everything keeps a mark for each item that they open
**Input,** in a `Workspace<Int, Int, Int>`, with one author who isn't a reader:
1. Add reader 0, and then the items 0 to 199,999 at the top level.
2. The reader opens the items 0 to 19 with `mark_read`, and then marks the whole workspace read. Every visit here is at the present revision. Call `forget_before(revision)`. They now have a count of 0, and 1 mark.
3. For each i in `200_000..249_000`, add item i at the top level, have the reader open it with `mark_read`, and call `count(0)`.
4. Call `forget_before(revision)`, and then `mark_count(0)`.

**The right answer** is a handful of marks, and well under a second for step 3. SPEC.md promises not to store a flag per item. README.md says that exceptions "are folded together as they pile up", and gives about 1 µs to "edit, count and mark read, for a reader who's caught up". None of its five cases that take a mark each applies, since nothing is unread, edited, moved or removed.

**What it did:** the reader had 49,001 marks, and step 3 took 170 s. The counts were right. If the reader opens no items in step 2, they have at most 22 marks, and step 3 takes 0.14 s.

It takes 17 or more opened items in step 2, and the marks then grow until there are about 50,000. They grow in the same way if the reader joins with `is_all_new` after the 200,000 are added, or marks pages of the feed in step 3. Forgetting doesn't shrink them. Marking the whole workspace read does, and so does a visit after a load.

**A second input.** README.md says that "a reader who has opened all but one of 200,000 items has two marks". Add reader 0, then item 0 at the top level, and each item i up to 199,999 to the folder `(i - 1) / 4`. The reader opens 0 to 199,998 in order. They have 20,760 marks, where the right answer is two. With `/ 2` they have 74,898, and with `/ 10`, which is the large test's tree, 209.

### For the owner to decide
README.md gives the marks that each of these takes, and that a folder visit looks at them all, but not what that adds up to.
- **An inbox that someone else files gets slower with each item.** An item arrives, the reader marks the inbox read, and someone else moves the item to a folder that the reader never opens. 50,000 rounds left 49,990 marks and took 26 s, with regular forgetting. They take 0.1 s if the reader does the filing.
- **So does a forum that's half read.** A reader who opened a random half of 40,000 threads, with `mark_read` and `mark_folder_read` for each, had 39,806 marks. That took 14 s in all.
