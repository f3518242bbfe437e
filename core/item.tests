fn ann(revision: Revision) -> Stamp<Text> { Stamp { revision, author: "ann" } }

fn bob(revision: Revision) -> Stamp<Text> { Stamp { revision, author: "bob" } }

// Bob adds it to folder 1, at revision 1.
fn draft() -> Item<Text, Text> { Item.new(bob(1), 1, "draft") }

test "an item is new to everyone but its author" {
  expect draft().is_unseen("ann", 0) and draft().seen("ann", 0) is none
  expect not draft().is_unseen("ann", 1) and not draft().is_unseen("bob", 0)
}

test "an edit that was reversed is unseen only for those who looked in between" {
  var item = draft()
  item.update(bob(2), 0, "final")
  item.update(bob(3), 0, "draft")
  expect not item.is_unseen("ann", 1)
  expect item.is_unseen("ann", 2) and item.seen("ann", 2)?.value == "final"
}

test "a reader's move doesn't hide someone else's edit" {
  var item = draft()
  item.update(bob(2), 0, "final")
  item.move(ann(3), 2)
  expect item.is_unseen("ann", 1)
  expect item.seen("ann", 1) is some(seen) and seen.parent == 2 and seen.value == "draft"
}

test "a reader's edit doesn't hide someone else's move" {
  var item = draft()
  item.move(bob(2), 2)
  item.update(ann(3), 1, "final")
  expect item.is_unseen("ann", 1)
  expect item.seen("ann", 1) is some(seen) and seen.parent == 1 and seen.value == "final"
}

test "a reader who edits an item that's new to them hears when it's removed" {
  var item = draft()
  item.update(ann(2), 0, "mine")
  expect not item.is_unseen("ann", 0)
  item.remove(bob(3))
  expect item.is_unseen("ann", 0) and item.seen("ann", 0)?.value == "mine"
}

test "a removal is news only to those who knew the item, and only until it's undone" {
  var item = draft()
  item.remove(bob(2))
  expect item.is_unseen("ann", 1) and not item.is_unseen("ann", 0)
  item.restore(bob(3), 1, "draft")
  expect not item.is_unseen("ann", 1) and item.is_unseen("ann", 2)
}

test "a value that isn't equal to itself can still be read" {
  item = Item<Text, F64>.new(bob(1), 1, 0.0 / 0.0)
  expect not item.is_unseen("bob", 0) and not item.is_unseen("ann", 1)
}

fn cy(revision: Revision) -> Stamp<Text> { Stamp { revision, author: "cy" } }

test "an item that's new to a reader names who added it, or last brought it back" {
  var item = draft()
  item.update(cy(2), 0, "final")
  expect item.names_for("ann", 0) == Names<Text> { added_by: "bob" }
  item.remove(bob(3))
  expect item.names_for("ann", 1) == Names<Text> { removed_by: "bob" }
  item.restore(cy(4), 1, "draft")
  expect item.names_for("ann", each(0, 3)) == Names<Text> { added_by: "cy" }
}

test "an edit or a move that leaves an item as it was names nobody" {
  var item = draft()
  item.update(bob(2), 0, "final")
  item.move(bob(3), 2)
  item.update(cy(4), 0, "final")
  item.move(cy(5), 2)
  expect item.names_for("ann", 1) == Names<Text> { edited_by: "bob", moved_by: "bob" }
  expect item.names_for("ann", 2) == Names<Text> { moved_by: "bob" }
}

test "bringing an item back counts as an edit and a move, even if it comes back as it went" {
  var item = draft()
  item.update(bob(2), 0, "final")
  item.move(bob(3), 2)
  item.remove(bob(4))
  item.restore(cy(5), 2, "final")
  expect item.names_for("ann", 1) == Names<Text> { edited_by: "cy", moved_by: "cy" }
}

test "a value that isn't equal to itself names no editor once it's been read" {
  var item = Item<Text, F64>.new(bob(1), 1, 0.0)
  item.update(bob(2), 0, 0.0 / 0.0)
  item.move(cy(3), 2)
  expect item.names_for("ann", 2) == Names<Text> { moved_by: "cy" }
}
