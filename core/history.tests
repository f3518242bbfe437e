fn written(entries: [(Revision, Str)]) -> History<Text, Int> {
  History {
    entries: entries.map(((revision, author)) => Entry<Text, Int> { revision, author, value: 0 }),
  }
}

test "a reader knows the entry that was current at their mark" {
  history = written([(2, "bob"), (5, "bob"), (9, "bob")])
  expect history.known("ann", 1) is none
  expect history.known("ann", each(2..5)) == 0
  expect history.known("ann", each(5..9)) == 1
  expect history.known("ann", 9) == 2
}

test "a reader knows what they wrote, until they're shown something newer" {
  history = written([(2, "bob"), (5, "ann"), (9, "bob")])
  expect history.known("ann", each(0..9)) == 1
  expect history.known("ann", 9) == 2
}

test "the current entry is the last one written" {
  var history = written([(2, "bob")])
  history.push(Entry { revision: 3, author: "ann", value: 7 })
  expect history.current().value == 7
}
