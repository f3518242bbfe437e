import random

// It starts from any marks at all, and not only those that a run of visits is likely to leave.
test "tidying never changes what's been seen, and never adds marks" {
  var rng = random.new(each(0..500)), tree = Tree.new(), changes = Map<Slot, List<Revision>>()
  size = rng.between(2, 20)
  for revision in 1..=size {
    changes[tree.add(rng.below(revision), revision)] = [revision]
  }

  for revision in size + 1..=2 * size {
    slot = rng.below(size) + 1
    parent = rng.below(size + 1)
    if rng.chance(0.5) or tree.is_within(parent, slot) {
      tree.touch(slot, revision)
    } else {
      tree.move(slot, parent, revision)
    }

    changes[slot].push(revision)
  }

  var before = Marks.new(rng.below(2 * size))
  for as_of in before.floor + 1..=2 * size {
    if as_of < 2 * size and rng.chance(0.7) { continue }
    for folder in 0..=size {
      mark = if rng.chance(0.5) { as_of } else { rng.below(as_of) }
      if rng.chance(0.3) { before.insert(FolderMark { folder, as_of, mark }) }
    }
  }

  for slot, _ in changes {
    if rng.chance(0.4) { before.items[slot] = rng.below(2 * size + 1) }
  }

  var after = copy before
  after.tidy(tree, (slot, a, b) => covered(changes[slot], a) == covered(changes[slot], b))
  expect after.count() <= before.count()
  for slot, revisions in changes {
    expect covered(revisions, after.mark(tree, slot)) == covered(revisions, before.mark(tree, slot))
  }
}

fn covered(revisions: [Revision], mark: Revision) -> Int {
  revisions.count(revision => revision <= mark)
}
