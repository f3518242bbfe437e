import random

// Any marks at all, and not only those that a run of visits is likely to leave. `changes` has the
// revisions at which each item changed.
data Drawn { tree: Tree, changes: Map<Slot, List<Revision>>, marks: Marks }

fn draw(edit rng: random.Rng) -> Drawn {
  var tree = Tree.new(), changes = Map<Slot, List<Revision>>()
  size = rng.between(2, 20)
  for revision in 1..=size {
    changes[tree.add(rng.below(revision), revision)] = [revision]
  }

  for revision in size + 1..=2 * size {
    slot = rng.below(size) + 1
    parent = rng.below(size + 1)
    if rng.chance(0.5) or tree.is_within(parent, slot) {
      tree.touch(slot, revision)
    } else {
      tree.move(slot, parent, revision)
    }

    changes[slot].push(revision)
  }

  var marks = Marks.new(rng.below(2 * size))
  for as_of in marks.floor + 1..=2 * size {
    if as_of < 2 * size and rng.chance(0.7) { continue }
    for folder in 0..=size {
      mark = if rng.chance(0.5) { as_of } else { rng.below(as_of) }
      if rng.chance(0.3) { marks.insert(FolderMark { folder, as_of, mark }) }
    }
  }

  for slot, _ in changes {
    if rng.chance(0.4) { marks.items[slot] = rng.below(2 * size + 1) }
  }

  Drawn { tree, changes, marks }
}

test "tidying never changes what's been seen, and never adds marks" {
  var rng = random.new(each(0..500))
  Drawn { tree, changes, marks: before } = draw(edit rng)
  var after = copy before
  _ = after.tidy(
    tree,
    may_leave_out: each(true, false),
    (slot, a, b) => covered(changes[slot], a) == covered(changes[slot], b),
  )
  expect after.count() <= before.count()
  for slot, revisions in changes {
    expect covered(revisions, after.mark(tree, slot)) == covered(revisions, before.mark(tree, slot))
  }
}

test "a folder's visit covers what was beneath it and nothing else, with at most one more mark" {
  var rng = random.new(each(0..500))
  Drawn { tree, changes, marks: before } = draw(edit rng)
  for folder in 0..=changes.size {
    shown = rng.below(tree.revision() + 1)
    var after = copy before
    after.read_folder(tree, folder, shown)
    expect after.count() <= before.count() + 1
    for slot, revisions in changes {
      was_shown = slot != folder and tree.was_within(slot, folder, shown)
      expected = max(before.mark(tree, slot), if was_shown { shown } else { 0 })
      expect covered(revisions, after.mark(tree, slot)) == covered(revisions, expected)
    }
  }
}

test "a visit to some of a branch covers just those items, with at most one more mark for each" {
  var rng = random.new(each(0..500))
  Drawn { tree, changes, marks: before } = draw(edit rng)
  for top in 1..=changes.size {
    shown = tree.revision() - if rng.chance(0.5) { 0 } else { rng.below(tree.revision()) }
    branch = tree.branches_as_of([top], shown)
    expect branch.sorted() == changes.keys().filter(slot => tree.was_within(slot, top, shown))
    var picked = Set<Slot>(), after = copy before
    for slot in branch {
      if rng.chance(0.8) { picked.add(slot) }
    }

    after.read_some(tree, branch, shown, picked, (slot, a, b) => {
      covered(changes[slot], a) == covered(changes[slot], b)
    })

    expect after.count() <= before.count() + picked.size
    expect Marks.of(after.floor, after.dated_marks(), after.items) is not none
    for slot, revisions in changes {
      expected = max(before.mark(tree, slot), if picked.has(slot) { shown } else { 0 })
      expect covered(revisions, after.mark(tree, slot)) == covered(revisions, expected)
    }
  }
}

fn covered(revisions: [Revision], mark: Revision) -> Int {
  revisions.count(revision => revision <= mark)
}

test "a look at the backlog finds each item that the reader is behind on, unless it stops early" {
  var rng = random.new(each(0..500))
  Drawn { tree, changes, marks } = draw(edit rng)
  behind = changes.keys()
    .filter(slot => covered(changes[slot], marks.mark(tree, slot)) < changes[slot].size)
  limit = rng.below(changes.size + 2)
  found = marks.backlog(
    tree,
    limit,
    (slot, a, b) => covered(changes[slot], a) == covered(changes[slot], b),
  )
  expect Set.of(found).size == found.size and found.all(slot => behind.has(slot))
  expect found.size >= min(limit, behind.size)
}
