import random

test "only the branches that changed are visited, newest first" {
  var tree = Tree.new()
  docs = tree.add(root, 1)
  plan = tree.add(docs, 2)
  notes = tree.add(docs, 3)
  photos = tree.add(root, 4)
  expect tree.descendants_since(root, 0) == [photos, docs, notes, plan]
  tree.touch(plan, 5)
  expect tree.descendants_since(root, 0) == [docs, photos, plan, notes]
  expect tree.descendants_since(root, 4) == [docs, plan]
}

// Each number picks one of the slots so far.
type Step = add(u8) | touch(u8) | move(u8, u8)

test "the index agrees with a plain list of parents" (steps: List<Step>) {
  var tree = Tree.new(), parents: List<Slot?> = [none], changed_at: List<Revision> = [0]
  for index, step in steps {
    revision = index + 1
    match step {
      :add(pick) => {
        parent = Int(pick) % parents.size
        expect tree.add(parent, revision) == parents.size
        parents.push(parent)
        changed_at.push(revision)
      }
      :touch(pick) => {
        tree.touch(Int(pick) % parents.size, revision)
        changed_at[Int(pick) % parents.size] = revision
      }
      :move(pick, parent_pick) => {
        slot = Int(pick) % parents.size
        parent = Int(parent_pick) % parents.size
        if tree.is_within(parent, slot) { continue }
        tree.move(slot, parent, revision)
        parents[slot] = parent
        changed_at[slot] = revision
      }
    }
  }

  for slot, parent in parents { expect tree.parent(slot) == parent }
  for revision in 0..=steps.size {
    found = tree.descendants_since(root, revision)
    expect Set.of(found).size == found.size
    for slot in 1..parents.size {
      if changed_at[slot] > revision { expect found.has(slot) }
    }
  }
}

// A tree whose slots are moved at random, and every slot's parent at each revision.
fn shuffled(edit rng: random.Rng) -> (Tree, List<List<Slot>>) {
  var tree = Tree.new(), parents: List<Slot> = [root]
  size = rng.between(2, 9)
  for slot in 1..=size {
    parents.push(rng.below(slot))
    _ = tree.add(parents[slot], slot)
  }

  var worlds = List.filled(size + 1, parents)
  for _ in 0..30 {
    slot = rng.below(size) + 1
    parent = rng.below(size + 1)
    if tree.is_within(parent, slot) { continue }
    tree.move(slot, parent, worlds.size)
    parents[slot] = parent
    worlds.push(parents)
  }

  (tree, worlds)
}

// A slot and the folders above it, nearest first.
fn chain(parents: [Slot], slot: Slot) -> List<Slot> {
  if slot == root { [root] } else { [slot] + chain(parents, parents[slot]) }
}

fn traced(tree: Tree, slot: Slot, revision: Revision) -> List<Slot> {
  var folders = List<Slot>(), previous = tree.revision()
  var trace = Trace.new(Span { folder: slot, from: 0, until: previous })
  loop {
    span = trace.span
    expect span.from <= span.until <= previous
    previous = span.until
    if span.from <= revision <= span.until { folders.push(span.folder) }
    if trace.next(tree) is none { return folders }
  }
}

test "the tree knows what each folder held at each revision, and when something last left it" {
  var rng = random.new(each(0..50))
  (tree, worlds) = shuffled(edit rng)
  for revision, parents in worlds {
    for slot, _ in parents {
      expect traced(tree, slot, revision) == chain(parents, slot)
      for top, _ in parents {
        was_within = chain(parents, slot).has(top)
        expect tree.was_within(slot, top, revision) == was_within
        if was_within and not tree.is_within(slot, top) { expect tree.last_exit(top) > revision }
      }
    }
  }
}

test "a move within a folder isn't an exit from it" {
  var tree = Tree.new()
  docs = tree.add(root, 1)
  drafts = tree.add(docs, 2)
  tree.move(tree.add(drafts, 3), docs, 4)
  expect tree.last_exit(drafts) == 4 and tree.last_exit(docs) == 0
}

test "forgetting keeps the revisions that are wanted, even through folders that are gone" {
  var rng = random.new(each(0..200))
  (full, worlds) = shuffled(edit rng)
  var tree = full, slots = tree.descendants_since(root, 0)
  for _ in 0..rng.below(3) { tree.remove_leaf(slots.pop() else break) }
  oldest = if slots.size + 1 < worlds[0].size { worlds.size - 1 } else { rng.below(worlds.size) }
  var wanted = List<Revision>()
  for revision in 0..oldest {
    if rng.chance(0.2) { wanted.push(revision) }
  }

  tree.forget_past(oldest, wanted)
  for revision, parents in worlds {
    for slot in slots {
      folders = traced(tree, slot, revision)  // It has to end, even for a forgotten revision.
      if revision >= oldest or wanted.has(revision) { expect folders == chain(parents, slot) }
    }
  }

  tree.forget_past(worlds.size - 1, [])
  expect tree.past.is_empty()
}
