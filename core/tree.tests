test "only the branches that changed are visited, newest first" {
  var tree = Tree.new()
  docs = tree.add(root, 1)
  plan = tree.add(docs, 2)
  notes = tree.add(docs, 3)
  photos = tree.add(root, 4)
  expect tree.descendants_since(root, 0) == [photos, docs, notes, plan]
  tree.touch(plan, 5)
  expect tree.descendants_since(root, 0) == [docs, photos, plan, notes]
  expect tree.descendants_since(root, 4) == [docs, plan]
}

// Each number picks one of the slots so far.
type Step = add(u8) | touch(u8) | move(u8, u8)

test "the index agrees with a plain list of parents" (steps: List<Step>) {
  var tree = Tree.new(), parents: List<Slot?> = [none], changed_at: List<Revision> = [0]
  for index, step in steps {
    revision = index + 1
    match step {
      :add(pick) => {
        parent = Int(pick) % parents.size
        expect tree.add(parent, revision) == parents.size
        parents.push(parent)
        changed_at.push(revision)
      }
      :touch(pick) => {
        tree.touch(Int(pick) % parents.size, revision)
        changed_at[Int(pick) % parents.size] = revision
      }
      :move(pick, parent_pick) => {
        slot = Int(pick) % parents.size
        parent = Int(parent_pick) % parents.size
        if tree.is_within(parent, slot) { continue }
        tree.move(slot, parent, revision)
        parents[slot] = parent
        changed_at[slot] = revision
      }
    }
  }

  for slot, parent in parents { expect tree.parent(slot) == parent }
  for revision in 0..=steps.size {
    found = tree.descendants_since(root, revision)
    expect Set.of(found).size == found.size
    for slot in 1..parents.size {
      if changed_at[slot] > revision { expect found.has(slot) }
    }
  }
}
