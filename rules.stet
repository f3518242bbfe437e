// The words in which a workspace's claims are written.
part of unseen

spec fn Workspace.knows(self, reader: Reader, item: Id) -> Bool {
  @readers.has(reader) and @slots.has(item)
}

// The items and every other reader are as they were.
spec fn Workspace.changes_only(self, before: Workspace<Id, Reader, Value>, reader: Reader) -> Bool {
  identical(self, Workspace { ..before, readers: @readers }) and every other: Reader {
    other == reader or identical(@readers.get(other), before.readers.get(other))
  }
}

// One slot's mute is set or cleared for one reader, and their marks and other mutes are left alone.
spec fn Workspace.sets_only_mute(
  self,
  before: Workspace<Id, Reader, Value>,
  reader: Reader,
  slot: Slot,
  is_muted: Bool,
) -> Bool {
  @changes_only(before, reader)
    and @readers.get(reader) is some(now)
    and before.readers.get(reader) is some(was)
    and identical(now.marks, was.marks)
    and every other: Slot {
      now.muted.has(other) == if other == slot { is_muted } else { was.muted.has(other) }
    }
}
