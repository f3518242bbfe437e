// What a feed's rows are, and why marking a page in two parts is one visit.
part of unseen

// A row is for a counted item, and has the reader's mark for it.
spec fn Workspace.is_row(self, row: Row, reader: Reader, folder: Slot) -> Bool {
  @is_counted(reader, row.slot, folder)
    and row.mark == @mark_of(reader, row.slot)
    and row.changed_at == @changed_at(row.slot)
}

proof fn visits_add_up<Id: Key + Copy + Owned, Reader: Key + Copy + Owned, Value: Equal + Copy + Owned>(
  before: Workspace<Id, Reader, Value>,
  halfway: Workspace<Id, Reader, Value>,
  after: Workspace<Id, Reader, Value>,
  reader: Reader,
  shown: Revision,
  first: fn(Slot) -> Bool,
  second: fn(Slot) -> Bool,
) {
  require identical(halfway.items, after.items)
  require halfway.is_visit(before, reader, shown, first),
    after.is_visit(halfway, reader, shown, second)
  claim after.is_visit(before, reader, shown, slot => first(slot) or second(slot))
}
