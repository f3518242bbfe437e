// One item's past, and what a reader knows of it.
//
// The value and the parent have separate histories, so that a reader who changes one of them still
// hears about someone else's change to the other.
import ./history { Entry, History, Revision }

// The number that stands for an item inside the package.
pub type Slot = Size

// When a change was made, and by whom.
pub data Stamp<Reader: Owned> { revision: Revision, author: Reader }

// An item as it stood at some time.
pub data View<Value: Owned> { parent: Slot, value: read Value }

// Which of an item's two histories an entry is in. One change can write to both.
pub type Half = value | parent

// Who last did each thing to an item. A name is none if nobody did, or if that wasn't recorded.
pub data Names<Reader: Owned> {
  added_by: Reader? = none,
  edited_by: Reader? = none,
  moved_by: Reader? = none,
  removed_by: Reader? = none,
}

// A removal is a value of none. A removed item keeps its parent, which is where it's counted.
pub data Item<Reader: Key + Copy + Owned, Value: Equal + Copy + Owned> {
  values: History<Reader, Value?>,
  parents: History<Reader, Slot>,
  // The histories can't give these, since they forget entries, and have some that changed nothing.
  names: Names<Reader>,
}

fn entry<Reader: Copy + Owned, T: Owned>(stamp: Stamp<Reader>, take value: T) -> Entry<Reader, T> {
  Entry { revision: stamp.revision, author: stamp.author, value }
}

pub fn Item.new(stamp: Stamp<Reader>, parent: Slot, take value: Value) -> Item<Reader, Value> {
  Item {
    values: History.new(entry(stamp, some(value))),
    parents: History.new(entry(stamp, parent)),
    names: Names { added_by: stamp.author },
  }
}

// Brings back an item that was removed. To those who knew it, that's both an edit and a move.
pub fn Item.restore(edit self, stamp: Stamp<Reader>, parent: Slot, take value: Value) {
  @values.push(entry(stamp, some(value)))
  @parents.push(entry(stamp, parent))
  @names = Names { added_by: stamp.author, edited_by: stamp.author, moved_by: stamp.author }
}

pub fn Item.update(edit self, stamp: Stamp<Reader>, author_mark: Revision, take value: Value) {
  require not @is_removed()

  // Someone who edits an item that's new to them has found it, so they know where it is too.
  if @seen(stamp.author, author_mark) is none { @move(stamp, @parent()) }
  if @values.current().value is some(was) and was != value { @names.edited_by = stamp.author }
  @values.push(entry(stamp, some(value)))
}

pub fn Item.move(edit self, stamp: Stamp<Reader>, parent: Slot) {
  require not @is_removed()

  if parent != @parent() { @names.moved_by = stamp.author }
  @parents.push(entry(stamp, parent))
}

pub fn Item.remove(edit self, stamp: Stamp<Reader>) {
  @values.push(entry<Reader, Value?>(stamp, none))
  @names.removed_by = stamp.author
}

pub spec fn Item.is_removal_of(self, before: Item<Reader, Value>, stamp: Stamp<Reader>) -> Bool {
  identical(@parents, before.parents)
    and identical(@names, Names { ..before.names, removed_by: stamp.author })
    and identical(@values.entries, before.values.entries + [entry<Reader, Value?>(stamp, none)])
}

pub fn Item.forget_before(edit self, revision: Revision, is_needed: fn(Half, Revision) -> Bool) {
  claim @is_trim_of(old self, revision, is_needed)

  @values.forget_before(revision, at => is_needed(:value, at))
  @parents.forget_before(revision, at => is_needed(:parent, at))
}

pub spec fn Item.is_trim_of(
  self,
  before: Item<Reader, Value>,
  revision: Int,
  is_needed: fn(Half, Revision) -> Bool,
) -> Bool {
  @values.is_trim_of(before.values, revision, at => is_needed(:value, at))
    and @parents.is_trim_of(before.parents, revision, at => is_needed(:parent, at))
    and identical(@values.current(), before.values.current())
    and identical(@parents.current(), before.parents.current())
    and identical(@names, before.names)
}

// A reader has the same old value if the entries for it were needed, or if their mark is recent.
pub proof fn trim_keeps_seen<Reader: Key + Copy + Owned, Value: Equal + Copy + Owned>(
  before: Item<Reader, Value>,
  after: Item<Reader, Value>,
  revision: Int,
  is_needed: fn(Half, Revision) -> Bool,
  reader: Reader,
  mark: Revision,
) {
  require after.is_trim_of(before, revision, is_needed)
  require mark >= revision
    or (before.values.keeps_known(reader, mark, at => is_needed(:value, at))
      and before.parents.keeps_known(reader, mark, at => is_needed(:parent, at)))
  claim identical(after.seen(reader, mark), before.seen(reader, mark))
  claim after.is_unseen(reader, mark) == before.is_unseen(reader, mark)
}

pub fn Item.has_any_value(self) -> Bool { @values.entries.any(entry => entry.value is not none) }

pub fn Item.parent(self) -> Slot { @parents.current().value }

// Returns none if the item hadn't been added yet.
pub fn Item.parent_as_of(self, revision: Revision) -> Slot? {
  @parents.entries[try @parents.as_of(revision)].value
}

// The same, but it takes the item to have been in its first parent from the start.
pub spec fn Item.parent_by(self, revision: Revision) -> Slot {
  @parents.entries[@parents.as_of(revision) else 0].value
}

pub proof fn trim_keeps_parent<Reader: Key + Copy + Owned, Value: Equal + Copy + Owned>(
  before: Item<Reader, Value>,
  after: Item<Reader, Value>,
  oldest: Int,
  is_needed: fn(Half, Revision) -> Bool,
  revision: Revision,
) {
  require after.is_trim_of(before, oldest, is_needed), revision >= oldest
  claim after.parent_by(revision) == before.parent_by(revision)
}

pub fn Item.changed_at(self) -> Revision {
  max(@values.current().revision, @parents.current().revision)
}

pub fn Item.is_removed(self) -> Bool { @values.current().value is none }

// Items went in the same removal if this is the same for them.
pub fn Item.removed_at(self) -> Revision? {
  if @is_removed() { @values.current().revision } else { none }
}

// The same, for the item as it stood at a revision.
pub fn Item.removal_as_of(self, revision: Revision) -> Revision? {
  last = @values.entries[try @values.as_of(revision)]
  if last.value is none { last.revision } else { none }
}

// Whether the item had been added by a revision, and wasn't removed then.
pub fn Item.was_live_at(self, revision: Revision) -> Bool {
  @values.as_of(revision) is some(at) and @values.entries[at].value is not none
}

// Returns none if the item has been removed.
pub fn Item.current(self) -> View<Value>? {
  View { parent: @parent(), value: try @values.current().value }
}

// Returns the item as a reader last saw or wrote it, or none if they don't know it to exist.
pub fn Item.seen(self, reader: Reader, mark: Revision) -> View<Value>? {
  View {
    parent: @parents.entries[try @parents.known(reader, mark)].value,
    value: try @values.entries[try @values.known(reader, mark)].value,
  }
}

// Whether a reader knows the same entries with either mark. Equal values aren't enough: if a value
// went from A to B and back, a visit that saw B can still be reported, and has to raise a badge.
pub fn Item.shows_the_same(self, reader: Reader, a: Revision, b: Revision) -> Bool {
  @values.known(reader, a) == @values.known(reader, b)
    and @parents.known(reader, a) == @parents.known(reader, b)
}

// Whether the item has a net change that the reader hasn't seen.
pub fn Item.is_unseen(self, reader: Reader, mark: Revision) -> Bool {
  seen = @seen(reader, mark) else return not @is_removed()
  current = @current() else return true
  seen.parent != current.parent or @is_edited(reader, mark)
}

// Whether the item's value differs from the one that the reader knows.
fn Item.is_edited(self, reader: Reader, mark: Revision) -> Bool {
  at = @values.known(reader, mark) else return true

  // An entry isn't compared with itself, since it may be large, or hold a NaN.
  at < @values.entries.size - 1 and @values.entries[at].value != @values.current().value
}

// Returns the names of those who made the differences from what a reader knows.
pub fn Item.names_for(self, reader: Reader, mark: Revision) -> Names<Reader> {
  current = @current() else return Names { removed_by: @names.removed_by }
  seen = @seen(reader, mark) else return Names { added_by: @names.added_by }
  Names {
    edited_by: if @is_edited(reader, mark) { @names.edited_by } else { none },
    moved_by: if seen.parent != current.parent { @names.moved_by } else { none },
  }
}
