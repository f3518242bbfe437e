// The successive values of one property of an item, and which of them a reader knows.

// Each recorded change has the next number, starting at 1. Revision 0 is the empty workspace.
pub type Revision = Int where it >= 0

pub data Entry<Reader: Owned, T: Owned> { revision: Revision, author: Reader, value: T }

// The entries are in the order that they were written.
pub type History<Reader: Key + Copy + Owned, T: Owned> {
  pub readonly entries: List<Entry<Reader, T>>,
} where entries.size > 0

pub fn History.new(take first: Entry<Reader, T>) -> History<Reader, T> {
  History { entries: [first] }
}

// Returns none unless the entries could have been written by the revision `now`.
pub fn History.of(take entries: List<Entry<Reader, T>>, now: Revision) -> History<Reader, T>? {
  var previous = 0
  for entry in entries {
    if not previous < entry.revision <= now { return none }
    previous = entry.revision
  }

  if entries.is_empty() { none } else { History { entries } }
}

pub fn History.push(edit self, take entry: Entry<Reader, T>) { @entries.push(entry) }

pub fn History.current(self) -> read Entry<Reader, T> { @entries[@entries.size - 1] }

// Returns the position of the entry that was current at a revision, or none if that's too early.
pub fn History.as_of(self, revision: Revision) -> Int? {
  @entries.find_last_where(entry => entry.revision <= revision)
}

// Returns the position of the newest entry that a reader wrote or was shown, given that they last
// looked at the revision `mark`.
pub fn History.known(self, reader: Reader, mark: Revision) -> Int? {
  claim if result is some(at) {
    0 <= at < @entries.size and (@entries[at].revision <= mark or @entries[at].author == reader)
  }

  claim every at, entry in @entries {
    if entry.revision <= mark or entry.author == reader { result is some(newest) and at <= newest }
  }

  @entries.find_last_where(entry => entry.revision <= mark or entry.author == reader)
}

// Drops the entries that had been replaced by `revision`, except those whose own revision is
// needed. If any of an author's entries is left, so is their last. Otherwise they could join as a
// reader, and be taken to know an earlier one.
pub fn History.forget_before(edit self, revision: Revision, is_needed: fn(Revision) -> Bool) {
  first_kept = @as_of(revision) else return
  if first_kept == 0 { return }

  var kept = Set<Revision>(), authors = Set<Reader>()
  for entry in @entries[..first_kept] {
    if not is_needed(entry.revision) { continue }
    kept.add(entry.revision)
    authors.add(entry.author)
  }

  for entry in reverse @entries {
    if authors.swap_remove(entry.author) { kept.add(entry.revision) }
  }

  since = @entries[first_kept].revision
  @entries.retain(entry => entry.revision >= since or kept.has(entry.revision))
}
