// The successive values of one property of an item, and which of them a reader knows.

// Each recorded change has the next number, starting at 1. Revision 0 is the empty workspace.
pub type Revision = Int where it >= 0

pub data Entry<Reader: Owned, T: Owned> { revision: Revision, author: Reader, value: T }

// The entries are in the order that they were written.
pub type History<Reader: Key + Copy + Owned, T: Owned> {
  pub readonly entries: List<Entry<Reader, T>>,
} where entries.size > 0
  claim every entry in @entries { entry.revision > 0 }
  claim every j in 0..@entries.size {
    every i in 0..j { @entries[i].revision < @entries[j].revision }
  }

pub fn History.new(take first: Entry<Reader, T>) -> History<Reader, T> {
  require first.revision > 0

  History { entries: [first] }
}

// Returns none unless the entries could have been written by the revision `now`.
pub fn History.of(take entries: List<Entry<Reader, T>>, now: Revision) -> History<Reader, T>? {
  claim if result is some(history) { identical(history.entries, entries) }

  var previous = 0
  for entry in entries {
    if not previous < entry.revision <= now { return none }
    previous = entry.revision
  }

  if entries.is_empty() { none } else { History { entries } }
}

pub fn History.push(edit self, take entry: Entry<Reader, T>) {
  require entry.revision > @current().revision

  @entries.push(entry)
}

pub fn History.current(self) -> read Entry<Reader, T> { @entries[@entries.size - 1] }

// Returns the position of the entry that was current at a revision, or none if that's too early.
pub fn History.as_of(self, revision: Revision) -> Int? {
  @entries.find_last_where(entry => entry.revision <= revision)
}

// Returns the position of the newest entry that a reader wrote or was shown, given that they last
// looked at the revision `mark`.
pub fn History.known(self, reader: Reader, mark: Revision) -> Int? {
  claim if result is some(at) {
    0 <= at < @entries.size and (@entries[at].revision <= mark or @entries[at].author == reader)
  }

  claim every at, entry in @entries {
    if entry.revision <= mark or entry.author == reader { result is some(newest) and at <= newest }
  }

  @entries.find_last_where(entry => entry.revision <= mark or entry.author == reader)
}

// Drops the entries that had been replaced by `revision`, except those whose own revision is
// needed. If any of an author's entries is left, so is their last. Otherwise they could join as a
// reader, and be taken to know an earlier one.
pub fn History.forget_before(edit self, revision: Revision, is_needed: fn(Revision) -> Bool) {
  claim @is_trim_of(old self, revision, is_needed)
  claim every at, entry in old @entries {
    if (old self).is_last_by_author(at) and @entries.any(other => other.author == entry.author) {
      @holds(entry)
    }
  }

  first_kept = @as_of(revision) else return
  if @entries[..first_kept].all(entry => is_needed(entry.revision)) { return }

  var kept = Set<Revision>(), authors = Set<Reader>()
  for at, entry in @entries[..first_kept] {
    invariant every done in 0..at {
      kept.has(@entries[done].revision) or not is_needed(@entries[done].revision)
    }

    invariant every other in @entries { authors.has(other.author) or not kept.has(other.revision) }
    invariant every later in at..@entries.size { not kept.has(@entries[later].revision) }

    if not is_needed(entry.revision) { continue }
    kept.add(entry.revision)
    authors.add(entry.author)
  }

  spec needed = kept
  spec needed_authors = authors
  for at, entry in reverse @entries {
    invariant every other in @entries {
      (kept.has(other.revision) or not needed.has(other.revision))
        and (needed_authors.has(other.author) or not kept.has(other.revision))
    }

    invariant every author: Reader {
      authors.has(author)
        == (needed_authors.has(author)
          and every done in at..@entries.size { @entries[done].author != author })
    }

    invariant every done in at..@entries.size {
      if needed_authors.has(@entries[done].author) and @is_last_by_author(done) {
        kept.has(@entries[done].revision)
      }
    }

    if authors.swap_remove(entry.author) { kept.add(entry.revision) }
  }

  since = @entries[first_kept].revision
  @entries.retain(entry => entry.revision >= since or kept.has(entry.revision))
  prove every at, entry in old @entries {
    @holds(entry) or (at < first_kept and not is_needed(entry.revision))
  }
}

// Some entries have been dropped, each of which had been replaced by `revision` and isn't needed.
pub spec fn History.is_trim_of(
  self,
  before: History<Reader, T>,
  revision: Int,
  is_needed: fn(Revision) -> Bool,
) -> Bool {
  (every entry in @entries { before.holds(entry) }) and every at, entry in before.entries {
    @holds(entry)
      or (not is_needed(entry.revision)
        and before.entries.get(at + 1) is some(next)
        and next.revision <= revision)
  }
}

spec fn History.is_last_by_author(self, at: Int) -> Bool {
  @entries.get(at) is some(entry)
    and every later in at + 1..@entries.size { @entries[later].author != entry.author }
}

pub spec fn History.holds(self, entry: Entry<Reader, T>) -> Bool {
  any other in @entries { identical(other, entry) }
}

// Whether the entry that a reader knows is sure to be kept.
pub spec fn History.keeps_known(
  self,
  reader: Reader,
  mark: Revision,
  is_needed: fn(Revision) -> Bool,
) -> Bool {
  @known(reader, mark) is not some(at)
    or at == @entries.size - 1
    or is_needed(@entries[at].revision)
}

// With the mark `now` in place of `was`, a reader knows the same entry, or one written by `shown`.
pub spec fn History.tells_nothing_after(
  self,
  reader: Reader,
  was: Revision,
  now: Revision,
  shown: Revision,
) -> Bool {
  @known(reader, now) == @known(reader, was)
    or (@known(reader, now) is some(at) and @entries[at].revision <= shown)
}
