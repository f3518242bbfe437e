// Laws about one item and one reader, proved of the functions that the package uses. This file has
// no "pub module" line, so users can't import it.
import ./core/history { Revision }
import ./core/item { Item, Slot, Stamp, View }

// Readers and values are numbers here. The code only ever compares them.
pub type Sample = Item<Int, Int>

pub type Action = restore(Slot, Int) | update(Int) | move(Slot) | remove

// `author_mark` is the revision at which the author last looked at the item.
pub data Event { stamp: Stamp<Int>, author_mark: Revision, action: Action }

fn apply(edit item: Sample, event: Event) {
  match event.action {
    :restore(parent, value) => item.restore(event.stamp, parent, value)
    :update(value) => item.update(event.stamp, event.author_mark, value)
    :move(parent) => item.move(event.stamp, parent)
    :remove => item.remove(event.stamp)
  }
}

// An item has a badge exactly when it differs from what the reader knows.
pub proof fn only_net_changes_count(item: Sample, reader: Int, mark: Revision) {
  claim item.is_unseen(reader, mark) == (item.seen(reader, mark) != item.current())
}

// A change takes effect, and its author knows what they wrote. Their edit doesn't tell them of
// someone else's move, nor their move of someone else's edit.
pub fn change_is_recorded(edit item: Sample, event: Event) {
  claim took_effect(event.action, old item, item)
  claim is_known_to_author(
    event.action,
    item.parent(),
    (old item).seen(event.stamp.author, event.author_mark),
    item.seen(event.stamp.author, event.author_mark),
  )

  apply(edit item, event)
}

spec fn took_effect(action: Action, before: Sample, after: Sample) -> Bool {
  match action {
    :restore(parent, value) => is_view(after.current(), parent, value)
    :update(value) => is_view(after.current(), before.parent(), value)
    :move(parent) => before.current() is some(view) and is_view(after.current(), parent, view.value)
    :remove => after.current() is none
  }
}

spec fn is_known_to_author(
  action: Action,
  folder: Slot,
  before: View<Int>?,
  after: View<Int>?,
) -> Bool {
  match action {
    :restore(parent, value) => is_view(after, parent, value)
    :update(value) => is_view(after, before?.parent else folder, value)
    :move(parent) => if before is some(view) { is_view(after, parent, view.value) } else { true }
    :remove => after is none
  }
}

spec fn is_view(view: View<Int>?, parent: Slot, value: Int) -> Bool {
  view is some(found) and found.parent == parent and found.value == value
}

pub fn own_change_raises_no_badge(edit item: Sample, event: Event) {
  spec author = event.stamp.author

  claim if item.is_unseen(author, event.author_mark) {
    (old item).is_unseen(author, event.author_mark)
  }

  apply(edit item, event)
}

// A reader who was shown an item, with nothing newer in it, knows it as it was shown.
pub proof fn shown_is_seen(item: Sample, reader: Int, shown: Revision) {
  require item.values.current().revision <= shown and item.parents.current().revision <= shown

  claim item.seen(reader, shown) == item.current()
}

// Whatever others do after the revision that a reader was shown, the reader's old value stays what
// it was. So they get a badge if the item ends up different, and none if it's put back.
pub fn later_changes_are_not_covered(
  edit item: Sample,
  reader: Int,
  shown: Revision,
  events: [Event],
) {
  require events.all(event => event.stamp.revision > shown and event.stamp.author != reader)

  claim item.seen(reader, shown) == (old item).seen(reader, shown)
  claim if not (old item).is_unseen(reader, shown) {
    item.is_unseen(reader, shown) == (item.current() != (old item).current())
  }

  for event in events {
    invariant item.seen(reader, shown) == (old item).seen(reader, shown)

    apply(edit item, event)
  }
}

// Tidying replaces an item's mark with one that shows the same. No later change or visit, however
// late it's reported, can tell the two apart.
pub fn tidied_mark_is_as_good(
  edit item: Sample,
  reader: Int,
  a: Revision,
  b: Revision,
  event: Event,
  shown: Revision,
) {
  require item.shows_the_same(reader, a, b) and event.stamp.revision > max(a, b)

  claim item.shows_the_same(reader, a, b)
  claim item.shows_the_same(reader, max(a, shown), max(b, shown))
  claim item.seen(reader, a) == item.seen(reader, b)

  apply(edit item, event)
}

// Marking a page goes by the removal that the page showed, whatever has happened since.
pub fn removal_is_as_it_was_shown(edit item: Sample, shown: Revision, events: [Event]) {
  require item.changed_at() <= shown, events.all(event => event.stamp.revision > shown)

  claim item.removal_as_of(shown) == (old item).removed_at()

  for event in events {
    invariant item.removal_as_of(shown) == (old item).removed_at()

    apply(edit item, event)
  }
}
