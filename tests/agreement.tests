// Takes the same steps in the package and in the model, and compares every answer after each step.
import random
import unseen { Bookmark, Digest, Line, Names, Receipt, Refusal, SavedEntry, State }
import ./model { FeedLine, Half, Model, Reason, Thing, Write }
import ./workspaces { IntWorkspace, through_bytes, through_json }

const id_count = 16

type Small = Int where 0 <= it < id_count

type Kind =
  | add
  | update
  | move
  | remove
  | change_id
  | join
  | leave
  | read_item
  | read_folder
  | first_page
  | next_page
  | read_page
  | read_damaged_page
  | tidy
  | mute
  | unmute
  | forget
  | reload

// Each kind of step uses the fields that it needs.
data Step {
  kind: Kind,
  person: Small,
  item: Small,
  new_id: Small,
  folder: Small?,
  value: Small,
  delay: Small,       // How many revisions ago the reader was shown what they now mark as read.
  is_careless: Bool,  // Whether that may be a revision that's forgotten, or hasn't been reached.
}

// The page that someone has on their screen.
data Screen {
  folder: Int?,
  bookmark: Bookmark?,
  receipt: Receipt<Int>,
  last_change: Int,   // When the item on its last line had last changed.
  before: List<Int>,  // The items of the lines that came up to its end.
  after: List<Int>,   // And of those that followed.
}

data Both { real: IntWorkspace, model: Model, screens: Map<Int, Screen> = Map() }

// Any of them can make changes, and can join, leave and join again. Two are readers at first.
const person_count = 4

fn Both.new() -> Both {
  var both = Both { real: IntWorkspace.new(), model: Model.new() }
  for reader in 0..2 { both.add_reader(reader, false) }
  both
}

fn Both.add_reader(edit self, reader: Int, is_all_new: Bool) {
  @real.add_reader(reader, is_all_new)
  @model.add_reader(reader, is_all_new)
}

// Both calls succeed, or both are refused for the same reason.
fn expect_alike(real: fn() fails Refusal, model: fn() fails Reason) {
  var refusal: Text? = none, reason: Text? = none
  real() catch e { refusal = e.name }
  model() catch e { reason = e.name }
  expect refusal == reason
}

// Enough visits make a tidy due, and repeating one changes nothing else.
const visits_for_tidy = 24

fn Both.visits_made(self, step: Step) -> Int {
  match step.kind {
    :read_item | :read_folder => 1
    :tidy => visits_for_tidy
    :read_page | :read_damaged_page => @page_visits(@receipt(step) else return 0)
    else => 0
  }
}

// Marking a page counts as a visit to each item that it covers, and as another each time that its
// receipt repeats an item's id.
fn Both.page_visits(self, receipt: Receipt<Int>) -> Int {
  Receipt { revision, items } = receipt
  if revision > @model.revision() { return 0 }
  known = @model.ids_now(items, revision).filter(item => @model.is_known(item))
  repeats = known.size - Set.of(known).size
  @model.covered_by(items, revision).size + repeats
}

// A damaged receipt may have any revision, and any items in any order.
fn Both.receipt(self, step: Step) -> Receipt<Int>? {
  if step.kind is :read_page { return @screens.get(step.person % person_count)?.receipt }
  Receipt { revision: @shown(step), items: [step.item, step.folder else step.item, step.value] }
}

fn Both.shown(self, step: Step) -> Int {
  if step.is_careless { return max(@model.revision() + 1 - step.delay, 0) }
  max(@model.revision() - step.delay, @model.oldest_revision)
}

// A reader gains at most one mark for each visit of their own, and none from anything else.
fn Both.take_step(edit self, step: Step) {
  var limits = Map.of(@model.readers(), reader => (reader, @real.mark_count(reader)))
  if edit limits.get(step.person % person_count) is some(limit) { limit += @visits_made(step) }
  @apply(step)
  @compare_refusals(step.person, step.item, step.folder)
  for reader in @model.readers() {
    expect @real.mark_count(reader) <= (limits.get(reader) else 1)
  }
}

fn Both.apply(edit self, step: Step) {
  Step { item, folder, .. } = step
  person = step.person % person_count
  value = step.value % 3
  shown = @shown(step)
  visits = @visits_made(step)
  match step.kind {
    :add => expect_alike(
      () => @real.add(person, item, folder, value),
      () => @model.add(person, item, folder, value),
    )
    :update => expect_alike(
      () => @real.update(person, item, value),
      () => @model.update(person, item, value),
    )
    :move =>
      expect_alike(() => @real.move(person, item, folder), () => @model.move(person, item, folder))
    :remove => expect_alike(() => @real.remove(person, item), () => @model.remove(person, item))
    :change_id => expect_alike(
      () => @real.change_id(item, step.new_id),
      () => @model.change_id(item, step.new_id),
    )
    :join => @add_reader(person, value > 0)
    :leave => {
      @real.remove_reader(person)
      @model.remove_reader(person)
    }
    :read_item | :tidy => expect_alike(
      () => for _ in 0..visits { @real.mark_read(person, item, shown) },
      () => @model.mark_read(person, item, shown),
    )
    :read_folder => expect_alike(
      () => @real.mark_folder_read(person, folder, shown),
      () => @model.mark_folder_read(person, folder, shown),
    )
    :first_page => @ask_for_page(person, folder, 1 + value, none)
    :next_page => if copy @screens.get(person) is some(screen) and screen.bookmark is not none {
      top = screen.folder.map(id => @model.ids_now([id], screen.receipt.revision)[0])
      @ask_for_page(person, top, 1 + value, screen)
    }
    :read_page | :read_damaged_page => if @receipt(step) is some(receipt) {
      expect_alike(
        () => @real.mark_page_read(person, receipt),
        () => @model.mark_page_read(person, receipt.items, receipt.revision),
      )
    }
    :mute => expect_alike(() => @real.mute(person, item), () => @model.mute(person, item))
    :unmute => expect_alike(() => @real.unmute(person, item), () => @model.unmute(person, item))
    :forget => {
      expect_alike(() => @real.forget_before(shown), () => @model.forget_before(shown))
      @note_what_was_forgotten()
      if shown <= @model.revision() { @check_what_was_kept() }
    }
    :reload => @real = if value == 0 { through_json(@real) } else { through_bytes(@real) }
  }
}

fn Both.ask_for_page(edit self, reader: Int, folder: Int?, size: Int, previous: Screen?) {
  model = copy @model
  expect_alike(
    () => @show_page(reader, folder, size, previous),
    () => model.ask_of_folder(reader, folder),
  )
}

// A page is the start of what's left of the whole feed, which `compare_feed` checks.
fn Both.show_page(edit self, reader: Int, folder: Int?, size: Int, previous: Screen?)
    fails Refusal {
  all = @real.feed(reader, folder, whole).lines
  page = @real.feed(reader, folder, size, previous?.bookmark)
  start = all.size - page.remaining - page.lines.size
  end = start + page.lines.size
  expect page.lines == all[start..].first_items(size)
  expect (page.bookmark is none) == (page.remaining == 0)
  items = all.map(line => line.change.item)
  expect page.receipt == Receipt<Int> { revision: @model.revision(), items: items[start..end] }
  for at, item in items { expect @may_follow(item, previous, at >= start) }
  @screens[reader] = Screen {
    folder,
    bookmark: page.bookmark.map(bookmark => through_json(bookmark)),
    receipt: through_json(page.receipt),
    last_change: if end > 0 { @model.changed_at(items[end - 1]) } else { 0 },
    before: items[..end],
    after: items[end..],
  }
}

// Lines from one removal come in no set order, but those that were there before keep their sides.
fn Both.may_follow(self, item: Int, previous: Screen?, follows: Bool) -> Bool {
  screen = previous else return follows
  changed_at = @model.changed_at(item)
  if changed_at != screen.last_change { return follows == (changed_at < screen.last_change) }
  other_side = if follows { screen.before } else { screen.after }
  not @model.ids_now(other_side, screen.receipt.revision).has(item)
}

fn Both.note_what_was_forgotten(edit self) {
  kept = Map.of(@real.stand_in().items, saved => (saved.id, saved))
  for item in @model.items() {
    if @model.is_known(item) and not kept.has(item) { @model.forget_item(item) }
  }

  for write in copy @model.writes {
    is_author_kept = kept.get(write.item) is some(saved) and match write.half {
      :value => saved.values.any(entry => entry.author == write.author)
      :parent => saved.parents.any(entry => entry.author == write.author)
    }

    if not is_author_kept { @model.forget_write(write) }
  }
}

// Each version that's kept has a use. So does each item: it has such a version of its value, it's
// muted, or it's the folder in a version of another.
fn Both.check_what_was_kept(self) {
  saved = @real.stand_in()
  for id, holders in saved.past_holders {
    expect not holders.is_empty() and holders.all(holder => @model.may_keep_past(id, holder.until))
  }

  for item in saved.items {
    for entry in item.values { expect @model.may_keep(as_write(item.id, :value, entry)) }

    for entry in item.parents { expect @model.may_keep(as_write(item.id, :parent, entry)) }

    expect item.values.any(entry => entry.value is not none)
      or saved.readers.any(reader => reader.muted.has(item.slot))
      or saved.items.any(other => other.parents.any(entry => entry.value == item.slot))
  }
}

fn as_write<T: Owned>(item: Int, half: Half, entry: SavedEntry<Int, T>) -> Write {
  Write { author: entry.author, item, half, revision: entry.revision }
}

fn as_thing(state: State<Int, Int>?) -> Thing? {
  State { parent, value } = try state
  Thing { parent, value }
}

fn Both.compare(self) {
  expect @real.revision == @model.revision() and @real.oldest_revision == @model.oldest_revision
  for item in 0..id_count { expect as_thing(@real.get(item)) == @model.current(item) }
  for reader in @model.readers() {
    unseen = @compare_folder(reader, none)
    var counts = Map<Int, Int>()
    for item in @model.items() {
      if not @model.is_known(item) {
        expect @model.unseen(reader, item).is_empty()
        continue
      }

      count = @compare_folder(reader, item).size
      if count > 0 { counts[item] = count }
      expect (@real.change(reader, item) is not none) == unseen.has(item)
      expect @real.is_muted(reader, item) == @model.is_muted(reader, item)
    }

    expect @real.counts(reader) == counts
  }
}

// The reader, the item or the folder may not exist.
fn Both.compare_refusals(self, reader: Int, item: Int, folder: Int?) {
  expect_alike(() => { _ = @real.change(reader, item) }, () => @model.ask_of_item(reader, item))
  expect_alike(() => { _ = @real.is_muted(reader, item) }, () => @model.ask_of_item(reader, item))
  expect_alike(
    () => { _ = @real.count(reader, folder) },
    () => @model.ask_of_folder(reader, folder),
  )
  expect_alike(
    () => { _ = @real.changes(reader, folder) },
    () => @model.ask_of_folder(reader, folder),
  )
  expect_alike(
    () => { _ = @real.feed(reader, folder, 1) },
    () => @model.ask_of_folder(reader, folder),
  )
  expect_alike(() => { _ = @real.counts(reader) }, () => @model.ask_of_folder(reader, none))
  expect_alike(() => { _ = @real.mark_count(reader) }, () => @model.ask_of_folder(reader, none))
}

// Returns the unseen items.
fn Both.compare_folder(self, reader: Int, folder: Int?) -> List<Int> {
  unseen = @model.unseen(reader, folder)
  Digest { revision, changes } = @real.changes(reader, folder)
  expect revision == @model.revision()
  expect @real.count(reader, folder) == unseen.size
  expect changes.map(change => change.item).sorted() == unseen.sorted()
  expect changes.map(change => -@model.changed_at(change.item)).is_sorted()
  for change in changes {
    expect as_thing(change.seen) == @model.seen(reader, change.item)
    expect as_thing(change.current) == @model.current(change.item)
    expect @real.change(reader, change.item) == change
  }

  @compare_feed(reader, folder)
  unseen
}

const whole = Int.max_value()

fn Both.compare_feed(self, reader: Int, folder: Int?) {
  page = @real.feed(reader, folder, whole)
  expect page.revision == @model.revision() and page.remaining == 0 and page.bookmark is none
  expect page.lines.map(as_feed_line).sorted_by(line => line.item)
    == @model.feed(reader, folder).sorted_by(line => line.item)
  expect page.lines.sum(line => line.item_count) == @real.count(reader, folder)
  expect page.lines.map(line => -@model.changed_at(line.change.item)).is_sorted()
  for line in page.lines { expect @real.change(reader, line.change.item) == line.change }
}

fn as_feed_line(line: Line<Int, Int, Int>) -> FeedLine {
  Names { added_by, edited_by, moved_by, removed_by } = line.names
  FeedLine {
    item: line.change.item,
    item_count: line.item_count,
    added_by,
    edited_by,
    moved_by,
    removed_by,
  }
}

test "generated steps agree with the model" (steps: List<Step>) {
  var both = Both.new()
  for step in steps {
    both.take_step(step)
    both.compare()
  }
}

// The reader has opened 16 folders, and nothing in them. The first visit to her own item brings on
// a tidy, which drops that item's mark but leaves as many in all, and the second marks it again.
test "a receipt can add a mark each time that it lists an item, and the limit allows just that" {
  var both = Both.new()
  for item in 0..49 {
    author = if item == 48 { 0 } else { 1 }
    folder = if item < 16 { none } else { some(item % 16) }
    both.real.add(author, item, folder, 0)
    both.model.add(author, item, folder, 0)
  }

  revision = both.real.revision
  for folder in 0..16 { both.real.mark_read(0, folder, revision) }
  before = both.real.mark_count(0)
  receipt = Receipt<Int> { revision, items: [48, 48] }
  both.real.mark_page_read(0, receipt)
  expect both.real.mark_count(0) - before == 2 and both.page_visits(receipt) == 2
  expect both.page_visits(Receipt { revision, items: [48, 99, 99] }) == 1
}

// Generated lists are short, and most of their steps are refused. These runs build deeper trees.
table weight(kind: Kind) -> F64 {
  :add or :update or :move               => 12.0
  :read_item                             => 8.0
  :read_folder                           => 6.0
  :first_page or :next_page              => 5.0
  :read_page                             => 6.0
  :read_damaged_page                     => 1.5
  :unmute or :tidy                       => 5.0
  :mute or :remove or :forget or :reload => 1.5
  :join or :change_id                    => 1.5
  :leave                                 => 0.8
}

fn random_kind(edit rng: random.Rng, weight_of: fn(Kind) -> F64) -> Kind {
  Kind.all[rng.weighted(Kind.all.map(weight_of)) else panic("the weights are positive")]
}

fn random_step(edit rng: random.Rng, item_count: Int) -> Step {
  Step {
    kind: random_kind(edit rng, weight),
    person: rng.below(person_count),
    item: rng.below(item_count),
    new_id: rng.below(item_count),
    folder: if rng.chance(0.15) { none } else { rng.below(item_count) },
    value: rng.below(3),
    delay: if rng.chance(0.5) { 0 } else { rng.below(8) },
    is_careless: rng.chance(0.1),
  }
}

test "long runs agree with the model" {
  set_time_limit(120s)
  seed = each(0..40)
  var rng = random.new(seed), both = Both.new()
  for _ in 0..300 {
    both.take_step(random_step(edit rng, 4 + seed % 12))
    both.compare()
  }
}

// With few items, people often write over each other, and come back to what's been forgotten.
test "runs in which people keep leaving and joining agree with the model" {
  set_time_limit(120s)
  var rng = random.new(each(0..100)), both = Both.new()
  for _ in 0..150 {
    var step = random_step(edit rng, 3)
    if rng.chance(0.3) { step.kind = [Kind.join, :leave, :forget][rng.below(3)] }
    both.take_step(step)
    both.compare()
  }
}

// Removals are rare in those runs. In these, deep branches keep going and coming back, in parts.
table removal_weight(kind: Kind) -> F64 {
  :add                                    => 30.0
  :remove                                 => 6.0
  :first_page or :next_page or :read_page => 4.0
  :leave                                  => 0.2
  else                                    => 1.0
}

test "runs with many removals agree with the model" {
  set_time_limit(120s)
  var rng = random.new(each(0..40)), both = Both.new()
  for _ in 0..300 {
    var step = random_step(edit rng, 10)
    step.kind = random_kind(edit rng, removal_weight)
    both.take_step(step)
    both.compare()
    both.catch_up(rng.below(2), step.folder, 1 + step.value, edit rng)
  }
}

// In these, ids keep passing between a few items, while pages and visits wait to be marked.
table id_weight(kind: Kind) -> F64 {
  :change_id                             => 16.0
  :update                                => 8.0
  :first_page or :read_page              => 5.0
  :read_item or :read_folder             => 5.0
  :move or :read_damaged_page or :forget => 3.0
  :add or :remove or :next_page          => 2.0
  :leave                                 => 0.2
  else                                   => 1.0
}

test "runs with many new ids agree with the model" {
  set_time_limit(120s)
  var rng = random.new(each(0..60)), both = Both.new()
  for item in 0..4 {
    both.take_step(Step { ..random_step(edit rng, item + 1), kind: :add, item })
  }

  for _ in 0..200 {
    var step = random_step(edit rng, 7)
    step.kind = random_kind(edit rng, id_weight)
    step.new_id = rng.below(7)

    // An add mustn't use up the last free id.
    if step.kind is :add and both.real.stand_in().items.size >= 5 { step.kind = :update }
    both.take_step(step)
    both.compare()
  }
}

// Pages through a feed in a copy of the workspace, and marks some of the pages. Each line has to
// come once, and marking a page has to take away its own lines and leave the others as they were.
fn Both.catch_up(self, reader: Int, folder: Int?, size: Int, edit rng: random.Rng) {
  var real = copy @real, bookmark: Bookmark? = none
  all = real.feed(reader, folder, whole).lines catch _ { return }
  var paged = List<Line<Int, Int, Int>>(), unread = copy all
  loop {
    page = real.feed(reader, folder, size, bookmark)
    paged.extend(page.lines)
    if rng.chance(0.7) {
      real.mark_page_read(reader, page.receipt)
      unread.retain(line => not page.lines.has(line))
    }

    expect real.feed(reader, folder, whole).lines == unread
    bookmark = page.bookmark else break
  }

  expect paged == all
}
