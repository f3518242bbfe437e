// A slow, plain model of the spec, which calls nothing of the package's. It keeps a copy of the
// whole workspace for each revision, and a copy of every item for each reader.

// A removed item has no value.
pub data Thing { parent: Int?, value: Int? }

type World = Map<Int, Thing>

// What a reader remembers of an item, and the revision that each half of that came from.
data Memory { parent: Int? = none, parent_at: Int = 0, value: Int? = none, value_at: Int = 0 }

pub type Half = value | parent

pub data Write { author: Int, item: Int, half: Half, revision: Int }

// One line of a feed, and who it names.
pub data FeedLine {
  item: Int,
  item_count: Int,
  added_by: Int? = none,
  edited_by: Int? = none,
  moved_by: Int? = none,
  removed_by: Int? = none,
}

// An item's new id. Whatever had that id, which is nothing or a forgotten item, gets the old one.
data Swap { item: Int, new_id: Int, revision: Int }

data Person { memories: Map<Int, Memory> = Map(), muted: Set<Int> = Set() }

// Why a call is refused. The cases have the names of the package's own.
pub type Reason =
  | no_such_item
  | no_such_folder
  | no_such_reader
  | id_in_use
  | move_into_itself
  | future_revision
  | forgotten_revision

pub type Model {
  worlds: List<World>,
  people: Map<Int, Person>,
  changed_at: Map<Int, Int> = Map(),  // The revision of each item's latest change.
  added_at: Map<Int, Int> = Map(),    // Bringing an item back leaves this, unless it was forgotten.
  pub readonly oldest_revision: Int = 0,
  forgotten: Set<Int> = Set(),
  pub readonly writes: List<Write> = [],
  forgotten_writes: Set<Write> = Set(),
  swaps: List<Swap> = [],
}

pub fn Model.new() -> Model { Model { worlds: [Map()], people: Map() } }

pub fn Model.revision(self) -> Int { @worlds.size - 1 }

pub fn Model.readers(self) -> List<Int> { @people.keys() }

pub fn Model.changed_at(self, item: Int) -> Int { @changed_at[item] }

// Every item that was ever added.
pub fn Model.items(self) -> List<Int> { @worlds[@revision()].keys() }

pub fn Model.is_known(self, item: Int) -> Bool {
  @changed_at.has(item) and not @forgotten.has(item)
}

pub fn Model.current(self, item: Int) -> Thing? {
  thing = try @worlds[@revision()].get(item)
  if thing.value is none { none } else { thing }
}

// Someone who isn't a reader knows only what they wrote.
pub fn Model.seen(self, person: Int, item: Int) -> Thing? {
  memory = if @people.get(person) is some(reader) {
    try reader.memories.get(item)
  } else {
    @written(person, item)
  }

  if memory.value is none or memory.parent_at == 0 { return none }
  Thing { parent: memory.parent, value: memory.value }
}

fn Model.written(self, author: Int, item: Int) -> Memory {
  var memory = Memory {}
  for write in @writes {
    if write.author != author or write.item != item { continue }
    at = if @forgotten_writes.has(write) { 0 } else { write.revision }
    thing = @worlds[at].get(item)
    memory = match write.half {
      :value => Memory { ..memory, value: thing?.value, value_at: at }
      :parent => Memory { ..memory, parent: thing?.parent, parent_at: at }
    }
  }

  memory
}

pub fn Model.unseen(self, reader: Int, folder: Int?) -> List<Int> {
  @items().filter(item => {
    is_beneath(@worlds[@revision()], item, folder)
      and not @is_muted(reader, item)
      and @seen(reader, item) != @current(item)
  })
}

// The lines are in no order.
pub fn Model.feed(self, reader: Int, folder: Int?) -> List<FeedLine> {
  unseen = @unseen(reader, folder)
  now = @revision()
  highest = unseen.filter(item => not unseen.any(top => @went_with(item, top, now)))
  highest.map(top => {
    item_count = 1 + unseen.count(item => @went_with(item, top, now))
    @named(reader, FeedLine { item: top, item_count })
  })
}

// Whether, at a revision, an item was beneath a folder and both were gone by the same removal.
fn Model.went_with(self, item: Int, folder: Int, revision: Int) -> Bool {
  @removal(item, revision) is some(removal)
    and @removal(folder, revision) == removal
    and is_beneath(@worlds[revision], item, folder)
}

fn Model.removal(self, item: Int, revision: Int) -> Int? {
  if (try @worlds[revision].get(item)).value is not none { return none }
  1 + try @worlds[..revision].find_last_where(world => world.get(item)?.value is not none)
}

fn Model.named(self, reader: Int, line: FeedLine) -> FeedLine {
  item = line.item
  current = @current(item)
    else return FeedLine { ..line, removed_by: @last_to(item, (was, now) => was != now) }
  seen = @seen(reader, item)
    else return FeedLine { ..line, added_by: @last_to(item, (was, _) => was?.value is none) }
  editor = @last_to(item, (was, now) => was?.value != now.value)
  mover = @last_to(item, (was, now) => was?.value is none or was?.parent != now.parent)
  FeedLine {
    ..line,
    edited_by: if seen.value != current.value { editor } else { none },
    moved_by: if seen.parent != current.parent { mover } else { none },
  }
}

// Returns the author of the last revision that changed an item in some way.
fn Model.last_to(self, item: Int, is_change: fn(Thing?, Thing) -> Bool) -> Int? {
  @writes.last_where(write => {
    write.item == item
      and is_change(@worlds[write.revision - 1].get(item), @worlds[write.revision][item])
  })?.author
}

fn is_beneath(world: World, item: Int, folder: Int?) -> Bool {
  parent = world[item].parent
  parent == folder or (parent is some(above) and is_beneath(world, above, folder))
}

fn Model.check_destination(self, folder: Int?) fails Reason {
  if folder is some(id) and @current(id) is none { fail :no_such_folder }
}

fn Model.check_shown(self, shown: Int) fails Reason {
  if shown > @revision() { fail :future_revision }
  if shown < @oldest_revision { fail :forgotten_revision }
}

// Each of these two fails if a reader's question would be refused.
pub fn Model.ask_of_item(self, reader: Int, item: Int) fails Reason {
  @check_item(item)
  @check_reader(reader)
}

pub fn Model.ask_of_folder(self, reader: Int, folder: Int?) fails Reason {
  @check_folder(folder)
  @check_reader(reader)
}

fn Model.check_item(self, item: Int) fails Reason {
  if not @is_known(item) { fail :no_such_item }
}

fn Model.check_folder(self, folder: Int?) fails Reason {
  if folder is some(id) and not @is_known(id) { fail :no_such_folder }
}

fn Model.check_reader(self, reader: Int) fails Reason {
  if not @people.has(reader) { fail :no_such_reader }
}

fn Model.begin_revision(edit self) { @worlds.push(@worlds[@revision()]) }

fn Model.set_value(edit self, author: Int, item: Int, value: Int?) {
  now = @revision()
  @worlds[now][item].value = value
  @changed_at[item] = now
  @writes.push(Write { author, item, half: :value, revision: now })
  edit person = @people.get(author) else return
  edit memory = person.memories.get_or_insert(item, Memory {})
  memory = Memory { ..memory, value, value_at: now }
}

fn Model.set_parent(edit self, author: Int, item: Int, parent: Int?) {
  now = @revision()
  @worlds[now].get_or_insert(item, Thing { parent, value: none }).parent = parent
  @changed_at[item] = now
  @writes.push(Write { author, item, half: :parent, revision: now })
  edit person = @people.get(author) else return
  edit memory = person.memories.get_or_insert(item, Memory {})
  memory = Memory { ..memory, parent, parent_at: now }
}

pub fn Model.add(edit self, author: Int, item: Int, folder: Int?, value: Int) fails Reason {
  if @current(item) is not none { fail :id_in_use }
  @check_destination(folder)
  @begin_revision()
  if not @is_known(item) { @added_at[item] = @revision() }
  @forgotten.swap_remove(item)
  @set_parent(author, item, folder)
  @set_value(author, item, value)
}

pub fn Model.update(edit self, author: Int, item: Int, value: Int) fails Reason {
  thing = @current(item) else fail :no_such_item
  @begin_revision()
  if @seen(author, item) is none { @set_parent(author, item, thing.parent) }
  @set_value(author, item, value)
}

pub fn Model.move(edit self, author: Int, item: Int, folder: Int?) fails Reason {
  if @current(item) is none { fail :no_such_item }
  @check_destination(folder)
  if folder is some(target) and (target == item or is_beneath(@worlds[@revision()], target, item)) {
    fail :move_into_itself
  }

  @begin_revision()
  @set_parent(author, item, folder)
}

pub fn Model.remove(edit self, author: Int, top: Int) fails Reason {
  if @current(top) is none { fail :no_such_item }
  @begin_revision()
  for item in @items() {
    is_inside = item == top or is_beneath(@worlds[@revision()], item, top)
    if is_inside and @current(item) is not none { @set_value(author, item, none) }
  }
}

// The id is replaced everywhere, as though the item had always had its new one.
pub fn Model.change_id(edit self, item: Int, new_id: Int) fails Reason {
  if @current(item) is none { fail :no_such_item }
  if new_id == item { return }
  if @is_known(new_id) { fail :id_in_use }
  @begin_revision()
  swap = Swap { item, new_id, revision: @revision() }
  @swaps.push(swap)
  for edit world in @worlds {
    world = swap.of_keys(world)
    for _, edit thing in world { thing.parent = thing.parent.map(id => swap.of(id)) }
  }

  for _, edit person in @people {
    person.muted = Set.of(person.muted.map(id => swap.of(id)))
    person.memories = swap.of_keys(person.memories)
    for _, edit memory in person.memories { memory.parent = memory.parent.map(id => swap.of(id)) }
  }

  @changed_at = swap.of_keys(@changed_at)
  @added_at = swap.of_keys(@added_at)
  @forgotten = Set.of(@forgotten.map(id => swap.of(id)))
  for edit write in @writes { write.item = swap.of(write.item) }
  @forgotten_writes =
    Set.of(@forgotten_writes.map(write => { Write { ..write, item: swap.of(write.item) } }))
}

fn Swap.of(self, id: Int) -> Int {
  if id == @item { @new_id } else if id == @new_id { @item } else { id }
}

fn Swap.of_keys<T: Copy + Owned>(self, map: Map<Int, T>) -> Map<Int, T> {
  Map.of(map.keys(), id => (@of(id), map[id]))
}

// Returns today's ids for the items that had these at a revision.
pub fn Model.ids_now(self, ids: [Int], shown: Int) -> List<Int> {
  var now = copy ids
  for swap in @swaps {
    if swap.revision > shown { now = now.map(id => swap.of(id)) }
  }

  now
}

// Forgetting may only keep an id's past if a page can still have shown it.
pub fn Model.may_keep_past(self, id: Int, until: Int) -> Bool {
  until >= @oldest_revision and @swaps.any(swap => swap.revision == until + 1 and swap.of(id) != id)
}

pub fn Model.add_reader(edit self, reader: Int, is_all_new: Bool) {
  if @people.has(reader) { return }
  @people[reader] = Person { memories: Map.of(@items(), item => (item, @written(reader, item))) }
  if is_all_new { return }
  for item in @items() { @show(reader, item, @revision()) }
}

pub fn Model.remove_reader(edit self, reader: Int) { @people.swap_remove(reader) }

fn Model.show(edit self, reader: Int, item: Int, shown: Int) {
  if shown < @added_at[item] { return }
  thing = @worlds[shown][item]
  edit memory = @people[reader].memories.get_or_insert(item, Memory {})
  if shown > memory.value_at {
    memory = Memory { ..memory, value: thing.value, value_at: shown }
  }

  if shown > memory.parent_at {
    memory = Memory { ..memory, parent: thing.parent, parent_at: shown }
  }
}

// Returns today's id for the item that had one at a revision, unless it has been forgotten. A visit
// that's too old is refused either way, and the oldest revision decides why.
fn Model.visited(self, id: Int, shown: Int) -> Int? {
  revision = max(shown, @oldest_revision)
  item = @ids_now([id], revision)[0]
  if @is_known(item) and @added_at[item] <= revision { item } else { none }
}

pub fn Model.mark_read(edit self, reader: Int, id: Int, shown: Int) fails Reason {
  visited = @visited(id, shown)
  if visited is none { @check_item(id) }
  @check_shown(shown)
  @check_reader(reader)
  if visited is some(item) { @show(reader, item, shown) }
}

pub fn Model.mark_folder_read(edit self, reader: Int, folder: Int?, shown: Int) fails Reason {
  visited = if folder is some(id) { @visited(id, shown) } else { none }
  if visited is none { @check_folder(folder) }
  @check_shown(shown)
  @check_reader(reader)
  if folder is not none and visited is none { return }
  for item in @worlds[shown].keys() {
    if is_beneath(@worlds[shown], item, visited) { @show(reader, item, shown) }
  }
}

// Returns the items that a page's lines cover.
pub fn Model.covered_by(self, lines: [Int], shown: Int) -> List<Int> {
  tops = @ids_now(lines, shown)
  @items().filter(item => {
    tops.any(top => @is_known(top) and (item == top or @went_with(item, top, shown)))
  })
}

pub fn Model.mark_page_read(edit self, reader: Int, lines: [Int], shown: Int) fails Reason {
  @check_shown(shown)
  @check_reader(reader)
  for item in @covered_by(lines, shown) { @show(reader, item, shown) }
}

pub fn Model.mute(edit self, reader: Int, item: Int) fails Reason {
  @ask_of_item(reader, item)
  @people[reader].muted.add(item)
}

pub fn Model.unmute(edit self, reader: Int, item: Int) fails Reason {
  @ask_of_item(reader, item)
  @people[reader].muted.swap_remove(item)
}

pub fn Model.is_muted(self, reader: Int, item: Int) -> Bool {
  @people[reader].muted.any(top => top == item or is_beneath(@worlds[@revision()], item, top))
}

// The model keeps everything, so no answer changes.
pub fn Model.forget_before(edit self, revision: Int) fails Reason {
  if revision > @revision() { fail :future_revision }
  @oldest_revision = max(@oldest_revision, revision)
}

// The spec doesn't say just when a removed item is forgotten, so the model is told, and objects if
// it's too soon.
pub fn Model.forget_item(edit self, item: Int) {
  expect @current(item) is none and @changed_at[item] <= @oldest_revision
  for reader, person in @people {
    expect @seen(reader, item) is none and not person.muted.has(item)
  }

  @forgotten.add(item)
}

// In the same way, it's told when nothing is left of what an author wrote to one half of an item.
pub fn Model.forget_write(edit self, write: Write) {
  if not @forgotten_writes.add(write) or @forgotten.has(write.item) { return }
  expect @is_replaced_by(write, @oldest_revision)
}

// Forgetting may only keep what a visit can still show, what a reader last saw, and the last
// version by an author of one that a reader last saw.
pub fn Model.may_keep(self, write: Write) -> Bool {
  own = @writes.filter(other => is_same_half(other, write) and other.author == write.author)
  not @is_replaced_by(write, @oldest_revision)
    or @is_last_seen(write)
    or (own.last() == write and own.any(other => @is_last_seen(other)))
}

fn Model.is_last_seen(self, write: Write) -> Bool {
  @people.any((_, person) => {
    memory = person.memories.get(write.item) else return false
    at = if write.half is :value { memory.value_at } else { memory.parent_at }
    write.revision <= at and not @is_replaced_by(write, at)
  })
}

fn Model.is_replaced_by(self, write: Write, revision: Int) -> Bool {
  @writes.any(later => is_same_half(later, write) and write.revision < later.revision <= revision)
}

fn is_same_half(a: Write, b: Write) -> Bool { a.item == b.item and a.half == b.half }
