// A slow, plain model of the spec, which calls nothing of the package's. It keeps a copy of the
// whole workspace for each revision, and a copy of every item for each reader.

// A removed item has no value.
pub data Thing { parent: Int?, value: Int? }

type World = Map<Int, Thing>

// What a reader remembers of an item, and the revision that each half of that came from.
data Memory { parent: Int? = none, parent_at: Int = 0, value: Int? = none, value_at: Int = 0 }

data Person { memories: Map<Int, Memory> = Map(), muted: Set<Int> = Set() }

pub type Model {
  worlds: List<World>,
  people: Map<Int, Person>,
  changed_at: Map<Int, Int> = Map(),  // The revision of each item's latest change.
}

pub fn Model.new() -> Model { Model { worlds: [Map()], people: Map() } }

pub fn Model.revision(self) -> Int { @worlds.size - 1 }

pub fn Model.readers(self) -> List<Int> { @people.keys() }

pub fn Model.changed_at(self, item: Int) -> Int { @changed_at[item] }

// Every item that was ever added.
pub fn Model.items(self) -> List<Int> { @worlds[@revision()].keys() }

pub fn Model.current(self, item: Int) -> Thing? {
  thing = try @worlds[@revision()].get(item)
  if thing.value is none { none } else { thing }
}

pub fn Model.seen(self, reader: Int, item: Int) -> Thing? {
  memory = try @people[reader].memories.get(item)
  if memory.value is none { none } else { Thing { parent: memory.parent, value: memory.value } }
}

pub fn Model.unseen(self, reader: Int, folder: Int?) -> List<Int> {
  @items().filter(item => {
    is_beneath(@worlds[@revision()], item, folder)
      and not @is_muted(reader, item)
      and @seen(reader, item) != @current(item)
  })
}

fn is_beneath(world: World, item: Int, folder: Int?) -> Bool {
  parent = world[item].parent
  parent == folder or (parent is some(above) and is_beneath(world, above, folder))
}

fn Model.is_folder(self, folder: Int?) -> Bool { @current(folder else return true) is not none }

fn Model.begin_revision(edit self) { @worlds.push(@worlds[@revision()]) }

fn Model.set_value(edit self, author: Int, item: Int, value: Int?) {
  now = @revision()
  @worlds[now][item].value = value
  @changed_at[item] = now
  edit person = @people.get(author) else return
  edit memory = person.memories.get_or_insert(item, Memory {})
  memory = Memory { ..memory, value, value_at: now }
}

fn Model.set_parent(edit self, author: Int, item: Int, parent: Int?) {
  now = @revision()
  @worlds[now].get_or_insert(item, Thing { parent, value: none }).parent = parent
  @changed_at[item] = now
  edit person = @people.get(author) else return
  edit memory = person.memories.get_or_insert(item, Memory {})
  memory = Memory { ..memory, parent, parent_at: now }
}

// Each call that can be refused returns whether it was allowed.
pub fn Model.add(edit self, author: Int, item: Int, folder: Int?, value: Int) -> Bool {
  if @current(item) is not none or not @is_folder(folder) { return false }
  @begin_revision()
  @set_parent(author, item, folder)
  @set_value(author, item, value)
  true
}

pub fn Model.update(edit self, author: Int, item: Int, value: Int) -> Bool {
  thing = @current(item) else return false
  @begin_revision()
  if @people.has(author) and @seen(author, item) is none { @set_parent(author, item, thing.parent) }
  @set_value(author, item, value)
  true
}

pub fn Model.move(edit self, author: Int, item: Int, folder: Int?) -> Bool {
  if @current(item) is none or not @is_folder(folder) or folder == item { return false }
  if folder is some(target) and is_beneath(@worlds[@revision()], target, item) { return false }
  @begin_revision()
  @set_parent(author, item, folder)
  true
}

pub fn Model.remove(edit self, author: Int, top: Int) -> Bool {
  if @current(top) is none { return false }
  @begin_revision()
  for item in @items() {
    is_inside = item == top or is_beneath(@worlds[@revision()], item, top)
    if is_inside and @current(item) is not none { @set_value(author, item, none) }
  }

  true
}

pub fn Model.add_reader(edit self, reader: Int, is_all_new: Bool) {
  @people[reader] = Person {}
  if is_all_new { return }
  for item in @items() { @show(reader, item, @revision()) }
}

pub fn Model.remove_reader(edit self, reader: Int) { @people.swap_remove(reader) }

pub fn Model.show(edit self, reader: Int, item: Int, shown: Int) {
  thing = @worlds[shown].get(item) else return
  edit memory = @people[reader].memories.get_or_insert(item, Memory {})
  if shown > memory.value_at {
    memory = Memory { ..memory, value: thing.value, value_at: shown }
  }

  if shown > memory.parent_at {
    memory = Memory { ..memory, parent: thing.parent, parent_at: shown }
  }
}

pub fn Model.show_folder(edit self, reader: Int, folder: Int?, shown: Int) {
  for item in @worlds[shown].keys() {
    if is_beneath(@worlds[shown], item, folder) { @show(reader, item, shown) }
  }
}

pub fn Model.mute(edit self, reader: Int, item: Int) { @people[reader].muted.add(item) }

pub fn Model.unmute(edit self, reader: Int, item: Int) { @people[reader].muted.swap_remove(item) }

pub fn Model.is_muted(self, reader: Int, item: Int) -> Bool {
  @people[reader].muted.any(top => top == item or is_beneath(@worlds[@revision()], item, top))
}
