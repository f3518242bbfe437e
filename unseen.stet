// Remembers what each reader last saw of a changing hierarchy, and gives them unseen counts and the
// net changes that they missed.

pub module

part feed, ids, forgetting, saving, old_saves, rules
part proofs/changing, proofs/counting, proofs/paging, proofs/trimming, proofs/loading

import bytes { Bytes }
import json { Json }
import ./core/audience { Audience, Walk }
import ./core/history { History }
import ./core/item { Half, Item, Slot, Stamp, View, trim_keeps_parent, trim_keeps_seen }
import ./core/marks {
  Finding, FolderMark, Marks, change_keeps_mark, forgetting_keeps_mark, has_finding,
  is_by_if_each_is, is_likeness, is_outline, loading_keeps_mark, mark_is_by, pruning_keeps_mark,
  findings_are_counted, was_beneath,
}
import ./core/roll_up { is_beneath, roll_up }
import ./core/schedule { MarksOnFolder, Occasion, Schedule, SpareTidy }
import ./core/tree {
  LastMoves, Past, Stay, Tree, add_stay, ends_before, holds_branch, in_any_passes_down,
  in_is_transitive, in_through_parent, is_in_root, nothing_is_later, passes_down, past_parent,
  present_parents, root, root_has_no_parent, same_parents_same_branches, was_in_at_present,
}

// Each recorded change has the next number, starting at 1.
pub type Revision = history.Revision

// An item as it stood at some time. A parent of none is the top level.
pub data State<Id: Owned, Value: Owned> { parent: Id?, value: Value }

// The net change that a reader missed. `seen` is none if the item is new to them, and `current` is
// none if it has been removed.
pub data Change<Id: Owned, Value: Owned> {
  item: Id,
  seen: State<Id, Value>?,
  current: State<Id, Value>?,
}

// Who made a change, as the optional fields `added_by`, `edited_by`, `moved_by` and `removed_by`.
pub type Names<Reader> = item.Names<Reader>

// What a reader missed, with the latest change first, and the revision that marks it as read.
pub data Digest<Id: Owned, Value: Owned> { revision: Revision, changes: List<Change<Id, Value>> }

// Why a call failed. A call that fails changes nothing.
pub table Refusal    | message: Str {
  no_such_item       | "there's no such item"
  no_such_folder     | "there's no such folder"
  no_such_reader     | "there's no such reader"
  id_in_use          | "an item with that id already exists"
  move_into_itself   | "an item can't be moved into its own branch"
  future_revision    | "the workspace hasn't reached that revision"
  forgotten_revision | "that revision has been forgotten"
}

Refusal is Shown {
  fn text(self) -> Text { @message }
}

data Member { marks: Marks, schedule: Schedule, muted: Set<Slot> = Set() }

// A tree of items, any of which can be a folder for others. You choose the types that name items
// and readers, and the type of what an item holds.
pub type Workspace<Id: Key + Copy + Owned, Reader: Key + Copy + Owned, Value: Equal + Copy + Owned> {
  // The latest change. Note it when you show something, and pass it back to mark that as read.
  pub readonly revision: Revision,
  // The oldest revision that can still be marked as read. `forget_before` raises it.
  pub readonly oldest_revision: Revision,
  tree: Tree,
  items: Map<Slot, Item<Reader, Value>>,
  ids: Map<Slot, Id>,
  slots: Map<Id, Slot>,
  past_holders: Map<Id, List<Holder>>,  // For each id that has changed hands, earliest first.
  readers: Map<Reader, Member>,
  spare_tidy: SpareTidy,
}
  // A new or loaded workspace is sound too, so a claim that starts with `is_sound` always applies.
  claim every pub method {
    if (old self).is_sound() { @is_sound() }
  }
  claim every pub method {
    if (old self).is_sound() { @keeps_past_ids(old self) }
  }
  claim every pub method except [forget_before] { @oldest_revision == old @oldest_revision }

pub fn Workspace.new() -> Workspace<Id, Reader, Value> {
  claim result.is_sound()

  Workspace {
    revision: 0,
    oldest_revision: 0,
    tree: Tree.new(),
    items: Map(),
    ids: Map(),
    slots: Map(),
    past_holders: Map(),
    readers: Map(),
    spare_tidy: SpareTidy.new(),
  }
}

// Returns an item as it stands, or none if it doesn't exist.
pub fn Workspace.get(self, item: Id) -> State<Id, Value>? {
  claim @shows(result, @current_of(item))

  @state(@items[try @slots.get(item)].current())
}

// Adds an item to a folder, or to the top level if that's none. Adding the id of a removed item
// brings it back, without what was beneath it.
pub fn Workspace.add(edit self, author: Reader, item: Id, folder: Id?, take value: Value)
    fails Refusal {
  claim succeeds == (not (old self).is_live(item) and (old self).can_hold(folder))
  claim if fails { identical(self, old self) }
  claim identical(@readers, old @readers)
  claim if (old self).is_sound() { @is_sound() and @is_change_by(old self, author) }
  claim if succeeds and (old self).is_sound() {
    @holds(item, (old self).slot_of(folder), value) and @writes_only(old self, item)
  }

  claim if succeeds and (old self).is_sound() {
    again = if (old @slots).has(item) { some(author) } else { none }
    @has_names(item, Names { added_by: author, edited_by: again, moved_by: again })
  }

  if @live_slot(item) is not none { fail Refusal.id_in_use }
  parent = @live_folder(folder)
  stamp = @next_stamp(author)
  if @slots.get(item) is some(slot) {
    if @tree.is_within(parent, slot) { panic("nothing is left beneath a removed item") }
    @tree.move(slot, parent, @revision)
    @items[slot].restore(stamp, parent, value)
    prove if (old self).is_sound() { @is_item_change_by(old self, author, slot) }
  } else {
    slot = @tree.add(parent, @revision)
    @items[slot] = Item.new(stamp, parent, value)
    @ids[slot] = item
    @slots[item] = slot
    prove if (old self).is_sound() { @is_item_change_by(old self, author, slot) }
  }

  proof if (old self).is_sound() {
    prove is_indexed(@tree, @items), are_named(@items, @ids, @slots)
    change_matches_histories(old self, self)
    change_keeps_the_rest(old self, self, author)
  }
}

// Records an edit, which replaces an item's value.
pub fn Workspace.update(edit self, author: Reader, item: Id, take value: Value) fails Refusal {
  claim succeeds == (old self).is_live(item)
  claim if fails { identical(self, old self) }
  claim identical(@readers, old @readers)
  claim if (old self).is_sound() { @is_sound() and @is_change_by(old self, author) }
  claim if succeeds {
    (old self).current_of(item) is some(was)
      and @holds(item, was.parent, value)
      and @writes_only(old self, item)
  }

  claim if succeeds {
    was = (old @items)[@slot_of(item)]
    is_edit = was.current()?.value != value
    @has_names(item, if is_edit { Names { ..was.names, edited_by: author } } else { was.names })
  }

  // It doesn't hide someone else's move from its author.
  claim if (old self).is_sound() and (old self).last_seen(author, @slot_of(item)) is some(was) {
    @last_seen(author, @slot_of(item))?.parent == was.parent
  }

  slot = @live_slot(item) else fail Refusal.no_such_item
  author_mark = @readers.get(author)?.marks.mark(@tree, slot) else 0
  stamp = @next_stamp(author)
  @items[slot].update(stamp, author_mark, value)
  @tree.touch(slot, @revision)
  proof if (old self).is_sound() {
    prove is_indexed(@tree, @items), are_named(@items, @ids, @slots)
    change_matches_histories(old self, self)
    change_keeps_the_rest(old self, self, author)
  }
}

// Moves an item and all that's beneath it. Only the item itself counts as changed.
pub fn Workspace.move(edit self, author: Reader, item: Id, folder: Id?) fails Refusal {
  claim succeeds == (old self).can_move(item, folder)
  claim if fails { identical(self, old self) }
  claim identical(@readers, old @readers)
  claim if (old self).is_sound() { @is_sound() and @is_change_by(old self, author) }
  claim if succeeds and (old self).is_sound() {
    (old self).current_of(item) is some(was)
      and @holds(item, (old self).slot_of(folder), was.value)
      and @writes_only(old self, item)
  }

  claim if succeeds {
    was = (old @items)[@slot_of(item)]
    is_move = was.parent() != @slot_of(folder)
    @has_names(item, if is_move { Names { ..was.names, moved_by: author } } else { was.names })
  }

  // It doesn't hide someone else's edit from its author.
  claim if (old self).is_sound() and (old self).last_seen(author, @slot_of(item)) is some(was) {
    @last_seen(author, @slot_of(item)) is some(now) and identical(now.value, was.value)
  }

  slot = @live_slot(item) else fail Refusal.no_such_item
  parent = @live_folder(folder)
  if @tree.is_within(parent, slot) { fail Refusal.move_into_itself }
  stamp = @next_stamp(author)
  @tree.move(slot, parent, @revision)
  @items[slot].move(stamp, parent)
  proof if (old self).is_sound() {
    prove is_indexed(@tree, @items), are_named(@items, @ids, @slots)
    change_matches_histories(old self, self)
    change_keeps_the_rest(old self, self, author)
  }
}

// Removes an item and all that's beneath it.
pub fn Workspace.remove(edit self, author: Reader, item: Id) fails Refusal {
  claim succeeds == (old self).is_live(item)
  claim if fails { identical(self, old self) }
  claim identical(@readers, old @readers)
  claim if (old self).is_sound() { @is_sound() and @is_change_by(old self, author) }
  claim if succeeds and (old self).is_sound() {
    @removes_branch(old self, (old self).slot_of(item)) and @names_remover(old self, author)
  }

  top = @live_slot(item) else fail Refusal.no_such_item
  branch = [top] + @tree.descendants_since(top, 0)
  proof if @is_sound() { is_whole_branch(self, top, branch) }
  stamp = @next_stamp(author)
  @tree.touch(top, @revision)
  proof if (old self).is_sound() { change_matches_histories(old self, self) }
  @remove_all(branch, stamp)

  // A removal changes many items, each in the way that any other change does one.
  prove every slot: Slot {
    if (old self).is_sound() { @is_item_change_by(old self, author, slot) }
  }

  proof if (old self).is_sound() { change_keeps_the_rest(old self, self, author) }
}

// Adds a reader, who starts with nothing unseen unless `is_all_new`. If they're a reader already,
// this leaves their marks alone. An author needn't be a reader.
pub fn Workspace.add_reader(edit self, reader: Reader, is_all_new: Bool = false) {
  claim @changes_only(old self, reader), @readers.has(reader)
  claim if (old @readers).has(reader) { identical(self, old self) }
  claim if (old self).is_sound() and not (is_all_new or (old @readers).has(reader)) {
    every slot: Slot { not @is_unseen(reader, slot) }
  }

  proof nothing_is_later(@tree)
  if not @readers.has(reader) {
    marks = Marks.new(if is_all_new { 0 } else { @revision })
    @readers[reader] = Member { marks, schedule: Schedule.new() }
  }
}

pub fn Workspace.remove_reader(edit self, reader: Reader) {
  claim @changes_only(old self, reader), not @readers.has(reader)

  @readers.swap_remove(reader)
}

// Records that a reader was shown one item, as it stood at the revision `shown`, and under the id
// that it had then. It doesn't cover what's beneath the item.
pub fn Workspace.mark_read(edit self, reader: Reader, item: Id, shown: Revision) fails Refusal {
  claim succeeds == (old self).can_visit(reader, item, shown)
  claim if fails { identical(self, old self) }
  claim @changes_only_marks(old self, reader)
  claim if succeeds and (old self).is_sound() {
    @is_sound() and @is_visit(old self, reader, shown, slot => @had_id(slot, item, shown))
  }

  // It hides no badge of an item that took the id after `shown`, or of any other.
  claim if (old self).is_sound() {
    every slot: Slot {
      @slot_as_of(item, shown) == slot or @shows_as(old self, reader, slot)
    }
  }

  // A badge can always be cleared.
  claim if (old self).is_sound() and (old self).knows(reader, item) and shown == @revision {
    succeeds and not @is_unseen(reader, @slot_of(item))
  }

  visited = @visited_slot(item, shown, :no_such_item)
  @check_shown(shown)
  edit member = @readers.get(reader) else fail Refusal.no_such_reader
  slot = visited else return
  member.marks.read_item(@tree, slot, shown)
  prove if (old self).is_sound() {
    @is_sound() and @is_visit(old self, reader, shown, other => other == slot)
  }

  proof nothing_is_later(@tree)
  @tidy_if_due(reader, :item_visit)
}

// Records that a reader was shown everything that was beneath a folder at the revision `shown`, or
// the whole workspace if that's none. The id is the one that the folder had then. Like `count`, it
// leaves out the folder itself, but it covers muted branches too.
pub fn Workspace.mark_folder_read(edit self, reader: Reader, folder: Id?, shown: Revision)
    fails Refusal {
  claim succeeds == (old self).can_visit(reader, folder, shown)
  claim if fails { identical(self, old self) }
  claim @changes_only_marks(old self, reader)
  claim if succeeds and (old self).is_sound() {
    @is_sound() and @is_visit(old self, reader, shown, slot => @was_shown_in(slot, folder, shown))
  }

  // A count can always be cleared.
  claim if (old self).is_sound()
      and (old self).knows_folder(reader, folder)
      and shown == @revision {
    succeeds and every slot: Slot { not @is_counted(reader, slot, @slot_of(folder)) }
  }

  visited = if folder is some(id) { @visited_slot(id, shown, :no_such_folder) } else { some(root) }
  @check_shown(shown)
  edit member = @readers.get(reader) else fail Refusal.no_such_reader
  top = visited else return
  before = member.marks.count_on(top)
  member.marks.read_folder(@tree, top, shown)
  after = member.marks.count_on(top)
  prove if (old self).is_sound() {
    @is_sound() and @is_visit(old self, reader, shown, slot => was_beneath(@tree, slot, top, shown))
  }

  @tidy_if_due(reader, :folder_visit(MarksOnFolder { before, after }))
  proof nothing_is_later(@tree)
  prove every slot: Slot {
    not @tree.has(slot) or @tree.was_in(slot, top, @tree.now()) == @tree.is_in(slot, top)
  } by {
    was_in_at_present(@tree, slot, top)
  }
}

// Returns the number of read marks that are stored for a reader, including the exceptions.
pub fn Workspace.mark_count(self, reader: Reader) -> Int fails Refusal {
  @member(reader).marks.count()
}

// Hides the badges of an item and of whatever is beneath it. Their changes count again once they're
// unmuted or moved out, unless a visit has covered them, as one to a folder above them does.
pub fn Workspace.mute(edit self, reader: Reader, item: Id) fails Refusal {
  claim fails == not (old self).knows(reader, item)
  claim if fails { identical(self, old self) }
  claim if succeeds { @sets_only_mute(old self, reader, @slots[item], true) }

  slot = @known_slot(item)
  @member(reader).muted.add(slot)
}

// Undoes `mute` for this item. It stays muted if a folder above it is.
pub fn Workspace.unmute(edit self, reader: Reader, item: Id) fails Refusal {
  claim fails == not (old self).knows(reader, item)
  claim if fails { identical(self, old self) }
  claim if succeeds { @sets_only_mute(old self, reader, @slots[item], false) }

  slot = @known_slot(item)
  @member(reader).muted.swap_remove(slot)
}

// Whether the reader has muted an item or a folder above it.
pub fn Workspace.is_muted(self, reader: Reader, item: Id) -> Bool fails Refusal {
  claim succeeds == @knows(reader, item)
  claim if succeeds {
    result == @tree.is_in_any(@slots[item], @readers[reader].muted)
  }

  @tree.is_within_any(@known_slot(item), @member(reader).muted)
}

// Returns the number of unmuted items with unseen changes beneath a folder, or in the whole
// workspace.
pub fn Workspace.count(self, reader: Reader, folder: Id? = none) -> Int fails Refusal {
  claim succeeds == @knows_folder(reader, folder)
  claim if succeeds and @is_sound() { result == @count_of(reader, @slot_of(folder)) }

  @unseen_beneath(reader, folder).size
}

// Returns the count of every folder whose count isn't 0, in one pass.
pub fn Workspace.counts(self, reader: Reader) -> Map<Id, Int> fails Refusal {
  claim succeeds == @readers.has(reader)
  claim if succeeds and @is_sound() {
    every id: Id {
      count = if @slots.get(id) is some(slot) { @count_of(reader, slot) } else { 0 }
      if count > 0 { result.get(id) == count } else { not result.has(id) }
    }
  }

  findings = @survey(reader, root)
  is_unseen = findings.map(finding => {
    finding.parent is not none and @items[finding.slot].is_unseen(reader, finding.mark)
  })

  beneath = roll_up(@tree, findings, is_unseen)
  prove every at, finding in findings {
    not @is_sound() or beneath[at] == @count_of(reader, finding.slot)
  } by {
    rolled_up_is_count(self, findings, is_unseen, reader, at)
  }

  prove every slot: Slot {
    if @is_sound() and @items.has(slot) and not has_finding(findings, slot) {
      @count_of(reader, slot) == 0
    }
  } by {
    unsurveyed_folder_counts_nothing(self, findings, reader, slot)
  }

  proof is_in_root(@tree, root)
  var counts = Map<Id, Int>()
  for at, finding in reverse findings {
    invariant if @is_sound() {
      every id, count in counts {
        count > 0 and @slots.get(id) is some(slot) and count == @count_of(reader, slot)
      }
    }

    invariant every done in max(at, 1)..findings.size {
      beneath[done] <= 0 or (@ids.get(findings[done].slot) is some(id) and counts.has(id))
    }

    if at > 0 and beneath[at] > 0 { counts[@ids[finding.slot]] = beneath[at] }
  }

  counts
}

// Returns the changes that `count` counts.
pub fn Workspace.changes(self, reader: Reader, folder: Id? = none) -> Digest<Id, Value>
    fails Refusal {
  claim succeeds == @knows_folder(reader, folder)
  claim if succeeds { result.revision == @revision }
  claim if succeeds and @is_sound() { @lists(result.changes, reader, @slot_of(folder)) }

  var findings = @unseen_beneath(reader, folder)
  findings.sort_by_int(finding => -@items[finding.slot].changed_at())
  changes = findings.map(finding => @describe(reader, finding.slot, finding.mark))
  proof if @is_sound() {
    prove findings.all_distinct(finding => finding.slot)
    prove every at, change in changes { @describes(change, reader, findings[at].slot) }
    prove every at, change in changes { @slot_of(change.item) == findings[at].slot }
  }

  Digest { revision: @revision, changes }
}

// Returns what a reader missed of one item, or none if the item itself has no badge.
pub fn Workspace.change(self, reader: Reader, item: Id) -> Change<Id, Value>? fails Refusal {
  claim succeeds == @knows(reader, item)
  claim if succeeds { (result is not none) == @has_badge(reader, @slots[item]) }
  claim if succeeds and result is some(change) { @describes(change, reader, @slots[item]) }

  slot = @known_slot(item)
  mark = @member(reader).marks.mark(@tree, slot)
  if @is_muted(reader, item) or not @items[slot].is_unseen(reader, mark) { return none }
  @describe(reader, slot, mark)
}

fn Workspace.remove_all(edit self, slots: [Slot], stamp: Stamp<Reader>) {
  proved require stamp.revision == @revision
  claim identical(self, Workspace { ..old self, tree: @tree, items: @items })
  claim @tree.follows(old @tree), if (old self).is_sound() { @is_sound() }
  claim every slot: Slot { is_kept_or_removed(old @items, @items, slot, stamp) }
  claim every slot in slots { @current(slot) is none }
  claim @names_remover(old self, stamp.author)
  claim every slot: Slot {
    slots.has(slot) or identical(@items.get(slot), (old @items).get(slot))
  }

  for at, slot in slots {
    invariant @tree.follows(old @tree)
    invariant if (old self).is_sound() { @is_sound() }
    invariant every other: Slot { is_kept_or_removed(old @items, @items, other, stamp) }
    invariant every done in slots[..at] { @current(done) is none }
    invariant @names_remover(old self, stamp.author)
    invariant every other: Slot {
      slots.has(other) or identical(@items.get(other), (old @items).get(other))
    }

    if not @items[slot].is_removed() { @remove_one(slot, stamp) }
  }
}

fn Workspace.remove_one(edit self, slot: Slot, stamp: Stamp<Reader>) {
  proved require stamp.revision == @revision
  claim @tree.follows(old @tree), if (old self).is_sound() { @is_sound() }
  claim every other: Slot {
    other == slot or identical(@items.get(other), (old @items).get(other))
  }

  claim @items[slot].is_removal_of((old @items)[slot], stamp)

  @items[slot].remove(stamp)
  @tree.touch(slot, @revision)
}

fn Workspace.member(self, reader: Reader) -> edit Member fails Refusal {
  @readers.get(reader) else fail Refusal.no_such_reader
}

// Surveys the unmuted part of a folder. The list is empty if all of it is muted.
fn Workspace.survey(self, reader: Reader, top: Slot) -> List<Finding> {
  claim succeeds == @readers.has(reader)
  claim if succeeds { result.is_empty() or is_outline(result, @tree, top) }
  claim if succeeds and @is_sound() { @finds_badges(result, reader, top) }

  Member { marks, muted, .. } = @member(reader)
  if @tree.is_within_any(top, muted) {
    prove every slot: Slot { not @tree.is_in(slot, top) or @tree.is_in_any(slot, muted) } by {
      in_any_passes_down(@tree, slot, top, muted)
    }

    return []
  }

  marks.survey(@tree, top, muted)
}

fn Workspace.tidy_if_due(edit self, reader: Reader, occasion: Occasion) {
  claim @changes_only_marks(old self, reader)
  claim if occasion is :forgetting { @changes_only(old self, reader) }
  claim if (old self).is_sound() {
    @is_sound()
      and every slot: Slot { @knows_as_at(reader, slot, (old self).mark_of(reader, slot)) }
  }

  prove if @is_sound() {
    is_likeness(@tree, (slot, a, b) => @items[slot].shows_the_same(reader, a, b))
  }

  edit member = @readers[reader]
  member.schedule.tidy_if_due(
    edit member.marks,
    edit @spare_tidy,
    @tree,
    occasion,
    (slot, a, b) => @items[slot].shows_the_same(reader, a, b),
  )
}

fn Workspace.unseen_beneath(self, reader: Reader, folder: Id?) -> List<Finding> {
  spec top = @slot_of(folder)

  claim succeeds == @knows_folder(reader, folder)
  claim if succeeds and @is_sound() {
    result.size == @count_of(reader, top)
      and result.all_distinct(finding => finding.slot)
      and every finding in result {
        @is_counted(reader, finding.slot, top) and finding.mark == @mark_of(reader, finding.slot)
      }
  }

  findings = @survey(reader, @known_folder(folder))
  unseen = findings.filter(
    finding => finding.parent is not none and @items[finding.slot].is_unseen(reader, finding.mark)
  )

  proof if @is_sound() {
    prove every finding in findings {
      (finding.parent is not none and @is_unseen(reader, finding.slot))
        == @is_counted(reader, finding.slot, top)
    }

    findings_give_count(self, unseen, reader, top)
  }

  unseen
}

fn Workspace.describe(self, reader: Reader, slot: Slot, mark: Revision) -> Change<Id, Value> {
  claim if mark == @mark_of(reader, slot) { @describes(result, reader, slot) }

  Change {
    item: @ids[slot],
    seen: @state(@items[slot].seen(reader, mark)),
    current: @state(@items[slot].current()),
  }
}

// A mark in the future would hide changes that haven't been made yet, and for one that's too old,
// there's no telling what was shown.
fn Workspace.check_shown(self, shown: Revision) {
  if shown > @revision { fail Refusal.future_revision }
  if shown < @oldest_revision { fail Refusal.forgotten_revision }
}

fn Workspace.next_stamp(edit self, author: Reader) -> Stamp<Reader> {
  @revision += 1
  Stamp { revision: @revision, author }
}

fn Workspace.live_slot(self, item: Id) -> Slot? {
  slot = try @slots.get(item)
  if @items[slot].is_removed() { none } else { slot }
}

fn Workspace.live_folder(self, folder: Id?) -> Slot {
  id = folder else return root
  @live_slot(id) else fail Refusal.no_such_folder
}

// Unlike `live_slot` and `live_folder`, these two accept an item that has been removed.
fn Workspace.known_slot(self, item: Id) -> Slot { @slots.get(item) else fail Refusal.no_such_item }

fn Workspace.known_folder(self, folder: Id?) -> Slot {
  id = folder else return root
  @slots.get(id) else fail Refusal.no_such_folder
}

fn Workspace.folder_id(self, slot: Slot) -> Id? {
  if slot == root { none } else { @ids[slot] }
}

fn Workspace.state(self, view: View<Value>?) -> State<Id, Value>? {
  View { parent, value } = try view
  State { parent: @folder_id(parent), value }
}
