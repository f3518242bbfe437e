// Checks that the time that forgetting takes depends on the moves and readers, and not on how many
// marks those readers have, or on their visits to other folders.
import ./checks { check, time_of }
import /tests/workspaces { IntWorkspace }

const item_count = 20_000
const few_rounds = 10  // After just one, some routes cross no mark, and so have less to do.
const many_rounds = 2000
const reader_count = 10
const author = -1
const mail = -1
const inbox = -2
const done = -3

// Each way that a move can take an item across a folder that has marks: out of that folder, out of
// one beneath it, or into it.
table Route    | visited: Int | last_folder: Int {
  out          | inbox        | done
  out_of_above | mail         | done
  out_and_back | inbox        | inbox
}

// In each round a batch arrives in inbox, every reader makes a visit, and the batch is filed in
// done. Nobody reads done, so a reader is left with a mark for each round.
fn filed_in_rounds(route: Route, rounds: Int) -> IntWorkspace {
  var workspace = IntWorkspace.new()
  for folder in [mail, done] { workspace.add(author, folder, none, 0) }
  workspace.add(author, inbox, mail, 0)
  for reader in 0..reader_count { workspace.add_reader(reader) }
  batch = item_count / rounds
  for first in 0..item_count by batch {
    for item in first..first + batch { workspace.add(author, item, inbox, 0) }
    for reader in 0..reader_count {
      workspace.mark_folder_read(reader, route.visited, workspace.revision)
    }

    for item in first..first + batch { workspace.move(author, item, done) }
  }

  for item in 0..item_count { workspace.move(author, item, route.last_folder) }
  check(workspace.mark_count(0), 1 + rounds)
  workspace
}

// Takes the best of three, so that a busy machine doesn't decide it.
fn time_to_forget(workspace: IntWorkspace) -> Duration {
  times = List.filled_by(3, _ => {
    var trial = copy workspace
    time = time_of(() => trial.forget_before(trial.revision))
    check(trial.count(0), workspace.count(0))
    time
  })

  times.min() else panic("there are three")
}

// Folder 2 goes back and forth while people read the folders 10 to 19, and is then emptied. It has
// `edit_count` edits that nobody has seen. With two visits for each move, their marks get tidied.
fn moved_among_other_visits(edit_count: Int, visits_per_move: Int) -> IntWorkspace {
  var workspace = IntWorkspace.new()
  for folder in 0..4 { workspace.add(author, folder, none, 0) }
  for folder in 10..20 { workspace.add(author, folder, none, 0) }
  for item in 100..10_100 { workspace.add(author, item, 2, 0) }
  for reader in 0..=1000 { workspace.add_reader(reader) }
  for item in 100..100 + edit_count { workspace.update(author, item, 1) }
  for folder in 10..20 { workspace.add(author, folder + 10, folder, 0) }
  workspace.mark_folder_read(0, 10, workspace.revision)
  for n in 0..10_000 {
    workspace.move(author, 2, n % 2)
    for _ in 0..visits_per_move {
      workspace.mark_folder_read(1 + n % 1000, 10 + n / 1000, workspace.revision)
    }

    if n % 100 == 99 { workspace.forget_before(workspace.revision) }
  }

  for item in 100..10_100 { workspace.move(author, item, 3) }
  workspace
}

fn check_other_visits(edit_count: Int, visits_per_move: Int) {
  var workspace = moved_among_other_visits(edit_count, visits_per_move)
  to_forget = time_of(() => workspace.forget_before(workspace.revision))
  to_count = time_of(() => check(workspace.count(0), 10_010))
  Console.print("other folders: {to_forget.ms()} ms to forget, {to_count.ms()} ms to count")
  if max(to_forget, to_count) > 1s {
    panic("visits to other folders keep moves from being forgotten")
  }
}

// The same moves and readers should take about as long to forget, however many visits they took.
fn main() {
  check_other_visits(edit_count: 0, visits_per_move: 1)
  check_other_visits(edit_count: 5, visits_per_move: 2)
  var slow = List<Str>()
  for route in Route.all {
    few = time_to_forget(filed_in_rounds(route, few_rounds))
    many = time_to_forget(filed_in_rounds(route, many_rounds))
    Console.print("{route.name}: {few.ms()} ms after a few visits, {many.ms()} ms after many")
    if many > few * 6 { slow.push(route.name) }
  }

  if not slow.is_empty() { panic("forgetting slows down with each visit: {slow}") }
}
