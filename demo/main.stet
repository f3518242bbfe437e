// A team's wiki, as Ann's sidebar shows it while her colleagues change things.
import json
import unseen { Bookmark, Change, Names, Workspace }

// Pages and people are named by Text, and a page's value is its text.
type Wiki = Workspace<Text, Text, Text>

fn describe(change: Change<Text, Text>) -> Text {
  current = change.current else return "was removed"
  seen = change.seen else return "is new: {current.value}"
  var parts = List<Text>()
  if seen.value != current.value { parts.push("changed: {seen.value} -> {current.value}") }
  if seen.parent != current.parent {
    parts.push("moved: {seen.parent else "the top"} -> {current.parent else "the top"}")
  }

  parts.join(", and ")
}

// Returns the revision that was shown, which is what marks it as read.
fn show_sidebar(wiki: Wiki, reader: Str, heading: Str) -> unseen.Revision {
  counts = wiki.counts(reader)
  badges = ["plans", "archive", "chatter"].map(folder => {
    if counts.get(folder) is some(count) { "{folder} ({count})" } else { "{folder}" }
  })

  Console.print("{heading}\n  {badges.join(" | ")}")
  digest = wiki.changes(reader)
  for change in digest.changes { Console.print("  - {change.item} {describe(change)}") }
  digest.revision
}

// Shows the feed two lines at a time, and marks each page read once it's been shown.
fn catch_up(edit wiki: Wiki, reader: Str) {
  var bookmark: Bookmark? = none
  loop {
    page = wiki.feed(reader, none, 2, bookmark)
    for line in page.lines {
      Names { added_by, edited_by, moved_by, removed_by } = line.names
      who = [added_by, edited_by, moved_by, removed_by].filter_map(name => name).join(" and ")
      others = if line.item_count > 1 { ", with {line.item_count - 1} more" } else { "" }
      Console.print("  - {line.change.item} {describe(line.change)}{others} ({who})")
    }

    wiki.mark_page_read(reader, page.receipt)
    Console.print("  {page.remaining} to follow")
    bookmark = page.bookmark else return
  }
}

fn main() {
  var wiki = Wiki.new()
  for folder in ["plans", "archive", "chatter"] { wiki.add("bob", folder, none, "") }
  wiki.add("bob", "launch", "plans", "May")
  wiki.add("bob", "budget", "plans", "$900")
  wiki.add("bob", "venue", "plans", "Town hall")
  wiki.add("bob", "survey", "plans", "Closed")
  wiki.add_reader("ann")
  wiki.mute("ann", "chatter")

  wiki.update("bob", "launch", "June")
  wiki.move("bob", "survey", "archive")
  wiki.update("cy", "budget", "$9000")
  wiki.update("cy", "budget", "$900")             // It's put back, so Ann never hears of it.
  wiki.update("ann", "venue", "Library")          // It's her own edit.
  wiki.add("cy", "lunch", "chatter", "Noodles?")  // It's muted.
  shown = show_sidebar(wiki, "ann", "Ann comes back.")

  wiki.update("bob", "launch", "July")
  wiki.mark_folder_read("ann", "plans", shown)
  _ = show_sidebar(wiki, "ann", "She marks plans as read, just after Bob edits the launch again.")

  wiki = json.decode<Wiki>(json.encode(wiki))
  wiki.mark_folder_read("ann", none, wiki.revision)
  wiki.remove("bob", "venue")
  wiki.unmute("ann", "chatter")
  wiki.update("cy", "lunch", "Tacos?")
  _ = show_sidebar(wiki, "ann", "After a restart, she catches up and unmutes chatter. Later:")

  wiki.remove("cy", "plans")
  wiki.change_id("lunch", "friday-lunch")  // It keeps its badge, and gets no other.
  Console.print("Cy removes plans, lunch gets a new id, and Ann reads her feed.")
  catch_up(edit wiki, "ann")
}
