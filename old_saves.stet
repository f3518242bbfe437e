// Reads what earlier versions of the package saved. tests/samples.tests has saves by each.
//
// Version 2 added `dated_marks` and `past`, version 3 added `names`, and version 4, which is
// today's, added `past_holders`. Each of those is empty if a save lacks it. So all that needs
// upgrading is the folder marks of version 1.
part of unseen

// Returns the floor and the dated marks that say the same as a saved reader's `folder_marks`.
//
// Version 1 kept every folder's mark there, for what the folder held at the revision `saved_at`.
// One could be behind the root's, so the lowest becomes the floor. Later versions keep only the
// floor there, which gives no dated marks.
fn upgrade_folder_marks(
  folder_marks: Map<Slot, Revision>,
  saved_at: Revision,
) -> (Revision, List<FolderMark>) {
  claim any _, mark in folder_marks { mark == result.0 }
  claim every mark in result.1 { mark.as_of == saved_at }
  claim result.1.is_empty() or any folder, _ in folder_marks { folder != root }

  floor = folder_marks.values().min() else panic("the root has a mark")
  dated_marks = folder_marks.filter_map((folder, mark) => {
    if floor == saved_at or (folder == root and mark == floor) { return none }
    FolderMark { folder, as_of: saved_at, mark }
  })

  (floor, dated_marks)
}
