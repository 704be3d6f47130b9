// How the survey's sheet and the budgets' sheet save what's typed or pasted.
import extra/data_table/grid
import ../rules/museum { Museum }
import ../workspace
import ./press

// Saves these edits as one step of Undo. An edit has its row as it was when the cell was opened, so
// `apply` must take from it only the fields that were typed in.
pub action save<Row: Owned + Copy>(
  edits: List<grid.Edit<Row>>,
  take apply: fn(edit Museum, grid.Edit<Row>),
) {
  // Edits that come during the wait below must all be saved, in the order that they were made.
  queue if running

  // Replanning can move or cover whatever is being pressed, and its click would then miss.
  await press.wait_for_release()
  workspace.change(museum => {
    for change in edits { apply(edit museum, change) }
  })
}
