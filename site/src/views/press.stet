// A sheet's cell is left as the pointer goes down elsewhere, but the click comes only as it's let
// go. A change in between could move or cover what was pressed, so the sheets wait to save.

// A tap is pressed after its pointerup, and so ends with just a mouseup. The last four make sure
// that no figure waits for a release that the page won't hear.
const endings: List<Text> = [
  "pointerup", "mouseup", "pointercancel", "contextmenu", "keydown", "blur",
]

// It runs for as long as a press lasts. Call it from `on.pointerdown`, which comes before a sheet
// hears of the mouse, and from `on.mousedown`, for a tap.
pub action begin() {
  restart if running

  await Window.wait_for(endings)
}

// Returns at once if nothing is pressed, and otherwise just before the click.
pub fn wait_for_release() {
  if begin.running { await Window.wait_for(endings) }
}
