// The arrow keys.

// One step across and down the screen. It's none for any other key, and for a browser's shortcut.
pub fn arrow_of(event: KeyEvent) -> (Int, Int)? {
  if event.ctrl or event.alt or event.meta { return none }
  match event.key {
    "ArrowLeft" => (-1, 0)
    "ArrowRight" => (1, 0)
    "ArrowUp" => (0, -1)
    "ArrowDown" => (0, 1)
    else => none
  }
}
