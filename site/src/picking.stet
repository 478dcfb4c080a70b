// The ways to pick a line or a rock without pointing at it, and to let it go.
import ./gesture
import ./studio

// Goes forward or back through the lines, and round from one end to the other.
pub fn pick_next_line(by: Int) {
  if studio.lines.is_empty() { return }
  gesture.abandon()
  from = studio.picked_line else if by > 0 { -1 } else { 0 }
  studio.pick(:line((from + by).floor_mod(studio.lines.size)))
}

pub fn pick_next_rock() {
  gesture.abandon()
  studio.pick(:rock(((studio.picked_rock else -1) + 1) % studio.rocks.size))
}

// In the middle of a drag, this abandons just that, and the line or rock stays picked.
pub fn let_go() {
  if not gesture.is_dragging { studio.pick(none) }
  gesture.abandon()
}
