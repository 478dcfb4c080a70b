// What the person is in the middle of on the sand. Places are in meters.
import extra/gestures { Motion, Pointers }
import ./arrangement { Change, Pick, hold_at, with_rock_arranged }
import ./drawing { Line }
import ./geometry { Disc, Point }
import ./studio
import ./sweep { Sweep }

// A sweep or a drag follows just the pointer that began it. The keys have a cursor where they would
// add a point, and a sweep once they've added one.
type Gesture =
  | idle
  | sweeping(pointer: Int, sweep: Sweep)
  | keying(cursor: Point, sweep: Sweep?)
  | dragging(pointer: Int, drag: Drag)

// A press in Arrange that has hold of something. `move` is none while it may still be a tap.
data Drag { pick: Pick, start: Point, move: Change? = none }

var current = Gesture.idle

// All the pointers that are down, which tells a tap from a pan or a pinch.
var pointers = Pointers()

pub live pointer: Int? = if @current is :sweeping(id, _) | :dragging(id, _) { id } else { none }
pub live cursor: Point? = if @current is :keying(place, _) { place } else { none }
live drag: Drag? = if @current is :dragging(_, held) { held } else { none }

pub live sweep: Sweep? = match @current {
  :sweeping(_, so_far) => so_far
  :keying(_, so_far) => so_far
  else => none
}

pub live is_dragging = @current is :dragging(_, _)
pub live is_sweeping = @current is :sweeping(_, _) | :keying(_, some(_))

// The line that's being dragged, as it would lie if it were dropped now.
pub live dragged: Line? = if @drag?.move is some(move) { studio.preview(move) } else { none }

// While one is being dragged, the rocks as they would lie if it were dropped now.
pub live dragged_rocks: List<Disc>? = if @drag?.move is some(move)
    and studio.picked_rock is some(index) {
  with_rock_arranged(studio.drawing, index, move).layout.rocks()
} else {
  none
}

// A press drops whatever was under way. Returns whether it's the only pointer that's down.
pub fn press(event: PointerEvent) -> Bool {
  @pointers.press(event)
  @current = :idle
  @pointers.count() == 1
}

// It's none if the pointer isn't down, or if its press may still be a tap.
pub fn move(event: PointerEvent) -> Motion? { @pointers.move(event) }

// Returns whether it was a tap.
pub fn lift(event: PointerEvent) -> Bool {
  is_tap = @pointers.lift(event)
  if event.id == @pointer { finish() }
  is_tap
}

pub fn cancel(event: PointerEvent) {
  @pointers.cancel(event)
  if event.id == @pointer { abandon() }
}

pub fn begin_sweep(pointer: Int, start: Point) { @current = :sweeping(pointer, sweep_from(start)) }

pub fn sweep_to(place: Point) {
  if edit @current is :sweeping(_, sweep) { sweep.extend(place) }
}

fn sweep_from(start: Point) -> Sweep { Sweep(start, studio.drawing.range_left()) }

// On bare sand there's nothing to take hold of, so no drag begins.
pub fn begin_drag(pointer: Int, start: Point) {
  pick = hold_at(studio.rocks, studio.outlines, studio.picked, start) else return
  @current = :dragging(pointer, Drag { pick, start })
}

pub fn drag_to(place: Point) {
  if edit @current is :dragging(_, drag) {
    shift = ((place - drag.start) * 100.0).map(F64.round)
    drag.move = :move(shift.x.to_int_clamped(), shift.y.to_int_clamped())
    studio.pick(drag.pick)
  }
}

pub fn put_cursor(place: Point) {
  if edit @current is :keying(cursor, _) { cursor = place } else { @current = :keying(place, none) }
}

pub fn add_point_at_cursor() {
  if edit @current is :keying(cursor, sweep) {
    if edit sweep is some(so_far) { so_far.extend(cursor) } else { sweep = sweep_from(cursor) }
  }
}

// Drives the line that was swept, or drops what was dragged.
pub fn finish() {
  match replace(edit @current, :idle) {
    :sweeping(_, sweep) | :keying(_, some(sweep)) => studio.add_sweep(sweep)
    :dragging(_, drag) => if drag.move is some(move) { studio.arrange(move) }
    else => {}
  }
}

// The pointers are forgotten with a sweep or a drag, or the rest of their moves would pan.
pub fn abandon() {
  if @is_sweeping or @is_dragging { @pointers = Pointers() }
  @current = :idle
}

// A sweep's range was measured against the lines before it, so it can't outlast a change to them.
// Nor can a drag, and neither may begin on a link's drawing and end on the person's own.
task abandon_stale_gesture {
  restart on studio.lines, studio.shows_link

  abandon()
}

// A rock's drag can't outlast a change to the rocks either.
task abandon_stale_rock {
  restart on studio.layout

  if @drag?.pick is some(:rock(_)) { abandon() }
}
