// What the pointers and the keys are doing on the sand.
import browser
import extra/gestures
import ./arrangement { Change, Pick, hold_at, pick_at, with_rock_arranged }
import ./arrows { arrow_of }
import ./camera { Camera }
import ./drawing { Line }
import ./field { Spot }
import ./geometry { Disc, Point, distance, point }
import ./path { evenly_spaced }
import ./playback
import ./studio
import ./sweep { Sweep }

// An arrow moves the cursor by this many meters, and what's picked by this many centimeters.
const cursor_step = 0.5
const picked_step = 50

// The toolbar lies over this many pixels at the top of the sand.
const toolbar_depth = 44.0

pub type Tool = draw | pan | arrange

pub var tool = Tool.draw
pub var camera = Camera(point(0.0, 0.0))
pub var sweep: Sweep? = none
var pointers = gestures.Pointers()

// A press in Arrange that has hold of something. `move` is none while it may still be a tap.
data Drag { pick: Pick, start: Point, move: Change? = none }

var drag: Drag? = none

// The line that's being dragged, as it would lie if it were dropped now.
pub live dragged: Line? = if @drag is some(held) and held.move is some(move) {
  studio.preview(move)
} else {
  none
}

// While one is being dragged, the rocks as they would lie if it were dropped now.
pub live dragged_rocks: List<Disc>? = if @drag?.move is some(move)
    and studio.picked_rock is some(index) {
  with_rock_arranged(studio.drawing, index, move).layout.rocks()
} else {
  none
}

// A sweep or a drag follows just the pointer that began it. It's none if the keys began the sweep.
var drawing_pointer: Int? = none

// Where the keys would add a point to a line, while they're drawing one.
pub var cursor: Point? = none

// After a replay or a zoom button, the camera keeps up with the rover until the sand is touched.
var rides_along = true

pub fn choose(tool: Tool) {
  if (tool == :arrange) != (@tool == :arrange) { abandon_gesture() }
  if tool != :arrange { studio.pick(none) }
  @tool = tool
}

pub fn resize(size: Point) { @camera.resize(size) }

pub fn zoom_by(scale: F64) {
  @rides_along = @sweep is none and @drag is none
  @camera.zoom_by(scale)
}

pub fn move_camera(motion: gestures.Motion) {
  @rides_along = false
  @camera.follow(motion)
}

// One pointer draws or drags. A second turns the gesture into a pinch, and that's forgotten.
pub fn press(event: PointerEvent) {
  @rides_along = false
  @pointers.press(event)
  uses_tool = @pointers.count() == 1 and event.button == 0 and not event.shift
  start = @camera.to_ground(point(event.x, event.y))
  @sweep = if uses_tool and @tool == :draw {
    Sweep(start, studio.drawing.range_left())
  } else {
    none
  }

  @drag = if uses_tool and @tool == :arrange { take_hold(start) } else { none }
  (@drawing_pointer, @cursor) = (event.id, none)
}

fn take_hold(start: Point) -> Drag? {
  Drag { pick: try hold_at(studio.rocks, studio.outlines, studio.picked, start), start }
}

pub fn move(event: PointerEvent) {
  motion = @pointers.move(event)
  if @drag is some(held) {
    if event.id != @drawing_pointer or motion is none { return }
    shift = ((@camera.to_ground(point(event.x, event.y)) - held.start) * 100.0).map(F64.round)
    studio.pick(held.pick)
    @drag = Drag { ..held, move: :move(shift.x.to_int_clamped(), shift.y.to_int_clamped()) }
    return
  }

  if @sweep is none {
    move_camera(motion else return)
    return
  }

  if event.id != @drawing_pointer { return }
  for pixel in pixels_passed(event) {
    place = @camera.to_ground(pixel)
    if edit @sweep is some(sweep) { sweep.extend(place) }
  }
}

// A browser sends one move for each frame. Without those in between, a quick curve would have
// corners, and the rover would stop to turn at them.
fn pixels_passed(event: PointerEvent) -> List<Point> {
  corner = point(event.client_x - event.x, event.client_y - event.y)
  moves = (browser.event_of(event.handle)?.as<browser.PointerEvent>()
      ?.get_coalesced_events() catch _ {
    none
  }) else []

  moves.map(it => point(it.client_x, it.client_y) - corner) + [point(event.x, event.y)]
}

pub fn lift(event: PointerEvent) {
  is_tap = @pointers.lift(event)
  if event.id == @drawing_pointer {
    finish_sweep()
    if @drag.take()?.move is some(change) { studio.arrange(change) }
  }

  if is_tap and @tool == :arrange and event.button == 0 {
    studio.pick(pick_at(studio.rocks, studio.outlines, @camera.to_ground(point(event.x, event.y))))
  }
}

// Goes forward or back through the lines, and round from one end to the other.
pub fn pick_next(by: Int) {
  if studio.lines.is_empty() { return }
  abandon_gesture()
  from = studio.picked_line else if by > 0 { -1 } else { 0 }
  studio.pick(:line((from + by).floor_mod(studio.lines.size)))
}

pub fn pick_next_rock() {
  abandon_gesture()
  studio.pick(:rock(((studio.picked_rock else -1) + 1) % studio.rocks.size))
}

// Enter puts a cursor on the rover, or in Arrange picks a line. At other times, the keys pan and
// zoom.
pub fn press_key(event: KeyEvent) {
  if @cursor is some(place) and arrow_of(event) is some((across, down)) {
    put_cursor(place + point(F64(across), F64(down)) * cursor_step)
  } else if @cursor is some(place) and event.key is " " | "Enter" {
    add_point(place)
    if event.key == "Enter" { finish_sweep() }
  } else if @tool == :arrange and event.key == "Enter" {
    pick_next(if event.shift { -1 } else { 1 })
  } else if studio.picked is not none and arrow_of(event) is not none {
    return
  } else if @sweep is none and event.key == "Enter" {
    @drawing_pointer = none
    put_cursor(studio.route.end().pose.position)
  } else {
    move_camera(gestures.key(event, @camera.frame.x, @camera.frame.y) else return)
  }

  event.prevent_default()
}

// These keys work wherever the focus is, unless it's on a control that has a use for them.
pub fn arrange_by_key(event: KeyEvent) {
  if studio.picked is none or event.in_text_field { return }
  if arrow_of(event) is some((across, down)) {
    studio.arrange(:move(across * picked_step, down * picked_step), repeats: event.repeat)
  } else if event.key is "Delete" | "Backspace" {
    studio.arrange(:remove)
  } else {
    return
  }

  event.prevent_default()
}

fn put_cursor(wanted: Point) {
  place = Spot.near(wanted).place()
  @cursor = place
  @rides_along = false
  @camera.drift_toward(place, F64.infinity())
}

fn add_point(place: Point) {
  if @sweep is none { @sweep = Sweep(place, studio.drawing.range_left()) }
  if edit @sweep is some(sweep) { sweep.extend(place) }
}

fn finish_sweep() {
  @cursor = none
  if @sweep.take() is some(finished) { studio.add_sweep(finished) }
}

pub fn cancel(event: PointerEvent) {
  @pointers.cancel(event)
  if event.id == @drawing_pointer { abandon_gesture() }
}

// In the middle of a drag, this abandons just that, and the line or rock stays picked.
pub fn let_go() {
  if @drag is none { studio.pick(none) }
  abandon_gesture()
}

// Drops any sweep or drag. Its pointer is forgotten too, or the rest of its moves would pan.
fn abandon_gesture() {
  if @sweep is not none or @drag is not none { @pointers = gestures.Pointers() }
  (@sweep, @drag, @cursor) = (none, none, none)
}

// A sweep's range was measured against the lines before it, so it can't outlast a change to them.
// Nor can a drag, and neither may begin on a link's drawing and end on the person's own.
task abandon_stale_gesture {
  restart on studio.lines, studio.shows_link

  abandon_gesture()
}

// A rock's drag can't outlast a change to the rocks either.
task abandon_stale_rock {
  restart on studio.layout

  if @drag?.pick is some(:rock(_)) { abandon_gesture() }
}

// From close up, the camera goes to a picked line that's out of sight, and stops following the
// rover.
task show_picked_line {
  restart on studio.picked, studio.lines

  places = evenly_spaced(studio.outlines[studio.picked_line else return])
  @rides_along = false
  if @drag is not none or places.any(place => @camera.shows(place)) { return }
  middle = @camera.to_ground(@camera.frame * 0.5)
  @camera.drift_toward(places.min_by(it => distance(it, middle)) else return, F64.infinity())
}

// It goes to a picked rock too, if that's out of sight or may be behind the toolbar.
task show_picked_rock {
  restart on studio.picked_rock, studio.rocks

  middle = studio.rocks[studio.picked_rock else return].center
  @rides_along = false
  is_seen = @camera.shows(middle) and @camera.to_screen(middle).y > toolbar_depth
  if @drag is none and not is_seen { @camera.drift_toward(middle, F64.infinity()) }
}

task ride_along {
  restart on playback.index

  if playback.index == 0 { @rides_along = true }
  if @rides_along and not @camera.shows_most_of_field() {
    @camera.drift_toward(playback.frame.step.pose.position, @camera.pixels_per_meter())
  }
}
