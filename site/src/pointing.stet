// What the pointers and the keys are doing on the sand.
import browser
import extra/gestures
import ./arrangement { pick_at }
import ./arrows { arrow_of }
import ./field { Spot }
import ./geometry { Point, point }
import ./gesture
import ./studio
import ./viewfinder

// An arrow moves the cursor by this many meters, and what's picked by this many centimeters.
const cursor_step = 0.5
const picked_step = 50

pub type Tool = draw | pan | arrange

pub var tool = Tool.draw

pub fn choose(tool: Tool) {
  if (tool == :arrange) != (@tool == :arrange) { gesture.abandon() }
  if tool != :arrange { studio.pick(none) }
  @tool = tool
}

// One pointer draws or drags. A second turns the gesture into a pinch, and that's forgotten.
pub fn press(event: PointerEvent) {
  viewfinder.stop_riding()
  is_alone = gesture.press(event)
  if not is_alone or event.button != 0 or event.shift { return }
  match @tool {
    :draw => gesture.begin_sweep(event.id, place_of(event))
    :arrange => gesture.begin_drag(event.id, place_of(event))
    :pan => {}
  }
}

// With no sweep or drag under way, a pointer pans.
pub fn move(event: PointerEvent) {
  motion = gesture.move(event)
  if gesture.is_dragging {
    if event.id == gesture.pointer and motion is not none { gesture.drag_to(place_of(event)) }
  } else if gesture.is_sweeping {
    if event.id != gesture.pointer { return }
    for pixel in pixels_passed(event) { gesture.sweep_to(viewfinder.camera.to_ground(pixel)) }
  } else {
    viewfinder.follow(motion else return)
  }
}

fn place_of(event: PointerEvent) -> Point { viewfinder.camera.to_ground(point(event.x, event.y)) }

// A browser sends one move for each frame. Without those in between, a quick curve would have
// corners, and the rover would stop to turn at them.
fn pixels_passed(event: PointerEvent) -> List<Point> {
  corner = point(event.client_x - event.x, event.client_y - event.y)
  moves = (browser.event_of(event.handle)?.as<browser.PointerEvent>()
      ?.get_coalesced_events() catch _ {
    none
  }) else []

  moves.map(it => point(it.client_x, it.client_y) - corner) + [point(event.x, event.y)]
}

pub fn lift(event: PointerEvent) {
  is_tap = gesture.lift(event)
  if is_tap and @tool == :arrange and event.button == 0 {
    studio.pick(pick_at(studio.rocks, studio.outlines, place_of(event)))
  }
}

// Goes forward or back through the lines, and round from one end to the other.
pub fn pick_next(by: Int) {
  if studio.lines.is_empty() { return }
  gesture.abandon()
  from = studio.picked_line else if by > 0 { -1 } else { 0 }
  studio.pick(:line((from + by).floor_mod(studio.lines.size)))
}

pub fn pick_next_rock() {
  gesture.abandon()
  studio.pick(:rock(((studio.picked_rock else -1) + 1) % studio.rocks.size))
}

// Enter puts a cursor on the rover, or in Arrange picks a line. At other times, the keys pan and
// zoom.
pub fn press_key(event: KeyEvent) {
  if gesture.cursor is some(place) and arrow_of(event) is some((across, down)) {
    put_cursor(place + point(F64(across), F64(down)) * cursor_step)
  } else if gesture.cursor is not none and event.key is " " | "Enter" {
    gesture.add_point_at_cursor()
    if event.key == "Enter" { gesture.finish() }
  } else if @tool == :arrange and event.key == "Enter" {
    pick_next(if event.shift { -1 } else { 1 })
  } else if studio.picked is not none and arrow_of(event) is not none {
    return
  } else if not gesture.is_sweeping and event.key == "Enter" {
    put_cursor(studio.route.end().pose.position)
  } else {
    viewfinder.follow(gestures.key(event, viewfinder.camera.frame.x, viewfinder.camera.frame.y) else return)
  }

  event.prevent_default()
}

// These keys work wherever the focus is, unless it's on a control that has a use for them.
pub fn arrange_by_key(event: KeyEvent) {
  if studio.picked is none or event.in_text_field { return }
  if arrow_of(event) is some((across, down)) {
    studio.arrange(:move(across * picked_step, down * picked_step), repeats: event.repeat)
  } else if event.key is "Delete" | "Backspace" {
    studio.arrange(:remove)
  } else {
    return
  }

  event.prevent_default()
}

fn put_cursor(wanted: Point) {
  place = Spot.near(wanted).place()
  gesture.put_cursor(place)
  viewfinder.bring_into_view(place)
}

// In the middle of a drag, this abandons just that, and the line or rock stays picked.
pub fn let_go() {
  if not gesture.is_dragging { studio.pick(none) }
  gesture.abandon()
}
