// What a mouse, a finger or a pen does on the sand.
import browser
import ./arrangement { pick_at }
import ./geometry { Point, point }
import ./gesture
import ./studio
import ./tools
import ./viewfinder

// One pointer draws or drags. A second turns the gesture into a pinch, and that's forgotten.
pub fn press(event: PointerEvent) {
  viewfinder.stop_riding()
  is_alone = gesture.press(event)
  if not is_alone or event.button != 0 or event.shift { return }
  match tools.tool {
    :draw => gesture.begin_sweep(event.id, place_of(event))
    :arrange => gesture.begin_drag(event.id, place_of(event))
    :pan => {}
  }
}

// With no sweep or drag under way, a pointer pans.
pub fn move(event: PointerEvent) {
  motion = gesture.move(event)
  if gesture.is_dragging {
    if event.id == gesture.pointer and motion is not none { gesture.drag_to(place_of(event)) }
  } else if gesture.is_sweeping {
    if event.id != gesture.pointer { return }
    for pixel in pixels_passed(event) { gesture.sweep_to(viewfinder.camera.to_ground(pixel)) }
  } else {
    viewfinder.follow(motion else return)
  }
}

fn place_of(event: PointerEvent) -> Point { viewfinder.camera.to_ground(point(event.x, event.y)) }

// A browser sends one move for each frame. Without those in between, a quick curve would have
// corners, and the rover would stop to turn at them.
fn pixels_passed(event: PointerEvent) -> List<Point> {
  corner = point(event.client_x - event.x, event.client_y - event.y)
  moves = (browser.event_of(event.handle)?.as<browser.PointerEvent>()
      ?.get_coalesced_events() catch _ {
    none
  }) else []

  moves.map(it => point(it.client_x, it.client_y) - corner) + [point(event.x, event.y)]
}

pub fn lift(event: PointerEvent) {
  is_tap = gesture.lift(event)
  if is_tap and tools.tool == :arrange and event.button == 0 {
    studio.pick(pick_at(studio.rocks, studio.outlines, place_of(event)))
  }
}
