// What the pointers are doing on the sand.
import browser
import widgets/toasts
import ./camera { Camera }
import ./geometry { Point, point }
import ./studio
import ./sweep { Sweep }

pub var camera = Camera(point(0.0, 0.0))
pub var sweep: Sweep? = none

pub fn resize(size: Point) { @camera = Camera(size) }

pub fn press(event: PointerEvent) {
  if event.button != 0 { return }
  @sweep = Sweep(@camera.to_ground(point(event.x, event.y)), studio.drawing.range_left())
}

pub fn move(event: PointerEvent) {
  if @sweep is none { return }
  for pixel in pixels_passed(event) {
    place = @camera.to_ground(pixel)
    if edit @sweep is some(sweep) { sweep.extend(place) }
  }
}

// A browser sends one move for each frame. Without those in between, a quick curve would have
// corners, and the rover would stop to turn at them.
fn pixels_passed(event: PointerEvent) -> List<Point> {
  corner = point(event.client_x - event.x, event.client_y - event.y)
  moves = (browser.event_of(event.handle)?.as<browser.PointerEvent>()
      ?.get_coalesced_events() catch _ {
    none
  }) else []

  moves.map(it => point(it.client_x, it.client_y) - corner) + [point(event.x, event.y)]
}

pub fn lift() {
  finished = @sweep.take() else return
  outcome = studio.add_line(finished.line)
  if finished.is_cut_short {
    toasts.show("The rover's range is 1 km. Undo or clear some tracks to draw more.")
    return
  }

  match outcome {
    :driven => {}
    :too_short => toasts.show("Hold and sweep a longer line for the rover to follow.")
    :blocked => toasts.show("That's too near a rock. Try outside the dotted rings.")
  }
}

pub fn abandon_sweep() { @sweep = none }

// A sweep's range was measured against the lines before it, so it can't outlast a change to them.
task abandon_stale_sweep {
  restart on studio.lines

  abandon_sweep()
}
