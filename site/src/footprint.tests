import math { tau }
import ./chassis { Move }
import ./geometry { Pose, distance }
import ./odometry { drive }
import ./route { Action, Step }
import ./sand { Sand }

fn frame_at(position: Point, heading: F64, action: Action) -> Frame {
  Frame { step: Step { pose: Pose { position, heading }, action }, wheels: [Wheel {}; 6] }
}

// The cells of the field that are within half a meter of a place, each way.
fn cells_near(place: Point) -> List<(Int, Int)> {
  (x, y) = ((place.x * 50.0).to_int_clamped(), (place.y * 50.0).to_int_clamped())
  List
    .filled_by(2500, i => (x - 25 + i % 50, y - 25 + i / 50))
    .filter(it => grid.whole.has(it.0, it.1))
}

test "at every heading a wheel marks a strip of 8 by 64 cm, even at the field's edges" {
  var sand = Sand()
  for degrees in 0..360 {
    // Each heading gets a place of its own, from one corner of the field to the other.
    axle = point(F64(degrees % 24) * 48.0 / 23.0, F64(degrees / 24) * 24.0 / 14.0)
    wheel = Pose { position: axle, heading: F64(degrees) * tau / 360.0 }
    frame = frame_at(wheel.to_ground(point(0.0, 1.58)), wheel.heading, :roll(:arc(0.05, 0.0)))
    sand.press(Footprint(frame, :middle_left), Tread.blank())
    for (x, y) in cells_near(axle) {
      place = wheel.to_rover(grid.middle_of(x, y)).abs()
      expect (sand.depth_at(x, y) is not none) == (place.x <= 0.04 and place.y <= 0.32)
    }
  }
}

test "however a wheel is steered, its footprint is within 2.25 m of the rover's middle" (
  hub: Hub,
  heading: i8,
  bend: i8,
  swiveled: u8,
) {
  action = Action.swivel(:arc(0.05, F64(bend) / 320.0), :spin(0.03), F64(swiveled) / 255.0)
  frame = frame_at(point(10.0, 10.0), F64(heading), action)
  (print, tread) = (Footprint(frame, hub), Tread.blank())
  touched = cells_near(print.center).filter(((x, y)) => print.depth_at(tread, x, y) is not none)
  expect touched.size > 100
  expect touched.all(((x, y)) => distance(grid.middle_of(x, y), point(10.0, 10.0)) < 2.25)
}

// Whether a wheel's axle passes over a place as it goes from one footprint to the next.
fn passes_over(from: Footprint, to: Footprint, place: Point) -> Bool {
  (before, after) = (place - from.center, place - to.center)
  from.forward.dot(before) * to.forward.dot(after) <= 0.0
    and max(from.forward.cross(before).abs(), to.forward.cross(after).abs()) <= wheel_width / 2.0
}

test "a wheel presses every cell that it passes over, however one move follows another" (
  heading: i8,
  moves: List<(u8, i8, Bool)>,
) {
  short_moves = moves[..min(moves.size, 4)].map(((size, bend, is_spin)) => {
    length = F64(size % 16 + 1) / 100.0
    if is_spin { Move.spin(length * F64(bend).sign()) } else { :arc(length, F64(bend) / 320.0) }
  })

  frames = drive(10.0, 10.0, F64(heading), [Move.arc(0.05, 0.0)] + short_moves)
  tread = Tread.blank()
  for i in 2..frames.size {
    for hub in Hub.all {
      (from, to) = (Footprint(frames[i - 1], hub), Footprint(frames[i], hub))
      for (x, y) in cells_near(to.center) {
        if not passes_over(from, to, grid.middle_of(x, y)) { continue }
        expect from.depth_at(tread, x, y) is not none or to.depth_at(tread, x, y) is not none
      }
    }
  }
}
