// The thin strip of ground that a wheel touches at one moment, and the shape that it leaves there.
import ./chassis { Hub }
import ./geometry { Point, direction, point }
import ./grid { Patch }
import ./odometry { Frame, micrometers }
import ./tread { Tread, rows }
import ./wheel { Wheel, most_slip }

pub const wheel_width = 0.54

// The strip is longer than any part of a wheel goes in one step, so a track has no gaps.
const half_length = 0.04

// The wheel pushes up a ridge of sand along each side.
const ridge_width = 0.05
const wall_width = 0.03
const half_width = wheel_width / 2.0 + ridge_width

// Depths are in millimeters below the ground. A wheel sinks farther the more it slips.
pub type Depth = i8
const ridge_depth = -5.0
const rim_depth = 7.0
const cleat_height = 15.0
const deepest_sinking = 12.0

// Each cell takes the mean of four nearby points, which smooths the edges of a cleat's mark. These
// are how many micrometers forward and rightward they are.
const samples = [(-9000, -3000), (3000, -9000), (9000, 3000), (-3000, 9000)]
const row_width = micrometers(wheel_width) / rows

pub type Footprint { center: Point, forward: Point, wheel: Wheel, pub readonly patch: Patch }
  claim grid.is_nearby(@center) and is_unit(@forward)
  // At no heading does the patch cut off any of the wheel.
  claim holds_strip(@patch, @center, @forward)

spec fn holds_strip(patch: Patch, center: Point, forward: Point) -> Bool {
  every y in 0..grid.height {
    every x in 0..grid.width {
      if is_in_strip(forward, grid.middle_of(x, y) - center) { patch.has(x, y) }
    }
  }
}

fn is_unit(way: Point) -> Bool {
  way.x.abs() <= 1.0 and way.y.abs() <= 1.0 and (way.x * way.x + way.y * way.y - 1.0).abs() <= 1e-12
}

spec fn is_in_strip(forward: Point, offset: Point) -> Bool {
  forward.dot(offset).abs() <= half_length and forward.cross(offset).abs() <= half_width
}

proof fn strip_is_in_box(forward: Point, offset: Point) {
  require is_unit(forward), is_in_strip(forward, offset)
  require offset.x.abs() <= 2e6, offset.y.abs() <= 2e6
  claim offset.x.abs() <= forward.x.abs() * half_length + forward.y.abs() * half_width + 0.001
  claim offset.y.abs() <= forward.y.abs() * half_length + forward.x.abs() * half_width + 0.001

  (ahead, across) = (forward.dot(offset), forward.cross(offset))

  // Turning the offset into the wheel's frame and back again hardly changes its x.
  prove (forward.x * ahead - forward.y * across - offset.x).abs() <= 1e-4

  // The same goes for its y.
  prove (forward.y * ahead + forward.x * across - offset.y).abs() <= 1e-4
}

pub fn Footprint.new(frame: Frame, hub: Hub) -> Footprint {
  center = frame.step.pose.to_ground(hub.offset())
  forward = direction(frame.step.pose.heading + frame.step.steering(hub))
  Footprint { center, forward, wheel: frame.wheel(hub), patch: patch_under(center, forward) }
}

fn patch_under(center: Point, forward: Point) -> Patch {
  // The prover can't follow a sine, so these are checked on every call.
  require grid.is_nearby(center), is_unit(forward)
  claim holds_strip(result, center, forward)

  extent = forward.abs() * half_length + forward.perpendicular().abs() * half_width
  prove identical(extent.x, forward.x.abs() * half_length + forward.y.abs() * half_width)
  prove identical(extent.y, forward.y.abs() * half_length + forward.x.abs() * half_width)
  prove grid.is_nearby(extent)
  prove every y in 0..grid.height {
    every x in 0..grid.width {
      if is_in_strip(forward, grid.middle_of(x, y) - center) {
        grid.is_within(x, center.x, extent.x) and grid.is_within(y, center.y, extent.y)
      }
    }
  } by {
    strip_is_in_box(forward, grid.middle_of(x, y) - center)
  }

  Patch.around(center, extent)
}

// It's none for a cell that the wheel doesn't touch.
pub fn Footprint.depth_at(self, tread: Tread, x: Int, y: Int) -> Depth? {
  claim if grid.whole.has(x, y) {
    (result is not none) == is_in_strip(@forward, grid.middle_of(x, y) - @center)
  }

  offset = grid.middle_of(x, y) - @center
  place = point(@forward.dot(offset), @forward.cross(offset))
  if place.x.abs() > half_length or place.y.abs() > half_width { return none }

  softness = F64(@wheel.slip) / F64(most_slip)

  // A skidding rim also drags grooves along its track.
  sinking = deepest_sinking * softness * (1.0 + 0.07 * (place.y * 70.0).sin())
  floor = rim_depth + sinking + cleat_height * (1.0 + softness) * @pressure_near(tread, place)

  // The wall slopes, since a sheer one would show the cells as steps.
  up_wall = ((place.y.abs() - wheel_width / 2.0 + 0.008) / wall_width).clamp(0.0, 1.0)
  ridge = ridge_depth * (1.0 + 1.5 * softness) * (half_width - place.y.abs()) / wall_width
  depth = floor * (1.0 - up_wall) + ridge * up_wall
  i8(depth.round().to_int() else panic("a depth is finite"))
}

// From 0 to 1, at a place that's measured forward and rightward from the axle's middle.
fn Footprint.pressure_near(self, tread: Tread, place: Point) -> F64 {
  (ahead, across) = (micrometers(place.x), micrometers(place.y + wheel_width / 2.0))
  var percent = 0
  for (forward, rightward) in samples {
    row = ((across + rightward) / row_width).clamp(0, rows - 1)
    percent += @wheel.pressure(tread, ahead + forward, row)
  }

  F64(percent) / F64(100 * samples.size)
}
