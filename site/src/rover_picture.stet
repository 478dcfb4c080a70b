// Draws the rover from above, with its shadow. The pen is in meters.
import browser
import math { pi, tau }
import ./chassis { Hub }
import ./footprint { wheel_width }
import ./geometry { Point, Pose, point }
import ./odometry { Frame }
import ./sun { Sun }
import ./wheel { circumference, meter }

type Pen = CanvasRenderingContext2D

const wheel_length = F64(circumference) / F64(meter) / pi
const wheel_size = point(wheel_length, wheel_width)
const rib_count = 16

// The sky crane lifts the rover this many meters.
const flying_height = 3.0

// A box on the rover's deck. Its `top` is its height, for its shadow.
table Part       | ahead: F64 | right: F64 | length: F64 | width: F64 | top: F64 | color: Str {
  generator_fins | -1.15      | 0.0        | 0.5         | 0.62       | 0.6      | "#57514e"
  generator      | -1.2       | 0.0        | 0.8         | 0.3        | 0.65     | "#cfc6ba"
  body           | 0.08       | 0.0        | 1.9         | 1.16       | 0.5      | "#f1e6d6"
  deck           | -0.32      | -0.14      | 0.72        | 0.6        | 0.5      | "#d3c6b4"
  foil           | 0.52       | -0.26      | 0.5         | 0.36       | 0.5      | "#d39b35"
  vent           | 0.3        | 0.3        | 0.16        | 0.36       | 0.5      | "#47413f"
  antenna        | -0.45      | 0.34       | 0.34        | 0.34       | 0.6      | "#8f9298"
  arm            | 1.14       | -0.05      | 0.1         | 0.9        | 0.35     | "#b9b1a8"
  turret         | 1.34       | -0.32      | 0.34        | 0.3        | 0.35     | "#77716e"
  lenses         | 0.88       | 0.32       | 0.12        | 0.34       | 0.5      | "#1c2a3d"
  mast           | 0.74       | 0.32       | 0.22        | 0.44       | 0.9      | "#fffaf2"
}

pub fn draw_rover(pen: Pen, frame: Frame, sun: Sun) {
  lift = if frame.step.action is :fly(height) { height } else { 0.0 }
  draw_shadow(pen, frame, sun, lift)
  pen.save()
  move_to_pose(pen, frame.step.pose)
  pen.scale(1.0 + 0.6 * lift, 1.0 + 0.6 * lift)
  for hub in Hub.all { draw_wheel(pen, frame, hub) }
  draw_suspension(pen)
  for part in Part.all { draw_part(pen, part) }
  if lift > 0.0 { draw_sky_crane(pen, lift) }
  pen.restore()
}

fn move_to_pose(pen: Pen, pose: Pose) {
  pen.translate(pose.position.x, pose.position.y)
  pen.rotate(pose.heading)
}

fn add_box(pen: Pen, pose: Pose, size: Point) {
  pen.save()
  move_to_pose(pen, pose)
  pen.round_rect(-size.x / 2.0, -size.y / 2.0, size.x, size.y, 0.06)
  pen.restore()
}

// Each part is cut into level slices, and each slice's outline is cast along the ground. They're
// filled as one path, so that the shadow is no darker where they overlap.
fn draw_shadow(pen: Pen, frame: Frame, sun: Sun, lift: F64) {
  pose = frame.step.pose
  parts = Part.all.map(
    part => (point(part.ahead, part.right), 0.0, point(part.length, part.width), part.top)
  )
  wheels = Hub.all.map(hub => (hub.offset(), frame.step.steering(hub), wheel_size, 0.22))
  cast = sun.toward() / -sun.slope()
  pen.begin_path()
  for (offset, angle, size, top) in parts + wheels {
    slices = (top * cast.length() / 0.15).to_int_clamped(1, 24)
    for slice in 0..=slices {
      height = lift * flying_height + top * F64(slice) / F64(slices)
      add_box(
        pen,
        Pose { position: pose.to_ground(offset) + cast * height, heading: pose.heading + angle },
        size,
      )
    }
  }

  pen.fill_style = "rgb(30 14 18 / {0.66 - 0.45 * lift})"
  pen.fill()
}

// The ribs turn with the wheel, so a wheel that skids can be seen to slow down.
fn draw_wheel(pen: Pen, frame: Frame, hub: Hub) {
  pose = Pose { position: hub.offset(), heading: frame.step.steering(hub) }
  pen.begin_path()
  add_box(pen, pose, wheel_size)
  pen.fill_style = "#262325"
  pen.fill()

  pen.save()
  move_to_pose(pen, pose)
  turns = (F64(frame.wheel(hub).turned) / F64(circumference)).floor_mod(1.0)
  for rib in 0..rib_count {
    angle = (turns + F64(rib) / F64(rib_count)) * tau
    if angle.cos() <= 0.0 { continue }
    pen.fill_style = "rgb(170 160 155 / {angle.cos().to_fixed(2)})"
    pen.fill_rect(angle.sin() * wheel_length / 2.0 - 0.02, -0.24, 0.04, 0.48)
  }

  pen.restore()
}

// On each side, a rocker runs from the front wheel to a bogie, which joins the other two.
fn draw_suspension(pen: Pen) {
  pen.begin_path()
  for hub in Hub.all {
    pen.move_to(0.1, 0.62 * hub.right.sign())
    pen.line_to(hub.ahead * 0.5, 0.95 * hub.right.sign())
    pen.line_to(hub.ahead, hub.right)
  }

  pen.line_cap = :round
  pen.line_join = :round
  for (width, color) in [(0.15, "#3a3433"), (0.08, "#b4aca4")] {
    pen.line_width = width
    pen.stroke_style = color
    pen.stroke()
  }
}

fn draw_part(pen: Pen, part: Part) {
  pen.begin_path()
  add_box(
    pen,
    Pose { position: point(part.ahead, part.right), heading: 0.0 },
    point(part.length, part.width),
  )
  pen.fill_style = part.color
  pen.fill()
  pen.line_width = 0.025
  pen.stroke_style = "rgb(50 35 30 / 0.6)"
  pen.stroke()
}

fn draw_sky_crane(pen: Pen, lift: F64) {
  pen.global_alpha = min(1.0, lift * 3.0)
  for (x, y) in [(1.0, 1.0), (1.0, -1.0), (-1.0, -1.0), (-1.0, 1.0)] {
    flame = pen.create_radial_gradient(x * 1.2, y * 1.2, 0.1, x * 1.5, y * 1.5, 0.9)
    flame.add_color_stop(0, "#ffffff")
    flame.add_color_stop(0.3, "rgb(255 214 130 / 0.8)")
    flame.add_color_stop(1, "rgb(255 170 80 / 0)")
    pen.fill_style = flame
    pen.fill_rect(x * 1.5 - 1.0, y * 1.5 - 1.0, 2, 2)

    pen.begin_path()
    pen.move_to(0, 0)
    pen.line_to(x * 1.05, y * 1.05)
    pen.line_width = 0.22
    pen.stroke_style = "#a9782c"
    pen.stroke()
  }
}
