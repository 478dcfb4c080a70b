// Draws the rover from above, with its shadow. The pen is in meters.
import browser
import math { pi, tau }
import ./chassis { Hub }
import ./footprint { wheel_width }
import ./geometry { Point, Pose, angle_of, direction, point }
import ./odometry { Frame }
import ./sun { Sun }
import ./wheel { circumference, meter }

type Pen = CanvasRenderingContext2D

const wheel_length = F64(circumference) / F64(meter) / pi
const wheel_size = point(wheel_length, wheel_width)
const rib_count = 16
const corners = [point(1.0, -1.0), point(1.0, 1.0), point(-1.0, 1.0), point(-1.0, -1.0)]

// The sky crane lifts the rover this many meters.
const flying_height = 3.0

// A box on the rover's deck. Its `top` is its height, for its shadow.
table Part       | ahead: F64 | right: F64 | length: F64 | width: F64 | top: F64 | color: Str {
  generator_fins | -1.15      | 0.0        | 0.5         | 0.62       | 0.6      | "#57514e"
  generator      | -1.2       | 0.0        | 0.8         | 0.3        | 0.65     | "#cfc6ba"
  body           | 0.08       | 0.0        | 1.9         | 1.16       | 0.5      | "#f1e6d6"
  deck           | -0.32      | -0.14      | 0.72        | 0.6        | 0.5      | "#d3c6b4"
  foil           | 0.52       | -0.26      | 0.5         | 0.36       | 0.5      | "#d39b35"
  vent           | 0.3        | 0.3        | 0.16        | 0.36       | 0.5      | "#47413f"
  antenna        | -0.45      | 0.34       | 0.34        | 0.34       | 0.6      | "#8f9298"
  arm            | 1.14       | -0.05      | 0.1         | 0.9        | 0.35     | "#b9b1a8"
  turret         | 1.34       | -0.32      | 0.34        | 0.3        | 0.35     | "#77716e"
  lenses         | 0.88       | 0.32       | 0.12        | 0.34       | 0.5      | "#1c2a3d"
  mast           | 0.74       | 0.32       | 0.22        | 0.44       | 0.9      | "#fffaf2"
}

fn Part.pose(self) -> Pose { Pose { position: point(@ahead, @right), heading: 0.0 } }

fn Part.size(self) -> Point { point(@length, @width) }

pub fn draw_rover(pen: Pen, frame: Frame, sun: Sun) {
  lift = if frame.step.action is :fly(height) { height } else { 0.0 }
  draw_shadow(pen, frame, sun, lift)
  pen.save()
  move_to_pose(pen, frame.step.pose)
  pen.scale(1.0 + 0.6 * lift, 1.0 + 0.6 * lift)
  for hub in Hub.all { draw_wheel(pen, frame, hub) }
  draw_suspension(pen)
  for part in Part.all { draw_part(pen, part, sunward(frame, sun)) }
  if lift > 0.0 { draw_sky_crane(pen, lift) }
  pen.restore()
}

fn move_to_pose(pen: Pen, pose: Pose) {
  pen.translate(pose.position.x, pose.position.y)
  pen.rotate(pose.heading)
}

fn add_box(pen: Pen, pose: Pose, size: Point) {
  pen.save()
  move_to_pose(pen, pose)
  pen.round_rect(-size.x / 2.0, -size.y / 2.0, size.x, size.y, 0.06)
  pen.restore()
}

fn fill_box(pen: Pen, pose: Pose, size: Point, color: Str) {
  pen.begin_path()
  add_box(pen, pose, size)
  pen.fill_style = color
  pen.fill()
}

// The parts' shadows are filled as one path, so that it's no darker where they overlap.
fn draw_shadow(pen: Pen, frame: Frame, sun: Sun, lift: F64) {
  cast = sunward(frame, sun) / -sun.slope()
  pen.save()
  move_to_pose(pen, frame.step.pose)
  pen.translate(cast.x * lift * flying_height, cast.y * lift * flying_height)
  pen.begin_path()
  for part in Part.all { add_shadow(pen, part.pose(), part.size(), cast * part.top) }
  for hub in Hub.all {
    add_shadow(pen, wheel_pose(frame, hub), wheel_size, cast * 0.22)
  }

  pen.fill_style = "rgb(30 14 18 / {0.66 - 0.45 * lift})"
  pen.fill()
  pen.restore()
}

// A box's outline, and the ground that's swept by each side that faces away from the sun.
fn add_shadow(pen: Pen, pose: Pose, size: Point, cast: Point) {
  add_box(pen, pose, size)
  outline = corners.map(corner => pose.to_ground(corner * (size / 2.0 - 0.02)))
  for i, from in outline {
    to = outline[(i + 1) % 4]
    if cast.cross(to - from) <= 0.0 { continue }
    pen.move_to(from.x, from.y)
    for place in [from + cast, to + cast, to] { pen.line_to(place.x, place.y) }
  }
}

// The way to the sun, as the rover sees it.
fn sunward(frame: Frame, sun: Sun) -> Point {
  sun.toward().rotate(direction(-frame.step.pose.heading))
}

fn wheel_pose(frame: Frame, hub: Hub) -> Pose {
  Pose { position: hub.offset(), heading: frame.step.steering(hub) }
}

// The ribs turn with the wheel, so a wheel that skids can be seen to slow down.
fn draw_wheel(pen: Pen, frame: Frame, hub: Hub) {
  pose = wheel_pose(frame, hub)
  fill_box(pen, pose, wheel_size, "#2b2322")
  pen.save()
  move_to_pose(pen, pose)
  turns = (F64(frame.wheel(hub).turned) / F64(circumference)).floor_mod(1.0)
  for rib in 0..rib_count {
    angle = (turns + F64(rib) / F64(rib_count)) * tau
    if angle.cos() <= 0.0 { continue }
    pen.fill_style = "rgb(165 135 118 / {angle.cos().to_fixed(2)})"
    pen.fill_rect(angle.sin() * wheel_length / 2.0 - 0.02, -0.24, 0.04, 0.48)
  }

  pen.restore()
}

// A strut runs from each side of the body to each of its wheels.
fn draw_suspension(pen: Pen) {
  pen.begin_path()
  for hub in Hub.all {
    pen.move_to(0.1, 0.62 * hub.right.sign())
    pen.line_to(hub.ahead * 0.5, 0.95 * hub.right.sign())
    pen.line_to(hub.ahead, hub.right)
  }

  pen.line_cap = :round
  pen.line_join = :round
  for (width, color) in [(0.15, "#3a3433"), (0.08, "#b4aca4")] {
    pen.line_width = width
    pen.stroke_style = color
    pen.stroke()
  }
}

fn draw_part(pen: Pen, part: Part, toward_sun: Point) {
  (center, size) = (part.pose().position, part.size())
  fill_box(
    pen,
    Pose { position: center - toward_sun * 0.06, heading: 0.0 },
    size,
    "rgb(45 22 20 / 0.5)",
  )
  fill_box(pen, part.pose(), size, part.color)

  (lit, shaded) = (center + toward_sun * size / 2.0, center - toward_sun * size / 2.0)
  glow = pen.create_linear_gradient(lit.x, lit.y, shaded.x, shaded.y)
  glow.add_color_stop(0, "rgb(255 225 180 / 0.3)")
  glow.add_color_stop(1, "rgb(110 45 25 / 0.3)")
  pen.fill_style = glow
  pen.fill()
}

fn draw_sky_crane(pen: Pen, lift: F64) {
  pen.global_alpha = min(1.0, lift * 3.0)
  for corner in corners {
    (nozzle, tip) = (corner * 1.15, corner * 1.5)
    flame = pen.create_radial_gradient(nozzle.x, nozzle.y, 0.1, tip.x, tip.y, 0.9)
    flame.add_color_stop(0, "#ffffff")
    flame.add_color_stop(0.3, "rgb(255 214 130 / 0.8)")
    flame.add_color_stop(1, "rgb(255 170 80 / 0)")
    pen.fill_style = flame
    pen.fill_rect(tip.x - 1.0, tip.y - 1.0, 2, 2)

    heading = angle_of(corner)
    fill_box(pen, Pose { position: corner * 0.55, heading }, point(1.3, 0.14), "#8a8078")
    fill_box(pen, Pose { position: corner, heading }, point(0.34, 0.44), "#3a3433")
  }

  fill_box(pen, Pose { position: point(0.0, 0.0), heading: pi / 4.0 }, point(0.9, 0.9), "#c58f33")
}
