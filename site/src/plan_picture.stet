// Draws what the rover is about to do, over the sand. The pen is in meters.
import browser
import math { tau }
import ./geometry { Disc, Point }
import ./joining { joining_distance }
import ./rings { keep_out }
import ./route { Route }

pub type Pen = CanvasRenderingContext2D

// `plan` starts where the rover will be when it comes to the line. `pixel` is a pixel's width.
pub fn draw_plan(pen: Pen, line: [Point], plan: Route, pixel: F64) {
  pen.save()
  pen.line_cap = :round
  pen.line_join = :round
  draw_keep_outs(pen, plan.rocks, pixel)
  pen.set_line_dash([2.0 * pixel, 6.0 * pixel])
  joining = Disc { center: plan.steps[0].pose.position, radius: joining_distance }
  draw_ring(pen, joining, "transparent", pixel)
  draw_line(pen, line, "rgb(255 245 230 / 0.8)", 2.0 * pixel)

  pen.set_line_dash(List<F64>())
  driven = plan.steps.filter(step => step.action is :roll(_)).map(step => step.pose.position)
  draw_line(pen, driven, "rgb(40 15 8 / 0.45)", 7.0 * pixel)
  draw_line(pen, driven, "#9fe8ff", 3.5 * pixel)
  for i in 1..plan.steps.size {
    step = plan.steps[i]
    if step.spins > plan.steps[i - 1].spins {
      draw_ring(pen, Disc { center: step.pose.position, radius: 8.0 * pixel }, "#14607a", pixel)
    }
  }

  pen.restore()
}

pub fn draw_keep_outs(pen: Pen, rocks: [Disc], pixel: F64) {
  pen.save()
  pen.line_cap = :round
  pen.set_line_dash([2.0 * pixel, 6.0 * pixel])
  for rock in rocks { draw_ring(pen, keep_out(rock), "rgb(50 10 5 / 0.2)", pixel) }
  pen.restore()
}

pub fn draw_cursor(pen: Pen, place: Point, pixel: F64) {
  draw_ring(pen, Disc { center: place, radius: 6.0 * pixel }, "#1a100e", pixel)
}

pub fn draw_line(pen: Pen, places: [Point], color: Str, width: F64) {
  pen.begin_path()
  for place in places { pen.line_to(place.x, place.y) }
  pen.stroke_style = color
  pen.line_width = width
  pen.stroke()
}

fn draw_ring(pen: Pen, ring: Disc, fill: Str, pixel: F64) {
  pen.begin_path()
  pen.arc(ring.center.x, ring.center.y, ring.radius, 0, tau)
  pen.fill_style = fill
  pen.fill()
  pen.stroke_style = "rgb(255 245 230 / 0.85)"
  pen.line_width = 1.5 * pixel
  pen.stroke()
}
