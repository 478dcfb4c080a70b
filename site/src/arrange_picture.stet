// Draws the lines that can be picked, over the sand. The pen is in meters.
import browser
import ./geometry { Point }
import ./plan_picture { Pen, draw_line }

// `pixel` is a pixel's width.
pub fn draw_outlines(pen: Pen, lines: [List<Point>], picked: Int?, pixel: F64) {
  pen.save()
  pen.line_cap = :round
  pen.line_join = :round
  for line in lines { draw_line(pen, line, "rgb(255 245 230 / 0.55)", 2.0 * pixel) }
  if picked is some(index) {
    draw_line(pen, lines[index], "rgb(40 15 8 / 0.7)", 8.0 * pixel)
    draw_line(pen, lines[index], "#fffae6", 4.0 * pixel)
  }

  pen.restore()
}
