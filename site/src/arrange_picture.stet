// Draws the lines that can be picked, over the sand. The pen is in meters.
import browser
import ./drawing { Attempt }
import ./geometry { Point }
import ./plan_picture { Pen, draw_line }
import ./sites { field_width }

// `pixel` is a pixel's width.
pub fn draw_outlines(pen: Pen, lines: [List<Point>], picked: Int?, pixel: F64) {
  pen.save()
  pen.line_cap = :round
  pen.line_join = :round
  for line in lines { draw_line(pen, line, "rgb(255 245 230 / 0.55)", 2.0 * pixel) }
  if picked is some(index) {
    draw_line(pen, lines[index], "rgb(40 15 8 / 0.7)", 8.0 * pixel)
    draw_line(pen, lines[index], "#fffae6", 4.0 * pixel)
  }

  pen.restore()
}

// A line that prints nothing gets dark dashes, and a label that says why.
pub fn mark_undriven(pen: Pen, lines: [List<Point>], attempts: [Attempt], pixel: F64) {
  for i, line in lines {
    reason = match attempts[i].outcome {
      :driven => continue
      :too_short => "Too short"
      :blocked => "On a stone"
      :no_room => "No room"
    }

    pen.save()
    pen.set_line_dash([4.0 * pixel, 3.0 * pixel])
    draw_line(pen, line, "#1a100e", 3.0 * pixel)
    if line.min_by(place => place.y) is some(top) { draw_label(pen, reason, top, pixel) }
    pen.restore()
  }
}

// It goes above the place, unless that would be off the field. This leaves the pen in pixels.
fn draw_label(pen: Pen, text: Str, place: Point, pixel: F64) {
  (width, height) = (92.0, 20.0)
  margin = width / 2.0 * pixel
  pen.translate(min(max(place.x, margin), field_width - margin), place.y)
  pen.scale(pixel, pixel)
  pen.translate(0, if place.y > 1.5 * height * pixel { -height } else { height })
  pen.fill_style = "#1a100e"
  pen.fill_rect(-width / 2.0, -height / 2.0, width, height)
  pen.fill_style = "#ffd166"
  pen.font = "600 12px system-ui, sans-serif"
  pen.text_align = :center
  pen.text_baseline = :middle
  pen.fill_text(text, 0, 0)
}
