// Draws the lines that can be picked, and the picked rock, over the sand. The pen is in meters.
import browser
import math { tau }
import ./drawing { Attempt }
import ./field { field_width }
import ./geometry { Disc, Point }
import ./plan_picture { Pen, draw_line }
import ./undriven { reason_for }

const picked_color = "#fffae6"
const edge_color = "rgb(40 15 8 / 0.7)"

// `pixel` is a pixel's width.
pub fn draw_outlines(pen: Pen, lines: [List<Point>], picked: Int?, pixel: F64) {
  pen.save()
  pen.line_cap = :round
  pen.line_join = :round
  for line in lines { draw_line(pen, line, "rgb(255 245 230 / 0.55)", 2.0 * pixel) }
  if picked is some(index) {
    draw_line(pen, lines[index], edge_color, 8.0 * pixel)
    draw_line(pen, lines[index], picked_color, 4.0 * pixel)
  }

  pen.restore()
}

pub fn circle_rock(pen: Pen, rock: Disc, pixel: F64) {
  pen.save()
  pen.begin_path()
  pen.arc(rock.center.x, rock.center.y, rock.radius + 2.0 * pixel, 0, tau)
  pen.stroke_style = edge_color
  pen.line_width = 8.0 * pixel
  pen.stroke()
  pen.stroke_style = picked_color
  pen.line_width = 4.0 * pixel
  pen.stroke()
  pen.restore()
}

// A line that prints nothing gets dark dashes, and a label that says why.
pub fn mark_undriven(pen: Pen, lines: [List<Point>], attempts: [Attempt], pixel: F64) {
  for i, line in lines {
    reason = reason_for(attempts[i].outcome) else continue
    pen.save()
    pen.set_line_dash([4.0 * pixel, 3.0 * pixel])
    draw_line(pen, line, "#1a100e", 3.0 * pixel)
    if line.min_by(place => place.y) is some(top) { draw_label(pen, reason.label, top, pixel) }
    pen.restore()
  }
}

// It goes above the place, unless that would be off the field. This leaves the pen in pixels.
fn draw_label(pen: Pen, text: Str, place: Point, pixel: F64) {
  (width, height) = (92.0, 20.0)
  margin = width / 2.0 * pixel
  pen.translate(min(max(place.x, margin), field_width - margin), place.y)
  pen.scale(pixel, pixel)
  pen.translate(0, if place.y > 1.5 * height * pixel { -height } else { height })
  pen.fill_style = "#1a100e"
  pen.fill_rect(-width / 2.0, -height / 2.0, width, height)
  pen.fill_style = "#ffd166"
  pen.font = "600 12px system-ui, sans-serif"
  pen.text_align = :center
  pen.text_baseline = :middle
  pen.fill_text(text, 0, 0)
}
