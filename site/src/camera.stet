// Which part of the field is on the screen.
import extra/zoomable/zoom { Extent, Zoom, drawn_at, point_at }
import ./geometry { Point, point }
import ./sites { field_height, field_width }

const field = point(field_width, field_height)

// `frame` is the size of the canvas, in CSS pixels.
pub type Camera { pub readonly frame: Point, zoom: Zoom }

// It starts just near enough for the field to fill the frame.
pub fn Camera.new(size: Point) -> Camera {
  frame = size.max(point(2.0, 2.0))
  fit = frame / field
  Camera { frame, zoom: Zoom(scale: max(fit.x, fit.y) / min(fit.x, fit.y)) }
}

// Pixels for each meter, when the whole field just fits.
fn Camera.least_scale(self) -> F64 { min(@frame.x / field.x, @frame.y / field.y) }

pub fn Camera.pixels_per_meter(self) -> F64 { @least_scale() * @zoom.scale }

fn Camera.across(self) -> Extent { Extent(@frame.x, field.x * @least_scale()) }

fn Camera.down(self) -> Extent { Extent(@frame.y, field.y * @least_scale()) }

pub fn Camera.to_ground(self, pixel: Point) -> Point {
  x = point_at(pixel.x, @zoom.x, @zoom.scale, @across())
  point(x, point_at(pixel.y, @zoom.y, @zoom.scale, @down())) * field
}

pub fn Camera.to_screen(self, place: Point) -> Point {
  x = drawn_at(place.x / field.x, @zoom.x, @zoom.scale, @across())
  point(x, drawn_at(place.y / field.y, @zoom.y, @zoom.scale, @down()))
}
