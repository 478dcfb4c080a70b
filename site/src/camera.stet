// Which part of the field is on the screen.
import extra/gestures { Motion }
import extra/zoomable/zoom { Extent, Zoom, drawn_at, point_at }
import ./field { field_height, field_width }
import ./geometry { Point, point }

const field_size = point(field_width, field_height)

// Any nearer, and the ground's cells would be a blur.
const most_pixels_per_meter = 90.0

// `frame` is the size of the canvas, in CSS pixels.
pub type Camera { pub readonly frame: Point, zoom: Zoom }

// It starts just near enough for the field to fill the frame.
pub fn Camera.new(size: Point) -> Camera {
  frame = size.max(point(2.0, 2.0))
  fit = frame / field_size
  Camera { frame, zoom: Zoom(scale: max(fit.x, fit.y) / min(fit.x, fit.y)) }
}

// Pixels for each meter, when the whole field just fits.
fn Camera.least_scale(self) -> F64 { min(@frame.x / field_size.x, @frame.y / field_size.y) }

pub fn Camera.pixels_per_meter(self) -> F64 { @least_scale() * @zoom.scale }

fn Camera.across(self) -> Extent { Extent(@frame.x, field_size.x * @least_scale()) }

fn Camera.down(self) -> Extent { Extent(@frame.y, field_size.y * @least_scale()) }

pub fn Camera.to_ground(self, pixel: Point) -> Point {
  x = point_at(pixel.x, @zoom.x, @zoom.scale, @across())
  point(x, point_at(pixel.y, @zoom.y, @zoom.scale, @down())) * field_size
}

pub fn Camera.to_screen(self, place: Point) -> Point {
  x = drawn_at(place.x / field_size.x, @zoom.x, @zoom.scale, @across())
  point(x, drawn_at(place.y / field_size.y, @zoom.y, @zoom.scale, @down()))
}

fn Camera.most_zoom(self) -> F64 { max(2.0, most_pixels_per_meter / @least_scale()) }

pub fn Camera.can_zoom_in(self) -> Bool { @zoom.scale < @most_zoom() }

pub fn Camera.can_zoom_out(self) -> Bool { @zoom.scale > 1.0 }

pub fn Camera.follow(edit self, motion: Motion) {
  @zoom.follow(motion, @across(), @down(), @most_zoom())
}

pub fn Camera.zoom_by(edit self, scale: F64) {
  @follow(Motion { x: @frame.x / 2.0, y: @frame.y / 2.0, scale })
}

// A camera that's been zoomed stays so, and one that hasn't fills the new frame.
pub fn Camera.resize(edit self, size: Point) {
  (before, was_zoomed) = (@zoom, not @zoom.scale.is_near(Camera(@frame).zoom.scale, 1e-6))
  self = Camera(size)
  if was_zoomed {
    @zoom = before
    @zoom_by(1.0)
  }
}

// Pans, by up to `most` pixels, toward having a place in the middle half of the frame.
pub fn Camera.drift_toward(edit self, place: Point, most: F64) {
  pixel = @to_screen(place)
  shift = (pixel.max(@frame * 0.25).min(@frame * 0.75) - pixel).map(it => it.clamp(-most, most))
  @follow(Motion { x: pixel.x + shift.x, y: pixel.y + shift.y, dx: shift.x, dy: shift.y })
}

pub fn Camera.shows(self, place: Point) -> Bool {
  pixel = @to_screen(place)
  0.0 <= pixel.x <= @frame.x and 0.0 <= pixel.y <= @frame.y
}

pub fn Camera.shows_most_of_field(self) -> Bool { @zoom.scale < 1.4 }
