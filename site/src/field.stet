// The field that every site has, and the places in it. They're measured east and then south, from
// its northwest corner.
import ./geometry { Point, distance, point }

// The field's size, from which all its other measures are worked out.
pub const meters_across = 48
pub const meters_down = 24

pub const field_width = F64(meters_across)
pub const field_height = F64(meters_down)
pub const size_in_words = "{meters_across} m by {meters_down} m"

// The east and south edges, in centimeters.
pub const far_x = meters_across * 100
pub const far_y = meters_down * 100

// A place in the field, in whole centimeters, so that a drawing is the same after it's been saved.
pub data Spot { x: u16, y: u16 } where x <= far_x and y <= far_y

pub fn Spot.in_field(x: u16, y: u16) -> Spot? {
  if x <= far_x and y <= far_y { Spot { x, y } } else { none }
}

// The nearest spot in the field.
pub fn Spot.near(place: Point) -> Spot {
  at = (place * 100.0).map(F64.round)
  Spot { x: u16(at.x.to_int_clamped(0, far_x)), y: u16(at.y.to_int_clamped(0, far_y)) }
}

pub fn Spot.place(self) -> Point { point(F64(@x), F64(@y)) / 100.0 }

// The move is in centimeters, and stops at the field's edge.
pub fn Spot.moved(self, east: Int, south: Int) -> Spot {
  Spot { x: u16((east + @x).clamp(0, far_x)), y: u16((south + @y).clamp(0, far_y)) }
}

pub fn Spot.centimeters_to(self, other: Spot) -> Int {
  (distance(@place(), other.place()) * 100.0).round().to_int_clamped()
}
