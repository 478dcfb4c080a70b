// Where the sun is, in whole degrees.
import ./geometry { Point, angle_of, direction }

pub const lowest = 5
pub const highest = 70

pub type Bearing = Int where 0 <= it < 360
pub type Elevation = Int where lowest <= it <= highest

// `bearing` is clockwise from north, which is the top of the screen.
pub data Sun { bearing: Bearing = 305, elevation: Elevation = 14 }

// The way to the sun along the ground.
pub fn Sun.toward(self) -> Point { direction(F64(@bearing - 90).to_radians()) }

// How far a ray drops for each meter that it goes.
pub fn Sun.slope(self) -> F64 { F64(@elevation).to_radians().tan() }

pub fn Sun.moved_by(self, bearing: Int, elevation: Int) -> Sun {
  Sun {
    bearing: (@bearing + bearing).floor_mod(360),
    elevation: (@elevation + elevation).clamp(lowest, highest),
  }
}

// The dial is the sky seen from above, with the lowest sun at a radius of 1. Its scale is
// logarithmic, since the first few degrees change the picture most.
const dial_scale = 3.0

pub fn Sun.on_dial(self) -> Point {
  @toward() * (1.0 - (F64(@elevation) / F64(lowest)).ln() / dial_scale)
}

pub fn Sun.from_dial(place: Point) -> Sun {
  bearing = (angle_of(place).to_degrees() + 90.0).round().to_int_clamped().floor_mod(360)
  elevation = F64(lowest) * ((1.0 - place.length()) * dial_scale).exp()
  Sun { bearing, elevation: elevation.round().to_int_clamped(lowest, highest) }
}
