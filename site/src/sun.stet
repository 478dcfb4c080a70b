// Where the sun is, in whole degrees.
import ./geometry { Point, direction }

pub const lowest = 5
pub const highest = 70

pub type Bearing = Int where 0 <= it < 360
pub type Elevation = Int where lowest <= it <= highest

// `bearing` is clockwise from north, which is the top of the screen.
pub data Sun { bearing: Bearing = 305, elevation: Elevation = 14 }

// The way to the sun along the ground.
pub fn Sun.toward(self) -> Point { direction(F64(@bearing - 90).to_radians()) }

// How far a ray drops for each meter that it goes.
pub fn Sun.slope(self) -> F64 { F64(@elevation).to_radians().tan() }
