// How a line has been moved, resized and turned since it was drawn. It's all in whole numbers, so
// that a line lies on the very same centimeters in every browser.

pub const percent_step = 10
pub const degree_step = 15

pub type Percent = Int where 20 <= it <= 400 and it % percent_step == 0

// Clockwise.
pub type Degrees = Int where 0 <= it < 360 and it % degree_step == 0

// `east` and `south` are how many centimeters the line's middle has moved.
pub data Placing { east: Int = 0, south: Int = 0, percent: Percent = 100, degrees: Degrees = 0 }

// A place in centimeters, which may be outside the field.
pub data Peg { x: Int, y: Int }

// The box round some pegs.
pub data Bounds { left: Int, top: Int, right: Int, bottom: Int }

pub fn Bounds.round(pegs: [Peg]) -> Bounds {
  claim every peg in pegs {
    result.left <= peg.x <= result.right and result.top <= peg.y <= result.bottom
  }

  claim if not pegs.is_empty() {
    pegs.any(peg => peg.x == result.left)
      and pegs.any(peg => peg.x == result.right)
      and pegs.any(peg => peg.y == result.top)
      and pegs.any(peg => peg.y == result.bottom)
  }

  first = pegs.first() else Peg { x: 0, y: 0 }
  var box = Bounds { left: first.x, top: first.y, right: first.x, bottom: first.y }
  for peg in pegs {
    (box.left, box.right) = (min(box.left, peg.x), max(box.right, peg.x))
    (box.top, box.bottom) = (min(box.top, peg.y), max(box.bottom, peg.y))
  }

  box
}

// The pegs, resized and turned about the middle of their box, each to the nearest centimeter.
pub fn shaped(pegs: [Peg], percent: Percent, degrees: Degrees) -> List<Peg> {
  claim result.size == pegs.size
  claim if percent == 100 and degrees == 0 { result == pegs }

  box = Bounds.round(pegs)
  (cos, sin) = (cosine(degrees) * percent, cosine((degrees + 270) % 360) * percent)
  unit = 100 * million

  // These are doubled, since the middle may be on half a centimeter.
  (middle_x, middle_y) = (box.left + box.right, box.top + box.bottom)
  pegs.map(peg => {
    (x, y) = (2 * peg.x - middle_x, 2 * peg.y - middle_y)
    Peg {
      x: ((middle_x + 1) * unit + x * cos - y * sin).floor_div(2 * unit),
      y: ((middle_y + 1) * unit + x * sin + y * cos).floor_div(2 * unit),
    }
  })
}

const million = 1_000_000

// In millionths, from 0° to 90°.
const cosines = [million, 965_926, 866_025, 707_107, 500_000, 258_819, 0]

fn cosine(degrees: Degrees) -> Int {
  from_east = min(degrees, 360 - degrees)
  if from_east <= 90 {
    cosines[from_east / degree_step]
  } else {
    -cosines[(180 - from_east) / degree_step]
  }
}
