// A line that's still being drawn.
import ./drawing { Line }
import ./field { Spot }
import ./geometry { Point }

// A pointer reports far more detail than the rover could follow.
const least_centimeters = 30

// `range_left` is how many more centimeters the line may have.
pub type Sweep { pub readonly line: Line, range_left: Int, pub readonly is_cut_short: Bool = false }

pub fn Sweep.new(start: Point, range_left: Int) -> Sweep {
  Sweep { line: Line.through([start]), range_left }
}

pub fn Sweep.extend(edit self, place: Point) {
  spot = Spot.near(place)
  gap = @line.spots[@line.spots.size - 1].centimeters_to(spot)
  if gap < least_centimeters { return }
  if gap > @range_left { @is_cut_short = true }
  if @is_cut_short { return }
  @line.spots.push(spot)
  @range_left -= gap
}
