// All that a person has chosen: a site with its rocks, a tread and some lines. The rest is worked
// out from these.
import ./field { Spot, far_x, far_y }
import ./geometry { Point, Pose, distance, point }
import ./layout { Layout }
import ./pilot { Outcome }
import ./placing { Bounds, Peg, Placing, shaped }
import ./route { Route }
import ./sites { parking_among }
import ./tread { Tread }

// A drawing's lines may add up to this many centimeters, which covers the field three times over.
// They count at their present sizes, though going round rocks can make the drive much longer.
const range = 100_000

// `spots` stay as they were drawn, and only `placing` is ever changed, so a line can't wear out.
pub data Line { spots: List<Spot>, placing: Placing = Placing {} }

pub fn Line.through(places: [Point]) -> Line { Line { spots: places.map(Spot.near) } }

// The line at its size and angle, before it's moved.
fn Line.shape(self) -> List<Peg> {
  shaped(@spots.map(spot => Peg { x: spot.x, y: spot.y }), @placing.percent, @placing.degrees)
}

// Where the line now lies.
pub fn Line.places(self) -> List<Point> {
  @shape().map(peg => point(F64(peg.x + @placing.east), F64(peg.y + @placing.south)) / 100.0)
}

// The field is 48 m by 24 m.
pub spec fn Line.is_in_field(self) -> Bool {
  every peg in @shape() {
    0 <= peg.x + @placing.east <= 4800 and 0 <= peg.y + @placing.south <= 2400
  }
}

// The line slides in from where it's wanted, if it would stick out. It's none if it can't fit.
pub fn Line.placed(self, wanted: Placing) -> Line? {
  claim if result is some(line) {
    line.is_in_field()
      and line.spots == @spots
      and line.placing.percent == wanted.percent
      and line.placing.degrees == wanted.degrees
  }

  // If it would fit anywhere then it's placed, and at least as near to where it's wanted.
  claim every other: Placing {
    if other.percent == wanted.percent
        and other.degrees == wanted.degrees
        and not @spots.is_empty()
        and Line { ..self, placing: other }.is_in_field() {
      result is some(line)
        and (line.placing.east - wanted.east).abs() <= (other.east - wanted.east).abs()
        and (line.placing.south - wanted.south).abs() <= (other.south - wanted.south).abs()
    }
  }

  box = Bounds.round(Line { ..self, placing: wanted }.shape())
  if box.right - box.left > far_x or box.bottom - box.top > far_y { return none }
  east = wanted.east.clamp(-box.left, far_x - box.right)
  south = wanted.south.clamp(-box.top, far_y - box.bottom)
  Line { ..self, placing: Placing { ..wanted, east, south } }
}

// However a line has been placed since, it can be put back, and is then the very same line.
pub proof fn never_wears_out(line: Line, since: Placing) {
  claim if line.is_in_field() and not line.spots.is_empty() {
    Line { ..line, placing: since }.placed(line.placing) == line
  }
}

// Its length as it was drawn.
pub fn Line.centimeters(self) -> Int {
  var length = 0
  for i in 1..@spots.size { length += @spots[i - 1].centimeters_to(@spots[i]) }
  length
}

pub data Drawing { layout: Layout, tread: Tread, lines: List<Line> }

pub fn Drawing.range_left(self) -> Int {
  claim (result >= 0)
    == (@lines.sum(line => line.centimeters() * line.placing.percent) <= 100_000 * 100)

  range - @lines.sum(line => line.centimeters() * line.placing.percent).ceil_div(100)
}

// Whether this makes the same tracks as the earlier drawing, and perhaps more after them.
pub fn Drawing.continues(self, earlier: Drawing) -> Bool {
  @layout == earlier.layout
    and @tread == earlier.tread
    and earlier.lines.size <= @lines.size
    and @lines[..earlier.lines.size] == earlier.lines
}

// Where the rover is when it comes to a line, and what it makes of it.
pub data Attempt { start: Pose, outcome: Outcome }

// There's an attempt for each line.
pub data Drive { route: Route, attempts: List<Attempt> }

// The indexes of the lines that print nothing.
pub fn Drive.undriven(self) -> List<Int> {
  claim every i, attempt in @attempts { result.has(i) == (attempt.outcome != :driven) }

  List.filled_by(@attempts.size, i => i).filter(i => @attempts[i].outcome != :driven)
}

// A line that can't be driven where it lies is left out of the route.
pub fn drive_of(layout: Layout, lines: [Line]) -> Drive {
  claim identical(result.route.rocks, layout.rocks())
  claim result.attempts.size == lines.size

  rocks = layout.rocks()
  var route = Route(rocks, parking_among(rocks)), attempts = List<Attempt>()
  for line in lines {
    start = route.end().pose
    attempts.push(Attempt { start, outcome: pilot.follow(edit route, line.places()) })
  }

  Drive { route, attempts }
}
