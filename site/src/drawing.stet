// All that a person has chosen: a site, a tread and some lines. The rest is worked out from these.
import ./geometry { Point, distance, point }
import ./pilot
import ./route { Route }
import ./sites { Site, parking }
import ./tread { Tread }

// A drawing's lines may add up to this many centimeters, which covers the field three times over.
// They count as they were drawn, though going round rocks can make the drive much longer.
const range = 100_000

const far_x = 4800
const far_y = 2400

// A place in the field, in whole centimeters, so that a drawing is the same after it's been saved.
pub data Spot { x: u16, y: u16 } where x <= far_x and y <= far_y

pub fn Spot.in_field(x: u16, y: u16) -> Spot? {
  if x <= far_x and y <= far_y { Spot { x, y } } else { none }
}

// The nearest spot in the field.
pub fn Spot.near(place: Point) -> Spot {
  at = (place * 100.0).map(F64.round)
  Spot { x: u16(at.x.to_int_clamped(0, far_x)), y: u16(at.y.to_int_clamped(0, far_y)) }
}

pub fn Spot.place(self) -> Point { point(F64(@x), F64(@y)) / 100.0 }

pub fn Spot.centimeters_to(self, other: Spot) -> Int {
  (distance(@place(), other.place()) * 100.0).round().to_int_clamped()
}

pub data Line { spots: List<Spot> }

pub fn Line.through(places: [Point]) -> Line { Line { spots: places.map(Spot.near) } }

pub fn Line.places(self) -> List<Point> { @spots.map(Spot.place) }

pub fn Line.centimeters(self) -> Int {
  var length = 0
  for i in 1..@spots.size { length += @spots[i - 1].centimeters_to(@spots[i]) }
  length
}

pub data Drawing { site: Site, tread: Tread, lines: List<Line> }

pub fn Drawing.range_left(self) -> Int { range - @lines.sum(Line.centimeters) }

// Whether this makes the same tracks as the earlier drawing, and perhaps more after them.
pub fn Drawing.continues(self, earlier: Drawing) -> Bool {
  @site == earlier.site
    and @tread == earlier.tread
    and earlier.lines.size <= @lines.size
    and @lines[..earlier.lines.size] == earlier.lines
}

// A line that was drawn at another site may lie wholly on a rock here, and is then left out.
pub fn route_of(site: Site, lines: [Line]) -> Route {
  claim identical(result.rocks, site.rocks())

  var route = Route(site.rocks(), parking)
  for line in lines { _ = pilot.follow(edit route, line.places()) }
  route
}
