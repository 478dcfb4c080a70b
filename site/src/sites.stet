// The landing sites, each with its rocks and its drifts of soft sand. The places are real, and
// their layouts are made up.
import ./chassis { reach }
import ./field { field_height, field_width, meters_across, meters_down }
import ./geometry { Disc, Point, Pose, disc, distance, point }
import ./rings { keep_out }
import ./wheel { Slip, most_slip }

// Where the rover waits for its first line, unless a rock has been put there.
pub const parking = Pose { position: point(4.0, 19.5), heading: 0.0 }

// The nearest place to `parking`, by half meters, that's outside the rings and has the whole rover
// in the field. There are too few rocks to cover them all.
pub fn parking_among(rocks: [Disc]) -> Pose {
  claim every rock in rocks { not keep_out(rock).covers(result.position) }

  rings = rocks.map(keep_out)
  var free = List<Point>()
  for row in 0..2 * meters_down {
    for column in 0..2 * meters_across {
      place = point(F64(column), F64(row)) / 2.0
      is_inside =
        reach <= place.x <= field_width - reach and reach <= place.y <= field_height - reach
      if is_inside and not rings.any(ring => ring.covers(place)) { free.push(place) }
    }
  }

  position = free.min_by(place => distance(place, parking.position))
    else panic("the rocks can't cover the field")
  Pose { ..parking, position }
}

pub table Site | label: Str {
  jezero       | "Jezero Crater"
  meridiani    | "Meridiani Planum"
  gale         | "Bagnold Dunes"
  ares         | "Ares Vallis"
}

// Where the rocks lie until they're moved.
pub fn Site.rocks(self) -> List<Disc> {
  match self {
    :jezero => [
      disc(3.6, 4.6, 1.0), disc(3.7, 15.0, 0.5), disc(37.6, 9.2, 0.9), disc(44.3, 4.2, 1.1),
    ]
    :meridiani => [disc(44.5, 3.5, 0.7)]
    :gale => [disc(9.0, 5.0, 1.0), disc(37.4, 20.6, 0.7), disc(42.0, 9.0, 1.2)]
    :ares => [
      disc(5.0, 5.0, 1.3), disc(9.5, 13.0, 0.7), disc(15.0, 5.5, 0.9), disc(16.0, 19.5, 1.4),
      disc(23.5, 12.0, 1.6), disc(29.0, 4.0, 0.7), disc(30.0, 19.5, 0.8), disc(36.0, 11.0, 1.1),
      disc(43.5, 5.0, 1.5), disc(42.0, 19.0, 1.2),
    ]
  }
}

pub fn Site.drifts(self) -> List<Disc> {
  match self {
    :jezero => [
      disc(23.5, 19.5, 5.5), disc(19.0, 23.5, 4.5), disc(41.5, 11.5, 5.0), disc(47.0, 13.0, 4.0),
      disc(1.0, 11.0, 4.5),
    ]
    :meridiani => [disc(46.0, 23.0, 5.0)]
    :gale => [
      disc(14.0, 20.0, 6.5), disc(18.0, 12.0, 6.0), disc(21.0, 4.0, 6.5), disc(35.0, 3.0, 5.0),
      disc(38.0, 22.0, 5.5), disc(44.0, 17.0, 6.0),
    ]
    :ares => [disc(27.5, 13.5, 4.0), disc(9.0, 5.5, 3.5)]
  }
}

// From 0 on firm ground to 1 deep in a drift.
pub fn softness(drifts: [Disc], place: Point) -> F64 {
  // This bends each drift's edge, by up to a meter, so that it looks as if the wind had shaped it.
  bent = place + point((place.y * 0.9 + place.x * 0.3).sin(), (place.x * 0.7).sin()) * 0.7
  var depth = 0.0
  for drift in drifts {
    depth += max(0.0, 1.0 - distance(bent, drift.center) / drift.radius)
  }

  min(1.0, depth * 2.0)
}

pub fn slip_at(drifts: [Disc], place: Point) -> Slip {
  (softness(drifts, place) * F64(most_slip)).to_int_clamped(0, most_slip)
}
