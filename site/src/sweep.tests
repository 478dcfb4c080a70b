import ./geometry { point }
import ./samples { line_through }

test "a sweep drops tiny moves, and ends for good where its range runs out" {
  var sweep = Sweep(point(1.0, 1.0), 500)
  for x in [1.1, 1.2, 2.0, 5.0, 9.0, 5.5] { sweep.extend(point(x, 1.0)) }
  expect sweep.line.spots.map(spot => spot.x) == [100, 200, 500]
  expect sweep.is_cut_short
}

test "a sweep never outruns its range" (range: u16, places: List<(u8, u8)>) {
  var sweep = Sweep(point(1.0, 1.0), range)
  for place in line_through(places) { sweep.extend(place) }
  expect sweep.line.centimeters() <= range
}
