import ./detour { line_through }

expect Spot.near(point(1.234, 5.678)) == Spot { x: 123, y: 568 }
expect Spot.near(point(-3.0, 99.0)).place() == point(0.0, sites.field_height)
expect Spot.near(point(99.0, -3.0)).place() == point(sites.field_width, 0.0)
expect Line.through([point(1.0, 1.0), point(4.0, 5.0), point(4.0, 7.0)]).centimeters() == 700

test "another line leaves the steps before it as they were" (
  site: Site,
  a: List<(u8, u8)>,
  b: List<(u8, u8)>,
) {
  lines = [Line.through(line_through(a)), Line.through(line_through(b))]
  earlier = route_of(site, lines[..1]).steps
  expect route_of(site, lines).steps[..earlier.size] == earlier
}

test "only adding lines continues a drawing" {
  (first, second) = (Line.through([point(1.0, 1.0)]), Line.through([point(2.0, 2.0)]))
  earlier = Drawing { site: :gale, tread: Tread.blank(), lines: [first] }
  expect earlier.continues(earlier)
  expect Drawing { ..earlier, lines: [first, second] }.continues(earlier)
  expect not Drawing { ..earlier, lines: [second, first] }.continues(earlier)
  expect not Drawing { ..earlier, lines: [] }.continues(earlier)
  expect not Drawing { ..earlier, site: :ares }.continues(earlier)
  expect not Drawing { ..earlier, tread: Tread.blank().inverted() }.continues(earlier)
}
