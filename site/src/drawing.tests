import ./geometry { direction }
import ./samples { line_through }
import ./sites { Site, parking }

expect Line.through([point(1.0, 1.0), point(4.0, 5.0), point(4.0, 7.0)]).centimeters() == 700

test "another line leaves the steps before it as they were" (
  site: Site,
  a: List<(u8, u8)>,
  b: List<(u8, u8)>,
) {
  lines = [Line.through(line_through(a)), Line.through(line_through(b))]
  earlier = drive_of(Layout(site), lines[..1]).route.steps
  expect drive_of(Layout(site), lines).route.steps[..earlier.size] == earlier
}

test "only adding lines continues a drawing" {
  (first, second) = (Line.through([point(1.0, 1.0)]), Line.through([point(2.0, 2.0)]))
  earlier = Drawing { layout: Layout(:gale), tread: Tread.blank(), lines: [first] }
  expect earlier.continues(earlier)
  expect Drawing { ..earlier, lines: [first, second] }.continues(earlier)
  expect not Drawing { ..earlier, lines: [second, first] }.continues(earlier)
  expect not Drawing { ..earlier, lines: [] }.continues(earlier)
  expect not Drawing { ..earlier, layout: Layout(:ares) }.continues(earlier)
  expect not Drawing { ..earlier, layout: earlier.layout.moved(0, 1, 0) }.continues(earlier)
  expect not Drawing { ..earlier, tread: Tread.blank().inverted() }.continues(earlier)
}

test "a line that isn't arranged lies exactly on its spots" (spots: List<Spot>) {
  expect Line { spots }.places() == spots.map(Spot.place)
}

// The least and the greatest of both coordinates.
fn corners(places: [Point]) -> (Point, Point) {
  var low = places[0], high = places[0]
  for place in places { (low, high) = (low.min(place), high.max(place)) }
  (low, high)
}

// A slow model, in meters, of where a line would lie if it didn't slide.
fn model_places(drawn: [Point], wanted: Placing) -> List<Point> {
  (low, high) = corners(drawn)
  middle = low.mix(high, 0.5)
  shift = point(F64(wanted.east), F64(wanted.south)) / 100.0
  turn = direction(F64(wanted.degrees).to_radians())
  drawn.map(place => middle + shift + (place - middle).rotate(turn) * (F64(wanted.percent) / 100.0))
}

test "a line is resized and turned about its middle, and slides in by as little as it can" (
  places: List<(u8, u8)>,
  east: i8,
  south: i8,
  size: u8,
) {
  line = Line.through(line_through(places + [(9, 9)]).map(place => place * 0.37 + 5.0))
  for turns in 0..24 {
    wanted = Placing {
      east: Int(east) * 23,
      south: Int(south) * 11,
      percent: 20 + Int(size) % 39 * 10,
      degrees: turns * 15,
    }

    model = model_places(line.spots.map(Spot.place), wanted)
    (low, high) = corners(model)
    spare = point(48.0, 24.0) - (high - low)

    // Each place is rounded to a centimeter.
    placed = line.placed(wanted) else {
      expect min(spare.x, spare.y) < 0.0
      continue
    }

    slide = (low * -1.0).max(point(0.0, 0.0)) + (point(48.0, 24.0) - high).min(point(0.0, 0.0))
    expect placed.places().size == model.size
    for i, place in placed.places() {
      off = place - (model[i] + slide)
      expect max(off.x.abs(), off.y.abs()) < 0.0101
      expect 0.0 <= place.x <= 48.0 and 0.0 <= place.y <= 24.0
    }
  }
}

test "a line as deep as the field fits when it's turned, and a centimeter more doesn't" {
  upright = Placing { degrees: each(90, 270) }
  fitted = Line.through([point(1.01, 4.0), point(25.01, 4.0)]).placed(upright) else panic("it fits")
  expect corners(fitted.places()) == (point(13.01, 0.0), point(13.01, 24.0))
  expect Line.through([point(1.0, 4.0), point(25.01, 4.0)]).placed(upright) is none
}

test "lines count toward the range at their present sizes, at any angle" {
  line = Line.through([point(14.0, 12.0), point(34.01, 12.0)])
  lines = [line, Line { ..line, placing: Placing { percent: 50, degrees: each(0, 45) } }]
  expect Drawing { layout: Layout(:gale), tread: Tread.blank(), lines }.range_left()
    == 100_000 - 3002
}

test "a line that's too short or on a stone is reported, and adds nothing to the drive" {
  first = Line.through([point(10.0, 8.0), point(20.0, 8.0)])
  short = Line {
    ..Line.through([point(5.0, 20.0), point(8.0, 20.0)]),
    placing: Placing { percent: 20 },
  }

  on_stone = Line {
    ..Line.through([point(20.0, 9.2), point(21.2, 9.2)]),
    placing: Placing { east: 1700 },
  }

  last = Line.through([point(20.0, 8.0), point(20.0, 18.0)])
  drive = drive_of(Layout(:jezero), [first, short, on_stone, last])
  expect drive.attempts.map(it => it.outcome) == [:driven, :too_short, :blocked, :driven]
  expect drive.route == drive_of(Layout(:jezero), [first, last]).route
  expect drive.attempts[0].start == parking
  expect distance(drive.attempts[3].start.position, point(20.0, 8.0)) < 0.01
}

test "a line that bent round a rock is driven as it was drawn, once the rock is moved" {
  lines = [Line.through([point(36.0, 5.0), point(36.0, 18.0), point(43.0, 18.0)])]
  bent = drive_of(Layout(:jezero), lines).route
  expect bent.steps.any(step => step.action is :roll(_) and step.pose.position.x < 34.2)

  straight = drive_of(Layout(:jezero).moved(2, 640, 280), lines).route
  expect straight.end().meters.is_near(20.0, 1e-6) and straight.end().spins == 1
  expect straight.steps == drive_of(Layout(:meridiani), lines).route.steps
}

test "with a rock on its parking place, the rover starts beside it, and is flown to its line" {
  line = Line.through([point(4.0, 19.5), point(20.0, 19.5)])
  drive = drive_of(Layout(:meridiani).moved(0, -4050, 1600), [line])
  expect distance(drive.route.steps[0].pose.position, parking.position).is_near(3.35, 0.01)
  expect drive.attempts[0].outcome == :driven and drive.route.end().meters.is_near(12.6, 0.2)
}
