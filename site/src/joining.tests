// How the rover gets onto a line that starts beside it.
import math { tau }
import random
import ./drawing { Line, drive_of }
import ./figures { Figure }
import ./geometry { Point, Pose, direction, distance, point }
import ./layout { Layout }
import ./lettering { spell }
import ./odometry { frames_of }
import ./pilot { follow }
import ./relief { survey }
import ./route { Route }
import ./sites { Site }
import ./sun { Sun }

test "a level line of two points beside the rover is driven level, with no sky crane" {
  first = each(List<Point>(), [point(4.0, 19.5)])
  line = Line.through(first + [point(4.0, 18.0), point(34.0, 18.0)])
  route = drive_of(Layout(:meridiani), [line]).route
  expect route.end().pose.position.x.is_near(34.0, 0.01)
  for step in route.steps {
    expect step.action is not :fly(_)
    expect step.pose.position.x < 9.0 or 17.8 <= step.pose.position.y <= 18.2
  }
}

test "from 5 m on, the rover is within 20 cm of a straight line, however few its points" (
  seed: u32,
) {
  var rng = random.new(seed)
  for gap in [0.3, 1.0, 2.0, 2.0 * rng.float() + 0.3, 2.01, 3.0 + 9.0 * rng.float(), 30.0] {
    rover = Pose { position: point(0.0, 0.0), heading: rng.float() * tau }
    start = direction(rng.float() * tau) * min(rng.float() * 2.0, 1.4999)
    way = direction(rng.float() * tau)
    line = List.filled_by((12.0 / gap).to_int_clamped() + 2, i => start + way * (gap * F64(i)))
    on_rover = [rover.position][..rng.below(2)]

    var route = Route([], rover)
    expect follow(edit route, on_rover + line) == :driven
    expect distance(route.end().pose.position, line[line.size - 1]) < 0.2
    for step in route.steps {
      place = step.pose.position
      is_far = max(distance(place, rover.position), distance(place, start)) >= 5.0
      expect step.action is not :fly(_)
      expect not is_far or way.cross(place - start).abs() <= 0.2
    }
  }
}

// Some lines, each of which starts beside the rover and has points 2 m apart or less, or else
// starts far from it and has points that are farther apart.
fn unchanged_drawing(edit rng: random.Rng, layout: Layout) -> List<Line> {
  var lines = List<Line>()
  for i in 0..6 {
    here = drive_of(layout, lines).route.end().pose.position
    is_joined = i % 3 != 2
    var places: List<Point> = [here + direction(rng.float() * tau) * 1.45]
    if not is_joined {
      places = [point((here.x + 24.0).floor_mod(48.0), rng.float() * 24.0)]
    }

    var heading = rng.float() * tau
    for _ in 0..8 {
      heading += rng.normal() * 0.5
      gap = if is_joined { 0.3 + 1.68 * rng.float() } else { 5.0 }
      places.push(places[places.size - 1] + direction(heading) * gap)
    }

    lines.push(Line.through(places))
  }

  lines
}

// These figures come from before the rover joined a line partway between two points, and before it
// had to roll half a meter.
test "old drawings keep their tracks, if no line from beside the rover has points over 2 m apart" {
  var rng = random.new(1), count = 0, sum = 0.0
  for site in Site.all {
    for _ in 0..10 {
      steps = drive_of(Layout(site), unchanged_drawing(edit rng, Layout(site))).route.steps
      count += steps.size
      sum += steps.sum(step => step.pose.position.x + 2.0 * step.pose.position.y)
    }
  }

  // Rounding puts some of these points a hair over 2 m apart.
  for centimeters in 0..100 {
    line = List.filled_by(4, i => point(3.5 + F64(centimeters) / 100.0 + 2.0 * F64(i), 18.2))
    steps = drive_of(Layout(:meridiani), [Line.through(line)]).route.steps
    count += steps.size
    sum += steps.sum(step => step.pose.position.x + 2.0 * step.pose.position.y)
  }

  expect count == 157_950 and sum.is_near(7087234.143, 1e-3)
}

// These sums come from then too.
test "the opening Loops, and a level line with a point at every meter, give the picture they did" {
  set_time_limit(120s)
  (site, places, wanted) = each(
    (Site.jezero, Figure.loops.line(), 296_214_800),
    (Site.meridiani, List.filled_by(31, i => point(4.0 + F64(i), 18.0)), 4_201_178_880),
  )

  var ground = survey(site), sum: u32 = 0
  steps = drive_of(Layout(site), [Line.through(places)]).route.steps
  ground.press(frames_of(steps, site.drifts()), spell("Mars").tread)
  picture = ground.develop(Sun {}) else panic("it's new")
  for byte in picture.pixels { sum = sum *% 31 +% u32(byte) }
  expect Int(sum) == wanted
}
