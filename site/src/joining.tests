// How the rover gets onto a line that starts beside it.
import math { tau }
import random
import ./drawing { Line, drive_of }
import ./geometry { Point, Pose, direction, distance, point }
import ./layout { Layout }
import ./pilot { follow }
import ./route { Route }

test "a level line of two points beside the rover is driven level, with no sky crane" {
  first = each(List<Point>(), [point(4.0, 19.5)])
  line = Line.through(first + [point(4.0, 18.0), point(34.0, 18.0)])
  route = drive_of(Layout(:meridiani), [line]).route
  expect route.end().pose.position.x.is_near(34.0, 0.01)
  for step in route.steps {
    expect step.action is not :fly(_)
    expect step.pose.position.x < 9.0 or 17.8 <= step.pose.position.y <= 18.2
  }
}

test "from 5 m on, the rover is within 20 cm of a straight line, however few its points" (
  seed: u32,
) {
  var rng = random.new(seed)
  for gap in [0.3, 1.0, 2.0, 2.0 * rng.float() + 0.3, 2.01, 3.0 + 9.0 * rng.float(), 30.0] {
    rover = Pose { position: point(0.0, 0.0), heading: rng.float() * tau }
    start = direction(rng.float() * tau) * min(rng.float() * 2.0, 1.4999)
    way = direction(rng.float() * tau)
    line = List.filled_by((12.0 / gap).to_int_clamped() + 2, i => start + way * (gap * F64(i)))
    on_rover = [rover.position][..rng.below(2)]

    var route = Route([], rover)
    expect follow(edit route, on_rover + line) == :driven
    expect distance(route.end().pose.position, line[line.size - 1]) < 0.2
    for step in route.steps {
      place = step.pose.position
      is_far = max(distance(place, rover.position), distance(place, start)) >= 5.0
      expect step.action is not :fly(_)
      expect not is_far or way.cross(place - start).abs() <= 0.2
    }
  }
}
