// How the rover gets onto a line that starts beside it.
import ./drawing { Line, drive_of }
import ./geometry { Point, point }
import ./layout { Layout }

test "a level line of two points beside the rover is driven level, with no sky crane" {
  first = each(List<Point>(), [point(4.0, 19.5)])
  line = Line.through(first + [point(4.0, 18.0), point(34.0, 18.0)])
  route = drive_of(Layout(:meridiani), [line]).route
  expect route.end().pose.position.x.is_near(34.0, 0.01)
  for step in route.steps {
    expect step.action is not :fly(_)
    expect step.pose.position.x < 9.0 or 17.8 <= step.pose.position.y <= 18.2
  }
}
