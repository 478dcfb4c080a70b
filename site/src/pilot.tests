import math { pi, tau }
import random
import ./detour { line_through }
import ./figures { Figure }
import ./geometry { Disc, direction, disc, point }
import ./sites { Site, parking }

fn driven(line: [Point], rocks: [Disc] = []) -> Route {
  var route = Route(rocks, Pose { position: point(0.0, 0.0), heading: 0.0 })
  expect follow(edit route, line) == :driven
  route
}

fn flies(route: Route) -> Bool { route.steps.any(step => step.action is :fly(_)) }

fn circle(radius: F64) -> List<Point> {
  List.filled_by(201, i => point(20.0, 0.0) + direction(F64(i) * tau / 200.0) * radius)
}

test "a square corner becomes one quarter turn, right at the corner" {
  route = driven([point(0.0, 0.0), point(10.0, 0.0), point(10.0, 8.0)])
  end = route.end()
  expect end.spins == 1 and end.meters.is_near(18.0, 1e-6)
  expect end.pose.heading.is_near(pi / 2.0, 1e-6)
  for step in route.steps.filter(it => it.action is :roll(:spin(_))) {
    expect distance(step.pose.position, point(10.0, 0.0)) < 1e-6
  }
}

test "a line that doubles back becomes a half turn" {
  end = driven([point(0.0, 0.0), point(10.0, 0.0), point(4.0, 0.0)]).end()
  expect end.spins == 1 and end.meters.is_near(16.0, 1e-6)
}

test "a circle that the steering allows is all arcs, and stays on the line" {
  radius = each(2.7, 4.0, 9.0)
  route = driven(circle(radius))
  expect route.end().spins == 0
  for step in route.steps.filter(it => it.action is :roll(_)) {
    expect distance(step.pose.position, point(20.0, 0.0)).is_near(radius, 0.12)
  }
}

expect driven(circle(each(2.3, 1.5, 0.8))).end().spins >= 2

test "a shaky hand doesn't make the rover stop and turn" (shakes: List<Bool>) {
  line =
    List.filled_by(60, i => point(F64(i) * 0.3, if shakes.get(i) == true { 0.08 } else { 0.0 }))
  expect driven(line).end().spins == 0
}

test "a line from the rover is driven on, and any other is flown to" {
  expect not flies(driven([point(1.0, 1.0), point(9.0, 0.0)]))
  route = driven([point(2.0, 1.0), point(9.0, 1.0)])
  expect flies(route) and route.end().meters.is_near(7.0, 1e-6)
}

test "the rover swerves round a rock without stopping" {
  end = driven([point(0.0, 0.0), point(24.0, 0.0)], [disc(12.0, each(0.0, 1.0, -2.0, 3.2), 1.0)])
    .end()
  expect end.spins == 0 and distance(end.pose.position, point(24.0, 0.0)) < 1e-6
}

test "a dot, or a line on a rock, goes nowhere" {
  var route = Route([disc(20.0, 5.0, 1.0)], parking)
  expect follow(edit route, []) == :too_short
  expect follow(edit route, [point(9.0, 9.0), point(9.3, 9.0)]) == :too_short
  expect follow(edit route, [point(18.0, 5.0), point(22.0, 5.0)]) == :blocked
  expect route.steps.size == 1
}

test "each figure turns on the spot only at its corners, even among the first site's rocks" {
  rocks = each(List<Disc>(), Site.jezero.rocks())
  expect Figure.all.map(figure => driven(figure.line(), rocks).end().spins) == [0, 1, 4, 0]
}

test "every figure can be driven at every site" {
  var route = Route(each(Site.all).rocks(), parking)
  expect follow(edit route, each(Figure.all).line()) == :driven
}

test "a line that wanders among the rocks is driven to its end" (
  site: Site,
  places: List<(u8, u8)>,
) {
  var route = Route(site.rocks(), parking)
  goal = point(47.5, 23.5)
  expect follow(edit route, [point(0.5, 23.5)] + line_through(places) + [goal]) == :driven
  expect distance(route.end().pose.position, goal) < 0.2
}

// A hand's line of about 100 m, which curls at random.
fn scribble(edit rng: random.Rng, start: Point) -> List<Point> {
  var line: List<Point> = [start], heading = rng.float() * tau, curl = 0.0
  for _ in 0..200 {
    curl = 0.8 * curl + 0.15 * rng.normal()
    heading += curl
    next = line[line.size - 1] + direction(heading) * (0.3 + 0.4 * rng.float())
    line.push(next.max(point(0.0, 0.0)).min(point(48.0, 24.0)))
  }

  line
}

test "scribbles never strand the rover, or steer a wheel past 45 degrees on an arc" (
  site: Site,
  seed: u32,
) {
  var rng = random.new(seed), route = Route(site.rocks(), parking)
  for _ in 0..3 {
    line = scribble(edit rng, route.end().pose.position)
    expect follow(edit route, line) == :driven
  }

  for step in route.steps.filter(it => it.action is :roll(:arc(_, _))) {
    expect chassis.Hub.all.all(hub => step.steering(hub).abs() < pi / 4.0)
  }
}
