import math { pi, tau }
import random
import ./figures { Figure }
import ./geometry { direction, disc, point }
import ./samples { line_through }
import ./sites { Site, parking }
import ./sweep { Sweep }

fn driven(line: [Point], rocks: [Disc] = []) -> Route {
  var route = Route(rocks, Pose { position: point(0.0, 0.0), heading: 0.0 })
  expect follow(edit route, line) == :driven
  route
}

fn flies(route: Route) -> Bool { route.steps.any(step => step.action is :fly(_)) }

fn circle(radius: F64) -> List<Point> {
  List.filled_by(201, i => point(20.0, 0.0) + direction(F64(i) * tau / 200.0) * radius)
}

test "a square corner becomes one quarter turn, right at the corner" {
  route = driven([point(0.0, 0.0), point(10.0, 0.0), point(10.0, 8.0)])
  end = route.end()
  expect end.spins == 1 and end.meters.is_near(18.0, 1e-6)
  expect end.pose.heading.is_near(pi / 2.0, 1e-6)
  for step in route.steps.filter(it => it.action is :roll(:spin(_))) {
    expect distance(step.pose.position, point(10.0, 0.0)) < 1e-6
  }
}

test "a line that doubles back becomes a half turn" {
  end = driven([point(0.0, 0.0), point(10.0, 0.0), point(4.0, 0.0)]).end()
  expect end.spins == 1 and end.meters.is_near(16.0, 1e-6)
}

test "a circle that the steering allows is all arcs, and stays on the line" {
  radius = each(2.7, 4.0, 9.0)
  route = driven(circle(radius))
  expect route.end().spins == 0
  for step in route.steps.filter(it => it.action is :roll(_)) {
    expect distance(step.pose.position, point(20.0, 0.0)).is_near(radius, 0.12)
  }
}

expect driven(circle(each(2.3, 1.5, 0.8))).end().spins >= 2

// The turns on the spot in each of 40 circles that are swept as on the page, from any start and
// either way round. The pointer is seen every `gap` meters, and is `shake` inside or outside the
// line.
fn spins_when_swept(radius: F64, gap: F64, shake: F64 = 0.0) -> List<Int> {
  var rng = random.new(1), spins = List<Int>()
  for i in 0..40 {
    (start, way) = (rng.float() * tau, if i % 2 == 0 { 1.0 } else { -1.0 })
    places = List.filled_by((tau * radius / gap).to_int_clamped() + 1, n => {
      off = if rng.below(2) == 0 { shake } else { -shake }
      point(24.0, 12.0) + direction(start + way * F64(n) * gap / radius) * (radius + off)
    })

    var swept = Sweep(places[0], 100_000)
    for place in places[1..] { swept.extend(place) }
    spins.push(driven(swept.line.places()).end().spins)
  }

  spins
}

test "a steadily swept circle is all arcs from 2.7 m, or from 2.9 m if it's swept quickly" {
  (least, gap) = each((2.7, 0.04), (2.7, 0.32), (2.75, 0.5), (2.9, 0.8))
  expect spins_when_swept(least + each(0.0, 0.1, 0.5, 6.0), gap).max() == 0
}

test "with 3 cm of shake, a swept circle of 4 m has at most one turn, and one of 5 m has none" {
  gap = each(0.04, 0.32, 0.5, 0.8)
  expect spins_when_swept(4.0, gap, shake: 0.03).all(spins => spins <= 1)
  expect spins_when_swept(5.0, gap, shake: 0.03).max() == 0
}

test "a swept circle that's even slightly too tight always gets turns on the spot" {
  (radius, gap) = (each(2.49, 2.0, 1.2), each(0.04, 0.32, 0.8))
  expect spins_when_swept(radius, gap, shake: each(0.0, 0.03)).all(spins => spins >= 2)
}

test "a corner of 26 degrees or more is one turn on the spot, and one of up to 23 is rounded" {
  degrees = each(5, 15, 23, 26, 45, 90, 135, 179)
  onward = direction(F64(degrees * each(1, -1)).to_radians()) * 8.0

  // The corner may fall anywhere between two of the points that the pilot follows.
  for centimeters in 0..20 {
    corner = point(10.0 + F64(centimeters) / 100.0, 0.0)
    route = driven([point(0.0, 0.0), corner, corner + onward])
    expect route.end().spins == if degrees >= 26 { 1 } else { 0 }
    expect route.steps.any(step => distance(step.pose.position, corner) < 0.2)
  }
}

test "a short bend that's too tight is rounded if it turns by 25 degrees, and not by 45" {
  (radius, degrees) = (each(1.0, 1.5, 2.0, 2.3), each(25, 45))
  angle = F64(degrees).to_radians()
  bend = List.filled_by(30, i => {
    point(10.0, radius) + direction(F64(i) * angle / 29.0 - pi / 2.0) * radius
  })

  route = driven([point(0.0, 0.0)] + bend + [bend[29] + direction(angle) * 6.0])
  expect route.end().spins == if degrees == 45 { 1 } else { 0 }
}

test "doubling back by 60 cm in a straight line is ignored, and by 1.1 m is driven" {
  (back, spins) = each((0.6, 0), (1.1, 2))
  line = [point(0.0, 0.0), point(5.0, 0.0), point(5.0 - back, 0.0), point(10.0, 0.0)]
  expect driven(line).end().spins == spins
}

test "a shaky hand doesn't make the rover stop and turn" (shakes: List<Bool>) {
  line =
    List.filled_by(60, i => point(F64(i) * 0.3, if shakes.get(i) == true { 0.08 } else { 0.0 }))
  expect driven(line).end().spins == 0
}

test "a line from the rover is driven on, and any other is flown to" {
  expect not flies(driven([point(1.0, 1.0), point(9.0, 0.0)]))
  route = driven([point(2.0, 1.0), point(9.0, 1.0)])
  expect flies(route) and route.end().meters.is_near(7.0, 1e-6)
}

test "the rover swerves round a rock without stopping" {
  end = driven([point(0.0, 0.0), point(24.0, 0.0)], [disc(12.0, each(0.0, 1.0, -2.0, 3.2), 1.0)])
    .end()
  expect end.spins == 0 and distance(end.pose.position, point(24.0, 0.0)) < 1e-6
}

// The middle of a rock at Jezero, whose stone has a radius of 0.9 m and whose ring has one of 3.45
// m.
const boulder = point(37.6, 9.2)

// Part of a circle round it. Angles run clockwise from the east.
fn round_boulder(radius: F64, from: F64, turn: F64) -> List<Point> {
  List.filled_by(101, i => boulder + direction(from + turn * F64(i) / 100.0) * radius)
}

// Where the rover's middle is while it's rolling.
fn track_of(route: Route) -> List<Point> {
  route.steps.filter(it => it.action is :roll(_)).map(it => it.pose.position)
}

test "a hairpin round a rock is driven round it, without stopping" {
  line = [point(26.0, 6.7)] + round_boulder(2.5, -pi / 2.0, pi) + [point(26.0, 11.7)]
  route = driven(line, Site.jezero.rocks())
  expect track_of(route).any(place => place.x > 40.75)
  expect route.end().spins == 0 and route.end().meters.is_near(34.0, 0.5)
}

test "a circle inside a rock's ring is driven along the ring, as often as it was drawn" {
  (laps, meters) = each((1.0, 22.0), (-1.0, 22.0), (2.0, 43.0), (-2.0, 43.0))
  route = driven(round_boulder(2.0, 0.0, laps * tau), Site.jezero.rocks())
  track = track_of(route)
  expect route.end().spins == 0 and route.end().meters.is_near(meters, 0.5)
  expect track.all(place => distance(place, boulder).is_near(3.45, 0.1))
  expect (track[50].y - boulder.y) * laps > 0.0
}

test "half a circle inside a rock's ring is driven on the side that was drawn" {
  northward = each(1.0, -1.0)
  route = driven(round_boulder(2.0, pi, northward * pi), Site.jezero.rocks())
  expect route.end().spins == 0 and route.end().meters.is_near(11.0, 0.5)
  expect track_of(route).all(place => (boulder.y - place.y) * northward > -0.01)
}

test "a line that starts beside the rover passes a rock on its own side, and not the rover's" {
  var route = Route(Site.jezero.rocks(), Pose { position: point(33.5, 9.2), heading: 0.0 })
  expect follow(edit route, [point(34.0, 10.6), point(47.0, 9.0)]) == :driven
  expect not flies(route) and track_of(route).any(place => place.y > 12.5)
}

test "a circle that wobbles about a rock's ring loses none of its length" {
  phase = F64(each(0..8)) * tau / 8.0
  line = round_boulder(1.0, 0.0, tau).map(place => {
    offset = place - boulder
    boulder + offset * (3.45 + 0.3 * (2.0 * angle_of(offset) + phase).sin())
  })

  expect 21.5 < driven(line, Site.jezero.rocks()).end().meters < 23.0
}

test "a line over a stone passes it, one to it stops short, and one on it is undriven" {
  rocks = Site.jezero.rocks()
  over = driven([point(28.0, 9.7), point(47.0, 9.7)], rocks)
  expect over.end().spins == 0 and track_of(over).all(place => place.y > 9.6)
  stop = driven([point(26.0, 9.2), boulder], rocks).end().pose.position
  expect distance(stop, point(34.0, 9.2)) < 0.01
  var route = Route(rocks, parking)
  expect follow(edit route, [point(37.0, 9.2), point(38.2, 9.2)]) == :blocked
}

test "what's left of a line inside a ring is driven only if it's about a meter long" {
  (meters, outcome) = each((0.7, Outcome.blocked), (1.1, Outcome.driven))
  var route = Route(Site.jezero.rocks(), parking)
  line = [boulder + point(1.2, 0.0), boulder + direction(meters / 3.45) * 3.0]
  expect follow(edit route, line) == outcome
}

test "a dot, or a line on a rock, goes nowhere" {
  var route = Route([disc(20.0, 5.0, 1.0)], parking)
  expect follow(edit route, []) == :too_short
  expect follow(edit route, [point(9.0, 9.0), point(9.3, 9.0)]) == :too_short
  expect follow(edit route, [point(19.1, 5.0), point(20.9, 5.0)]) == :blocked
  expect route.steps.size == 1
}

test "a line that doubles back is driven if the rover rolls half a meter, wherever that is" {
  (meters, outcome) = each((0.49, Outcome.too_short), (0.5, Outcome.driven))
  var route = Route([], parking)
  for i in 0..10 {
    start = point(10.0 + 3.1 * F64(i), 7.3)
    line = [start, start + point(0.8, 0.0), start + point(meters, 0.0)]
    expect follow(edit route, line) == outcome
  }
}

// This goes by where the rover was, and not by the meters that its route counts.
fn meters_rolled(steps: [route.Step]) -> F64 {
  var meters = 0.0
  for i in 1..steps.size {
    if steps[i].action is :roll(_) {
      meters += distance(steps[i - 1].pose.position, steps[i].pose.position)
    }
  }

  meters
}

test "a small scrawl, anywhere near a rock or the rover, rolls half a meter or is undriven" (
  seed: u32,
) {
  var rng = random.new(seed), route = Route([disc(20.0, 10.0, 0.7)], parking)
  for _ in 0..20 {
    middle = point(20.0, 10.0) + direction(rng.float() * tau) * (rng.float() * 7.0)
    size = 0.3 + rng.float() * 1.5
    line = List.filled_by(2 + rng.below(4), _ => middle + direction(rng.float() * tau) * size)
    before = copy route
    if follow(edit route, line + line[..rng.below(2)]) == :driven {
      expect meters_rolled(route.steps[before.steps.size - 1..]) > 0.4999
    } else {
      expect route == before
    }
  }
}

test "each figure turns on the spot only at its corners, even among the first site's rocks" {
  rocks = each(List<Disc>(), Site.jezero.rocks())
  expect Figure.all.map(figure => driven(figure.line(), rocks).end().spins) == [0, 1, 4, 0]
}

test "every figure can be driven at every site" {
  var route = Route(each(Site.all).rocks(), parking)
  expect follow(edit route, each(Figure.all).line()) == :driven
}

test "a line that wanders among the rocks is driven to its end" (
  site: Site,
  places: List<(u8, u8)>,
) {
  var route = Route(site.rocks(), parking)
  goal = point(47.5, 23.5)
  expect follow(edit route, [point(0.5, 23.5)] + line_through(places) + [goal]) == :driven
  expect distance(route.end().pose.position, goal) < 0.2
}

// A hand's line of about 100 m, which curls at random.
fn scribble(edit rng: random.Rng, start: Point) -> List<Point> {
  var line: List<Point> = [start], heading = rng.float() * tau, curl = 0.0
  for _ in 0..200 {
    curl = 0.8 * curl + 0.15 * rng.normal()
    heading += curl
    next = line[line.size - 1] + direction(heading) * (0.3 + 0.4 * rng.float())
    line.push(next.max(point(0.0, 0.0)).min(point(48.0, 24.0)))
  }

  line
}

test "scribbles never strand the rover, or steer a wheel past 45 degrees on an arc" (
  site: Site,
  seed: u32,
) {
  var rng = random.new(seed), route = Route(site.rocks(), parking)
  for _ in 0..3 {
    line = scribble(edit rng, route.end().pose.position)
    expect follow(edit route, line) == :driven
  }

  for step in route.steps.filter(it => it.action is :roll(:arc(_, _))) {
    expect chassis.Hub.all.all(hub => step.steering(hub).abs() < pi / 4.0)
  }
}

test "no bend of a scribble is cut or overshot by as much as a meter" (seed: u32) {
  var rng = random.new(seed)
  line = scribble(edit rng, point(24.0, 12.0))[..60]
  passed = driven(line).steps.filter(it => it.action is :roll(_)).map(it => it.pose.position)
  expect line.all(drawn => passed.any(place => distance(place, drawn) < 1.0))
  expect passed.all(place => line.any(drawn => distance(place, drawn) < 1.0))
}

// No site has rocks this close together, until they're moved.
test "a line that's blocked partway leaves no steps" {
  start = Route([geometry.disc(20.0, 9.5, 1.0), geometry.disc(20.0, 14.5, 1.0)], sites.parking)
  line = [point(5.0, 12.0), point(35.0, 12.0)]
  var partway = copy start, route = copy start
  expect drive_along(edit partway, line) == :no_room and partway.end().meters > 5.0
  expect follow(edit route, line) == :no_room and route == start
}

// Their rings have a radius of 3.55 m, and overlap.
const neighbors = [disc(20.0, 10.0, 1.0), disc(24.0, 10.0, 1.0)]

test "a line beside two close rocks swerves round both, without stopping" {
  side = each(1.0, -1.0)
  y = 10.0 + side * each(0.3, 1.5, 3.0)
  route = driven([point(8.0, y), point(36.0, y)], neighbors)
  expect route.end().spins == 0 and distance(route.end().pose.position, point(36.0, y)) < 1e-6
  expect track_of(route).all(place => (place.y - 10.0) * side > 0.0)
}

test "a line through the middle of one rock takes the side that's left by its neighbor" {
  side = each(1.0, -1.0)
  rocks = [disc(20.0, 10.0, 1.0), disc(22.0, 10.0 + 4.0 * side, 1.0)]
  route = driven([point(8.0, 10.0), point(36.0, 10.0)], rocks)
  expect track_of(route).any(place => (10.0 - place.y) * side > 3.4)
}

test "a circle round two close rocks is driven round both, as often as it was drawn" {
  laps = each(1.0, -1.0, 3.0)
  line = List.filled_by(301, i => point(22.0, 10.0) + direction(F64(i) * laps * tau / 300.0) * 3.5)
  route = driven(line, neighbors)
  expect route.end().meters.is_near(30.5 * laps.abs(), laps.abs())
  expect (track_of(route)[50].y - 10.0) * laps > 0.0
}

test "a line goes between two rocks if there's room for the rover, and else is undriven" {
  (gap, outcome) = each((7.2, Outcome.driven), (6.6, Outcome.driven), (6.4, Outcome.no_room))
  var route = Route([disc(20.0, 10.0, 1.0), disc(20.0 + gap, 10.0, 1.0)], parking)
  x = 20.0 + gap / 2.0
  expect follow(edit route, [point(x, 2.0), point(x, 18.0)]) == outcome
  expect track_of(route).all(place => place.x.is_near(x, 1e-6))
}

test "a rock that's wholly under another, or just the same, makes no difference" {
  line = [point(8.0, 10.2), point(36.0, 10.2)]
  hidden = each(disc(20.0, 10.5, 0.5), disc(20.0, 10.0, 0.7), neighbors[0])
  expect driven(line, [hidden, neighbors[0]]).steps == driven(line, neighbors[..1]).steps
}

test "in a clearing that rocks shut in, a line keeps to the clearing's edge" {
  rocks = List.filled_by(8, i => Disc {
    center: point(24.0, 12.0) + direction(F64(i) * tau / 8.0) * 8.0,
    radius: 1.0,
  })

  line = List.filled_by(51, i => point(24.0, 12.0) + direction(F64(i) * pi / 50.0) * 6.0)
  route = driven(line, rocks)
  expect route.end().meters > 12.0
  expect track_of(route).all(place => distance(place, point(24.0, 12.0)) < 6.0 and place.y > 11.5)
}

test "at the field's edge, the rover still passes a rock on the side that was drawn" {
  route = driven([point(8.0, 0.5), point(36.0, 0.5)], [disc(20.0, 2.0, 1.0)])
  expect track_of(route).any(place => place.y < -1.4)
}
