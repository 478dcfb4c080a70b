// Compares how the rover goes round each rock with how its line does.
import math { pi, tau }
import random
import ./chassis { reach }
import ./drawing { Line, drive_of }
import ./field { Spot }
import ./geometry { Disc, Point, Pose, direction, distance, point }
import ./layout { Layout }
import ./pilot { follow }
import ./rings { keep_out }
import ./route { Route }
import ./sites { Site, parking, parking_among }

// The clockwise angle that a rock sees between each place and the next.
fn turns_round(rock: Disc, places: [Point]) -> List<F64> {
  List.filled_by(max(places.size - 1, 0), i => {
    (a, b) = (places[i] - rock.center, places[i + 1] - rock.center)
    (a.x * b.y - a.y * b.x).atan2(a.x * b.x + a.y * b.y)
  })
}

// A slow model, which walks the line by 5 mm and leaves out what's on the stone. It's none if the
// line crosses so near the middle that it can't tell which way is shorter.
fn turn_as_drawn(rock: Disc, line: [Point]) -> F64? {
  var walked: List<Point> = [line[0]]
  for i in 1..line.size {
    count = (distance(line[i - 1], line[i]) / 0.005).to_int_clamped() + 1
    for n in 1..=count { walked.push(line[i - 1].mix(line[i], F64(n) / F64(count))) }
  }

  turns = turns_round(rock, walked.filter(place => distance(place, rock.center) >= rock.radius))
  if turns.any(turn => turn.abs() > pi - 0.03) { none } else { turns.sum(turn => turn) }
}

// An end in another rock's ring is moved by that rock, so this one sees it where the track has it.
// If the line is undriven, it has nothing to go by.
fn seen_from(rock: Disc, rocks: [Disc], line: [Point], track: [Point]) -> List<Point>? {
  rings = rocks.filter(other => other != rock).map(keep_out)
  var seen: List<Point> = line
  if rings.any(ring => ring.covers(line[0])) { seen.insert(0, try track.first()) }
  if rings.any(ring => ring.covers(line[line.size - 1])) { seen.push(try track.last()) }
  seen
}

// A line that wanders round a rock, on its stone, inside its ring and beyond. It may have a hand's
// many points, or the few that the keys give.
fn wander_round(edit rng: random.Rng, rock: Disc) -> List<Point> {
  (count, stride) = if rng.below(2) == 0 { (40, 0.3) } else { (2 + rng.below(5), 3.0) }
  drift = (rng.float() - 0.5) * stride
  var line = List<Point>(), angle = rng.float() * tau, radius = rng.float() * 6.0
  for _ in 0..count {
    line.push(rock.center + direction(angle) * radius)
    angle += drift + (rng.float() - 0.5) * stride
    radius = (radius + rng.normal() * stride).abs()
  }

  Line.through(line).places()
}

test "the rover goes round every rock the same way as its line, and as far" (
  site: Site,
  seed: u32,
) {
  set_time_limit(120s)
  var rng = random.new(seed), route = Route(site.rocks(), parking)
  rock = route.rocks[rng.below(route.rocks.size)]
  for i in 0..4 {
    // Every other line starts near the rover, and so goes on from its tracks.
    (here, earlier) = (route.end().pose.position, route.steps.size)
    near = here + direction(rng.float() * tau) * 1.4
    line = if i % 2 == 0 {
      wander_round(edit rng, rock)
    } else {
      [near] + wander_round(edit rng, rock)
    }

    outcome = follow(edit route, line)
    if outcome == :too_short { continue }

    steps = route.steps[earlier..].filter(step => step.action is not :fly(_))
    track = steps.map(step => step.pose.position)
    drawn = if distance(line[0], here) <= 1.5 { [here] + line } else { line }
    expect outcome == :driven or route.steps.size == earlier
    for other in route.rocks {
      expect track.all(place => distance(place, other.center) >= other.radius + reach)
      seen = seen_from(other, route.rocks, drawn, track) else continue
      wanted = turn_as_drawn(other, seen) else continue

      // A line that's undriven may have gone round for up to a meter of the ring.
      slack = if outcome == :driven { 0.15 } else { 0.35 }
      expect turns_round(other, track).sum(turn => turn).is_near(wanted, slack)
    }
  }
}

test "round the smallest stone, a drive is about 6 times its line, or nearly 10 times across it" {
  (stride, times) = each((0.66, 5.8), (3.1, 9.3))
  line = Line.through(List.filled_by(30, i => point(3.7, 15.0) + direction(F64(i) * stride) * 0.51))
  meters = drive_of(Layout(:jezero), [line]).route.end().meters
  expect (meters * 100.0 / F64(line.centimeters())).is_near(times, 0.4)
  expect Site.all.all(site => site.rocks().all(rock => rock.radius >= 0.5))
}

// Some of Ares Vallis's rocks, each so near an earlier one that their rings overlap or nearly do.
fn crowd(edit rng: random.Rng) -> List<Disc> {
  var rocks = List<Disc>()
  for rock in Site.ares.rocks()[rng.below(5)..][..2 + rng.below(4)] {
    beside = if rocks.is_empty() { point(24.0, 12.0) } else { rocks[rng.below(rocks.size)].center }
    center = beside + direction(rng.float() * tau) * (rng.float() * 8.0)
    rocks.push(Disc { ..rock, center: Spot.near(center).place() })
  }

  rocks
}

// A line that starts and ends well clear of the rocks, and has a few corners among them.
fn pass_by(edit rng: random.Rng, rocks: [Disc]) -> List<Point> {
  var line = List<Point>()
  count = 3 + rng.below(3)
  for i in 0..count {
    gap = if i == 0 or i == count - 1 { 40.0 } else { rng.float() * 5.0 }
    line.push(rocks[rng.below(rocks.size)].center + direction(rng.float() * tau) * gap)
  }

  line
}

fn side_of(from: Point, to: Point, place: Point) -> Bool {
  (to.x - from.x) * (place.y - from.y) > (to.y - from.y) * (place.x - from.x)
}

// Whether the line goes between two rocks whose rings overlap, or has a corner on a stone, which
// may take it between them by the shorter way.
fn may_go_between(rocks: [Disc], line: [Point]) -> Bool {
  if rocks.any(rock => line.any(place => rock.covers(place))) { return true }
  for n, a in rocks {
    for b in rocks[..n] {
      if distance(a.center, b.center) > a.radius + b.radius + 5.1 { continue }
      for i in 1..line.size {
        (from, to) = (line[i - 1], line[i])
        if side_of(from, to, a.center) != side_of(from, to, b.center)
            and side_of(a.center, b.center, from) != side_of(a.center, b.center, to) {
          return true
        }
      }
    }
  }

  false
}

fn touch(a: Disc, b: Disc) -> Bool {
  a != b and distance(a.center, b.center) < a.radius + b.radius
}

test "among crowded rocks, a line that doesn't go between them is driven" (seed: u32) {
  set_time_limit(120s)
  var rng = random.new(seed)
  rocks = crowd(edit rng)
  for _ in 0..4 {
    line = pass_by(edit rng, rocks)
    if may_go_between(rocks, line) { continue }
    var route = Route(rocks, parking_among(rocks))
    expect follow(edit route, line) == :driven
    expect distance(route.end().pose.position, line[line.size - 1]) < 0.2
  }
}

test "among crowded rocks, a line that's driven goes round each as it was drawn" (seed: u32) {
  set_time_limit(120s)
  var rng = random.new(seed)
  rocks = crowd(edit rng)
  for i in 0..4 {
    line = if i % 2 == 0 { pass_by(edit rng, rocks) } else { wander_round(edit rng, rocks[0]) }
    var route = Route(rocks, Pose { position: point(-99.0, 0.0), heading: 0.0 })
    if follow(edit route, line) != :driven { continue }

    // The model has no answer for an end on a stone, or a corner on stones that touch.
    (first, last) = (line[0], line[line.size - 1])
    heaped = rocks.filter(rock => rocks.any(other => touch(rock, other)))
    if rocks.any(rock => rock.covers(first) or rock.covers(last)) { continue }
    if heaped.any(rock => line.any(place => rock.covers(place))) { continue }

    track = route.steps[1..].filter(it => it.action is not :fly(_)).map(it => it.pose.position)
    for rock in rocks {
      is_hidden = rocks.any(
        other => other != rock
          and distance(rock.center, other.center) + rock.radius < other.radius + 0.001
      )
      if is_hidden { continue }
      wanted = turn_as_drawn(rock, [track[0]] + line + [track[track.size - 1]]) else continue
      expect turns_round(rock, track).sum(turn => turn).is_near(wanted, 0.15)
    }
  }
}

test "any line squeezes between two rocks whose rings overlap by less than 25 cm" (seed: u32) {
  set_time_limit(120s)
  var rng = random.new(seed)
  first = Disc { center: point(20.0, 12.0), radius: 0.5 + rng.float() }
  radius = 0.5 + rng.float()
  gap = first.radius + radius + 5.1 - 0.249 * rng.float()
  rocks = [first, Disc { center: first.center + direction(rng.float() * tau) * gap, radius }]
  var route = Route(rocks, parking_among(rocks))
  expect follow(edit route, pass_by(edit rng, rocks)) == :driven
}
