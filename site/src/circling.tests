// Compares how the rover goes round each rock with how its line does.
import math { pi, tau }
import random
import ./chassis { reach }
import ./detour { keep_out }
import ./drawing { Line, drive_of }
import ./geometry { Disc, Point, direction, distance, point }
import ./layout { Layout }
import ./pilot { follow }
import ./route { Route }
import ./sites { Site, parking }

// The clockwise angle that a rock sees between each place and the next.
fn turns_round(rock: Disc, places: [Point]) -> List<F64> {
  List.filled_by(max(places.size - 1, 0), i => {
    (a, b) = (places[i] - rock.center, places[i + 1] - rock.center)
    (a.x * b.y - a.y * b.x).atan2(a.x * b.x + a.y * b.y)
  })
}

// A slow model, which walks the line by 5 mm and leaves out what's on the stone. It's none if the
// line crosses so near the middle that it can't tell which way is shorter.
fn turn_as_drawn(rock: Disc, line: [Point]) -> F64? {
  var walked: List<Point> = [line[0]]
  for i in 1..line.size {
    count = (distance(line[i - 1], line[i]) / 0.005).to_int_clamped() + 1
    for n in 1..=count { walked.push(line[i - 1].mix(line[i], F64(n) / F64(count))) }
  }

  turns = turns_round(rock, walked.filter(place => distance(place, rock.center) >= rock.radius))
  if turns.any(turn => turn.abs() > pi - 0.03) { none } else { turns.sum(turn => turn) }
}

// An end in another rock's ring is moved by that rock, so this one sees it where the track has it.
// If the line was refused, it has nothing to go by.
fn seen_from(rock: Disc, rocks: [Disc], line: [Point], track: [Point]) -> List<Point>? {
  rings = rocks.filter(other => other != rock).map(keep_out)
  var seen: List<Point> = line
  if rings.any(ring => ring.covers(line[0])) { seen.insert(0, try track.first()) }
  if rings.any(ring => ring.covers(line[line.size - 1])) { seen.push(try track.last()) }
  seen
}

// A line that wanders round a rock, on its stone, inside its ring and beyond. It may have a hand's
// many points, or the few that the keys give.
fn wander_round(edit rng: random.Rng, rock: Disc) -> List<Point> {
  (count, stride) = if rng.below(2) == 0 { (40, 0.3) } else { (2 + rng.below(5), 3.0) }
  drift = (rng.float() - 0.5) * stride
  var line = List<Point>(), angle = rng.float() * tau, radius = rng.float() * 6.0
  for _ in 0..count {
    line.push(rock.center + direction(angle) * radius)
    angle += drift + (rng.float() - 0.5) * stride
    radius = (radius + rng.normal() * stride).abs()
  }

  Line.through(line).places()
}

test "the rover goes round every rock the same way as its line, and as far" (
  site: Site,
  seed: u32,
) {
  set_time_limit(120s)
  var rng = random.new(seed), route = Route(site.rocks(), parking)
  rock = route.rocks[rng.below(route.rocks.size)]
  for i in 0..4 {
    // Every other line starts near the rover, and so goes on from its tracks.
    (here, earlier) = (route.end().pose.position, route.steps.size)
    near = here + direction(rng.float() * tau) * 1.4
    line = if i % 2 == 0 {
      wander_round(edit rng, rock)
    } else {
      [near] + wander_round(edit rng, rock)
    }

    outcome = follow(edit route, line)
    if outcome == :too_short { continue }

    steps = route.steps[earlier..].filter(step => step.action is not :fly(_))
    track = steps.map(step => step.pose.position)
    drawn = if distance(line[0], here) <= 1.5 { [here] + line } else { line }
    expect outcome == :driven or route.steps.size == earlier
    for other in route.rocks {
      expect track.all(place => distance(place, other.center) >= other.radius + reach)
      seen = seen_from(other, route.rocks, drawn, track) else continue
      wanted = turn_as_drawn(other, seen) else continue

      // A line that's refused may have gone round for up to a meter of the ring.
      slack = if outcome == :driven { 0.15 } else { 0.35 }
      expect turns_round(other, track).sum(turn => turn).is_near(wanted, slack)
    }
  }
}

// Old links have to keep their tracks. These figures come from before the rover went by the side
// that was drawn, for lines that it already drove on that side, or that have no side.
test "lines among the rocks, even through their middles, keep the tracks that they had" {
  drawn: List<List<(F64, F64)>> = [
    [(1.0, 12.0), (47.0, 12.0)],
    [(47.0, 13.0), (1.0, 13.0)],
    [(23.5, 23.0), (23.5, 1.0)],
    [(23.0, 2.0), (23.0, 23.0)],
    [(19.5, 16.0), (27.5, 8.0)],
    [(28.5, 8.5), (47.0, 23.5)],
    [(19.0, 12.0), (26.5, 12.0), (26.5, 16.5)],
    [(28.0, 12.0), (20.5, 12.0), (20.5, 16.0)],
  ]

  lines = drawn.map(places => Line.through(places.map(((x, y)) => point(x, y))))

  steps = drive_of(Layout(:ares), lines).route.steps
  expect steps.size == 6711
  expect steps
    .sum(step => step.pose.position.x + 2.0 * step.pose.position.y)
    .is_near(350012.717, 1e-3)
}

test "round the smallest stone, a drive is about 6 times its line, or nearly 10 times across it" {
  (stride, times) = each((0.66, 5.8), (3.1, 9.3))
  line = Line.through(List.filled_by(30, i => point(3.7, 15.0) + direction(F64(i) * stride) * 0.51))
  meters = drive_of(Layout(:jezero), [line]).route.end().meters
  expect (meters * 100.0 / F64(line.centimeters())).is_near(times, 0.4)
  expect Site.all.all(site => site.rocks().all(rock => rock.radius >= 0.5))
}
