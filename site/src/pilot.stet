// Turns a drawn line into arcs and turns on the spot. The pilot only proposes moves. A Move can't
// steer too tightly, and a Route refuses one that nears a rock.
import ./chassis { move_toward, tightest_radius }
import ./detour { around_rocks }
import ./geometry { Disc, Point, Pose, angle_of, distance }
import ./joining { course_along }
import ./path { evenly_spaced, spacing }
import ./rings { enters_ring }
import ./route { Route }

// Half a meter, less a micrometer so that rounding can't decide a line that rolls just that far.
const least_roll = 0.499999

// These are counted in points of a path.
const shortest_path = 5
const bend_span = 5
const corner_gap = 7
const lookahead = 8

// The pilot looks again after this many meters.
const stride = 0.16

// A line is `blocked` by a stone that it's on or beside, and has `no_room` between two rocks.
pub type Outcome = driven | too_short | blocked | no_room

// A line is driven to its end or not at all, so one that's undriven prints nothing.
pub fn follow(edit route: Route, line: [Point]) -> Outcome {
  claim route.extends(old route)
  claim if result != :driven { identical(route, old route) }

  // The rover rolls half a meter along a line that's driven, to within a micrometer.
  claim if result == :driven { route.end().meters - old route.end().meters >= 0.499999 }

  count = route.steps.size
  outcome = drive_along(edit route, line)
  if outcome != :driven { route.cut_back(count) }
  outcome
}

// This leaves its steps on the route, even if it doesn't get to the end of the line.
fn drive_along(edit route: Route, line: [Point]) -> Outcome {
  claim route.extends(old route)
  claim if result == :driven { route.end().meters - old route.end().meters >= 0.499999 }

  if evenly_spaced(line).size < shortest_path { return :too_short }
  (rover, meters) = (route.end().pose.position, route.end().meters)
  course = course_along(line, rover, route.rocks) else return :too_short
  path = around_rocks(course, route.rocks)
  if path.size < shortest_path { return :blocked }

  ends = corners(path) + [path.size - 1]
  if not course.is_joined() and not route.fly_to(landing_on(path[..ends[0] + 1])) {
    return :no_room
  }

  if not follow_legs(edit route, path, ends) { return :no_room }
  if route.end().meters - meters >= least_roll { return :driven }

  // A line that doubles back can be long enough, and still end before the rover has set off.
  if enters_ring(line, route.rocks) { :blocked } else { :too_short }
}

// The sky crane sets the rover down at the start of the first leg, facing along it.
fn landing_on(leg: [Point]) -> Pose {
  Pose { position: leg[0], heading: angle_of(leg[min(bend_span, leg.size - 1)] - leg[0]) }
}

// The tightest point of each bend that's too tight to steer. Driving right up to it gives one clean
// turn on the spot, where chasing the line round it would give several small ones.
fn corners(path: [Point]) -> List<Int> {
  bends = List.filled_by(path.size, i => bend_at(path, i))
  too_tight = List.filled_by(path.size, i => i).filter(i => bends[i] > 1.0 / tightest_radius)
  var found = List<Int>()
  for i in too_tight.sorted_by(at => -bends[at]) {
    if found.all(other => (other - i).abs() >= corner_gap) { found.push(i) }
  }

  found.sorted()
}

// The curvature at a point, judged from the stretch before it and the stretch after it. They're
// long enough that a shaky hand doesn't count.
fn bend_at(path: [Point], i: Int) -> F64 {
  if i < bend_span or i + bend_span >= path.size { return 0.0 }
  (before, after) = (path[i] - path[i - bend_span], path[i + bend_span] - path[i])
  distance(before, after) / (F64(bend_span) * spacing).powi(2)
}

// A leg runs from one of the `ends` to the next. Returns false if a rock is in the way.
fn follow_legs(edit route: Route, path: [Point], ends: [Int]) -> Bool {
  claim route.extends(old route)

  var start = 0
  for end in ends {
    if not follow_leg(edit route, path[start..end + 1]) { return false }
    start = end
  }

  true
}

// Chases a point that stays a little way ahead on the leg. Returns false if a rock is in the way.
fn follow_leg(edit route: Route, leg: [Point]) -> Bool {
  claim route.extends(old route)

  for target in leg[min(lookahead, leg.size - 1)..] {
    while distance(route.end().pose.position, target) > F64(lookahead - 1) * spacing {
      if not approach(edit route, target, stride) { return false }
    }
  }

  end = leg[leg.size - 1]
  distance(route.end().pose.position, end) < spacing or approach(edit route, end, F64.infinity())
}

// Drives toward a target for up to `limit` meters, after turning on the spot if that's needed.
fn approach(edit route: Route, target: Point, limit: F64) -> Bool {
  seen = route.end().pose.to_rover(target)
  match move_toward(seen) {
    :arc(length, curvature) => route.drive(:arc(min(length, limit), curvature))
    :spin(angle) => route.drive(:spin(angle)) and route.drive(:arc(min(seen.length(), limit), 0.0))
  }
}
