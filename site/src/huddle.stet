// Rocks whose rings overlap. The rover has to go round them together, along their outline.
import math { tau }
import ./geometry { Disc, Point, angle_of, direction, distance }
import ./path { spacing }
import ./rings { keep_out }

// The rover can squeeze between two rings that overlap by less than this, so they stay apart.
const squeeze = 0.25

// Each ring overlaps another of them, unless there's just one.
pub data Huddle { rocks: List<Disc>, rings: List<Disc> }

// A rock that's wholly under another makes no difference to the rover, and is left out.
pub fn huddles_of(rocks: [Disc]) -> List<Huddle> {
  var groups = List<List<Disc>>()
  for i, rock in rocks {
    if rocks[..i].has(rock) or rocks.any(other => other != rock and is_under(rock, other)) {
      continue
    }

    var joined: List<Disc> = [rock], apart = List<List<Disc>>()
    for group in groups {
      if group.any(other => overlap(keep_out(rock), keep_out(other)) >= squeeze) {
        joined.extend(group)
      } else {
        apart.push(group)
      }
    }

    groups = apart + [joined]
  }

  groups.map(group => Huddle { rocks: group, rings: group.map(keep_out) })
}

fn is_under(rock: Disc, other: Disc) -> Bool {
  distance(rock.center, other.center) + rock.radius <= other.radius + 1e-9
}

fn overlap(a: Disc, b: Disc) -> F64 { a.radius + b.radius - distance(a.center, b.center) }

pub fn Huddle.covers(self, place: Point) -> Bool { @rings.any(ring => ring.covers(place)) }

// How far a place is inside the ring that it's deepest in.
pub fn Huddle.depth_at(self, place: Point) -> F64 {
  var depth = 0.0
  for ring in @rings {
    depth = max(depth, ring.radius - distance(ring.center, place))
  }

  depth
}

// Closed loops of points, with the rings on their right. One goes round them all, and there's
// another round any clearing that they shut in.
pub fn Huddle.outlines(self) -> List<List<Point>> {
  arcs = @rings.flat_map(ring => open_arcs(ring, @rings))
  var unused = copy arcs, outlines = List<List<Point>>()
  while unused.pop() is some(first) {
    var outline = first.points(), last = copy first
    loop {
      onward = arcs.filter(arc => arc.ring != last.ring)
      last = onward.min_by(arc => distance(arc.at(0.0), last.at(1.0))) else break
      if not unused.has(last) { break }
      outline.append(last.points())
      unused.retain(arc => arc != last)
    }

    outlines.push(outline)
  }

  outlines
}

// Part of a ring's edge, which runs clockwise.
data Arc { ring: Disc, start: F64, sweep: F64 }

fn Arc.at(self, share: F64) -> Point {
  @ring.center + direction(@start + @sweep * share) * @ring.radius
}

// Its end is left for the next arc to begin with.
fn Arc.points(self) -> List<Point> {
  count = (@sweep * @ring.radius / spacing).to_int_clamped(0) + 1
  List.filled_by(count, i => @at(F64(i) / F64(count)))
}

// The parts of a ring's edge that aren't inside any other ring.
fn open_arcs(ring: Disc, rings: [Disc]) -> List<Arc> {
  covered = rings
    .filter(other => other != ring and overlap(ring, other) > 0.0)
    .map(other => arc_inside(ring, other))
  covered.filter_map(arc => {
    start = arc.start + arc.sweep
    if covered.any(other => other != arc and (start - other.start).floor_mod(tau) < other.sweep) {
      return none
    }

    Arc { ring, start, sweep: try covered.map(next => (next.start - start).floor_mod(tau)).min() }
  })
}

fn arc_inside(ring: Disc, other: Disc) -> Arc {
  gap = distance(ring.center, other.center)
  cosine = (ring.radius.powi(2) + gap.powi(2) - other.radius.powi(2)) / (2.0 * ring.radius * gap)

  // Where the two only just touch, rounding may take the cosine past 1.
  half = min(cosine, 1.0).acos()
  Arc { ring, start: angle_of(other.center - ring.center) - half, sweep: 2.0 * half }
}
