// Bends a drawn line round the rocks in its way.
import ./chassis { reach }
import ./geometry { Disc, Point, angle_of, direction, distance, shortest_turn }

// The distance between the points of a line that's ready to follow, in meters.
pub const spacing = 0.2

// The rover cuts a bend slightly, so its line keeps this much farther from a rock than it has to.
const margin = 0.3

// The line starts to swerve this many points ahead of a rock that pushes it a meter aside.
const swerve_points = 12.0
const easing_rounds = 120

// The ground round a rock that a line may not cross.
pub fn keep_out(rock: Disc) -> Disc { Disc { ..rock, radius: rock.radius + reach + margin } }

// Evenly spaced points along the line, none of them near a rock. An end that's too near one is cut
// off, so there may be nothing left.
pub fn around_rocks(line: [Point], rocks: [Disc]) -> List<Point> {
  zones = rocks.map(keep_out)
  var path = List<Point>(), swerves = List<(Int, Int)>()
  var crossed: Disc? = none
  var depth = 0.0
  for place in evenly_spaced(line) {
    if zones.first_where(zone => zone.covers(place)) is some(zone) {
      crossed = zone
      depth = max(depth, zone.radius - distance(zone.center, place))
      continue
    }

    if crossed is some(zone) and path.last() is some(entry) {
      bypass = along_edge(zone, entry, place)
      lead = (depth.sqrt() * swerve_points).to_int_clamped(1, 30)
      swerves.push((path.size - lead, path.size + bypass.size + lead))
      path.append(bypass)
    }

    path.push(place)
    (crossed, depth) = (none, 0.0)
  }

  for (from, to) in swerves { ease(edit path, from, to, zones) }
  evenly_spaced(path)
}

// The line's two ends are kept, so the last gap may be of another size.
pub fn evenly_spaced(line: [Point]) -> List<Point> {
  var spaced: List<Point> = [line.first() else return []]
  var next = spacing
  for i in 1..line.size {
    length = distance(line[i - 1], line[i])
    while next <= length {
      spaced.push(line[i - 1].mix(line[i], next / length))
      next += spacing
    }

    next -= length
  }

  if spaced.size > 1 { spaced[spaced.size - 1] = line[line.size - 1] }
  spaced
}

// The shorter way round a zone, between two points that are just outside it.
fn along_edge(zone: Disc, from: Point, to: Point) -> List<Point> {
  start = angle_of(from - zone.center)
  sweep = shortest_turn(angle_of(to - zone.center) - start)
  count = (sweep.abs() * zone.radius / spacing).to_int_clamped(0)
  List.filled_by(count, i => {
    zone.center + direction(start + sweep * F64(i + 1) / F64(count + 1)) * zone.radius
  })
}

// Pulls part of a path taut, like a string, so that the rover swerves and needn't stop to turn.
fn ease(edit path: [Point], from: Int, to: Int, zones: [Disc]) {
  for _ in 0..easing_rounds {
    for i in max(from, 1)..min(to, path.size - 1) {
      // The pull fades toward the two ends, which would otherwise become corners.
      pull = min(1.0, (F64(min(i - from, to - 1 - i) + 1) / 20.0).powi(2))
      middle = path[i - 1].mix(path[i + 1], 0.5)
      path[i] = pushed_out(path[i].mix(middle, pull), zones)
    }
  }
}

// The nearest place that's outside the zones, by a hair, so that rounding can't put it back in.
pub fn pushed_out(place: Point, zones: [Disc]) -> Point {
  zone = zones.first_where(zone => zone.covers(place)) else return place
  zone.center + direction(angle_of(place - zone.center)) * (zone.radius + 1e-6)
}
