// Bends a drawn line round the rocks in its way, on the side that it was drawn.
import math { pi, tau }
import ./geometry {
  Disc, Point, angle_of, direction, distance, edge_between, pushed_out, turn_round,
}
import ./huddle { Huddle, huddles_of }
import ./joining { Course }
import ./path { Mark, evenly_spaced, marks_along, spacing }

// The line starts to swerve this many points ahead of a rock that pushes it a meter aside.
const swerve_points = 12.0
const easing_rounds = 120

// Evenly spaced points along the line, none of them near a rock. What's inside a rock's zone is
// moved out to its edge, and an end that's on the stone is cut off, so there may be nothing left.
// A line that goes between the rocks of a huddle isn't bent at all, and so is undriven unless
// there's room.
pub fn around_rocks(course: Course, rocks: [Disc]) -> List<Point> {
  huddles = huddles_of(rocks)
  marks = marks_along(course.places)
  var path = List<Point>(), swerves = List<(Int, Int)>(), at = 0
  while at < marks.size {
    huddle = huddles.first_where(it => it.covers(marks[at].place)) else {
      path.push(marks[at].place)
      at += 1
      continue
    }

    entered = at
    while at < marks.size and huddle.covers(marks[at].place) { at += 1 }

    // These are just outside the zone, unless the line begins or ends in it.
    (from, to) = (marks[max(entered - 1, 0)], marks[min(at, marks.size - 1)])
    drawn = course.as_drawn(from, marks[entered], to)
    bypass = way_round(huddle, drawn) else return evenly_spaced(course.places)

    // An end that only points at the rock has nothing to swerve for.
    if bypass.is_empty() and (entered == 0 or at == marks.size) { continue }
    lead = lead_for(huddle, marks[entered..at])
    swerves.push((path.size - lead, path.size + bypass.size + lead))
    path.append(bypass)
  }

  zones = huddles.flat_map(it => it.rings)
  for (from, to) in swerves { ease(edit path, from, to, zones) }
  evenly_spaced(path)
}

// The way along a huddle's edge that passes its rocks as the line does. It's none if the line goes
// between them.
fn way_round(huddle: Huddle, take line: List<Point>) -> List<Point>? {
  for rock in huddle.rocks { line = off_stone(rock, line) }
  if huddle.rings is [zone] { along_edge(zone, line) } else { along_outline(huddle, line) }
}

// For how many points the line swerves, before and after these marks that are inside a huddle.
fn lead_for(huddle: Huddle, inside: [Mark]) -> Int {
  var depth = 0.0
  for mark in inside { depth = max(depth, huddle.depth_at(mark.place)) }
  (depth.sqrt() * swerve_points).to_int_clamped(1, 30)
}

// The line without its points on the stone. It goes straight from where it met the stone to where
// it left it, which passes the middle by the shorter way.
fn off_stone(stone: Disc, line: [Point]) -> List<Point> {
  var kept = List<Point>()
  for i, place in line {
    if i > 0 and stone.covers(line[i - 1]) != stone.covers(place) {
      kept.push(edge_between(stone, line[i - 1], place))
    }

    if not stone.covers(place) { kept.push(place) }
  }

  kept
}

// Goes round a zone the same way as the line, and as far overall. An end of the line that's outside
// the zone is left out, since the path has it already.
fn along_edge(zone: Disc, line: [Point]) -> List<Point> {
  (some(from), some(to)) = (line.first(), line.last()) else return []
  start = angle_of(from - zone.center)
  sweep = turn_round(zone.center, line)
  count = (sweep.abs() * zone.radius / spacing).to_int_clamped(0)
  if count == 0 { return [] }
  var edge = List.filled_by(count, i => {
    zone.center + direction(start + sweep * F64(i + 1) / F64(count + 1)) * zone.radius
  })

  if zone.covers(from) { edge.insert(0, pushed_out(from, [zone])) }
  if zone.covers(to) { edge.push(pushed_out(to, [zone])) }
  edge
}

// The shortest way along a huddle's outline that passes each of its rocks as the line does. It's
// none if the line goes between them.
fn along_outline(huddle: Huddle, line: [Point]) -> List<Point>? {
  (some(from), some(to)) = (line.first(), line.last()) else return []
  outlines = huddle.outlines()
  ((which, start), (ending, end)) = (nearest_on(outlines, from), nearest_on(outlines, to))
  if which != ending { return none }

  // The way has within two laps of what any one rock sees. Steps are negative for anticlockwise.
  outline = outlines[which]
  laps = (turn_round(huddle.rocks[0].center, line) / tau).round().to_int_clamped()
  choices = List.filled_by(5, i => end - start + (laps + i - 2) * outline.size)
  for steps in choices.sorted_by(Int.abs) {
    way = List.filled_by(steps.abs() + 1, i => {
      outline[(if steps < 0 { start - i } else { start + i }).floor_mod(outline.size)]
    })

    // Out along the line and back along the way must go round no rock.
    circuit = line + way.reversed() + [from]
    if huddle.rocks.all(rock => turn_round(rock.center, circuit).abs() < pi) {
      return if steps == 0 { [] } else { way }
    }
  }

  none
}

// Which outline comes nearest to a place, and at which of its points.
fn nearest_on(outlines: [List<Point>], place: Point) -> (Int, Int) {
  var nearest = (0, 0), least = F64.infinity()
  for which, outline in outlines {
    for at, other in outline {
      gap = distance(other, place)
      if gap < least { (nearest, least) = ((which, at), gap) }
    }
  }

  nearest
}

// Pulls part of a path taut, like a string, so that the rover swerves and needn't stop to turn.
fn ease(edit path: [Point], from: Int, to: Int, zones: [Disc]) {
  for _ in 0..easing_rounds {
    for i in max(from, 1)..min(to, path.size - 1) {
      // The pull fades toward the two ends, which would otherwise become corners.
      pull = min(1.0, (F64(min(i - from, to - 1 - i) + 1) / 20.0).powi(2))
      middle = path[i - 1].mix(path[i + 1], 0.5)
      path[i] = pushed_out(path[i].mix(middle, pull), zones)
    }
  }
}
