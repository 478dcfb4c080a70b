// Places on the ground, in meters. The y axis points down the screen, so angles run clockwise.
import math { pi, tau }
import vectors

pub type Point = vectors.Vec2<F64>

pub fn point(x: F64, y: F64) -> Point { vectors.vec2(x, y) }

pub fn distance(a: Point, b: Point) -> F64 { (a - b).length() }

pub fn direction(angle: F64) -> Point { point(angle.cos(), angle.sin()) }

pub fn angle_of(offset: Point) -> F64 { offset.y.atan2(offset.x) }

// The same turn taken the short way round, from -pi to pi.
pub fn shortest_turn(angle: F64) -> F64 { (angle + pi).floor_mod(tau) - pi }

pub data Disc { center: Point, radius: F64 }

pub fn disc(x: F64, y: F64, radius: F64) -> Disc { Disc { center: point(x, y), radius } }

pub fn Disc.covers(self, place: Point) -> Bool { distance(@center, place) < @radius }

// Where the way from `a` to `b` crosses a disc's edge. Just one of them is on the disc, or else `a`
// is on its very edge.
pub fn edge_between(disc: Disc, a: Point, b: Point) -> Point {
  var on = a, off = b
  if disc.covers(b) { (on, off) = (b, a) }
  for _ in 0..50 {
    middle = on.mix(off, 0.5)
    if disc.covers(middle) { on = middle } else { off = middle }
  }

  off
}

// The nearest place that's outside the discs, by a hair, so that rounding can't put it back in.
pub fn pushed_out(place: Point, discs: [Disc]) -> Point {
  covering = discs.first_where(it => it.covers(place)) else return place
  covering.center + direction(angle_of(place - covering.center)) * (covering.radius + 1e-6)
}

// How far a line goes clockwise round a center overall, in radians. A stretch right through the
// center has no side, so it takes whichever makes the total smaller.
pub fn turn_round(center: Point, line: [Point]) -> F64 {
  angles = line.map(place => angle_of(place - center))
  (some(first), some(last)) = (angles.first(), angles.last()) else return 0.0
  var most = 0.0, ties = 0.0
  for i in 1..angles.size {
    turn = shortest_turn(angles[i] - angles[i - 1])
    is_tie = turn.abs() > pi - 1e-9
    most += if is_tie { pi } else { turn }
    if is_tie { ties += 1.0 }
  }

  // Counting whole laps keeps the sum's rounding out of the answer.
  shortest = shortest_turn(last - first)
  most_laps = ((most - shortest) / tau).round()
  shortest + tau * F64(0.0).clamp(most_laps - ties, most_laps)
}

// Where the rover's middle is, and which way it faces.
pub data Pose { position: Point, heading: F64 }

// Where a point of the rover is on the ground. On the rover, x is forward and y is to the right.
pub fn Pose.to_ground(self, offset: Point) -> Point {
  @position + offset.rotate(direction(@heading))
}

pub fn Pose.to_rover(self, place: Point) -> Point {
  (place - @position).rotate(direction(-@heading))
}
