// Places on the ground, in meters. The y axis points down the screen, so angles run clockwise.
import math { pi, tau }
import vectors

pub type Point = vectors.Vec2<F64>

pub fn point(x: F64, y: F64) -> Point { vectors.vec2(x, y) }

pub fn distance(a: Point, b: Point) -> F64 { (a - b).length() }

pub fn direction(angle: F64) -> Point { point(angle.cos(), angle.sin()) }

pub fn angle_of(offset: Point) -> F64 { offset.y.atan2(offset.x) }

// The same turn taken the short way round, from -pi to pi.
pub fn shortest_turn(angle: F64) -> F64 { (angle + pi).floor_mod(tau) - pi }

pub data Disc { center: Point, radius: F64 }

pub fn disc(x: F64, y: F64, radius: F64) -> Disc { Disc { center: point(x, y), radius } }

pub fn Disc.covers(self, place: Point) -> Bool { distance(@center, place) < @radius }

// Where the rover's middle is, and which way it faces.
pub data Pose { position: Point, heading: F64 }

// Where a point of the rover is on the ground. On the rover, x is forward and y is to the right.
pub fn Pose.to_ground(self, offset: Point) -> Point {
  @position + offset.rotate(direction(@heading))
}

pub fn Pose.to_rover(self, place: Point) -> Point {
  (place - @position).rotate(direction(-@heading))
}
