// The rover's shape, the two moves that it can make, and what each wheel does during one.
import ./geometry { Point, Pose, angle_of, direction, point, shortest_turn }

// The steering allows no bend with a smaller radius than this, in meters.
pub const tightest_radius = 2.5

// No part of the rover is farther than this from its middle, however its wheels are steered.
pub const reach = 2.25

// Each pair has a gauge of its own, so the tracks weave across each other on a bend. The rear pair
// is last, since it has to press last.
pub table Hub  | label: Str     | ahead: F64 | right: F64 {
  front_left   | "Front left"   | 1.35       | -0.95
  front_right  | "Front right"  | 1.35       | 0.95
  middle_left  | "Middle left"  | 0.0        | -1.58
  middle_right | "Middle right" | 0.0        | 1.58
  rear_left    | "Rear left"    | -1.2       | -0.68
  rear_right   | "Rear right"   | -1.2       | 0.68
}

claim every hub: Hub {
  every other: Hub {
    if hub.ahead > other.ahead { Int(hub) < Int(other) }
  }
}

pub fn Hub.offset(self) -> Point { point(@ahead, @right) }

// One over a bend's radius. It's positive to the right, and 0 for a straight line.
pub type Curvature = F64 where it.abs() <= 1.0 / tightest_radius

pub type Move = arc(length: F64, curvature: Curvature) | spin(angle: F64)

// The arc that ends at the target if the steering allows it, and otherwise the turn on the spot
// that faces it. The target is given as the rover sees it.
pub fn move_toward(target: Point) -> Move {
  spec bend = 2.0 * target.y / (target.x * target.x + target.y * target.y)
  claim if bend.abs() > 0.4 or target.x <= 0.0 { result is :spin(_) }
  claim if bend.abs() <= 0.4 and target.x > 0.0 { result is :arc(_, steered) and steered == bend }

  bearing = angle_of(target)
  curvature = Curvature.of(2.0 * target.y / target.length_squared()) else return :spin(bearing)
  if target.x <= 0.0 { return :spin(bearing) }
  :arc(target.length() / chord_share(bearing), curvature)
}

// A chord's length as a share of its arc's, where the two meet at this angle.
fn chord_share(angle: F64) -> F64 {
  if angle == 0.0 { 1.0 } else { angle.sin() / angle }
}

pub fn Move.part(self, share: F64) -> Move {
  match self {
    :arc(length, curvature) => :arc(length * share, curvature)
    :spin(angle) => :spin(angle * share)
  }
}

pub fn Move.end(self, start: Pose) -> Pose {
  claim if self is :spin(_) { identical(result.position, start.position) }

  match self {
    :arc(length, curvature) => {
      half_turn = length * curvature / 2.0
      chord = direction(start.heading + half_turn) * (length * chord_share(half_turn))
      Pose {
        position: start.position + chord,
        heading: shortest_turn(start.heading + 2.0 * half_turn),
      }
    }
    :spin(angle) => Pose { ..start, heading: shortest_turn(start.heading + angle) }
  }
}

// The angle at which a wheel rolls through this move with no sideways scrub.
pub fn Move.steering(self, hub: Hub) -> F64 {
  match self {
    :arc(_, curvature) => (curvature * hub.ahead / (1.0 - curvature * hub.right)).atan()
    :spin(_) => (-hub.ahead / hub.right).atan()
  }
}

// How far a wheel goes over the ground. In a turn on the spot, one side goes backward.
pub fn Move.travel(self, hub: Hub) -> F64 {
  match self {
    :arc(length, curvature) =>
      length * point(1.0 - curvature * hub.right, curvature * hub.ahead).length()
    :spin(angle) => -angle * hub.right.sign() * hub.offset().length()
  }
}
