// Ready-made lines, for a quick start and for people who can't sweep one.
import math { pi, tau }
import ./geometry { Point, direction, point }

pub table Figure | label: Str {
  loops          | "Loops"
  heart          | "Heart"
  star           | "Star"
  spiral         | "Spiral"
}

pub fn Figure.line(self) -> List<Point> {
  match self {
    :loops => traced(160, loops_at)
    :heart => traced(120, heart_at)
    :star => traced(5, share => point(24.0, 12.9) + direction(share * 2.0 * tau + 0.7 * pi) * 10.4)
    :spiral => traced(160, spiral_at)
  }
}

fn traced(pieces: Int, place_at: fn(F64) -> Point) -> List<Point> {
  List.filled_by(pieces + 1, i => place_at(F64(i) / F64(pieces)))
}

fn loops_at(share: F64) -> Point {
  angle = share * 3.0 * tau
  point(4.0 + 40.0 * share + 7.5 * angle.sin(), 12.0 + 7.5 * angle.cos())
}

fn heart_at(share: F64) -> Point {
  angle = pi + share * tau
  across = 13.0 * angle.sin().powi(3) + 3.0 * angle.sin()
  rise = 13.0 * angle.cos() - 5.0 * (2.0 * angle).cos() - 2.0 * (3.0 * angle).cos()
  point(24.0, 12.0) + point(0.62 * across, -0.66 * (rise + 2.0))
}

fn spiral_at(share: F64) -> Point {
  outward = direction(share * 2.0 * tau + pi / 2.0) * point(1.08, 1.0)
  point(24.0, 11.2) + outward * (3.0 + share * 7.3)
}
