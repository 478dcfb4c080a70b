import math { pi }
import ./geometry { distance }

const origin = Pose { position: point(0.0, 0.0), heading: 0.0 }

expect move_toward(point(4.0, 0.0)) == :arc(4.0, 0.0)
expect move_toward(point(-9.0, 0.0)) == :spin(pi)

test "a quarter circle of 2.5 m is driven, and one of 2.4 m isn't" {
  :arc(length, curvature) = move_toward(point(2.5, -2.5)) else panic("it's an arc")
  expect length.is_near(3.927, 0.001) and curvature == -0.4
  expect move_toward(point(2.4, -2.4)) == :spin(-pi / 4.0)
}

test "a move reaches its target, or faces it without going anywhere" (x: i8, y: i8, turn: i8) {
  start = Pose { position: point(0.05, 3.0), heading: F64(turn) }
  target = point(F64(x), F64(y)) / 10.0
  move = move_toward(start.to_rover(target))
  end = move.end(start)
  match move {
    :arc(_, _) => expect distance(end.position, target) < 1e-9
    :spin(_) =>
      expect end.position == start.position and angle_of(end.to_rover(target)).abs() < 1e-9
  }
}

test "each wheel rolls the way that it points, as far as its hub is carried" {
  hub = each(Hub.all)
  move = each(Move.arc(0.001, 0.4), Move.arc(0.001, -0.2), Move.spin(0.001), Move.spin(-0.001))
  carried = move.end(origin).to_ground(hub.offset()) - hub.offset()
  expect distance(carried, direction(move.steering(hub)) * move.travel(hub)) < 1e-6
}

test "the rover's reach covers the corners of its wheels" {
  // A wheel is 3.2 m round and 0.54 m wide.
  half_diagonal = point(3.2 / pi, 0.54).length() / 2.0
  expect each(Hub.all).offset().length() + half_diagonal <= reach
}
