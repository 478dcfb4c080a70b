import ./geometry { disc, point }

// The rover faces a rock whose near edge is 9 m away.
fn facing_a_rock() -> Route {
  Route([disc(10.0, 0.0, 1.0)], Pose { position: point(0.0, 0.0), heading: 0.0 })
}

test "the rover can drive up to a rock, but not into it or through it" {
  var route = facing_a_rock()
  expect not route.drive(:arc(20.0, 0.0))
  expect not route.drive(:arc(6.8, 0.0))
  expect route.steps.size == 1
  expect route.drive(:arc(6.7, 0.0))
  expect route.end().pose.position == point(6.7, 0.0)
}

test "the sky crane crosses a rock, but doesn't land on one" {
  var route = facing_a_rock()
  expect not route.fly_to(Pose { position: point(12.0, 0.0), heading: 1.0 })
  landing = Pose { position: point(20.0, 0.0), heading: 1.0 }
  expect route.fly_to(landing)
  expect route.end() == Step { pose: landing }
}

test "the wheels swivel before a turn on the spot and after it" {
  var route = facing_a_rock()
  for move in [Move.arc(2.0, 0.0), Move.spin(pi / 2.0), Move.arc(3.0, 0.0)] {
    expect route.drive(move)
  }

  // A rear wheel swivels farthest, by 1.055 radians each time.
  expect route.steps.count(step => step.action is :swivel(_, _, _)) == 36
  expect distance(route.end().pose.position, point(2.0, 3.0)) < 1e-9
  expect route.end().meters == 5.0 and route.end().spins == 1
}

test "after a turn of no angle, the wheels swivel back from where they were left" {
  var route = facing_a_rock()
  expect route.drive(:spin(0.0)) and route.drive(:arc(1.0, 0.0))
  for i in 1..route.steps.size {
    (before, after) = (route.steps[i - 1], route.steps[i])
    expect largest(hub => after.steering(hub) - before.steering(hub)) <= 0.06
  }
}

test "no wheel jumps from one step to the next" (moves: List<(u8, i8, Bool)>) {
  var route = facing_a_rock()
  for (length, bend, is_spin) in moves[..min(moves.size, 6)] {
    arc = Move.arc(F64(length) / 100.0, F64(bend) / 320.0)
    _ = route.drive(if is_spin { :spin(F64(bend) / 40.0) } else { arc })
  }

  for i in 1..route.steps.size {
    (before, after) = (route.steps[i - 1].pose, route.steps[i].pose)
    moved = largest(hub => distance(before.to_ground(hub.offset()), after.to_ground(hub.offset())))
    expect moved <= 0.05 + 1e-9
  }
}
