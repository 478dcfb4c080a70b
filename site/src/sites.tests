import ./route { has_room }

expect has_room(parking.position, each(Site.all).rocks())

test "wheels slip most in the middle of a drift, and not at all a meter beyond it" (angle: u8) {
  drifts = [disc(20.0, 10.0, 5.0)]
  expect slip_at(drifts, point(20.0, 10.0)) == 60
  expect 0 < slip_at(drifts, point(20.0, 10.0) + geometry.direction(F64(angle)) * 3.8) < 60
  expect slip_at(drifts, point(20.0, 10.0) + geometry.direction(F64(angle)) * 6.0) == 0
}
