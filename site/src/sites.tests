import ./route { has_room }
import ./samples { strewn }

expect has_room(parking.position, each(Site.all).rocks())
expect parking_among(each(Site.all).rocks()) == parking

// This is 2.92 m from `parking`, and 10 cm outside the ring. Due east, it would have to go 3 m.
expect parking_among([disc(3.5, 19.5, 0.7)]).position == point(6.5, 18.0)

test "the rover has room to wait, wherever the rocks are" (site: Site, places: List<(u8, u8)>) {
  rocks = strewn(site, places).rocks()
  expect has_room(parking_among(rocks).position, rocks)
}

test "no site has enough rocks to cover every place to wait" {
  // Six by three of those places are 8.5 m apart, and no ring covers two of them.
  rocks = each(Site.all).rocks()
  expect rocks.size < 18 and rocks.all(rock => 2.0 * keep_out(rock).radius < 8.5)

  var chasing = List<Disc>()
  for rock in rocks {
    chasing.push(Disc { ..rock, center: parking_among(chasing).position })
  }

  expect has_room(parking_among(chasing).position, chasing)
}

test "wheels slip most in the middle of a drift, and not at all a meter beyond it" (angle: u8) {
  drifts = [disc(20.0, 10.0, 5.0)]
  expect slip_at(drifts, point(20.0, 10.0)) == 60
  expect 0 < slip_at(drifts, point(20.0, 10.0) + geometry.direction(F64(angle)) * 3.8) < 60
  expect slip_at(drifts, point(20.0, 10.0) + geometry.direction(F64(angle)) * 6.0) == 0
}
