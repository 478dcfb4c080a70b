test "the field fills a wide frame, and a tall one, about its middle" {
  wide = Camera(point(960.0, 400.0))
  expect wide.pixels_per_meter().is_near(20.0, 1e-9)
  expect geometry.distance(wide.to_ground(point(0.0, 0.0)), point(0.0, 2.0)) < 1e-9
  tall = Camera(point(400.0, 600.0))
  expect geometry.distance(tall.to_screen(point(16.0, 24.0)), point(0.0, 600.0)) < 1e-9
}
