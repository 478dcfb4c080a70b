test "the field fills a wide frame, and a tall one, about its middle" {
  wide = Camera(point(960.0, 400.0))
  expect wide.pixels_per_meter().is_near(20.0, 1e-9)
  expect geometry.distance(wide.to_ground(point(0.0, 0.0)), point(0.0, 2.0)) < 1e-9
  tall = Camera(point(400.0, 600.0))
  expect geometry.distance(tall.to_screen(point(16.0, 24.0)), point(0.0, 600.0)) < 1e-9
}

test "resizing keeps a zoom, and otherwise fills the frame" {
  var camera = Camera(point(960.0, 480.0))
  camera.resize(point(480.0, 480.0))
  expect camera.pixels_per_meter().is_near(20.0, 1e-9)
  camera.zoom_by(2.0)
  camera.resize(point(480.0, 400.0))
  expect camera.pixels_per_meter().is_near(40.0, 1e-9)
}

test "the camera drifts only as far as it has to" {
  var camera = Camera(point(400.0, 600.0))
  camera.drift_toward(point(10.0, 12.0), 30.0)
  expect camera.to_screen(point(10.0, 12.0)).x.is_near(-120.0, 0.01)
  for _ in 0..20 { camera.drift_toward(point(10.0, 12.0), 30.0) }
  expect camera.to_screen(point(10.0, 12.0)).x.is_near(100.0, 0.01)
}
