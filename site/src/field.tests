import ./grid

expect Spot.near(point(1.234, 5.678)) == Spot { x: 123, y: 568 }
expect Spot.near(point(-3.0, 99.0)).place() == point(0.0, 24.0)
expect Spot.near(point(99.0, -3.0)).place() == point(48.0, 0.0)

expect (field_width, field_height) == (48.0, 24.0)
expect F64(grid.width) == field_width * grid.cells_per_meter
expect F64(grid.height) == field_height * grid.cells_per_meter
