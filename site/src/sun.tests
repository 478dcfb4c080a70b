import ./geometry { point }

expect Sun.from_dial(point(3.0, 0.0)) == Sun { bearing: 90, elevation: 5 }
expect Sun.from_dial(point(0.0, -0.01)) == Sun { bearing: 0, elevation: 70 }
expect Sun { bearing: 355, elevation: 6 }.moved_by(10, -2) == Sun { bearing: 5, elevation: 5 }

test "the sun stays where it is when it's picked up" (sun: Sun) {
  expect Sun.from_dial(sun.on_dial()) == sun
}
