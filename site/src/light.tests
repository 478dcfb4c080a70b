import ./geometry { Point, point }

// Flat gray ground, with a block in the middle that's 1 m high and 2 m square.
fn ground_with_block() -> List<Cell> {
  block = Patch { left: 1150, top: 550, right: 1250, bottom: 650 }
  List.filled_by(grid.size, i => {
    Cell(
      if block.has(i % grid.width, i / grid.width) { 1.0 } else { 0.0 },
      vec3(150.0, 150.0, 150.0),
    )
  })
}

fn is_lit(pixels: [u8], from_middle: Point) -> Bool {
  cell = from_middle * 50.0
  pixels[grid.index(1200 + cell.x.to_int_clamped(), 600 + cell.y.to_int_clamped()) * 4] > 100
}

test "a shadow falls away from the sun, as far as its height and the sun's angle say" {
  (bearing, x, y) = each((0, 0.0, 1.0), (90, -1.0, 0.0), (180, 0.0, -1.0), (270, 1.0, 0.0))
  away = point(x, y)
  var light = Light()
  pixels = light.shine(ground_with_block(), Sun { bearing, elevation: 14 }, grid.whole).pixels

  // The shadow is 4.01 m long, and starts 1 m from the middle.
  expect not is_lit(pixels, away * 1.1) and not is_lit(pixels, away * 4.9)
  expect is_lit(pixels, away * 5.1) and is_lit(pixels, away * -1.1) and is_lit(pixels, away * 0.5)
  expect is_lit(pixels, away * 3.0 + away.perpendicular() * 1.1)
}

test "a slanting sun casts a slanting shadow" {
  var light = Light()
  pixels = light.shine(ground_with_block(), Sun { bearing: 300, elevation: 6 }, grid.whole).pixels
  expect not is_lit(pixels, point(6.93, 4.0))
  expect is_lit(pixels, point(6.93, 2.0)) and is_lit(pixels, point(6.93, 6.0))
}

test "a slope is brighter when it faces the sun" {
  cells =
    List.filled_by(grid.size, i => Cell(F64(i % grid.width) / 500.0, vec3(150.0, 150.0, 150.0)))
  var light = Light(), reds = List<u8>()
  for bearing in [90, 0, 270] {
    reds.push(light.shine(cells, Sun { bearing }, grid.whole).pixels[grid.index(9, 9) * 4])
  }

  expect reds[0] + 10 < reds[1] < reds[2] - 10
}
