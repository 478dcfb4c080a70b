import ./lettering { spell }
import ./odometry { drive }

fn paste(edit whole: [u8], picture: Picture) {
  line_size = picture.patch.width() * 4
  for row in 0..picture.patch.height() {
    at = grid.index(picture.patch.left, picture.patch.top + row) * 4
    whole[at..at + line_size].copy_from(picture.pixels[row * line_size..(row + 1) * line_size])
  }
}

fn developed(edit ground: Relief, sun: Sun) -> Picture {
  ground.develop(sun) else panic("something has changed")
}

test "a picture that's made a little at a time matches one that's made at once" {
  set_time_limit(120s)
  sun = each(Sun {}, Sun { bearing: 100, elevation: 5 }, Sun { bearing: 200, elevation: 70 })
  frames = drive(14.0, 17.0, 0.0, [:arc(9.0, 0.05), :spin(-2.0)], Site.jezero.drifts())
  tread = spell("Ada").tread
  var ground = survey(:jezero)
  var pixels = developed(edit ground, sun).pixels
  for part in frames.chunks(20) {
    ground.press(part, tread)
    paste(edit pixels, developed(edit ground, sun))
  }

  expect ground.develop(sun) is none
  ground.wipe()
  ground.press(frames, tread)
  is_same = developed(edit ground, sun).pixels == pixels
  expect is_same
}

test "wiping leaves the ground as it was found" {
  set_time_limit(120s)
  var ground = survey(:gale)
  found = developed(edit ground, Sun {})
  ground.press(drive(9.0, 12.0, 0.0, [:arc(9.0, 0.0)]), Tread.blank())
  _ = ground.develop(Sun {})
  ground.wipe()
  is_same = developed(edit ground, Sun {}) == found
  expect is_same
}
