import math { pi }
import ./drawing { Line, drive_of }
import ./geometry { Disc, Point, Pose, direction, distance }
import ./layout { Layout }
import ./lettering { spell }
import ./odometry { drive, frames_of }
import ./route { Route }

// Presses as the page does. It leaves out the terrain, which is slow to make and only pictures
// need.
pub fn press_all(edit sand: Sand, frames: [Frame], tread: Tread) {
  var ground = Relief { terrain: Terrain { cells: [], bed: [] }, sand, cells: [], light: Light() }
  ground.press(frames, tread)
  sand = ground.sand
}

fn paste(edit whole: [u8], picture: Picture) {
  line_size = picture.patch.width() * 4
  for row in 0..picture.patch.height() {
    at = grid.index(picture.patch.left, picture.patch.top + row) * 4
    whole[at..at + line_size].copy_from(picture.pixels[row * line_size..(row + 1) * line_size])
  }
}

fn developed(edit ground: Relief, sun: Sun) -> Picture {
  ground.develop(sun) else panic("something has changed")
}

test "a picture that's made a little at a time matches one that's made at once" {
  set_time_limit(120s)
  sun = each(Sun {}, Sun { bearing: 100, elevation: 5 }, Sun { bearing: 200, elevation: 70 })
  frames = drive(14.0, 17.0, 0.0, [:arc(9.0, 0.05), :spin(-2.0)], Site.jezero.drifts())
  tread = spell("Ada").tread
  var ground = survey(:jezero)
  var pixels = developed(edit ground, sun).pixels
  for part in frames.chunks(20) {
    ground.press(part, tread)
    paste(edit pixels, developed(edit ground, sun))
  }

  expect ground.develop(sun) is none
  ground.wipe(Site.jezero.rocks())
  ground.press(frames, tread)
  is_same = developed(edit ground, sun).pixels == pixels
  expect is_same
}

test "wiping leaves the ground as it was found" {
  set_time_limit(120s)
  var ground = survey(:gale)
  found = developed(edit ground, Sun {})
  ground.press(drive(9.0, 12.0, 0.0, [:arc(9.0, 0.0)]), Tread.blank())
  _ = ground.develop(Sun {})
  ground.wipe(Site.gale.rocks())
  is_same = developed(edit ground, Sun {}) == found
  expect is_same
}

// The pixels of a square of 36 cm in a picture of the whole field.
fn pixels_at(picture: Picture, x: F64, y: F64) -> List<u8> {
  square = Patch.around(point(x, y), point(0.18, 0.18))
  var pixels = List<u8>()
  for row in square.top..square.bottom {
    pixels.extend(
      picture.pixels[grid.index(square.left, row) * 4..grid.index(square.right, row) * 4]
    )
  }

  pixels
}

test "where two tracks cross, the picture shows the later one as if it were alone" {
  set_time_limit(120s)
  east = drive(7.0, 10.0, 0.0, [:arc(6.0, 0.0)])
  south = drive(10.0, 7.0, pi / 2.0, [:arc(6.0, 0.0)])
  (tread, sun) = (Tread.drawn_by((_, row) => row % 2 == 0), Sun { bearing: 200, elevation: 70 })
  var ground = survey(:meridiani), crossings = List<List<u8>>()
  for frames in [east, south, south + east, east + south] {
    ground.wipe(Site.meridiani.rocks())
    ground.press(frames, tread)
    crossings.push(pixels_at(developed(edit ground, sun), 11.58, 8.42))
  }

  expect crossings[0] != crossings[1]
  expect crossings[2] == crossings[0] and crossings[3] == crossings[1]
}

test "a drive sinks just the cells that it marks, and a flight over a rock marks none" {
  set_time_limit(120s)
  var route = Route(Site.jezero.rocks(), Pose { position: point(31.0, 9.2), heading: 0.0 })
  expect route.fly_to(Pose { position: point(42.0, 9.2), heading: 0.0 })
  var ground = survey(:jezero)
  found = copy ground.cells
  ground.press(frames_of(route.steps, []), spell("Ada").tread)
  expect ground.sand.depths.all(depth => depth is none)

  expect route.drive(:spin(2.0)) and route.drive(:arc(3.0, -0.3))
  ground.press(frames_of(route.steps, Site.jezero.drifts()), spell("Ada").tread)
  _ = ground.develop(Sun {})
  expect ground.sand.depths.count(depth => depth is not none) > 20_000
  for i, cell in ground.cells {
    match ground.sand.depths[i] {
      none => expect cell == found[i]
      some(depth) =>
        expect F64(ground.terrain.bed[i] - cell.height).is_near(F64(depth) / 1000.0, 1e-6)
    }
  }
}

// The tallest that the rock is above its bed, anywhere under a rover that's at this place.
fn tallest_under(ground: Relief, rock: Disc, rover: Point) -> F64? {
  patch = Patch.around(rock.center, point(rock.radius, rock.radius))
  var tallest: F64? = none
  for y in patch.top..patch.bottom {
    for x in patch.left..patch.right {
      (place, i) = (grid.middle_of(x, y), grid.index(x, y))
      if not rock.covers(place) or distance(place, rover) >= 2.25 { continue }
      tallest = max(tallest else 0.0, F64(ground.cells[i].height - ground.terrain.bed[i]))
    }
  }

  tallest
}

test "the sky crane lifts the rover over each rock, from 2.3 m away" {
  set_time_limit(120s)
  site = each(Site.all)
  ground = survey(site)
  for rock in site.rocks() {
    for eighth in 0..8 {
      // No flight is longer than this, and a long one climbs least steeply.
      way = direction(F64(eighth) * pi / 4.0)
      start = rock.center - way * (rock.radius + 2.3)
      var route = Route([rock], Pose { position: start, heading: 0.0 })
      expect route.fly_to(Pose { position: start + way * 54.0, heading: 0.0 })
      for step in route.steps {
        :fly(lift) = step.action else continue
        if distance(step.pose.position, rock.center) > rock.radius + 2.25 { continue }
        expect (tallest_under(ground, rock, step.pose.position) else 0.0) < lift * 3.0
      }
    }
  }
}

fn darkest_at(picture: Picture, x: F64, y: F64) -> u8 {
  pixels_at(picture, x, y).chunks(4).map(pixel => pixel[0]).min() else panic("it has pixels")
}

test "a rock's shadow goes with it, and putting it back gives the same picture" {
  set_time_limit(120s)
  var ground = survey(:jezero)
  found = developed(edit ground, Sun {})
  ground.wipe(Layout(:jezero).moved(2, -1000, 0).rocks())
  moved = developed(edit ground, Sun {})
  expect darkest_at(found, 38.6, 9.9) < 70 and darkest_at(found, 28.6, 9.9) > 120
  expect darkest_at(moved, 28.6, 9.9) < 70 and darkest_at(moved, 38.6, 9.9) > 70

  ground.wipe(Layout(:jezero).rocks())
  is_same = developed(edit ground, Sun {}) == found
  expect is_same
}

test "a drive that a rock sends out of the field is printed up to the edge" {
  set_time_limit(120s)
  layout = Layout(:meridiani).moved(0, -2450, -300)
  route = drive_of(layout, [Line.through([point(10.0, 0.1), point(30.0, 0.1)])]).route
  expect route.steps.any(step => step.pose.position.y < -2.5) and route.end().meters > 20.0

  (frames, tread) = (frames_of(route.steps, []), spell("Ada").tread)
  var ground = survey(:meridiani)
  ground.wipe(layout.rocks())
  var pixels = developed(edit ground, Sun {}).pixels
  for part in frames.chunks(10) {
    ground.press(part, tread)
    paste(edit pixels, developed(edit ground, Sun {}))
  }

  ground.wipe(layout.rocks())
  ground.press(frames, tread)
  is_same = developed(edit ground, Sun {}).pixels == pixels
  expect is_same
}
