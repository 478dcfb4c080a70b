import math { pi }
import random
import ./geometry { Point, angle_of, direction, disc, distance, point }
import ./lettering { spell }
import ./odometry { drive }
import ./pilot
import ./relief { press_all }
import ./samples { line_through }
import ./sites { Site, parking }

const solid = Tread.blank().inverted()

// The depth in millimeters at a place that's given in centimeters.
fn depth(sand: Sand, x: Int, y: Int) -> Depth? { sand.depth_at(x / 2, y / 2) }

// Reads the tread back from 3.2 m of a track that runs east, from its top left corner.
fn read_back(sand: Sand, left: Int, top: Int) -> Tread {
  Tread.drawn_by(
    (column, row) => (depth(sand, left + column * 5 + 2, top + row * 6 + 3) else 0) > 14
  )
}

test "on firm ground the sand holds one exact copy of the tread for each revolution" {
  tread = spell("Jezero 21").tread
  var sand = Sand()
  press_all(edit sand, drive(5.0, 10.0, 0.0, [:arc(9.6, 0.0)]), tread)
  for copies in 0..3 {
    expect read_back(sand, 500 + copies * 320, 1000 - 158 - 27) == tread
    expect read_back(sand, 500 + copies * 320, 1000 + 158 - 27) == tread

    // The rear wheels start 1.2 m behind, and print over part of the front ones' tracks.
    expect read_back(sand, 380 + copies * 320, 1000 - 68 - 27) == tread
    expect read_back(sand, 380 + copies * 320, 1000 + 68 - 27) == tread
  }

  expect depth(sand, 1000, 1000) is none and depth(sand, 1000, 1200) is none
}

test "a steered wheel prints exact copies too, along its own circle" {
  tread = spell("Jezero 21").tread
  var sand = Sand()
  press_all(edit sand, drive(5.0, 10.0, 0.0, [:arc(9.0, 0.25)]), tread)

  // The bend's center is at (5, 14), and this is the way from there to the left rear wheel.
  spoke = point(-1.2, -4.68)
  for copies in 1..3 {
    printed = Tread.drawn_by((column, row) => {
      angle = angle_of(spoke) + (F64(copies * 64 + column) + 0.5) * 0.05 / spoke.length()
      radius = spoke.length() + 0.24 - F64(row) * 0.06
      place = (point(5.0, 14.0) + direction(angle) * radius) * 100.0
      (depth(sand, place.x.to_int_clamped(), place.y.to_int_clamped()) else 0) > 14
    })

    expect printed == tread
  }
}

// Each wheel and where it is on the rover, written out again so that the reading is independent.
const wheels = [
  (Hub.front_left, point(1.35, -0.95)), (Hub.front_right, point(1.35, 0.95)),
  (Hub.middle_left, point(0.0, -1.58)), (Hub.middle_right, point(0.0, 1.58)),
  (Hub.rear_left, point(-1.2, -0.68)), (Hub.rear_right, point(-1.2, 0.68)),
]

// No shift or mirror image of this is like it.
fn speckled() -> Tread {
  var rng = random.new(1)
  Tread.drawn_by((_, _) => rng.below(2) == 0)
}

// Expects a track that circles `pivot` to show each whole column of the tread's first `meters`. The
// wheel began at `axle`, pointing eastward. If `meters` is negative, it rolled backward.
fn expect_round_track(sand: Sand, tread: Tread, pivot: Point, axle: Point, meters: F64) {
  spoke = axle - pivot
  clockwise = if spoke.y < 0.0 { 1.0 } else { -1.0 }
  count = (meters / 0.05).to_int_clamped()

  // The mark that stays was made about 3 cm behind the axle. That's a wider angle at the wheel's
  // inner edge than at its middle, which shifts the edge's marks by 1 cm on the tightest bend.
  lag = 0.03 * meters.sign()
  var misread = List<(Int, Int)>()
  for column in min(count, 0)..max(count, 0) {
    rolled = (F64(column) + 0.5) * 0.05 + lag
    for row in 0..9 {
      radius = spoke.length() + clockwise * (0.24 - F64(row) * 0.06)
      angle = angle_of(spoke) + clockwise * (rolled / spoke.length() - lag / radius)
      place = (pivot + direction(angle) * radius) * 100.0
      found = depth(sand, place.x.to_int_clamped(), place.y.to_int_clamped())
      if found.map(it => it > 14) != tread.has_cleat(column.floor_mod(64), row) {
        misread.push((column, row))
      }
    }
  }

  expect count != 0 and misread == []
}

// The track of one wheel, before any other has pressed over it.
fn printed_by(hub: Hub, frames: [Frame], tread: Tread) -> Sand {
  var sand = Sand()
  for frame in frames {
    if footprints(frame).get(Int(hub)) is some(print) { sand.press(print, tread) }
  }

  sand
}

test "each of the six wheels prints two exact copies in two revolutions, on a bend either way" {
  (hub, offset) = each(wheels)
  radius = each(2.5, -2.5, 4.0, -9.0)
  (start, tread) = (point(24.0, 12.0), speckled())
  pivot = start + point(0.0, radius)

  // On the tightest bend, the inner middle wheel comes full circle before its second is done.
  spoke = distance(start + offset, pivot)
  meters = min(6.41, 6.0 * spoke)
  frames = drive(24.0, 12.0, 0.0, [:arc(meters / spoke * radius.abs(), 1.0 / radius)])
  expect_round_track(printed_by(hub, frames, tread), tread, pivot, start + offset, meters)
}

test "in a turn on the spot each wheel prints two exact copies, and one side prints backward" {
  (hub, offset) = each(wheels)
  turn = each(1.0, -1.0)
  (pivot, tread) = (point(24.0, 12.0), speckled())
  frames = drive(24.0, 12.0, 0.0, [:spin(turn * 6.41 / offset.length())])
  meters = if offset.y * turn < 0.0 { 6.41 } else { -6.41 }
  expect_round_track(printed_by(hub, frames, tread), tread, pivot, pivot + offset, meters)
}

test "a turn on the spot that's too short for them to meet leaves all six prints in the sand" {
  turn = each(0.8, -0.8)
  (pivot, tread) = (point(24.0, 12.0), speckled())
  var sand = Sand()
  press_all(edit sand, drive(24.0, 12.0, 0.0, [:spin(turn)]), tread)
  for (_, offset) in wheels {
    meters = turn * if offset.y < 0.0 { offset.length() } else { -offset.length() }
    expect_round_track(sand, tread, pivot, pivot + offset, meters)
  }
}

test "a front wheel's three outer rows still show beside the rear wheel's track" {
  tread = speckled()
  var sand = Sand()
  press_all(edit sand, drive(5.01, 10.0, 0.0, [:arc(9.6, 0.0)]), tread)
  for copies in 0..3 {
    left = read_back(sand, 636 + copies * 320, 1000 - 95 - 27)
    right = read_back(sand, 636 + copies * 320, 1000 + 95 - 27)
    for column in 0..64 {
      for row in 0..3 {
        expect left.has_cleat(column, row) == tread.has_cleat(column, row)
        expect right.has_cleat(column, 8 - row) == tread.has_cleat(column, 8 - row)
      }
    }
  }
}

test "in a deep drift one copy is two and a half times as long" {
  var sand = Sand()
  frames = drive(5.0, 10.0, 0.0, [:arc(16.0, 0.0)], [disc(13.0, 10.0, 40.0)])
  press_all(edit sand, frames, Tread.drawn_by((column, _) => column < 32))
  marks =
    List.filled_by(16, i => if (depth(sand, 520 + i * 100, 842) else 0) > 34 { "#" } else { "." })
  expect marks.join("") == "####....####...."
}

test "a later track presses over an earlier one, even if it's shallower" {
  (first, second, crossing, beside) =
    each((solid, Tread.blank(), 7, 22), (Tread.blank(), solid, 22, 7))
  var sand = Sand()
  press_all(edit sand, drive(7.0, 10.0, 0.0, [:arc(6.0, 0.0)]), first)
  press_all(edit sand, drive(10.0, 7.0, pi / 2.0, [:arc(6.0, 0.0)]), second)
  expect depth(sand, 1158, 842) == i8(crossing) and depth(sand, 1000, 842) == i8(beside)
}

test "the outer wheel leaves no gaps on the tightest bend" {
  var sand = Sand()
  press_all(edit sand, drive(10.0, 7.5, 0.0, [:arc(2.5 * pi, 0.4)]), solid)
  for y in 250..750 {
    for x in 502..750 {
      if distance(grid.middle_of(x, y), point(10.0, 10.0)).is_near(4.08, 0.26) {
        expect sand.depth_at(x, y) == 22
      }
    }
  }
}

test "a track has no hole where the wheels steer sharply near the end of a line" {
  var route = Route([], parking), sand = Sand()
  line = [point(24.0, 12.0), point(25.34, 12.65), point(26.04, 13.25), point(26.57, 13.12)]
  expect pilot.follow(edit route, line) == :driven
  press_all(edit sand, frames_of(route.steps, []), solid)

  // The edge of a rear wheel passes over this cell.
  expect sand.depth_at(1187, 613) is not none
}

test "no footprint touches a rock, whatever is drawn" (site: Site, places: List<(u8, u8)>) {
  var route = Route(site.rocks(), parking)
  _ = pilot.follow(edit route, line_through(places))
  for frame in frames_of(route.steps, []) {
    for print in footprints(frame) {
      low = grid.middle_of(print.patch.left, print.patch.top)
      high = grid.middle_of(print.patch.right, print.patch.bottom)
      expect route.rocks.all(rock => not rock.covers(rock.center.max(low).min(high)))
    }
  }
}
