import math { pi }
import ./detour { line_through }
import ./geometry { angle_of, direction, disc, distance, point }
import ./lettering { spell }
import ./odometry { drive }
import ./pilot
import ./relief { press_all }
import ./sites { Site, parking }

const solid = Tread.blank().inverted()

// The depth in millimeters at a place that's given in centimeters.
fn depth(sand: Sand, x: Int, y: Int) -> Depth? { sand.depth_at(x / 2, y / 2) }

// Reads the tread back from 3.2 m of a track that runs east, from its top left corner.
fn read_back(sand: Sand, left: Int, top: Int) -> Tread {
  Tread.drawn_by(
    (column, row) => (depth(sand, left + column * 5 + 2, top + row * 6 + 3) else 0) > 14
  )
}

test "on firm ground the sand holds one exact copy of the tread for each revolution" {
  tread = spell("Jezero 21").tread
  var sand = Sand()
  press_all(edit sand, drive(5.0, 10.0, 0.0, [:arc(9.6, 0.0)]), tread)
  for copies in 0..3 {
    expect read_back(sand, 500 + copies * 320, 1000 - 158 - 27) == tread
    expect read_back(sand, 500 + copies * 320, 1000 + 158 - 27) == tread

    // The rear wheels start 1.2 m behind, and print over part of the front ones' tracks.
    expect read_back(sand, 380 + copies * 320, 1000 - 68 - 27) == tread
    expect read_back(sand, 380 + copies * 320, 1000 + 68 - 27) == tread
  }

  expect depth(sand, 1000, 1000) is none and depth(sand, 1000, 1200) is none
}

test "a steered wheel prints exact copies too, along its own circle" {
  tread = spell("Jezero 21").tread
  var sand = Sand()
  press_all(edit sand, drive(5.0, 10.0, 0.0, [:arc(9.0, 0.25)]), tread)

  // The bend's center is at (5, 14), and this is the way from there to the left rear wheel.
  spoke = point(-1.2, -4.68)
  for copies in 1..3 {
    printed = Tread.drawn_by((column, row) => {
      angle = angle_of(spoke) + (F64(copies * 64 + column) + 0.5) * 0.05 / spoke.length()
      radius = spoke.length() + 0.24 - F64(row) * 0.06
      place = (point(5.0, 14.0) + direction(angle) * radius) * 100.0
      (depth(sand, place.x.to_int_clamped(), place.y.to_int_clamped()) else 0) > 14
    })

    expect printed == tread
  }
}

test "in a deep drift one copy is two and a half times as long" {
  var sand = Sand()
  frames = drive(5.0, 10.0, 0.0, [:arc(16.0, 0.0)], [disc(13.0, 10.0, 40.0)])
  press_all(edit sand, frames, Tread.drawn_by((column, _) => column < 32))
  marks =
    List.filled_by(16, i => if (depth(sand, 520 + i * 100, 842) else 0) > 34 { "#" } else { "." })
  expect marks.join("") == "####....####...."
}

test "a later track presses over an earlier one, even if it's shallower" {
  (first, second, crossing, beside) =
    each((solid, Tread.blank(), 7, 22), (Tread.blank(), solid, 22, 7))
  var sand = Sand()
  press_all(edit sand, drive(7.0, 10.0, 0.0, [:arc(6.0, 0.0)]), first)
  press_all(edit sand, drive(10.0, 7.0, pi / 2.0, [:arc(6.0, 0.0)]), second)
  expect depth(sand, 1158, 842) == i8(crossing) and depth(sand, 1000, 842) == i8(beside)
}

test "the outer wheel leaves no gaps on the tightest bend" {
  var sand = Sand()
  press_all(edit sand, drive(10.0, 7.5, 0.0, [:arc(2.5 * pi, 0.4)]), solid)
  for y in 250..750 {
    for x in 502..750 {
      if distance(grid.middle_of(x, y), point(10.0, 10.0)).is_near(4.08, 0.26) {
        expect sand.depth_at(x, y) == 22
      }
    }
  }
}

test "no footprint touches a rock, whatever is drawn" (site: Site, places: List<(u8, u8)>) {
  var route = Route(site.rocks(), parking)
  _ = pilot.follow(edit route, line_through(places))
  for frame in frames_of(route.steps, []) {
    for print in footprints(frame) {
      low = grid.middle_of(print.patch.left, print.patch.top)
      high = grid.middle_of(print.patch.right, print.patch.bottom)
      expect route.rocks.all(rock => not rock.covers(rock.center.max(low).min(high)))
    }
  }
}
