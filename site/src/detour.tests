import ./field { field_height, field_width }
import ./geometry { disc, point }
import ./rings { keep_out }
import ./samples { line_through }
import ./sites { Site }

// Lines have to keep 3.55 m from the middle of this rock.
const rocks = [disc(10.0, 0.0, 1.0)]

fn bent(line: [Point], among: [Disc]) -> List<Point> { around_rocks(Course.flown_to(line), among) }

test "a line that misses the rocks isn't bent" {
  path = bent([point(0.0, 4.0), point(20.1, 4.0)], rocks)
  expect path.size == 101 and path.all(place => place.y == 4.0)
}

test "a line through a rock passes on its nearer side, and keeps its ends" {
  side = each(1.0, -1.0)
  ends = [point(0.0, 0.5 * side), point(20.0, 0.5 * side)]
  path = bent(ends, rocks)
  expect path.first() == ends[0] and path.last() == ends[1]
  expect path.all(place => 0.49 < place.y * side < 3.56)
  expect path.any(place => place.y * side > 3.54)
}

test "a line that ends on a rock stops short of it" {
  end = bent([point(0.0, 0.0), point(10.0, 0.0)], rocks).last() else panic("it's empty")
  expect distance(end, point(6.4, 0.0)) < 1e-9
}

test "an end on the stone is cut back to where the line met it, at either end" {
  // This meets the stone at (10.6, -0.8), which is in line with (12.13, -2.84) on the ring.
  line = [point(20.0, -0.8), point(9.9, -0.8)]
  ends = [bent(line, rocks).last(), bent(line.reversed(), rocks).first()]
  expect ends.all(end => end is some(place) and distance(place, point(12.13, -2.84)) < 1e-3)
}

test "the part of a line that's on the stone goes the shorter way, however it curls there" {
  curl: List<Point> = [
    point(10.0, 0.5), point(10.5, 0.0), point(10.0, -0.5), point(9.5, 0.0), point(10.0, 0.5),
  ]
  line = [point(0.0, -0.5), point(9.5, -0.5)] + curl + [point(10.5, -0.5), point(20.0, -0.5)]
  expect bent(line, rocks).all(place => place.y < -0.49)
}

expect bent([point(9.1, 0.0), point(10.0, 0.9), point(10.9, 0.0)], rocks) == []
expect bent([point(11.1, 0.0), point(13.0, 0.0)], rocks) == []
expect bent([point(12.0, 0.0)], rocks) == []
expect bent([], rocks) == []

test "no line is left near a rock" (site: Site, places: List<(u8, u8)>) {
  for place in bent(line_through(places), site.rocks()) {
    expect site.rocks().all(rock => distance(place, rock.center) > rock.radius + 2.5)
  }
}

test "at every site there's a way round each rock, by itself and inside the field" {
  zones = each(Site.all).rocks().map(keep_out)
  for i, zone in zones {
    expect zone.radius <= zone.center.x <= field_width - zone.radius
    expect zone.radius <= zone.center.y <= field_height - zone.radius
    for other in zones[..i] {
      expect distance(zone.center, other.center) > zone.radius + other.radius + 2.0 * spacing
    }
  }
}
