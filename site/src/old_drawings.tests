// People keep links and saves, so a drawing has to go on giving the same tracks and the same
// picture. These tests pin both with sums. If one fails, some drawing has changed, so mend the code
// and leave the sum.
import math { tau }
import random
import ./drawing { Line, drive_of }
import ./figures { Figure }
import ./geometry { Point, direction, point }
import ./layout { Layout }
import ./lettering { spell }
import ./light { Picture }
import ./odometry { frames_of }
import ./placing { Placing }
import ./postcard { decode, encode }
import ./relief { survey }
import ./route { Step }
import ./samples { bulging_link, line_of, old_link }
import ./sites { Site }
import ./sun { Sun }

fn track_sum(steps: [Step]) -> F64 {
  steps.sum(step => step.pose.position.x + 2.0 * step.pose.position.y)
}

fn picture_sum(picture: Picture) -> Int {
  var sum: u32 = 0
  for byte in picture.pixels { sum = sum *% 31 +% u32(byte) }
  Int(sum)
}

test "a version 1 link's lines open as drawn, and keep their tracks if each is flown to" {
  card = decode(old_link) else panic("it's read")
  expect card.drawing.lines.map(line => line.placing) == List.filled(3, Placing {})
  expect card.drawing.lines.map(line => line.spots[0].place().x) == [10.0, 30.5, 8.0]

  // In the link's own order, the second line starts beside the rover and has points over 2 m apart.
  // The rule leaves out such a line, so here it's driven last.
  lines = [0, 2, 1].map(i => card.drawing.lines[i])
  steps = drive_of(card.drawing.layout, lines).route.steps
  expect steps.size == 1893 and track_sum(steps).is_near(91119.06272, 1e-5)
}

test "a version 1 link has each rock in its own place, and keeps its tracks round them" {
  card = decode(bulging_link) else panic("it's read")
  route = drive_of(card.drawing.layout, card.drawing.lines).route
  expect route.rocks == Site.jezero.rocks() and route.steps.size == 715
  expect track_sum(route.steps).is_near(44261.586695, 1e-5)

  // With a rock moved and put back, it's the same link again.
  var changed = copy card
  changed.drawing.layout = card.drawing.layout.moved(2, 640, 280).moved(2, -640, -280)
  expect encode(changed) == bulging_link
}

test "lines among the rocks, even through their middles, keep the tracks that they had" {
  // Those that start beside the rover have a second point within 2 m.
  drawn: List<List<(F64, F64)>> = [
    [(1.0, 12.0), (47.0, 12.0)],
    [(47.0, 13.0), (45.0, 13.0), (1.0, 13.0)],
    [(23.5, 23.0), (23.5, 1.0)],
    [(23.0, 2.0), (23.0, 4.0), (23.0, 23.0)],
    [(19.5, 16.0), (27.5, 8.0)],
    [(28.5, 8.5), (29.98, 9.7), (47.0, 23.5)],
    [(19.0, 12.0), (26.5, 12.0), (26.5, 16.5)],
    [(28.0, 12.0), (20.5, 12.0), (20.5, 16.0)],
  ]

  steps = drive_of(Layout(:ares), drawn.map(places => line_of(places))).route.steps
  expect steps.size == 6696 and track_sum(steps).is_near(350287.451, 1e-3)
}

// Some lines, each of which starts beside the rover and has points 2 m apart or less, or else
// starts far from it and has points that are farther apart.
fn generated_drawing(edit rng: random.Rng, layout: Layout) -> List<Line> {
  var lines = List<Line>()
  for i in 0..6 {
    here = drive_of(layout, lines).route.end().pose.position
    is_joined = i % 3 != 2
    var places: List<Point> = [here + direction(rng.float() * tau) * 1.45]
    if not is_joined {
      places = [point((here.x + 24.0).floor_mod(48.0), rng.float() * 24.0)]
    }

    var heading = rng.float() * tau
    for _ in 0..8 {
      heading += rng.normal() * 0.5
      gap = if is_joined { 0.3 + 1.68 * rng.float() } else { 5.0 }
      places.push(places[places.size - 1] + direction(heading) * gap)
    }

    lines.push(Line.through(places))
  }

  lines
}

test "old drawings keep their tracks, if no line from beside the rover has points over 2 m apart" {
  var rng = random.new(1), count = 0, sum = 0.0
  for site in Site.all {
    for _ in 0..10 {
      steps = drive_of(Layout(site), generated_drawing(edit rng, Layout(site))).route.steps
      count += steps.size
      sum += track_sum(steps)
    }
  }

  // Rounding puts some of these points a hair over 2 m apart.
  for centimeters in 0..100 {
    line = List.filled_by(4, i => point(3.5 + F64(centimeters) / 100.0 + 2.0 * F64(i), 18.2))
    steps = drive_of(Layout(:meridiani), [Line.through(line)]).route.steps
    count += steps.size
    sum += track_sum(steps)
  }

  expect count == 157_950 and sum.is_near(7087234.143, 1e-3)
}

test "unmoved rocks give the very picture that they always did" {
  set_time_limit(120s)
  (site, wanted) = each(
    (Site.jezero, 325_807_165),
    (Site.meridiani, 232_828_815),
    (Site.gale, 3_708_722_126),
    (Site.ares, 1_788_053_094),
  )

  var ground = survey(site)
  expect picture_sum(ground.develop(Sun {}) else panic("it's new")) == wanted
}

test "the opening Loops, and a level line with a point at every meter, give the picture they did" {
  set_time_limit(120s)
  (site, places, wanted) = each(
    (Site.jezero, Figure.loops.line(), 296_214_800),
    (Site.meridiani, List.filled_by(31, i => point(4.0 + F64(i), 18.0)), 4_201_178_880),
  )

  var ground = survey(site)
  steps = drive_of(Layout(site), [Line.through(places)]).route.steps
  ground.press(frames_of(steps, site.drifts()), spell("Mars").tread)
  expect picture_sum(ground.develop(Sun {}) else panic("it's new")) == wanted
}
