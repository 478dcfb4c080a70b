import ./drawing { drive_of }
import ./geometry { disc, point }
import ./layout { Layout }
import ./path { evenly_spaced }
import ./postcard { Postcard }
import ./samples { crossing, line_of, line_through }
import ./sites { Site }
import ./sun { Sun }
import ./tread { Tread }

fn drawing_of(take lines: List<Line>, site: Site = :meridiani) -> Drawing {
  Drawing { layout: Layout(site), tread: Tread.blank(), lines }
}

fn after(start: Drawing, index: Int, change: Change, times: Int = 1) -> Drawing {
  var changed = copy start
  for _ in 0..times { changed = arranged(changed, index, change).drawing }
  changed
}

const three_lines = crossing.map(ends => line_of(ends))

fn picked_at(x: F64, y: F64) -> Int? { nearest(three_lines.map(Line.places), point(x, y)) }

test "a click picks the nearest line within 2 m, or the later of two equally near" {
  expect [picked_at(12.0, 9.0), picked_at(40.0, 10.0), picked_at(21.0, 15.0)] == [0, none, 1]
  expect [picked_at(12.0, 10.0), picked_at(12.0, 10.01)] == [0, none]
  expect [picked_at(8.8, 6.4), picked_at(8.7, 6.4)] == [0, none]
  expect [picked_at(20.0, 8.0), picked_at(20.7, 8.7), picked_at(20.7, 8.69)] == [1, 1, 0]
}

test "a line of one spot can be picked, and one of none is never near" {
  expect nearest([[point(5.0, 5.0)], []], point(6.0, 5.0)) == 0
}

test "the gap to a line is the gap to the nearest of many points along it" (
  places: List<(u8, u8)>,
  x: u8,
  y: u8,
) {
  (line, place) = (line_through(places + [(1, 1)]), point(F64(x), F64(y)) / 5.0)
  gaps = (line + evenly_spaced(line)).map(it => distance(it, place))
  expect -0.001 < (gaps.min() else 0.0) - F64(millimeters_to(line, place)) / 1000.0 < 0.201
}

test "a line changes places with its neighbor, and can't pass either end of the drive" {
  start = drawing_of(three_lines)
  swapped = drawing_of([three_lines[1], three_lines[0], three_lines[2]])
  expect arranged(start, 0, :later) == Arranged { drawing: swapped, picked: 1 }
  expect arranged(start, 1, :earlier) == Arranged { drawing: swapped, picked: 0 }
  expect arranged(start, 0, :earlier) == Arranged { drawing: start, picked: 0 }
  expect arranged(start, 2, :later) == Arranged { drawing: start, picked: 2 }
  expect arranged(start, 1, :remove)
    == Arranged { drawing: drawing_of([three_lines[0], three_lines[2]]), picked: none }
}

test "sizes stop at 20% and 400%, and angles go round" {
  start = drawing_of([line_of([(22.0, 12.0), (26.0, 12.0)])])
  expect after(start, 0, :smaller, times: 9).lines[0].placing == Placing { percent: 20 }
  expect after(start, 0, :larger, times: 31).lines[0].placing == Placing { percent: 400 }
  expect after(start, 0, :turn_left).lines[0].placing == Placing { degrees: 345 }
  expect after(start, 0, each(Change.turn_left, Change.turn_right), times: 24) == start
}

test "a line that has slid in is turned about where its middle now is" {
  upright = after(drawing_of([line_of([(10.0, 4.0), (30.0, 4.0)])]), 0, :turn_right, times: 6)
  expect upright.lines[0].places() == [point(20.0, 0.0), point(20.0, 20.0)]
  level = after(upright, 0, :turn_left, times: 6)
  expect level.lines[0].places() == [point(10.0, 10.0), point(30.0, 10.0)]
}

test "a turn that wouldn't fit is refused, and so is a size past 1 km, but not one of just 1 km" {
  slanted = after(drawing_of([line_of([(4.0, 12.0), (44.0, 12.0)])]), 0, :turn_right, times: 2)
  expect arranged(slanted, 0, :turn_right) fails OverLimit.too_big

  lines = List.filled(49, three_lines[0]) + [line_of([(1.0, 1.0), (19.0, 1.0)])]
  full = after(drawing_of(lines), 0, :larger)
  expect full.range_left() == 0
  expect arranged(full, 0, :larger) fails OverLimit.too_long
  expect arranged(full, 0, :turn_right) succeeds
}

type Step = smaller | larger | left | right | earlier | later | move(i8, i8) | reload

fn reloaded(drawing: Drawing) -> Drawing {
  postcard.decode(postcard.encode(Postcard { drawing, sun: Sun {} }))?.drawing
    else panic("it's read")
}

test "a line that's put back gives exactly the same drive, whatever came between" (
  site: Site,
  places: List<(u8, u8)>,
  steps: List<Step>,
) {
  line = Line.through(line_through(places + [(1, 1)]).map(place => place * 0.3))
  start = drawing_of([three_lines[0], line, three_lines[2]], site: site)
  var now = copy start, index = 1
  for step in steps {
    change: Change = match step {
      :smaller => :smaller
      :larger => :larger
      :left => :turn_left
      :right => :turn_right
      :earlier => :earlier
      :later => :later
      :move(east, south) => :move(Int(east) * 37, Int(south) * 19)
      :reload => {
        now = reloaded(now)
        continue
      }
    }

    done = arranged(now, index, change) catch _ { continue }
    (now, index) = (done.drawing, done.picked else panic("it's still picked"))
    expect now.lines[..index] + now.lines[index + 1..] == [three_lines[0], three_lines[2]]
  }

  placing = now.lines[index].placing
  now = after(now, index, :smaller, times: (placing.percent - 20) / 10)
  now = after(now, index, :turn_left, times: placing.degrees / 15)
  now = after(now, index, :larger, times: 8)
  now = after(now, index, :move(-now.lines[index].placing.east, -now.lines[index].placing.south))
  if index != 1 {
    now = after(now, index, if index == 0 { :later } else { :earlier })
  }

  expect now == start
  expect drive_of(Layout(site), now.lines) == drive_of(Layout(site), start.lines)
}

test "a click on a stone picks its rock, and the nearest middle decides between two" {
  rocks = [disc(12.0, 8.0, 1.5), disc(13.0, 8.0, 0.5), disc(40.0, 8.0, 1.0)]
  lines = three_lines.map(Line.places)
  picks = [12.2, 12.8, 13.6, 40.9, 41.1].map(x => pick_at(rocks, lines, point(x, 8.0)))
  expect picks == [Pick.rock(0), Pick.rock(1), Pick.line(0), Pick.rock(2), none]
}

test "a drag takes what's picked if that's in reach, and else what a click would pick" {
  rocks = [disc(12.0, 9.5, 1.5), disc(13.0, 9.5, 0.5)]
  (picked, y, held) = each(
    (Pick.line(0), 9.5, Pick.line(0)),
    (Pick.line(0), 9.9, Pick.line(0)),
    (Pick.line(0), 10.1, Pick.rock(0)),
    (Pick.line(1), 9.5, Pick.rock(1)),
    (Pick.rock(0), 9.5, Pick.rock(0)),
    (Pick.rock(1), 10.1, Pick.rock(0)),
    (Pick.rock(0), 7.0, Pick.line(0)),
  )

  expect hold_at(rocks, three_lines.map(Line.places), picked, point(13.0, y)) == held
}
