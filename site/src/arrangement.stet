// Which line or rock a click picks, and what each change to it does to the drawing.
import ./drawing { Drawing, Line }
import ./field { size_in_words }
import ./geometry { Disc, Point, distance }
import ./placing { Percent, Placing, degree_step, percent_step }

// A click picks a line from this many millimeters away.
const reach = 2000

// A line's place in the drive, or a rock's place in its site's list.
pub type Pick = line(Int) | rock(Int)

// Whether the pick is kept through a change that wasn't made by arranging it.
pub fn Pick.outlasts(self, before: Drawing, after: Drawing) -> Bool {
  before.lines == after.lines and (self is :line(_) or before.layout == after.layout)
}

// A move is in centimeters.
pub type Change =
  | move(east: Int, south: Int)
  | smaller
  | larger
  | turn_left
  | turn_right
  | earlier
  | later
  | remove

// Why a change to the lines isn't made.
pub table OverLimit | message: Str {
  too_big           | "The line wouldn't fit in the field, which is {size_in_words}."
  too_long          | "The lines would add up to more than the rover's range of 1 km."
}

// Whether the line isn't already at the end of the sizes, or of the drive.
pub fn Change.is_open(self, lines: [Line], index: Int) -> Bool {
  match self {
    :smaller | :larger => wanted_by(self, lines[index].placing) != lines[index].placing
    :earlier => index > 0
    :later => index < lines.size - 1
    else => true
  }
}

// `picked` is where the changed line now comes in the drive. It's none if it was removed.
pub data Arranged { drawing: Drawing, picked: Int? }

// A change past the end of the sizes, or of the drive, leaves the drawing as it is.
pub fn arranged(drawing: Drawing, index: Int, change: Change) -> Arranged {
  require 0 <= index < drawing.lines.size

  claim if succeeds {
    result.drawing.layout == drawing.layout and result.drawing.tread == drawing.tread
  }

  // The changed line keeps its spots and stays picked, unless it's removed. The others stay as they
  // were, and in their order.
  claim if succeeds {
    match result.picked {
      some(now) => result.drawing.lines[now].spots == drawing.lines[index].spots
        and without(result.drawing.lines, now) == without(drawing.lines, index)
      none => result.drawing.lines == without(drawing.lines, index)
    }
  }

  claim if succeeds {
    match change {
      :remove => result.picked is none
      :earlier => result.picked == max(index - 1, 0)
      :later => result.picked == min(index + 1, drawing.lines.size - 1)
      else => result.picked == index
    }
  }

  claim if succeeds and result.picked is some(now) {
    (before, after) = (drawing.lines[index], result.drawing.lines[now])
    if change is :earlier | :later {
      after == before
    } else {
      before.placed(wanted_by(change, before.placing)) == after
    }
  }

  // No change breaks the limits.
  claim if succeeds { result.drawing.range_left() >= 0 }
  claim if succeeds and every line in drawing.lines { line.is_in_field() } {
    every line in result.drawing.lines { line.is_in_field() }
  }

  var lines = copy drawing.lines, picked: Int? = index
  match change {
    :remove => {
      _ = lines.remove(index)
      picked = none
    }
    :earlier | :later => {
      other = if change == :earlier { max(index - 1, 0) } else { min(index + 1, lines.size - 1) }
      lines.swap(index, other)
      picked = other
    }
    else => lines[index] =
      lines[index].placed(wanted_by(change, lines[index].placing)) else fail OverLimit.too_big
  }

  Arranged { drawing: with_lines(drawing, lines), picked }
}

// A rock can only be moved, so any other change leaves the drawing as it is.
pub fn with_rock_arranged(drawing: Drawing, index: Int, change: Change) -> Drawing {
  require 0 <= index < drawing.layout.spots.size

  claim result.lines == drawing.lines and result.tread == drawing.tread
  claim match change {
    :move(east, south) => result.layout == drawing.layout.moved(index, east, south)
    else => result == drawing
  }

  :move(east, south) = change else return drawing
  Drawing { ..drawing, layout: drawing.layout.moved(index, east, south) }
}

// Wherever a rock has gone, and even if the edge stopped it, moving it back gives the very same
// drawing.
pub proof fn rock_goes_back(drawing: Drawing, index: Int, away: Change, east: Int, south: Int) {
  require 0 <= index < drawing.layout.spots.size

  claim if with_rock_arranged(drawing, index, away) returns moved {
    (was, now) = (drawing.layout.spots[index], moved.layout.spots[index])
    if now.x + east == was.x and now.y + south == was.y {
      with_rock_arranged(moved, index, :move(east, south)) == drawing
    }
  }
}

spec fn without(lines: [Line], index: Int) -> [Line] { lines[..index] + lines[index + 1..] }

fn wanted_by(change: Change, now: Placing) -> Placing {
  match change {
    :move(east, south) => Placing { ..now, east: now.east + east, south: now.south + south }
    :smaller => Placing { ..now, percent: Percent.of(now.percent - percent_step) else now.percent }
    :larger => Placing { ..now, percent: Percent.of(now.percent + percent_step) else now.percent }
    :turn_left => Placing { ..now, degrees: (now.degrees + 360 - degree_step) % 360 }
    :turn_right => Placing { ..now, degrees: (now.degrees + degree_step) % 360 }
    :earlier | :later | :remove => now
  }
}

pub fn with_lines(drawing: Drawing, take lines: List<Line>) -> Drawing {
  claim succeeds == (Drawing { ..drawing, lines: old lines }.range_left() >= 0)
  claim if succeeds { result == Drawing { ..drawing, lines: old lines } }

  changed = Drawing { ..drawing, lines }
  if changed.range_left() < 0 { fail OverLimit.too_long }
  changed
}

// A stone comes before any line. Of stones that overlap, it's the one whose middle is nearest.
pub fn pick_at(rocks: [Disc], lines: [List<Point>], place: Point) -> Pick? {
  claim (result is some(:rock(_))) == rocks.any(rock => rock.covers(place))
  claim match result {
    some(:rock(index)) => rocks[index].covers(place)
    some(:line(index)) => nearest(lines, place) == index
    none => nearest(lines, place) is none
  }

  stones = List.filled_by(rocks.size, i => i).filter(i => rocks[i].covers(place))
  if stones.min_by(i => distance(rocks[i].center, place)) is some(index) { return :rock(index) }
  :line(try nearest(lines, place))
}

// What a drag takes. What's picked comes first, so that it can be dragged out from among others.
pub fn hold_at(rocks: [Disc], lines: [List<Point>], picked: Pick?, place: Point) -> Pick? {
  claim if picked is some(:line(index)) and millimeters_to(lines[index], place) <= 2000 {
    result == picked
  } else if rocks.any(rock => rock.covers(place)) {
    result is some(:rock(held)) and rocks[held].covers(place)
  }

  is_on_picked = match picked {
    some(:line(index)) => millimeters_to(lines[index], place) <= reach
    some(:rock(index)) => rocks[index].covers(place)
    none => false
  }

  if is_on_picked { picked } else { pick_at(rocks, lines, place) }
}

// The nearest line that's within reach of a place, or the later of two that are equally near.
pub fn nearest(lines: [List<Point>], place: Point) -> Int? {
  claim (result is none) == every line in lines { millimeters_to(line, place) > 2000 }
  claim if result is some(picked) {
    every i, line in lines {
      (its, least) = (millimeters_to(line, place), millimeters_to(lines[picked], place))
      its > least or (its == least and i <= picked)
    }
  }

  var found: Int? = none, least = reach
  for i, line in lines {
    invariant match found {
      some(at) => 0 <= at < i and least == millimeters_to(lines[at], place) and least <= reach
      none => least == reach
    }

    invariant every earlier in 0..i {
      its = millimeters_to(lines[earlier], place)
      its > least or (its == least and found is some(at) and earlier <= at)
    }

    gap = millimeters_to(line, place)
    if gap <= least { (found, least) = (i, gap) }
  }

  found
}

// It's rounded, so that lines which look equally near are.
fn millimeters_to(line: [Point], place: Point) -> Int {
  var least = F64.infinity()
  for i, to in line {
    from = line[max(i - 1, 0)]
    along = to - from
    share = if from == to { 0.0 } else { (place - from).dot(along) / along.length_squared() }
    least = min(least, distance(place, from.mix(to, share.clamp(0.0, 1.0))))
  }

  (least * 1000.0).round().to_int_clamped()
}
