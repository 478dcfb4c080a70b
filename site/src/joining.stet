// How the rover gets onto a line: by a shortcut from where it stands, or else by the sky crane.
import ./geometry { Disc, Point, distance, edge_between, pushed_out }
import ./path { Mark }
import ./rings { keep_out }

// A line that starts this near the rover's middle goes on from its tracks, with no flight.
pub const joining_distance = 1.5

// The rover joins such a line at one of its points, unless they're farther apart than this. The
// extra micrometer is for rounding.
const widest_joining_gap = 2.000001

// A line as the rover means to drive it, before it's bent round any rock. If it's joined, its first
// stretch is the shortcut, and `skipped` has the drawn points that this leaves out.
pub type Course { pub readonly places: List<Point>, skipped: List<Point> }

// The whole line, for a rover that's set down at its start.
pub fn Course.flown_to(line: [Point]) -> Course { Course { places: line, skipped: [] } }

pub fn Course.is_joined(self) -> Bool { not @skipped.is_empty() }

// It's none if the whole line is within the joining distance of the rover.
pub fn course_along(line: [Point], rover: Point, rocks: [Disc]) -> Course? {
  leaves_at = try line.find_where(place => distance(place, rover) > joining_distance)
  if leaves_at == 0 { return Course.flown_to(line) }

  var places: List<Point> = [pushed_out(rover, rocks.map(keep_out))]

  // Making straight for a far point would slant the whole stretch, so it's joined near its start.
  (inside, outside) = (line[leaves_at - 1], line[leaves_at])
  if distance(inside, outside) > widest_joining_gap {
    places.push(edge_between(Disc { center: rover, radius: joining_distance }, inside, outside))
  }

  places.extend(line[leaves_at..])
  Course { places, skipped: line[..leaves_at] }
}

// What the person drew from one of the course's marks to another, where it meets a ring at `entry`.
// That decides the side on which a rock is passed. A shortcut may be on the other side of the rock
// from the points that it skips, so if it meets the ring, they stand in for it.
pub fn Course.as_drawn(self, from: Mark, entry: Mark, to: Mark) -> List<Point> {
  is_on_shortcut = @is_joined() and entry.passed == 1
  between = if is_on_shortcut {
    [@places[0]] + @skipped + @places[1..max(to.passed, 2)]
  } else {
    @places[from.passed..to.passed]
  }

  [from.place] + between + [to.place]
}
