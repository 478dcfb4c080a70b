// A line as evenly spaced points, which is how the rover follows it.
import ./geometry { Point, distance }

// The distance between the points of a line that's ready to follow, in meters.
pub const spacing = 0.2

// The line's two ends are kept, so the last gap may be of another size.
pub fn evenly_spaced(line: [Point]) -> List<Point> { marks_along(line).map(mark => mark.place) }

// One of the evenly spaced points, and how many of the line's own points it has passed.
pub data Mark { place: Point, passed: Int }

pub fn marks_along(line: [Point]) -> List<Mark> {
  var marks: List<Mark> = [Mark { place: line.first() else return [], passed: 1 }]
  var next = spacing
  for i in 1..line.size {
    length = distance(line[i - 1], line[i])
    while next <= length {
      marks.push(Mark { place: line[i - 1].mix(line[i], next / length), passed: i })
      next += spacing
    }

    next -= length
  }

  if marks.size > 1 {
    marks[marks.size - 1] = Mark { place: line[line.size - 1], passed: line.size }
  }

  marks
}
