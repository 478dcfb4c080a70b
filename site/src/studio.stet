// The drawing that's open, and the ways to change it.
import ./drawing { Drawing, Line, route_of }
import ./figures { Figure }
import ./lettering { spell }
import ./odometry { frames_of }
import ./pilot { Outcome }
import ./playback
import ./route { Route }
import ./sun { Sun }

const example = Drawing {
  site: :jezero,
  tread: spell("Mars").tread,
  lines: [Line.through(Figure.loops.line())],
}

pub var drawing = example
pub var sun = Sun {}

// These two are apart from `drawing` so that a change of tread doesn't plan the route again.
pub live site = @drawing.site
pub live lines = @drawing.lines

live route = route_of(@site, @lines)
pub live frames = frames_of(@route.steps, @site.drifts())

// What the rover would make of one more line, from where it ends up now.
pub fn rehearse(line: Line) -> (Route, Outcome) {
  var plan = Route(@site.rocks(), @route.end().pose)
  outcome = pilot.follow(edit plan, line.places())
  (plan, outcome)
}

// The line is only kept if it can be driven.
pub fn add_line(line: Line) -> Outcome {
  (_, outcome) = rehearse(line)
  if outcome == :driven {
    playback.hurry_to_end()
    @drawing.lines.push(line)
  }

  outcome
}
