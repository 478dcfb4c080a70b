// The drawing that's open, and the ways to change it.
import ./drawing { Drawing, Line, route_of }
import ./figures { Figure }
import ./lettering { spell }
import ./odometry { frames_of }
import ./sun { Sun }

pub var drawing = Drawing {
  site: :jezero,
  tread: spell("Mars").tread,
  lines: [Line.through(Figure.loops.line())],
}

pub var sun = Sun {}

// These two are apart from `drawing` so that a change of tread doesn't plan the route again.
pub live site = @drawing.site
pub live lines = @drawing.lines

pub live frames = frames_of(route_of(@site, @lines).steps, @site.drifts())
