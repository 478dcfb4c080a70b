// The drawing that's open, and the ways to change it.
import extra/undo { History }
import ./drawing { Drawing, Line, route_of }
import ./figures { Figure }
import ./keeping { saved_card }
import ./lettering { spell }
import ./odometry { frames_of }
import ./pilot { Outcome }
import ./playback
import ./postcard { Postcard }
import ./route { Route }
import ./sites { Site }
import ./sun { Sun }
import ./tread { Tread }

const example = Drawing {
  site: :jezero,
  tread: spell("Mars").tread,
  lines: [Line.through(Figure.loops.line())],
}

pub var drawing = saved_card()?.drawing else example
pub var sun = saved_card()?.sun else Sun {}
var history = History<Drawing>.new(max_steps: 200)

// Whether the last change was a key of a name that's still being typed.
var is_typing = false

pub live can_undo = @history.can_undo()
pub live can_redo = @history.can_redo()

// These two are apart from `drawing` so that a change of tread doesn't plan the route again.
pub live site = @drawing.site
pub live lines = @drawing.lines

pub live shows_example = @lines == example.lines

live route = route_of(@site, @lines)
pub live frames = frames_of(@route.steps, @site.drifts())

// What the rover would make of one more line, from where it ends up now.
pub fn rehearse(line: Line) -> (Route, Outcome) {
  var plan = Route(@site.rocks(), @route.end().pose)
  outcome = pilot.follow(edit plan, line.places())
  (plan, outcome)
}

// The line is only kept if it can be driven.
pub fn add_line(line: Line) -> Outcome {
  (_, outcome) = rehearse(line)
  if outcome == :driven {
    playback.hurry_to_end()
    change_to(Drawing { ..@drawing, lines: @lines + [line] })
  }

  outcome
}

pub fn set_sun(sun: Sun) { @sun = sun }

pub fn set_tread(take tread: Tread) { change_to(Drawing { ..@drawing, tread }) }

// A whole name is one step to undo.
pub fn type_tread(take tread: Tread) {
  if tread == @drawing.tread { return }
  if @is_typing { @drawing.tread = tread } else { set_tread(tread) }
  @is_typing = true
}

pub fn finish_typing() { @is_typing = false }

pub fn start_from(figure: Figure) { start_over(@site, [Line.through(figure.line())]) }

pub fn clear() { start_over(@site, []) }

pub fn land_at(site: Site) { start_over(site, @lines) }

fn start_over(site: Site, take lines: List<Line>) {
  change_to(Drawing { ..@drawing, site, lines })
  playback.replay()
}

// Undo brings back the drawing that was open before.
pub fn open(card: Postcard) {
  change_to(card.drawing)
  @sun = card.sun
  playback.skip_to_end()
}

pub fn undo() {
  var earlier = copy @drawing
  if @history.undo(edit earlier) { restore(earlier) }
}

pub fn redo() {
  var later = copy @drawing
  if @history.redo(edit later) { restore(later) }
}

fn restore(take other: Drawing) {
  is_same_route = other.site == @site and other.lines == @lines
  @drawing = other
  finish_typing()
  if not is_same_route { playback.skip_to_end() }
}

fn change_to(take changed: Drawing) {
  if changed == @drawing { return }
  @history.record(@drawing)
  @drawing = changed
  finish_typing()
}
