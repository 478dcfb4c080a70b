// The drawing that's open, and the ways to change it.
import widgets/toasts
import ./arrangement { Change, Pick, arranged, with_lines, with_rock_arranged }
import ./desk { Desk }
import ./drawing { Drawing, Line, drive_of }
import ./figures { Figure }
import ./keeping { saved_card }
import ./layout { Layout }
import ./lettering { spell }
import ./links
import ./odometry { frames_of }
import ./pilot { Outcome }
import ./playback
import ./postcard { Postcard }
import ./route { Route }
import ./sites { Site }
import ./sun { Sun }
import ./sweep { Sweep }
import ./tread { Tread }
import ./undriven { reason_for }

const example = Drawing {
  layout: Layout(:jezero),
  tread: spell("Mars").tread,
  lines: [Line.through(Figure.loops.line())],
}

pub var desk = Desk(saved_card() else Postcard { drawing: example, sun: Sun {} })

// Changes that are one step to undo: the keys of a name, or the moves of an arrow that's held down.
type Burst = typing | holding

// The burst that the last change was part of, if it may still go on.
var burst: Burst? = none

// It's let go whenever the lines change in any way but by arranging it. A rock is also let go when
// the rocks do.
pub var picked: Pick? = none
pub live picked_line: Int? = if @picked is some(:line(index)) { index } else { none }
pub live picked_rock: Int? = if @picked is some(:rock(index)) { index } else { none }

pub live drawing = @desk.shown().drawing
pub live sun = @desk.shown().sun
pub live shows_link = @desk.linked is not none
pub live can_undo = @desk.can_undo()
pub live can_redo = @desk.can_redo()

// These two are apart from `drawing` so that a change of tread doesn't plan the route again.
pub live layout = @drawing.layout
pub live lines = @drawing.lines

pub live site = @layout.site
pub live rocks = @layout.rocks()
pub live outlines = @lines.map(Line.places)
pub live shows_example = @lines == example.lines

pub live drive = drive_of(@layout, @lines)
pub live route = @drive.route
pub live undriven_lines = @drive.undriven()
pub live frames = frames_of(@route.steps, @site.drifts())

// What the rover would make of a line at this index in the drive, or else after all the others.
pub fn rehearse(line: Line, index: Int? = none) -> (Route, Outcome) {
  start = if index is some(i) { @drive.attempts[i].start } else { @route.end().pose }
  var plan = Route(@rocks, start)
  outcome = pilot.follow(edit plan, line.places())
  (plan, outcome)
}

// Its line is only kept if it can be driven, and otherwise this says why not.
pub fn add_sweep(sweep: Sweep) {
  (_, outcome) = rehearse(sweep.line)
  if outcome == :driven {
    playback.hurry_to_end()
    change_and_maybe_keep_link(Drawing { ..@drawing, lines: @lines + [sweep.line] })
  }

  if sweep.is_cut_short {
    toasts.show("The rover's range is 1 km. Undo or clear some tracks to draw more.")
  } else if reason_for(outcome) is some(reason) {
    toasts.show(reason.advice)
  }
}

pub fn pick(chosen: Pick?) {
  @picked = chosen
  end_burst()
}

// The picked line as it would be after a change, if that's allowed.
pub fn preview(change: Change) -> Line? {
  done = arranged(@drawing, try @picked_line, change) catch _ { return none }
  done.drawing.lines[try done.picked]
}

// Changes the picked line or rock, or says why it can't. `repeats` is true while a key is held
// down.
pub fn arrange(change: Change, repeats: Bool = false) {
  match @picked else return {
    :line(index) => {
      done = arranged(@drawing, index, change) catch over_limit {
        toasts.show(over_limit.message, kind: :warning)
        return
      }

      show_arranged(done.drawing, repeats)
      @picked = done.picked.map(now => Pick.line(now))
    }
    :rock(index) => {
      show_arranged(with_rock_arranged(@drawing, index, change), repeats)
      @picked = :rock(index)
    }
  }
}

fn show_arranged(changed: Drawing, repeats: Bool) {
  if changed == @drawing { return }
  change_and_maybe_keep_link(changed, joins_last_step: repeats and @burst == :holding)
  @burst = :holding
  playback.skip_to_end()
}

pub fn set_sun(sun: Sun) { @desk.set_sun(sun) }

pub fn set_tread(take tread: Tread) { change_and_maybe_keep_link(Drawing { ..@drawing, tread }) }

// A whole name is one step to undo.
pub fn type_tread(take tread: Tread) {
  if tread == @drawing.tread { return }
  change_and_maybe_keep_link(Drawing { ..@drawing, tread }, joins_last_step: @burst == :typing)
  @burst = :typing
}

pub fn end_burst() { @burst = none }

// While there's no line to lose but a figure as it came, one figure replaces another. Otherwise
// it's added and picked, and this returns true, unless there's no range for it.
pub fn add_figure(figure: Figure) -> Bool {
  line = Line.through(figure.line())
  if @lines.is_empty() or Figure.all.any(other => @lines == [Line.through(other.line())]) {
    start_over(@layout, [line])
    return false
  }

  changed = with_lines(@drawing, @lines + [line]) catch over_limit {
    toasts.show(over_limit.message, kind: :warning)
    return false
  }

  change_and_maybe_keep_link(changed)
  playback.skip_to_end()
  pick(:line(@lines.size - 1))
  true
}

pub fn clear() { start_over(@layout, []) }

// Another site has its rocks in their own places.
pub fn land_at(site: Site) {
  start_over(if site == @site { @layout } else { Layout(site) }, @lines)
}

fn start_over(take layout: Layout, take lines: List<Line>) {
  change_and_maybe_keep_link(Drawing { ..@drawing, layout, lines })
  playback.replay()
}

pub fn open_link(card: Postcard) {
  jump(() => @desk.show_link(card))
  end_burst()
  playback.replay()
}

pub fn leave_link() { jump(() => @desk.show_link(none)) }

pub fn keep_link() { jump(() => @desk.keep_link()) }

pub fn follow_other_tab(card: Postcard) { jump(() => @desk.replace_own(card)) }

// Even a step that changed nothing is gone once it's undone, so no later key may join it.
pub fn undo() {
  jump(() => @desk.undo())
  end_burst()
}

pub fn redo() { jump(() => @desk.redo()) }

// Goes to another drawing. If its route is different, it's shown as already driven.
fn jump(go: fn()) {
  (before, showed_link) = (copy @drawing, @shows_link)
  go()
  if @drawing != before or @shows_link != showed_link { end_burst() }
  if @picked?.outlasts(before, @drawing) == false or @shows_link != showed_link { @picked = none }
  if @layout != before.layout or @lines != before.lines { playback.skip_to_end() }
}

// Every edit of the drawing comes through here. On a link it reads storage, and if nothing is saved
// there, the link's drawing becomes the person's own.
fn change_and_maybe_keep_link(changed: Drawing, joins_last_step: Bool = false) {
  if changed == @drawing { return }
  if @picked?.outlasts(@drawing, changed) == false { @picked = none }
  if @shows_link and links.is_kept_by_a_change() { @desk.keep_link() }
  @desk.change_to(changed, joins_last_step: joins_last_step)
  end_burst()
}
