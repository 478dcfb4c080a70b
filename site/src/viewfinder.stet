// Where the camera looks, as the person moves it and as it moves by itself.
import extra/gestures { Motion }
import ./camera { Camera }
import ./geometry { Point, distance, point }
import ./gesture
import ./path { evenly_spaced }
import ./playback
import ./studio

// The toolbar lies over this many pixels at the top of the sand.
const toolbar_depth = 44.0

pub var camera = Camera(point(0.0, 0.0))

// After a replay or a zoom button, the camera keeps up with the rover until the sand is touched.
var rides_along = true

pub fn resize(size: Point) { @camera.resize(size) }

pub fn zoom_by(scale: F64) {
  @rides_along = not gesture.is_sweeping and not gesture.is_dragging
  @camera.zoom_by(scale)
}

pub fn follow(motion: Motion) {
  @rides_along = false
  @camera.follow(motion)
}

pub fn stop_riding() { @rides_along = false }

pub fn bring_into_view(place: Point) {
  @rides_along = false
  @camera.drift_toward(place, F64.infinity())
}

// From close up, the camera goes to a picked line that's out of sight, and stops following the
// rover.
task show_picked_line {
  restart on studio.picked, studio.lines

  places = evenly_spaced(studio.outlines[studio.picked_line else return])
  @rides_along = false
  if gesture.is_dragging or places.any(place => @camera.shows(place)) { return }
  middle = @camera.to_ground(@camera.frame * 0.5)
  bring_into_view(places.min_by(it => distance(it, middle)) else return)
}

// It goes to a picked rock too, if that's out of sight or may be behind the toolbar.
task show_picked_rock {
  restart on studio.picked_rock, studio.rocks

  middle = studio.rocks[studio.picked_rock else return].center
  @rides_along = false
  is_seen = @camera.shows(middle) and @camera.to_screen(middle).y > toolbar_depth
  if not gesture.is_dragging and not is_seen { bring_into_view(middle) }
}

task ride_along {
  restart on playback.index

  if playback.index == 0 { @rides_along = true }
  if @rides_along and not @camera.shows_most_of_field() {
    @camera.drift_toward(playback.frame.step.pose.position, @camera.pixels_per_meter())
  }
}
