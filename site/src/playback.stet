// How far the rover has got along its route.
import ./darkroom
import ./studio

// That's about 5.6 meters a second. A real rover would take all day.
const frames_per_second = 140.0
const hurry = 6.0

var position = 0.0
var hurries_until = 0.0

live last = F64(studio.frames.size - 1)
pub live is_driving = @position < @last
pub live index = min(@position, @last).to_int_clamped()
pub live frame = studio.frames[@index]

pub fn replay() { (@position, @hurries_until) = (0.0, 0.0) }

pub fn skip_to_end() { @position = @last }

// Speeds through what's planned so far, so that a new line needn't wait long for its turn.
pub fn hurry_to_end() { @hurries_until = @last }

task drive {
  run while darkroom.has_ground

  loop {
    await until @is_driving
    if Window.matches_media("(prefers-reduced-motion: reduce)") { skip_to_end() }
    var last_time = await Window.next_frame()
    while @is_driving {
      now = await Window.next_frame()

      // A hidden tab gets no frames, so the gap is limited.
      advance(min(now - last_time, 125.0) / 1000.0)
      last_time = now
    }
  }
}

fn advance(seconds: F64) {
  pace = if @position < @hurries_until { hurry } else { 1.0 }
  @position = min(@position + seconds * frames_per_second * pace, @last)
}
