// Keeps a picture of the whole field up to date. The work is done in a worker, so the page stays
// responsive while a new tread is printed or a new sun is shone.
import browser
import worker { Kept }
import ./odometry { Frame }
import ./plate { Exposure, blank_plate, draw_plate, expose, paste }
import ./playback
import ./relief { Relief }
import ./studio

var canvas: OffscreenCanvas? = none
pub var shown: Exposure? = none
pub var has_failed = false

pub live wanted = Exposure {
  drawing: studio.drawing,
  count: playback.index + 1,
  frame: playback.frame,
  sun: studio.sun,
}

pub live has_ground = @shown is not none
pub live is_busy = @shown != @wanted

// Draws the field and the rover, with a pen that's in meters.
pub fn draw_scene(pen: CanvasRenderingContext2D) {
  (some(picture), some(exposure)) = (@canvas, @shown) else return
  draw_plate(pen, picture, exposure)
}

task develop {
  restart on studio.site

  @shown = none
  site = studio.site
  var ground = await worker.keep(() => relief.survey(site)) else {
    @has_failed = true
    return
  }

  @has_failed = false
  loop {
    await until @is_busy
    await show_wanted(edit ground)
  }
}

// Presses just the new frames if it can, and otherwise starts again from smooth sand.
fn show_wanted(edit ground: Kept<Relief>) {
  exposure = copy @wanted
  kept = frames_to_keep(exposure)
  frames: List<Frame> = studio.frames[(kept else 0)..exposure.count]
  if await expose(edit ground, exposure, frames, wipes_first: kept is none) is some(changed) {
    target = @canvas else blank_plate()
    paste(target, changed)
    @canvas = target
  }

  @shown = exposure
}

fn frames_to_keep(exposure: Exposure) -> Int? {
  earlier = try @shown
  if exposure.drawing.continues(earlier.drawing) and earlier.count <= exposure.count {
    earlier.count
  } else {
    none
  }
}
