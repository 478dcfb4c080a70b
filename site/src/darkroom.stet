// Keeps a picture of the whole field up to date. The work is done in a worker, so the page stays
// responsive while a new tread is printed or a new sun is shone.
import browser
import worker { Kept }
import ./drawing { Drawing }
import ./field { field_height, field_width }
import ./grid
import ./light { Picture }
import ./odometry { Frame }
import ./playback
import ./relief { Relief }
import ./rover_picture { draw_rover }
import ./studio
import ./sun { Sun }

// What a picture shows: the first `count` frames of a drawing, under a sun. `frame` is the last of
// them, where the rover is.
pub data Exposure { drawing: Drawing, count: Int, frame: Frame, sun: Sun }

// The picture has a pixel for each cell of the ground.
var plate: OffscreenCanvas? = none
pub var shown: Exposure? = none
pub var has_failed = false

live wanted = Exposure {
  drawing: studio.drawing,
  count: playback.index + 1,
  frame: playback.frame,
  sun: studio.sun,
}

pub live has_ground = @shown is not none
pub live is_busy = @shown != @wanted

// Draws the field and the rover, with a pen that's in meters.
pub fn draw_scene(pen: CanvasRenderingContext2D) {
  (some(picture), some(exposure)) = (@plate, @shown) else return
  draw(pen, picture, exposure)
}

// Draws the scene that's wanted now, even if the page has moved on by the time that it's ready.
// Returns false if a worker couldn't be loaded.
pub fn draw_snapshot(pen: CanvasRenderingContext2D) -> Bool {
  exposure = copy @wanted
  frames: List<Frame> = studio.frames[..exposure.count]
  await until @shown == exposure or @wanted != exposure
  if @shown == exposure {
    draw_scene(pen)
    return true
  }

  // The page's own worker has other work now, so this starts afresh in another.
  (layout, tread, sun) = (exposure.drawing.layout, exposure.drawing.tread, exposure.sun)
  var ground = await worker.keep(() => relief.survey(layout.site)) else return false
  whole = await ground.run((edit it) => {
    it.wipe(layout.rocks())
    it.press(frames, tread)
    it.develop(sun)
  })

  draw(pen, pasted(whole else panic("wiped sand is developed afresh"), none), exposure)
  true
}

fn draw(pen: CanvasRenderingContext2D, picture: OffscreenCanvas, exposure: Exposure) {
  pen.draw_image(picture, 0, 0, field_width, field_height)
  draw_rover(pen, exposure.frame, exposure.sun)
}

task develop {
  restart on studio.site

  @shown = none
  site = studio.site
  var ground = await worker.keep(() => relief.survey(site)) else {
    @has_failed = true
    return
  }

  @has_failed = false
  loop {
    await until @is_busy
    await catch_up(edit ground)
  }
}

// Presses just the new frames if it can, and otherwise starts again from smooth sand.
fn catch_up(edit ground: Kept<Relief>) {
  exposure = copy @wanted
  (rocks, tread, sun) = (exposure.drawing.layout.rocks(), exposure.drawing.tread, exposure.sun)
  kept = frames_to_keep(exposure)
  frames: List<Frame> = studio.frames[(kept else 0)..exposure.count]
  changed = await ground.run((edit it) => {
    if kept is none { it.wipe(rocks) }
    it.press(frames, tread)
    it.develop(sun)
  })

  if changed is some(picture) { @plate = pasted(picture, @plate) }
  @shown = exposure
}

fn frames_to_keep(exposure: Exposure) -> Int? {
  earlier = try @shown
  if exposure.drawing.continues(earlier.drawing) and earlier.count <= exposure.count {
    earlier.count
  } else {
    none
  }
}

// With no canvas to paste on, this makes one.
fn pasted(picture: Picture, onto: OffscreenCanvas?) -> OffscreenCanvas {
  canvas = onto else OffscreenCanvas(grid.width, grid.height)
  pen = canvas.get_context("2d", alpha: false) else panic("a new canvas has a 2D context")
  image = ImageData(Uint8ClampedArray(picture.pixels), picture.patch.width())
  pen.put_image_data(image, picture.patch.left, picture.patch.top)
  canvas
}
