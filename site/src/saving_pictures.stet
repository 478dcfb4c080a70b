// Saves a picture of the whole field and the whole drive, as they are at the press, whatever the
// screen shows.
import browser
import worker
import widgets/toasts
import ./darkroom
import ./grid
import ./odometry { Frame }
import ./plate { blank_plate, draw_plate, expose, paste }
import ./playback
import ./relief
import ./studio

pub action save_picture() {
  skip if running

  playback.skip_to_end()
  canvas = document.create_element("canvas")
  canvas.width = grid.width
  canvas.height = grid.height
  pen = canvas.get_context("2d") else panic("a new canvas has a 2D context")
  pen.scale(grid.cells_per_meter, grid.cells_per_meter)
  is_drawn = await draw_snapshot(pen)
  png = (if is_drawn { await canvas.blob("image/png") } else { none }) else {
    toasts.show("This browser couldn't make the picture.", kind: :error)
    return
  }

  Files.download(File([png], "six-wheels.png", type: "image/png"))
}

// Draws the scene that's wanted now, even if the page has moved on by the time that it's ready.
// Returns false if a worker couldn't be loaded.
fn draw_snapshot(pen: CanvasRenderingContext2D) -> Bool {
  exposure = copy darkroom.wanted
  frames: List<Frame> = studio.frames[..exposure.count]
  await until darkroom.shown == exposure or darkroom.wanted != exposure
  if darkroom.shown == exposure {
    darkroom.draw_scene(pen)
    return true
  }

  // The darkroom's worker has other work now, so this starts afresh in another.
  site = exposure.drawing.layout.site
  var ground = await worker.keep(() => relief.survey(site)) else return false
  whole = await expose(edit ground, exposure, frames, wipes_first: true)
  spare = blank_plate()
  paste(spare, whole else panic("wiped sand is developed afresh"))
  draw_plate(pen, spare, exposure)
  true
}
