// The canvas that shows the field.
import browser
import ./camera { Camera }
import ./darkroom
import ./geometry { point }
import ./studio

var camera = Camera(point(0.0, 0.0))

pub view Stage() {
  <section class="stage">
    <canvas
      id="field"
      role="img"
      aria-label="The sand of {studio.site.label}"
      aria-busy={darkroom.is_busy}
      on.mount={watch_size(element)}
    ></canvas>
  </section>
}

fn watch_size(canvas: HTMLCanvasElement) {
  ResizeObserver(_ => {
    @camera = Camera(point(F64(canvas.client_width), F64(canvas.client_height)))
  }).observe(canvas)
}

task repaint {
  restart on @camera, darkroom.shown

  await next_draw()
  canvas = document.element("canvas#field")
  pen = pen_in_meters(canvas) else return
  darkroom.draw_scene(pen)
}

// Clears the canvas, and returns a pen that takes places on the ground.
fn pen_in_meters(canvas: HTMLCanvasElement) -> CanvasRenderingContext2D? {
  density = min(window.device_pixel_ratio, 2.0)
  size = (@camera.frame * density).map(F64.round)
  if point(F64(canvas.width), F64(canvas.height)) != size {
    canvas.width = size.x
    canvas.height = size.y
  }

  pen = try canvas.get_context("2d")
  pen.reset_transform()
  pen.clear_rect(0, 0, size.x, size.y)
  (scale, corner) =
    (@camera.pixels_per_meter() * density, @camera.to_screen(point(0.0, 0.0)) * density)
  pen.transform(scale, 0, 0, scale, corner.x, corner.y)
  pen
}
