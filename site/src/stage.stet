// The canvas that shows the field.
import browser
import icons { Icon }
import extra/gestures
import extra/zoomable/buttons { Buttons }
import ./arrange_picture { circle_rock, draw_outlines, mark_undriven }
import ./darkroom
import ./geometry { point }
import ./gesture
import ./hints { DrawingHint, KeysHint }
import ./keyboard
import ./plan_picture { draw_cursor, draw_keep_outs, draw_plan }
import ./pointing
import ./studio
import ./tools
import ./viewfinder

pub view Stage() {
  <section class="stage">
    <canvas
      id="field"
      class.pans={tools.tool == :pan}
      class.arranges={tools.tool == :arrange}
      role="img"
      tabindex="0"
      aria-label="The sand of {studio.site.label}"
      aria-busy={darkroom.is_busy}
      on.mount={watch_size(element)}
      on.pointerdown={pointing.press(event)}
      on.pointermove={pointing.move(event)}
      on.pointerup={pointing.lift(event)}
      on.pointercancel={gesture.cancel(event)}
      on.contextmenu={event.prevent_default()}
      on.wheel.prevent={viewfinder.follow(gestures.wheel(event, always_zooms: true))}
      on.keydown={keyboard.press_on_sand(event)}
    ></canvas>
    <KeysHint/>
    <div class="tools segmented" role="group" aria-label="What dragging does">
      <ToolButton tool={:draw} label="Draw"><Icon name={icons.pencil}/></ToolButton>
      <ToolButton tool={:pan} label="Pan"><Icon name={icons.hand}/></ToolButton>
      <ToolButton tool={:arrange} label="Arrange"><Icon name={icons.shapes}/></ToolButton>
    </div>
    <Buttons
      can_zoom_in={viewfinder.camera.can_zoom_in()}
      can_zoom_out={viewfinder.camera.can_zoom_out()}
      on.zoom={viewfinder.zoom_by(value)}
    />
    if darkroom.has_failed {
      <p class="notice" role="alert">
        "The ground couldn't be loaded. Check your connection, and reload."
      </p>
    } else if not darkroom.has_ground {
      <p class="notice" role="status">"Landing at {studio.site.label}…"</p>
    }
    <DrawingHint/>
  </section>
}

view ToolButton(tool: tools.Tool, label: Str, children: view()) {
  <button
    class="icon"
    aria-label={label}
    data-tip={label}
    aria-pressed={tools.tool == tool}
    on.click={tools.choose(tool)}
  >
    children()
  </button>
}

fn watch_size(canvas: HTMLCanvasElement) {
  ResizeObserver(_ => {
    viewfinder.resize(point(F64(canvas.client_width), F64(canvas.client_height)))
  }).observe(canvas)
}

task repaint {
  restart on viewfinder.camera,
    gesture.sweep,
    gesture.cursor,
    darkroom.shown,
    tools.tool,
    gesture.dragged,
    gesture.dragged_rocks,
    studio.picked,
    studio.lines,
    studio.rocks

  await next_draw()
  canvas = document.element("canvas#field")
  pen = pen_in_meters(canvas) else return
  darkroom.draw_scene(pen)
  pixel = 1.0 / viewfinder.camera.pixels_per_meter()
  if tools.tool == :arrange {
    draw_outlines(pen, studio.outlines, studio.picked_line, pixel)
    mark_undriven(pen, studio.outlines, studio.drive.attempts, pixel)
  }

  if gesture.dragged_rocks is some(rocks) { draw_keep_outs(pen, rocks, pixel) }
  if studio.picked_rock is some(index) {
    circle_rock(pen, (gesture.dragged_rocks else studio.rocks)[index], pixel)
  }

  if gesture.dragged is some(line) {
    (plan, _) = studio.rehearse(line, index: studio.picked_line)
    draw_plan(pen, line.places(), plan, pixel)
  }

  if gesture.sweep is some(sweep) {
    var planned = copy sweep
    if gesture.cursor is some(place) { planned.extend(place) }
    (plan, _) = studio.rehearse(planned.line)
    draw_plan(pen, planned.line.places(), plan, pixel)
  }

  if gesture.cursor is some(place) { draw_cursor(pen, place, pixel) }
}

// Clears the canvas, and returns a pen that takes places on the ground.
fn pen_in_meters(canvas: HTMLCanvasElement) -> CanvasRenderingContext2D? {
  density = min(window.device_pixel_ratio, 2.0)
  size = (viewfinder.camera.frame * density).map(F64.round)
  if point(F64(canvas.width), F64(canvas.height)) != size {
    canvas.width = size.x
    canvas.height = size.y
  }

  pen = try canvas.get_context("2d")
  pen.reset_transform()
  pen.clear_rect(0, 0, size.x, size.y)
  (scale, corner) = (
    viewfinder.camera.pixels_per_meter() * density,
    viewfinder.camera.to_screen(point(0.0, 0.0)) * density,
  )
  pen.transform(scale, 0, 0, scale, corner.x, corner.y)
  pen
}
