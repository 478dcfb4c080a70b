// A little sky, in which to drag the sun.
import ./arrows { arrow_of }
import ./geometry { point }
import ./studio
import ./sun { Sun }

const horizon = 42.0
const compass = ["N", "NE", "E", "SE", "S", "SW", "W", "NW"]

pub view SunPanel() {
  // The pointer that has hold of the sun.
  var holder: Int? = none
  live place = studio.sun.on_dial() * horizon
  live shadow_tip = studio.sun.toward() * -min(horizon - 4.0, 5.0 / studio.sun.slope())
  live description = "{studio.sun.elevation}° high, {compass[(studio.sun.bearing + 22) / 45 % 8]}"

  // A drag of a link's sun mustn't go on to move the person's own.
  task abandon_stale_drag {
    restart on studio.shows_link

    @holder = none
  }

  fn drag(event: PointerEvent) {
    share = point(event.x / event.width, event.y / event.height)
    if @holder == event.id {
      studio.set_sun(Sun.from_dial((share - 0.5) * (100.0 / horizon)))
    }
  }

  fn let_go(event: PointerEvent) {
    if @holder == event.id { @holder = none }
  }

  <section class="panel" aria-label="Sun">
    <h2>"Sun"</h2>
    <svg
      id="sky"
      viewBox="-50 -50 100 100"
      role="slider"
      tabindex="0"
      aria-label="The sun's place in the sky"
      aria-valuenow={studio.sun.elevation}
      aria-valuetext={@description}
      data-tip="Drag the sun. The rim is the horizon."
      on.pointerdown={
        if @holder is none and event.button == 0 { @holder = event.id }
        drag(event)
      }
      on.pointermove={drag(event)}
      on.pointerup={let_go(event)}
      on.pointercancel={let_go(event)}
      on.keydown={nudge(event)}
    >
      <circle class="sky" r={horizon}/>
      <circle class="ring" r="28"/>
      <circle class="ring" r="14"/>
      <line class="shadow" x2={@shadow_tip.x} y2={@shadow_tip.y}/>
      <circle class="post" r="2.5"/>
      <circle class="sun" cx={@place.x} cy={@place.y} r="6.5"/>
    </svg>
    <p>{@description}</p>
  </section>
}

// With Shift, it moves by just a degree.
fn nudge(event: KeyEvent) {
  (across, down) = arrow_of(event) else return
  (turn, rise) = if event.shift { (1, 1) } else { (15, 2) }
  event.prevent_default()
  event.stop_propagation()
  studio.set_sun(studio.sun.moved_by(across * turn, -down * rise))
}
