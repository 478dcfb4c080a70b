// How many times each wheel has turned, and whether it's slipping.
import ./chassis { Hub }
import ./playback
import ./wheel { Wheel, circumference }

pub view WheelsPanel() {
  live slipping = playback.frame.wheels.count(wheel => wheel.slip > 0)
  live most_slip = playback.frame.wheels.map(wheel => wheel.slip).max() else 0

  <section class="panel" aria-label="Revolutions">
    <h2>"Revolutions"</h2>
    <dl>
      for hub in Hub.all { <Gauge hub={hub} wheel={playback.frame.wheel(hub)}/> }
    </dl>
    <p id="slip" class.slipping={@slipping > 0}>
      if @slipping == 0 {
        "No wheel is slipping"
      } else {
        "{@slipping} slipping, up to {@most_slip}%"
      }
    </p>
  </section>
}

view Gauge(hub: Hub, wheel: Wheel) {
  live revolutions = F64(wheel.turned) / F64(circumference)

  <div class.slipping={wheel.slip > 0} tabindex="0" data-tip={hub.label}>
    <dt>
      <span class="sr-only">{hub.label}</span>
      <svg viewBox="-10 -10 20 20" aria-hidden="true">
        <circle r="8"/>
        <line y2="-8" transform="rotate({@revolutions * 360.0})"/>
      </svg>
    </dt>
    <dd>{@revolutions.to_fixed(1)}</dd>
  </div>
}
