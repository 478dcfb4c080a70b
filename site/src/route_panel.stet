// The controls and figures for the route.
import icons { Icon }
import ./figures { Figure }
import ./playback
import ./studio
import ./tools

pub view RoutePanel() {
  live meters = playback.frame.step.meters.to_fixed(0)
  live spins = playback.frame.step.spins

  <section class="panel" aria-label="Route">
    <h2>"Route"</h2>
    <div class="choices" role="group" aria-label="Figures">
      for figure in Figure.all {
        <button class="small" on.click={if studio.add_figure(figure) { tools.choose(:arrange) }}>
          {figure.label}
        </button>
      }
    </div>
    <div class="choices">
      if playback.is_driving {
        <button class="small" on.click={playback.skip_to_end()}>
          <Icon name={icons.skip_forward}/>"Skip"
        </button>
      } else {
        <button class="small" disabled={studio.lines.is_empty()} on.click={playback.replay()}>
          <Icon name={icons.play}/>"Replay"
        </button>
      }
      <button class="small" disabled={studio.lines.is_empty()} on.click={studio.clear()}>
        <Icon name={icons.wind}/>"Clear sand"
      </button>
    </div>
    <p id="tally">
      <b>"{@meters} m"</b>
      " driven, "
      <b>{@spins}</b>
      if @spins == 1 { " turn on the spot" } else { " turns on the spot" }
    </p>
  </section>
}
