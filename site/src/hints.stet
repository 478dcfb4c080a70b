// The hints that lie over the sand.
import ./darkroom
import ./gesture
import ./studio
import ./tools
import ./undriven { explain }

type Hint = example | clear_sand | undriven(indexes: List<Int>)

// At most one hint about the drawing shows.
live hint: Hint? = if gesture.is_sweeping {
  none
} else if not studio.undriven_lines.is_empty() {
  :undriven(lines_to_name())
} else if tools.tool == :arrange or not darkroom.has_ground {
  none
} else if studio.shows_example {
  :example
} else if studio.lines.is_empty() {
  :clear_sand
} else {
  none
}

// Arrange marks them all on the sand, so there it's just the picked one, or else the first.
fn lines_to_name() -> List<Int> {
  if tools.tool != :arrange {
    studio.undriven_lines
  } else if studio.picked_line is some(index) and studio.undriven_lines.has(index) {
    [index]
  } else {
    studio.undriven_lines[..1]
  }
}

pub view DrawingHint() {
  if @hint is some(:example) {
    <p class="hint">
      "Put your name on the wheels, then sweep a line across the sand."
      <button class="primary small" on.click={studio.clear()}>"Start on fresh sand"</button>
    </p>
  } else if @hint is some(:clear_sand) {
    <p class="hint">"Sweep a line anywhere. Try a sharp corner, and a dark drift."</p>
  }

  // This is always there, so that a screen reader says what comes into it.
  <div id="undriven" role="status">
    if @hint is some(:undriven(indexes)) {
      <p class="hint">{explain(indexes, studio.drive.attempts)}</p>
    }
  </div>
}

// It has to come straight after the canvas, since its style shows it only while that has the focus.
pub view KeysHint() {
  <p class="hint for-keys">
    if studio.picked_rock is not none {
      "The arrows move the rock, and Escape lets it go."
    } else if tools.tool == :arrange {
      "Enter picks the next line, the arrows move it, and Delete removes it."
    } else if gesture.cursor is none {
      "Press Enter to draw a line with the keys."
    } else {
      "Arrows move the cursor, Space adds a point, and Enter drives the line."
    }
  </p>
}
