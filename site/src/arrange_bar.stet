// Says which line is picked, and has the buttons that pick and change it.
import icons { Icon }
import ./pointing
import ./studio

pub view ArrangeBar() {
  <section id="arrange-bar" aria-label="Arrange lines">
    <div class="picker">
      <PickButton by={-1} label="Previous line"><Icon name={icons.chevron_left}/></PickButton>
      <p id="picked" role="status">
        if studio.picked is some(index) and studio.lines.get(index) is some(line) {
          <b>"Line {index + 1} of {studio.lines.size}"</b>
          ", {line.placing.percent}%, {line.placing.degrees}°"
        } else if studio.lines.is_empty() {
          "There's no line to pick."
        } else {
          "Pick a line."
        }
      </p>
      <PickButton by={1} label="Next line"><Icon name={icons.chevron_right}/></PickButton>
    </div>
  </section>
}

view PickButton(by: Int, label: Str, children: view()) {
  <button
    class="small icon"
    aria-label={label}
    data-tip={label}
    disabled={studio.lines.is_empty()}
    on.click={pointing.pick_next(by)}
  >
    children()
  </button>
}
