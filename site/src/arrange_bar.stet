// Says which line or rock is picked, and has the buttons that pick and change it.
import icons { Icon }
import ./arrangement { Change }
import ./picking
import ./studio

pub view ArrangeBar() {
  <section id="arrange-bar" aria-label="Arrange lines and rocks">
    <div class="picker">
      <PickButton by={-1} label="Previous line"><Icon name={icons.chevron_left}/></PickButton>
      <p id="picked" role="status">
        if studio.picked_line is some(index) and studio.lines.get(index) is some(line) {
          <b>"Line {index + 1} of {studio.lines.size}"</b>
          ", {line.placing.percent}%, {line.placing.degrees}°"
        } else if studio.picked_rock is some(index) {
          <b>"Rock {index + 1} of {studio.rocks.size}"</b>
        } else if studio.lines.is_empty() {
          "There's no line to pick."
        } else {
          "Pick a line."
        }
      </p>
      <PickButton by={1} label="Next line"><Icon name={icons.chevron_right}/></PickButton>
      <button class="small next-rock" on.click={picking.pick_next_rock()}>"Next rock"</button>
    </div>
    <div class="choices">
      <ChangeButton change={:smaller} label="Smaller"><Icon name={icons.shrink}/></ChangeButton>
      <ChangeButton change={:larger} label="Larger"><Icon name={icons.expand}/></ChangeButton>
      <ChangeButton change={:turn_left} label="Turn left">
        <Icon name={icons.rotate_ccw}/>
      </ChangeButton>
      <ChangeButton change={:turn_right} label="Turn right">
        <Icon name={icons.rotate_cw}/>
      </ChangeButton>
      <ChangeButton change={:earlier} label="Earlier">
        <Icon name={icons.layers_arrow_down}/>
      </ChangeButton>
      <ChangeButton change={:later} label="Later">
        <Icon name={icons.layers_arrow_up}/>
      </ChangeButton>
      <ChangeButton change={:remove} label="Remove"><Icon name={icons.trash_2}/></ChangeButton>
    </div>
  </section>
}

// It isn't plainly `disabled`, since it would then lose the focus at its last press.
view ChangeButton(change: Change, label: Str, children: view()) {
  live is_open = studio.picked_line is some(index) and change.is_open(studio.lines, index)

  <button class="small" aria-disabled={not @is_open} on.click={studio.arrange(change)}>
    children()
    {label}
  </button>
}

view PickButton(by: Int, label: Str, children: view()) {
  <button
    class="small icon"
    aria-label={label}
    data-tip={label}
    disabled={studio.lines.is_empty()}
    on.click={picking.pick_next_line(by)}
  >
    children()
  </button>
}
