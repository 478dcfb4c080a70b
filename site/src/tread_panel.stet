// The tread's editor: a name to type, patterns to pick, and squares to paint.
import icons { Icon }
import ./arrows { arrow_of }
import ./lettering { spell }
import ./patterns { Pattern }
import ./studio
import ./tread { Column, Row, Tread, columns, rows }

// A square's size on the wheel, in centimeters, which are the units of the picture.
const square_width = 5
const square_height = 6

pub view TreadPanel() {
  var typed = "Mars"

  // The name is only shown for as long as it's what the tread says.
  live name = if spell(@typed).tread == studio.drawing.tread { @typed } else { "" }
  live left_out = spell(@name).left_out

  <section class="panel" aria-label="Tread">
    <div class="choices">
      <h2>"Tread"</h2>
      <input
        aria-label="Name on the tread"
        placeholder="Type a name"
        maxlength="20"
        autocomplete="off"
        spellcheck="false"
        value={@name}
        on.beforeinput={take_over_history(event)}
        on.input={
          @typed = value
          studio.type_tread(spell(value).tread)
        }
        on.blur={studio.end_burst()}
      />
      for pattern in Pattern.all {
        <button class="small" on.click={studio.set_tread(pattern.tread())}>{pattern.label}</button>
      }
      <button
        class="small icon"
        aria-label="Invert"
        data-tip="Invert"
        on.click={studio.set_tread(studio.drawing.tread.inverted())}
      >
        <Icon name={icons.contrast}/>
      </button>
      <button
        class="small icon"
        aria-label="Blank tread"
        data-tip="Blank tread"
        on.click={studio.set_tread(Tread.blank())}
      >
        <Icon name={icons.eraser}/>
      </button>
    </div>
    <Squares/>
    <p role="status" class.warning={not @left_out.is_empty()}>
      if @left_out.is_empty() {
        <span class="for-pointer">"Draw on the squares. "</span>
        <span class="for-keys">"Use the arrows and Space. "</span>
        "This strip is one turn of a wheel, or 3.2 m of firm ground."
      } else {
        "Left out: {@left_out}. A wheel has room for about ten letters, from A to Z."
      }
    </p>
  </section>
}

// The browser's own Undo and Redo, as in its menus, know only the field's text, which is stale once
// the tread has changed another way.
fn take_over_history(event: TextEvent) {
  match event.input_type {
    "historyUndo" => studio.undo()
    "historyRedo" => studio.redo()
    else => return
  }

  event.prevent_default()
}

// A stroke adds cleats if it starts on a gap, and removes them if it starts on one.
data Stroke { tread: Tread, pointer: Int, last: (Column, Row), adds: Bool }

view Squares() {
  var stroke: Stroke? = none

  // The square that the keys act on.
  var cursor: (Column, Row) = (0, 0)
  live shown = @stroke?.tread else studio.drawing.tread

  // A stroke holds a whole tread, which mustn't pass from a link's drawing to the person's own.
  task abandon_stale_stroke {
    restart on studio.shows_link

    @stroke = none
  }

  fn start(event: PointerEvent) {
    if event.button != 0 or @stroke is not none { return }
    (tread, last) = (studio.drawing.tread, square_under(event))
    @stroke = Stroke { tread, pointer: event.id, last, adds: not tread.has_cleat(last.0, last.1) }
    paint(event)
  }

  fn paint(event: PointerEvent) {
    if edit @stroke is some(current) and current.pointer == event.id {
      current.tread.set_line(current.last, square_under(event), current.adds)
      current.last = square_under(event)
    }
  }

  fn take_stroke(event: PointerEvent) -> Stroke? {
    if @stroke?.pointer == event.id { @stroke.take() } else { none }
  }

  fn press_key(event: KeyEvent) {
    (column, row) = @cursor
    if arrow_of(event) is some((across, down)) {
      @cursor = ((column + across).clamp(0, columns - 1), (row + down).clamp(0, rows - 1))
    } else if event.key == " " {
      var changed = copy studio.drawing.tread
      changed.set(column, row, not changed.has_cleat(column, row))
      studio.set_tread(changed)
    } else {
      return
    }

    event.prevent_default()
    event.stop_propagation()
  }

  <svg
    id="tread"
    viewBox="0 0 {columns * square_width} {rows * square_height}"
    preserveAspectRatio="none"
    role="img"
    tabindex="0"
    aria-label="A tread with {@shown.cleat_count().with_noun("cleat", "cleats")}"
    on.pointerdown={start(event)}
    on.pointermove={paint(event)}
    on.pointerup={if take_stroke(event) is some(finished) { studio.set_tread(finished.tread) }}
    on.pointercancel={_ = take_stroke(event)}
    on.keydown={press_key(event)}
  >
    <path class="gaps" d={outline(@shown.inverted())}/>
    <path class="cleats" d={outline(@shown)}/>
    <rect
      class="cursor"
      x={@cursor.0 * square_width}
      y={@cursor.1 * square_height}
      width="4.5"
      height="5.5"
    />
  </svg>
}

fn square_under(event: PointerEvent) -> (Column, Row) {
  column = (event.x / event.width * F64(columns)).to_int_clamped(0, columns - 1)
  (column, (event.y / event.height * F64(rows)).to_int_clamped(0, rows - 1))
}

// An SVG path with a square for each cleat.
fn outline(tread: Tread) -> Text {
  var path = ""
  for column in 0..columns {
    for row in 0..rows {
      if tread.has_cleat(column, row) {
        path.add("M{column * square_width} {row * square_height}h4.5v5.5h-4.5z")
      }
    }
  }

  path
}
