// What the keys do, on the sand and anywhere on the page. The tread and the sun have their own.
import extra/gestures
import widgets/shortcuts
import ./arrows { arrow_of }
import ./field { Spot }
import ./geometry { Point, point }
import ./gesture
import ./picking
import ./studio
import ./tools
import ./viewfinder

// An arrow moves the cursor by this many meters, and what's picked by this many centimeters.
const cursor_step = 0.5
const picked_step = 50

// The shortcuts work even in the name field, which has no undo of its own. That's why this has no
// `shortcuts.Listener`, which would leave Ctrl+Z to a text field.
pub fn press_anywhere(event: KeyEvent) {
  match shortcuts.keys_of(event) else "" {
    "mod+z" => studio.undo()
    "mod+shift+z" => studio.redo()
    "escape" => picking.let_go()
    else => if not arrange_picked(event) { return }
  }

  event.prevent_default()
}

// Returns false if the key isn't one that changes what's picked. A text field keeps these keys.
fn arrange_picked(event: KeyEvent) -> Bool {
  if studio.picked is none or event.in_text_field { return false }
  if arrow_of(event) is some((across, down)) {
    studio.arrange(:move(across * picked_step, down * picked_step), repeats: event.repeat)
  } else if event.key is "Delete" | "Backspace" {
    studio.arrange(:remove)
  } else {
    return false
  }

  true
}

// Enter puts a cursor on the rover, or in Arrange picks a line. At other times, the keys pan and
// zoom.
pub fn press_on_sand(event: KeyEvent) {
  if gesture.cursor is some(place) and arrow_of(event) is some((across, down)) {
    put_cursor(place + point(F64(across), F64(down)) * cursor_step)
  } else if gesture.cursor is not none and event.key is " " | "Enter" {
    gesture.add_point_at_cursor()
    if event.key == "Enter" { gesture.finish() }
  } else if tools.tool == :arrange and event.key == "Enter" {
    picking.pick_next_line(if event.shift { -1 } else { 1 })
  } else if studio.picked is not none and arrow_of(event) is not none {
    // It goes on to `press_anywhere`, which moves what's picked.
    return
  } else if not gesture.is_sweeping and event.key == "Enter" {
    put_cursor(studio.route.end().pose.position)
  } else {
    frame = viewfinder.camera.frame
    viewfinder.follow(gestures.key(event, frame.x, frame.y) else return)
  }

  event.prevent_default()
}

fn put_cursor(wanted: Point) {
  place = Spot.near(wanted).place()
  gesture.put_cursor(place)
  viewfinder.bring_into_view(place)
}
