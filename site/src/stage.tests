import test_tabs { css, wait }
import ./visitor { arrive, brightness, field, finish_drive, sweep, tally }

with test_tabs

test "the Pan tool moves the ground with the pointer, and draws nothing" {
  tab = arrive()
  finish_drive(tab)
  tab.click("Zoom in")
  tab.click("Pan")

  // This reaches the field's northwest corner, so a rock's shadow is twice as far from it.
  sweep(tab, [(5.0, 6.0), (25.0, 16.0), (45.0, 21.0)])
  expect tab.color_at(field(), 4.7 * 50.0, 5.4 * 50.0).r < 90
  expect brightness(tab, 4.7, 5.4) > 150 and tab.is_disabled("Undo")
}

test "a second finger turns a line into a pinch, and later lines are drawn at the new scale" {
  tab = arrive()
  tab.click("Clear sand")
  tab.finger_down(field(), 400.0, 250.0)
  tab.finger_move(field(), 500.0, 250.0)
  tab.finger_down(field(), 700.0, 250.0, finger: 2)
  tab.finger_move(field(), 900.0, 250.0, finger: 2)
  tab.finger_up(finger: 2)
  tab.finger_up()
  expect tab.is_disabled("Clear sand")

  sweep(tab, [(12.0, 12.0), (32.0, 12.0)])
  finish_drive(tab)
  expect tally(tab) == "10 m driven, 0 turns on the spot"
}

test "from close up, the camera keeps up with the rover" {
  tab = arrive()
  tab.click("Clear sand")
  sweep(tab, [(4.0, 19.5), (24.0, 19.5)])
  tab.click("Zoom in")
  wait(4s)

  // The rover's white body is three quarters of the way across and down, and not off the edge.
  expect tab.color_at(field(), 925.0, tab.bounding_box(field()).height * 0.75).b > 150
}

test "the wheel zooms, and a drag with Shift pans" {
  tab = arrive()
  for _ in 0..12 { tab.scroll_by(field(), 0.0, -300.0) }
  expect tab.is_disabled("Zoom in")
  before = tab.color_at(field(), 600.0, 200.0)
  tab.key_down("shift")
  sweep(tab, [(20.0, 12.0), (28.0, 12.0)])
  expect tab.color_at(field(), 800.0, 200.0) == before and tab.is_disabled("Undo")
}

test "clear sand has a hint, and the sand's keys have one for whatever they would do" {
  tab = arrive()
  tab.click("Clear sand")
  expect tab.is_visible("Sweep a line anywhere. Try a sharp corner, and a dark drift.")
  expect not tab.is_visible(css(".for-keys"))
  for _ in 0..40 {
    if not tab.is_focused(field()) { tab.press("shift+tab") }
  }

  expect tab.is_visible("Press Enter to draw a line with the keys.")
  tab.press("enter")
  expect tab.is_visible("Arrows move the cursor, Space adds a point, and Enter drives the line.")
  tab.press_in("Arrange", "enter")
  tab.focus(field())
  expect tab.is_visible("Enter picks the next line, the arrows move it, and Delete removes it.")
  tab.press_in("Next rock", "enter")
  tab.focus(field())
  expect tab.is_visible("The arrows move the rock, and Escape lets it go.")
}
