import test_tabs
import ./visitor { arrive, arrive_on_clear_sand, field, finish_drive, press_times, tally }

with test_tabs

test "a line is drawn from the rover with the keys, and Escape abandons one" {
  tab = arrive()
  tab.click("Clear sand")
  tab.press_in(field(), "enter")
  for key in ["space", "right", "right", "right", "right", "escape"] { tab.press(key) }
  expect tab.is_disabled("Clear sand")

  for key in ["enter", "space"] { tab.press(key) }
  for _ in 0..12 { tab.press("right") }

  // The camera has followed the cursor to the field's south edge, which is 4.5 m from the line.
  color = tab.color_at(field(), 7.3 * 25.0, tab.bounding_box(field()).height - 4.5 * 25.0)
  expect color.b > color.r
  tab.press("space")
  for _ in 0..8 { tab.press("up") }
  tab.press("enter")
  finish_drive(tab)
  expect tally(tab) == "10 m driven, 1 turn on the spot"
}

test "a level line that's drawn with the keys, from beside the rover, is reached by a square turn" {
  set_time_limit(120s)
  tab = arrive()
  tab.type("Landing site", "Meridiani Planum")
  tab.click("Clear sand")
  tab.press_in(field(), "enter")
  for key in ["up", "up", "up", "space"] { tab.press(key) }
  for _ in 0..60 { tab.press("right") }
  tab.press("enter")
  finish_drive(tab)

  // The rover turns north, rolls 1.5 m, and turns east for the 30 m.
  expect tally(tab) == "31 m driven, 2 turns on the spot"
}

test "a line from beside the rover is joined at its start only if its next point is over 2 m on" {
  set_time_limit(120s)
  (half_meters, meters) = each((4, 30), (5, 31))
  tab = arrive_on_clear_sand()
  tab.press_in(field(), "enter")
  for key in ["up", "up", "up", "space"] { tab.press(key) }
  press_times(tab, "right", half_meters)
  tab.press("space")
  press_times(tab, "right", 60 - half_meters)
  tab.press("enter")
  finish_drive(tab)
  expect tally(tab) == "{meters} m driven, 2 turns on the spot"
}

test "the keys still zoom while a line isn't being drawn with them" {
  tab = arrive()
  for _ in 0..12 { tab.press_in(field(), "+") }
  expect tab.is_disabled("Zoom in")
}
