import test_tabs { css, wait }
import ./visitor { arrive, brightness, finish_drive, hold_sweep, settle, sweep, tally, transect }

with test_tabs

test "Undo takes a line's tracks out of the sand, and Redo puts them back" {
  tab = arrive()
  expect tab.is_disabled("Undo") and tab.is_disabled("Redo")
  tab.click("Start on fresh sand")
  expect tab.is_disabled("Clear sand") and tab.is_disabled("Replay")
  smooth = transect(tab, 17.0, 9.0)
  sweep(tab, [(12.0, 9.0), (22.0, 9.0)])
  finish_drive(tab)
  tracked = transect(tab, 17.0, 9.0)
  expect tracked != smooth

  tab.click("Undo")
  settle(tab)
  expect transect(tab, 17.0, 9.0) == smooth
  tab.press("ctrl+shift+z")
  settle(tab)
  expect transect(tab, 17.0, 9.0) == tracked
}

test "clearing can be undone, and a line that's drawn after Undo is still seen being driven" {
  tab = arrive()
  tab.click("Clear sand")
  tab.press("ctrl+z")
  expect tally(tab) == "144 m driven, 0 turns on the spot"
  tab.click("Redo")
  sweep(tab, [(4.0, 19.5), (14.0, 19.5)])
  expect tally(tab) == "0 m driven, 0 turns on the spot"
  wait(2500ms)
  expect tally(tab) == "10 m driven, 0 turns on the spot"
}

test "Escape abandons a line" {
  tab = arrive()
  hold_sweep(tab, [(12.0, 9.0), (22.0, 9.0)])
  tab.press("escape")
  tab.pointer_up()
  expect tab.is_disabled("Undo")
}

test "Undo in the middle of a line abandons it too" {
  tab = arrive()
  tab.click("Clear sand")
  hold_sweep(tab, [(12.0, 9.0), (22.0, 9.0)])
  tab.press("ctrl+z")
  tab.pointer_up()
  expect tab.is_disabled("Undo") and tab.is_enabled("Redo")
}

test "a figure replaces the example, and is driven again on another site's ground" {
  tab = arrive()
  tab.click("Star")
  expect brightness(tab, 4.7, 5.4) < 90
  tab.type("Landing site", "Meridiani Planum")
  finish_drive(tab)

  // The star has five sides of 19.78 m, and the rover stops up to 10 cm short of each tip.
  expect tally(tab) == "98 m driven, 4 turns on the spot"

  // Jezero's rock no longer casts its shadow.
  expect brightness(tab, 4.7, 5.4) > 150
}

test "Undo keeps 200 steps" {
  set_time_limit(360s)
  tab = arrive()
  tab.click("Blank tread")
  tab.focus(css("#tread"))
  for _ in 0..201 { tab.press("space") }
  expect tab.name_of(css("#tread")) == "A tread with 1 cleat"
  for _ in 0..200 {
    expect tab.is_enabled("Undo")
    tab.press("ctrl+z")
  }

  expect tab.is_disabled("Undo") and tab.name_of(css("#tread")) == "A tread with 1 cleat"
}
