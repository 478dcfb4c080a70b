import test_tabs { open_blank_tab, wait }
import ./visitor { arrive, field, finish_drive, pixel_of, settle, tally, transect }

with test_tabs

test "the rover drives at 5.6 m a second, and leaves tracks only where it has been" {
  tab = arrive()
  smooth = transect(tab, 37.3, 4.5)
  wait(2s)
  expect tally(tab) == "11 m driven, 0 turns on the spot"
  expect transect(tab, 37.3, 4.5) == smooth

  finish_drive(tab)
  expect tally(tab) == "144 m driven, 0 turns on the spot"
  expect transect(tab, 37.3, 4.5) != smooth

  // The rover's white body is at the end of the line. No sand has a blue of over 110.
  (x, y) = pixel_of(tab, 44.5, 19.55)
  expect tab.color_at(field(), x, y).b > 150

  tab.click("Replay")
  settle(tab)
  expect tally(tab) == "0 m driven, 0 turns on the spot"
  expect transect(tab, 37.3, 4.5) == smooth
}

test "for someone who wants less motion, the tracks appear at once" {
  tab = open_blank_tab()
  tab.set_reduced_motion(true)
  tab.visit("/")
  settle(tab)
  expect tally(tab) == "144 m driven, 0 turns on the spot"
}
