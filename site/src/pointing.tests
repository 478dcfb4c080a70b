import test_tabs { BrowserTab, wait }
import ./visitor {
  arrive, brightness, field, finish_drive, hold_sweep, shows_plan_at, sweep, tally, transect,
}

with test_tabs

const example_tally = "144 m driven, 0 turns on the spot"

fn arrive_after_the_example() -> BrowserTab {
  tab = arrive()
  finish_drive(tab)
  tab
}

test "a swept corner is planned while it's drawn, and driven when it's let go" {
  tab = arrive_after_the_example()
  smooth = transect(tab, 17.3, 9.0)
  hold_sweep(tab, [(12.0, 9.0), (22.0, 9.0), (22.0, 15.0)])
  expect shows_plan_at(tab, 17.3, 9.0) and not shows_plan_at(tab, 17.3, 8.8)

  // A turn on the spot is marked by a wider dot.
  expect shows_plan_at(tab, 22.0, 8.85)

  tab.pointer_up()
  expect tally(tab) == example_tally and not shows_plan_at(tab, 17.3, 9.0)
  finish_drive(tab)
  expect tally(tab) == "160 m driven, 1 turn on the spot"
  expect transect(tab, 17.3, 9.0) != smooth
}

test "a line straight over a rock goes round it, and leaves it as it was" {
  tab = arrive_after_the_example()
  rock = [37.0, 37.6, 38.2].map(x => brightness(tab, x, 9.2))
  hold_sweep(tab, [(29.3, 10.3), (46.3, 10.3)])
  expect shows_plan_at(tab, 37.6, 12.65)
  tab.pointer_up()
  finish_drive(tab)
  expect tally(tab) == "162 m driven, 0 turns on the spot"
  expect [37.0, 37.6, 38.2].map(x => brightness(tab, x, 9.2)) == rock
}

test "half a circle inside a rock's ring is planned and driven along that side of the ring" {
  tab = arrive_after_the_example()
  hold_sweep(tab, [(35.6, 9.2), (36.2, 10.6), (37.6, 11.2), (39.0, 10.6), (39.6, 9.2)])
  expect shows_plan_at(tab, 37.6, 12.65) and not shows_plan_at(tab, 37.6, 5.75)
  tab.pointer_up()
  finish_drive(tab)
  expect tally(tab) == "155 m driven, 0 turns on the spot"
}

test "a click, or a line on a rock, is explained and not driven" {
  tab = arrive_after_the_example()
  sweep(tab, [(20.0, 12.0)])
  expect tab.is_visible("Hold and sweep a longer line for the rover to follow.")
  sweep(tab, [(37.0, 9.2), (38.2, 9.2)])
  expect tab.is_visible("That's too near a rock. Try outside the dotted rings.")
  expect tab.is_visible("Replay") and tally(tab) == example_tally
}

test "a touch that's interrupted draws nothing" {
  tab = arrive_after_the_example()
  tab.finger_down(field(), 300.0, 300.0)
  tab.finger_move(field(), 600.0, 300.0)
  tab.cancel_touch()
  expect tab.is_visible("Replay")
}

test "a mouse that's nudged while a finger draws adds nothing to the line" {
  tab = arrive()
  tab.click("Clear sand")
  tab.finger_down(field(), 300.0, 250.0)
  tab.finger_move(field(), 425.0, 250.0)
  tab.point_at(field(), 800.0, 400.0)
  tab.finger_move(field(), 550.0, 250.0)
  tab.finger_up()
  finish_drive(tab)
  expect tally(tab) == "10 m driven, 0 turns on the spot"
}

test "the rover hurries to a line that's drawn while it's still driving" {
  tab = arrive()
  sweep(tab, [(12.0, 9.0), (22.0, 9.0)])

  // The example alone would take 26 seconds.
  wait(8s)
  expect tally(tab) == "154 m driven, 0 turns on the spot"
}

test "a line stops where the rover's range runs out" {
  set_time_limit(120s)
  tab = arrive()
  sweep(tab, List.filled_by(31, i => (if i % 2 == 0 { 9.0 } else { 39.0 }, 14.0)))
  expect tab.is_visible("The rover's range is 1 km. Undo or clear some tracks to draw more.")
  finish_drive(tab)

  // There's range for 28 lengths of 30 m.
  expect tally(tab) == "984 m driven, 27 turns on the spot"
}
