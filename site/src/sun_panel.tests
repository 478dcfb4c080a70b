import test_tabs { css }
import ./visitor { arrive, brightness, settle }

with test_tabs

test "dragging the sun to the east throws a rock's shadow to the west, and keys move it too" {
  tab = arrive()
  expect tab.is_visible("14° high, NW") and brightness(tab, 42.5, 4.2) > 150
  tab.point_at(css("#sky"), -20.0, -10.0)
  tab.pointer_down()
  tab.point_at(css("#sky"), 49.0, 0.0)
  tab.pointer_up()
  tab.point_at(css("#sky"), 0.0, 20.0)
  settle(tab)
  expect tab.is_visible("5° high, E") and brightness(tab, 42.5, 4.2) < 90

  for key in ["up", "right", "right"] { tab.press_in(css("#sky"), key) }
  expect tab.is_visible("7° high, SE")
}
