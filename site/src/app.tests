import test_tabs
import ./visitor { arrive, brightness }

with test_tabs

test "the page opens on sunlit sand, where a rock casts its shadow to the southeast" {
  tab = arrive()
  expect brightness(tab, 45.7, 5.2) < 90
  expect brightness(tab, 42.9, 3.2) > 150
}
