import test_tabs { css }
import ./visitor { arrive, brightness, field }

with test_tabs

test "the page opens on sunlit sand, where a rock casts its shadow to the southeast" {
  tab = arrive()
  expect brightness(tab, 45.7, 5.2) < 90
  expect brightness(tab, 42.9, 3.2) > 150
}

test "the page fits a phone, a tablet and a small laptop, with room for the sand" {
  tab = arrive()
  for (width, height) in [(340, 640), (800, 390), (768, 1024), (1100, 700)] {
    tab.resize(width, height)
    expect not tab.overflows_horizontally(css("html"))
    expect tab.bounding_box(field()).height >= 270.0
  }
}

test "nothing that a person might press makes the page panic" {
  set_time_limit(180s)
  tab = arrive()
  tab.set_frame_rate(2)
  tab.run_random_steps(40)
}
