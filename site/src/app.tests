import test_tabs { BrowserTab, css }
import ./visitor { arrive, brightness, field }

with test_tabs

test "the page opens on sunlit sand, where a rock casts its shadow to the southeast" {
  tab = arrive()
  expect brightness(tab, 45.7, 5.2) < 90
  expect brightness(tab, 42.9, 3.2) > 150
}

test "the page fits a phone, a tablet and a small laptop, with room for the sand" {
  tab = arrive()
  for (width, height) in [(340, 640), (800, 390), (768, 1024), (1100, 700)] {
    tab.resize(width, height)
    expect not tab.overflows_horizontally(css("html"))
    expect tab.bounding_box(field()).height >= 270.0
  }
}

type Intruder = nobody | hovering_mouse | released_mouse | second_finger

// Everything that can be dragged, and a distance that's well inside it.
const surfaces = [("#field", 300.0), ("#tread", 50.0), ("#sky", 30.0)]

// What's saved after a finger has been dragged across a surface, with an intruder halfway.
fn after_drag(tab: BrowserTab, selector: Str, size: F64, intruder: Intruder) -> Text? {
  surface = css(selector)
  if tab.is_enabled("Clear sand") { tab.click("Clear sand") }
  tab.click("Blank tread")
  tab.finger_down(surface, 0.2 * size, 0.5 * size)
  tab.finger_move(surface, 0.6 * size, 0.5 * size)
  before = tab.stored(:local, "postcard")
  match intruder {
    :nobody => {}
    :hovering_mouse => tab.point_at(surface, 0.1 * size, size)
    :released_mouse => {
      tab.hover(css(".dock dl"))
      tab.pointer_down()
      tab.point_at(surface, 0.1 * size, size)
      tab.pointer_up()
    }
    :second_finger => {
      tab.finger_down(surface, 0.1 * size, size, finger: 2)
      tab.finger_up(finger: 2)
    }
  }

  expect tab.stored(:local, "postcard") == before
  tab.finger_move(surface, size, 0.5 * size)
  tab.finger_up()
  tab.stored(:local, "postcard")
}

test "a drag gives the same result, whatever another pointer does meanwhile" {
  set_time_limit(120s)
  (selector, size) = each(surfaces)
  tab = arrive()
  undisturbed = after_drag(tab, selector, size, :nobody)
  for intruder in Intruder.all[1..] {
    // On the sand, a second finger is a pinch.
    if selector == "#field" and intruder == :second_finger { continue }
    expect after_drag(tab, selector, size, intruder) == undisturbed
  }
}

test "nothing that a person might press makes the page panic" {
  set_time_limit(180s)
  tab = arrive()
  tab.set_frame_rate(2)
  tab.run_random_steps(40)
}
