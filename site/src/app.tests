import random
import test_tabs { BrowserTab, css, wait }
import ./drawing { Line }
import ./geometry { point }
import ./lettering { spell }
import ./tread { Tread }
import ./visitor {
  arrive, brightness, click_times, field, picked, picture_from, stored_card, surfaces, sweep, tally,
}

with test_tabs

test "the page opens on sunlit sand, where a rock casts its shadow to the southeast" {
  tab = arrive()
  expect brightness(tab, 45.7, 5.2) < 90
  expect brightness(tab, 42.9, 3.2) > 150
}

test "the first drawing in README.md goes just as it says" {
  set_time_limit(120s)
  tab = arrive()
  tab.click("Start on fresh sand")
  tab.type("Landing site", "Meridiani Planum")
  expect tab.value("Name on the tread") == "Mars"
  tab.type("Name on the tread", "Ada")
  sweep(tab, [(10.0, 6.0), (10.0, 16.0), (18.0, 16.0)])
  wait(6s)
  expect tally(tab) == "18 m driven, 1 turn on the spot"

  tab.click("Heart")
  expect picked(tab) == "Line 2 of 2, 100%, 0°"
  click_times(tab, "Smaller", 5)
  expect picked(tab) == "Line 2 of 2, 50%, 0°"

  // These are measured from the dial's middle, and its rim is 42 away.
  tab.point_at(css("#sky"), -29.0, -20.0)
  tab.pointer_down()
  tab.point_at(css("#sky"), -31.0, -22.0)
  tab.pointer_up()
  made = stored_card(tab) else panic("it's saved")
  expect tab.is_visible("7° high, NW") and made.drawing.tread == spell("ADA").tread

  picture = picture_from(tab)
  expect tab.downloads().map(file => file.name) == ["six-wheels.png"]
  expect picture.be32(16) == 2400 and picture.be32(20) == 1200
}

test "the page fits a phone, a tablet and a small laptop, with room for the sand" {
  tab = arrive()
  for (width, height) in [(340, 640), (800, 390), (768, 1024), (1100, 700)] {
    tab.resize(width, height)
    expect not tab.overflows_horizontally(css("html"))
    expect tab.bounding_box(field()).height >= 270.0
  }
}

type Intruder = nobody | hovering_mouse | released_mouse | second_finger

// What's saved after a finger has been dragged across a surface, with an intruder halfway.
fn after_drag(tab: BrowserTab, selector: Str, size: F64, intruder: Intruder) -> Text? {
  surface = css(selector)
  if tab.is_enabled("Clear sand") { tab.click("Clear sand") }
  tab.click("Blank tread")
  tab.finger_down(surface, 0.2 * size, 0.5 * size)
  tab.finger_move(surface, 0.6 * size, 0.5 * size)
  before = tab.stored(:local, "postcard")
  match intruder {
    :nobody => {}
    :hovering_mouse => tab.point_at(surface, 0.1 * size, size)
    :released_mouse => {
      tab.hover(css(".dock dl"))
      tab.pointer_down()
      tab.point_at(surface, 0.1 * size, size)
      tab.pointer_up()
    }
    :second_finger => {
      tab.finger_down(surface, 0.1 * size, size, finger: 2)
      tab.finger_up(finger: 2)
    }
  }

  expect tab.stored(:local, "postcard") == before
  tab.finger_move(surface, size, 0.5 * size)
  tab.finger_up()
  tab.stored(:local, "postcard")
}

test "a drag gives the same result, whatever another pointer does meanwhile" {
  set_time_limit(120s)
  (selector, size) = each(surfaces)
  tab = arrive()
  undisturbed = after_drag(tab, selector, size, :nobody)
  for intruder in Intruder.all[1..] {
    // On the sand, a second finger is a pinch.
    if selector == "#field" and intruder == :second_finger { continue }
    expect after_drag(tab, selector, size, intruder) == undisturbed
  }
}

// Presses the arrows, from one place of a grid to another.
fn arrow_to(tab: BrowserTab, from: (Int, Int), to: (Int, Int)) {
  for _ in 0..(to.0 - from.0).abs() {
    tab.press(if to.0 > from.0 { "right" } else { "left" })
  }

  for _ in 0..(to.1 - from.1).abs() {
    tab.press(if to.1 > from.1 { "down" } else { "up" })
  }
}

test "any squares, any line and any sun can be had with the keys alone" {
  set_time_limit(120s)
  var rng = random.new(each(1, 2))
  tab = arrive()
  tab.press_in("Clear sand", "enter")
  tab.press_in("Blank tread", "enter")

  var tread = Tread.blank(), square = (0, 0)
  tab.focus(css("#tread"))
  for next in [(rng.below(30), rng.below(9)), (30 + rng.below(33), rng.below(9)), (63, 8)] {
    arrow_to(tab, square, next)
    tab.press("space")
    tread.set(next.0, next.1, true)
    square = next
  }

  // These are in half meters, and the cursor begins on the rover.
  var places = List<(Int, Int)>(), place = (8, 39)
  tab.press_in(field(), "enter")
  for i in 0..3 {
    places.push((16 + 6 * i + rng.below(4), 28 + rng.below(12)))
    arrow_to(tab, place, places[i])
    tab.press(if i < 2 { "space" } else { "enter" })
    place = places[i]
  }

  (turn, rise) = (1 + rng.below(14), 1 + 2 * rng.below(3))
  for _ in 0..turn { tab.press_in(css("#sky"), "shift+right") }
  for _ in 0..rise { tab.press("shift+up") }

  made = stored_card(tab) else panic("it's saved")
  expect made.drawing.tread == tread
  expect made.drawing.lines == [Line.through(places.map(((x, y)) => point(F64(x), F64(y)) / 2.0))]
  expect made.sun.bearing == 305 + turn and made.sun.elevation == 14 + rise
}

test "whatever has a tooltip can take the focus, and so show it" {
  tab = arrive()
  expect tab.count(css("[data-tip]")) > 10
  expect tab.count(css(`[data-tip]:not(button, [tabindex="0"])`)) == 0
}

test "nothing that a person might press makes the page panic" {
  set_time_limit(180s)
  tab = arrive()
  tab.set_frame_rate(2)
  tab.run_random_steps(40)
}
