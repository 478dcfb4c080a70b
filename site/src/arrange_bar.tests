import test_tabs { BrowserTab, css }
import ./drawing { Drawing, Line }
import ./geometry { point }
import ./patterns { Pattern }
import ./postcard { Postcard }
import ./sites { Site }
import ./sun { Sun }
import ./visitor {
  arrive, field, link_to, picture_from, pixel_of, settle, store_from_other_tab, stored_card, sweep,
}

with test_tabs

const crossing = [
  [(10.0, 8.0), (30.0, 8.0)],
  [(20.0, 4.0), (20.0, 20.0)],
  [(26.0, 16.0), (36.0, 16.0)],
]

fn card_of(lines: [[(F64, F64); 2]], site: Site = :meridiani) -> Postcard {
  drawing = Drawing {
    site,
    tread: Pattern.all[0].tread(),
    lines: lines.map(places => Line.through(places.map(((x, y)) => point(x, y)))),
  }

  Postcard { drawing, sun: Sun {} }
}

// Arrange is on, and this is the saved drawing.
fn arrange(card: Postcard) -> BrowserTab {
  tab = arrive()
  store_from_other_tab(tab, card)
  tab.click("Arrange")
  settle(tab)
  tab
}

fn click_at(tab: BrowserTab, x: F64, y: F64) { sweep(tab, [(x, y)]) }

fn picked(tab: BrowserTab) -> Text { tab.texts(css("#picked")).join("") }

// The sand has little blue, a faint line has more, and the picked line is nearly white.
fn blue_at(tab: BrowserTab, x: F64, y: F64) -> Int {
  (across, down) = pixel_of(tab, x, y)
  tab.color_at(field(), across, down).b
}

test "a click picks the nearest line, which stands out, and picking changes nothing" {
  set_time_limit(120s)
  tab = arrive()
  store_from_other_tab(tab, card_of(crossing))
  unmarked = picture_from(tab)
  expect blue_at(tab, 12.0, 8.0) < 110
  tab.click("Arrange")
  settle(tab)
  expect 130 < blue_at(tab, 12.0, 8.0) < 200 and picked(tab) == "Pick a line."

  click_at(tab, 12.0, 9.0)
  expect picked(tab) == "Line 1 of 3, 100%, 0°"
  expect blue_at(tab, 12.0, 8.0) > 220 and blue_at(tab, 20.0, 15.0) < 200
  click_at(tab, 40.0, 10.0)
  expect picked(tab) == "Pick a line." and blue_at(tab, 12.0, 8.0) < 200
  click_at(tab, 21.0, 15.0)
  expect picked(tab) == "Line 2 of 3, 100%, 0°"
  is_same = picture_from(tab) == unmarked
  expect is_same and stored_card(tab) == card_of(crossing)

  tab.press("escape")
  expect picked(tab) == "Pick a line."
  click_at(tab, 20.0, 8.0)
  expect picked(tab) == "Line 2 of 3, 100%, 0°"
  tab.click("Draw")
  settle(tab)
  expect blue_at(tab, 12.0, 8.0) < 110 and not tab.is_visible(css("#picked"))
  tab.click("Arrange")
  expect picked(tab) == "Pick a line."
}

test "the keys and the buttons go round the lines, either way" {
  tab = arrange(card_of(crossing))
  for (key, number) in [("shift+enter", 3), ("enter", 1), ("enter", 2), ("shift+enter", 1)] {
    tab.press_in(field(), key)
    expect picked(tab) == "Line {number} of 3, 100%, 0°"
  }

  tab.click("Previous line")
  expect picked(tab) == "Line 3 of 3, 100%, 0°"
  tab.press("escape")
  tab.click("Next line")
  expect picked(tab) == "Line 1 of 3, 100%, 0°"
  tab.click("Clear sand")
  tab.press_in(field(), "enter")
  expect picked(tab) == "There's no line to pick." and tab.is_disabled("Next line")
}

test "the pick outlasts a new tread, sun or site, but not other lines" {
  set_time_limit(120s)
  tab = arrange(card_of(crossing))
  tab.click("Next line")
  tab.click("Invert")
  tab.click("Undo")
  tab.press_in(css("#sky"), "left")
  tab.type("Landing site", "Jezero Crater")
  expect picked(tab) == "Line 1 of 3, 100%, 0°"

  store_from_other_tab(tab, card_of(crossing[1..]))
  expect picked(tab) == "Pick a line."
  for go in 0..4 {
    tab.click("Next line")
    match go {
      0 => tab.click("Undo")
      1 => tab.click("Redo")
      2 => tab.visit(link_to(card_of(crossing)))
      else => tab.click("Back to mine")
    }

    expect picked(tab) == "Pick a line."
  }
}

test "on a phone, the camera goes to a picked line that's out of sight" {
  tab = arrange(card_of([[(2.0, 4.0), (2.0, 20.0)]]))
  tab.resize(390, 800)
  tab.click("Next line")
  settle(tab)
  scale = tab.bounding_box(field()).height / 24.0
  expect tab.color_at(field(), 2.0 * scale, 10.0 * scale).b > 220
}
