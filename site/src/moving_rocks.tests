// Picking and moving rocks on the page.
import test_tabs { BrowserTab, role }
import ./arrange_bar {
  arrange, arrive_on_clear_sand, blue_at, card_of, click_at, has_label, picked, press_times, tab_to,
  undriven,
}
import ./geometry { Point, point }
import ./layout { Layout }
import ./visitor {
  field, link_to, picture_from, settle, store_from_other_tab, stored_card, sweep, tally, brightness,
  finish_drive,
}

with test_tabs

const eastward = [[(28.0, 11.0), (46.0, 11.0)]]

// Whether there's a bright circle round Jezero's third rock, if that's at this place.
fn is_circled(tab: BrowserTab, x: F64, y: F64) -> Bool {
  settle(tab)
  blue_at(tab, x - 0.98, y) > 220 and blue_at(tab, x, y - 0.98) > 220
}

test "a click on a stone picks its rock in place of a line, and picking changes nothing" {
  set_time_limit(120s)
  tab = arrive_on_clear_sand("Jezero Crater")
  sweep(tab, eastward[0])
  (unmarked, saved) = (picture_from(tab), stored_card(tab))
  tab.click("Arrange")
  expect not is_circled(tab, 37.6, 9.2)
  click_at(tab, 37.6, 9.6)
  expect picked(tab) == "Rock 3 of 4" and is_circled(tab, 37.6, 9.2)
  is_same = picture_from(tab) == unmarked
  expect is_same and stored_card(tab) == saved

  click_at(tab, 37.6, 10.6)
  expect picked(tab) == "Line 1 of 1, 100%, 0°" and not is_circled(tab, 37.6, 9.2)
  click_at(tab, 37.6, 9.6)
  expect picked(tab) == "Rock 3 of 4" and blue_at(tab, 30.0, 11.0) < 200
}

test "Next rock goes round the rocks, and Next line goes back to the lines" {
  tab = arrange(card_of(eastward, site: :jezero))
  tab.click("Next line")
  for number in [1, 2, 3, 4, 1] {
    tab.click("Next rock")
    expect picked(tab) == "Rock {number} of 4"
  }

  tab.click("Next line")
  expect picked(tab) == "Line 1 of 1, 100%, 0°"
}

type Parting = escape | bare_sand | other_tool | clear | undo | other_tab | link | other_site

test "a rock is let go in the same ways as a line, and by a change of site" {
  set_time_limit(120s)
  tab = arrange(card_of([], site: :jezero))
  for parting in Parting.all {
    store_from_other_tab(tab, card_of([], site: :jezero))
    store_from_other_tab(tab, card_of(eastward, site: :jezero))
    click_at(tab, 37.6, 9.2)
    tab.click("Invert")
    tab.click("Undo")
    expect picked(tab) == "Rock 3 of 4"
    match parting {
      :escape => tab.press("escape")
      :bare_sand => click_at(tab, 15.0, 12.0)
      :other_tool => for tool in ["Draw", "Arrange"] { tab.click(role(:button, tool)) }
      :clear => tab.click("Clear sand")
      :undo => tab.click("Undo")
      :other_tab => store_from_other_tab(tab, card_of(eastward))
      :link => tab.visit(link_to(card_of(eastward, site: :jezero)))
      :other_site => tab.type("Landing site", "Meridiani Planum")
    }

    expect picked(tab) is "Pick a line." | "There's no line to pick."
    if parting == :link { tab.click("Back to mine") }
  }
}

test "the camera goes to a picked rock that's out of sight, or behind the toolbar" {
  tab = arrange(card_of([]))
  tab.click("Next rock")
  settle(tab)
  expect tab.color_at(field(), (44.5 - 0.78) * 25.0, 3.5 * 25.0).b > 220

  tab.press("escape")
  tab.resize(390, 800)
  tab.click("Next rock")
  settle(tab)
  scale = tab.bounding_box(field()).height / 24.0
  expect tab.color_at(field(), 390.0 - (3.5 + 0.7) * scale - 2.0, 3.5 * scale).b > 220
}

fn stored_rock(tab: BrowserTab, number: Int) -> Point? {
  (try stored_card(tab)).drawing.layout.rocks()[number - 1].center
}

fn pick_rock_by_keys(tab: BrowserTab) {
  for label in ["Arrange", "Next rock"] {
    tab_to(tab, label)
    tab.press("enter")
  }
}

test "a rock is moved with the keys alone, a step at a time, and put back after a reload" {
  set_time_limit(120s)
  tab = arrive_on_clear_sand()
  first = picture_from(tab)
  tab.reload()
  pick_rock_by_keys(tab)
  expect picked(tab) == "Rock 1 of 1"
  press_times(tab, "left", 4)
  press_times(tab, "down", 2)
  for (x, y) in [(42.5, 4.5), (42.5, 4.0), (42.5, 3.5), (43.0, 3.5), (43.5, 3.5), (44.0, 3.5)] {
    expect stored_rock(tab, 1) == point(x, y)
    tab.press("ctrl+z")
  }

  expect stored_rock(tab, 1) == point(44.5, 3.5) and tab.is_disabled("Undo")
  expect picked(tab) == "There's no line to pick."
  press_times(tab, "ctrl+shift+z", 6)

  tab.reload()
  pick_rock_by_keys(tab)
  is_same = picture_from(tab) == first
  expect stored_rock(tab, 1) == point(42.5, 4.5) and not is_same
  press_times(tab, "up", 2)
  press_times(tab, "right", 4)
  is_back = picture_from(tab) == first
  expect is_back
}

test "an arrow that's held down is one step to undo, and a picked line outlasts that Undo" {
  start = card_of(eastward, site: :jezero)
  tab = arrange(start)
  click_at(tab, 37.6, 9.2)
  tab.key_down("up")
  for _ in 0..3 { tab.key_repeat("up") }
  tab.key_up("up")
  expect stored_rock(tab, 3) == point(37.6, 7.2) and picked(tab) == "Rock 3 of 4"
  expect is_circled(tab, 37.6, 7.2) and tally(tab) == "18 m driven, 0 turns on the spot"

  tab.click("Next line")
  tab.click("Undo")
  expect stored_card(tab) == start and picked(tab) == "Line 1 of 1, 100%, 0°"
  expect tally(tab) == "19 m driven, 0 turns on the spot"
}

test "a rock may go where the rover waits, and a line can still be swept and driven" {
  set_time_limit(120s)
  tab = arrange(card_of([], site: :jezero))

  // The rover's body is white just ahead of its middle.
  expect blue_at(tab, 4.15, 19.5) > 150
  click_at(tab, 3.7, 15.0)
  press_times(tab, "down", 9)
  tab.reload()
  settle(tab)
  expect stored_rock(tab, 2) == point(3.7, 19.5)
  expect blue_at(tab, 4.15, 19.5) < 110 and blue_at(tab, 5.65, 17.0) > 150

  sweep(tab, [(12.0, 12.0), (22.0, 12.0)])
  finish_drive(tab)
  expect tally(tab) == "10 m driven, 0 turns on the spot"
}

test "a line that a moved rock leaves no room for is marked, and is driven when there's room" {
  set_time_limit(120s)
  var card = card_of([[(30.0, 13.0), (46.0, 13.0)]], site: :jezero)
  card.drawing.layout = card.drawing.layout.moved(1, 3390, -50)
  tab = arrange(card)
  expect undriven(tab)
    == "Line 1 prints nothing, since there's no room for the rover between the rocks."
  expect has_label(tab, 30.0, 13.0) and tally(tab) == "0 m driven, 0 turns on the spot"

  tab.click("Draw")
  sweep(tab, [(30.0, 12.0), (46.0, 12.0)])
  expect tab.is_visible("There's no room between those rocks. Try outside the dotted rings.")

  tab.click("Arrange")
  click_at(tab, 37.6, 14.5)
  press_times(tab, "down", 4)
  expect undriven(tab) == "" and tally(tab) == "16 m driven, 0 turns on the spot"
  expect stored_card(tab)?.drawing.lines == card.drawing.lines
}
