// Picking and moving rocks on the page.
import test_tabs { BrowserTab, role }
import ./geometry { point }
import ./layout { Layout }
import ./samples { bulging_link, card_of, eastward }
import ./visitor {
  arrange, arrive, arrive_on_clear_sand, blue_at, brightness, click_at, copied_card, field,
  finish_drive, has_label, hold_sweep, is_circled, link_to, picked, picture_from, press_times,
  settle, store_from_other_tab, stored_card, stored_rock, sweep, tab_to, tally, undriven,
}

with test_tabs

test "a click on a stone picks its rock in place of a line, and picking changes nothing" {
  set_time_limit(120s)
  tab = arrive_on_clear_sand("Jezero Crater")
  sweep(tab, eastward[0])
  (unmarked, saved) = (picture_from(tab), stored_card(tab))
  tab.click("Arrange")
  expect not is_circled(tab, 37.6, 9.2)
  click_at(tab, 37.6, 9.6)
  expect picked(tab) == "Rock 3 of 4" and is_circled(tab, 37.6, 9.2)
  is_same = picture_from(tab) == unmarked
  expect is_same and stored_card(tab) == saved

  click_at(tab, 37.6, 10.6)
  expect picked(tab) == "Line 1 of 1, 100%, 0°" and not is_circled(tab, 37.6, 9.2)
  click_at(tab, 37.6, 9.6)
  expect picked(tab) == "Rock 3 of 4" and blue_at(tab, 30.0, 11.0) < 200
}

test "Next rock goes round the rocks, and Next line goes back to the lines" {
  tab = arrange(card_of(eastward, site: :jezero))
  tab.click("Next line")
  for number in [1, 2, 3, 4, 1] {
    tab.click("Next rock")
    expect picked(tab) == "Rock {number} of 4"
  }

  tab.click("Next line")
  expect picked(tab) == "Line 1 of 1, 100%, 0°"
}

type Parting = escape | bare_sand | other_tool | clear | undo | other_tab | link | other_site

test "a rock is let go in the same ways as a line, and by a change of site" {
  set_time_limit(120s)
  tab = arrange(card_of([], site: :jezero))
  for parting in Parting.all {
    store_from_other_tab(tab, card_of([], site: :jezero))
    store_from_other_tab(tab, card_of(eastward, site: :jezero))
    click_at(tab, 37.6, 9.2)
    tab.click("Invert")
    tab.click("Undo")
    expect picked(tab) == "Rock 3 of 4"
    match parting {
      :escape => tab.press("escape")
      :bare_sand => click_at(tab, 15.0, 12.0)
      :other_tool => for tool in ["Draw", "Arrange"] { tab.click(role(:button, tool)) }
      :clear => tab.click("Clear sand")
      :undo => tab.click("Undo")
      :other_tab => store_from_other_tab(tab, card_of(eastward))
      :link => tab.visit(link_to(card_of(eastward, site: :jezero)))
      :other_site => tab.type("Landing site", "Meridiani Planum")
    }

    expect picked(tab) is "Pick a line." | "There's no line to pick."
    if parting == :link { tab.click("Back to mine") }
  }
}

test "the camera goes to a picked rock that's out of sight, or behind the toolbar" {
  tab = arrange(card_of([]))
  tab.click("Next rock")
  settle(tab)
  expect tab.color_at(field(), (44.5 - 0.78) * 25.0, 3.5 * 25.0).b > 220

  tab.press("escape")
  tab.resize(390, 800)
  tab.click("Next rock")
  settle(tab)
  scale = tab.bounding_box(field()).height / 24.0
  expect tab.color_at(field(), 390.0 - (3.5 + 0.7) * scale - 2.0, 3.5 * scale).b > 220
}

fn pick_rock_by_keys(tab: BrowserTab) {
  for label in ["Arrange", "Next rock"] {
    tab_to(tab, label)
    tab.press("enter")
  }
}

test "a rock is moved with the keys alone, a step at a time, and put back after a reload" {
  set_time_limit(120s)
  tab = arrive_on_clear_sand()
  first = picture_from(tab)
  tab.reload()
  pick_rock_by_keys(tab)
  expect picked(tab) == "Rock 1 of 1"
  press_times(tab, "left", 4)
  press_times(tab, "down", 2)
  for (x, y) in [(42.5, 4.5), (42.5, 4.0), (42.5, 3.5), (43.0, 3.5), (43.5, 3.5), (44.0, 3.5)] {
    expect stored_rock(tab, 1) == point(x, y)
    tab.press("ctrl+z")
  }

  expect stored_rock(tab, 1) == point(44.5, 3.5) and tab.is_disabled("Undo")
  expect picked(tab) == "There's no line to pick."
  press_times(tab, "ctrl+shift+z", 6)

  tab.reload()
  pick_rock_by_keys(tab)
  is_same = picture_from(tab) == first
  expect stored_rock(tab, 1) == point(42.5, 4.5) and not is_same
  press_times(tab, "up", 2)
  press_times(tab, "right", 4)
  is_back = picture_from(tab) == first
  expect is_back
}

test "an arrow that's held down is one step to undo, and a picked line outlasts that Undo" {
  start = card_of(eastward, site: :jezero)
  tab = arrange(start)
  click_at(tab, 37.6, 9.2)
  tab.key_down("up")
  for _ in 0..3 { tab.key_repeat("up") }
  tab.key_up("up")
  expect stored_rock(tab, 3) == point(37.6, 7.2) and picked(tab) == "Rock 3 of 4"
  expect is_circled(tab, 37.6, 7.2) and tally(tab) == "18 m driven, 0 turns on the spot"

  tab.click("Next line")
  tab.click("Undo")
  expect stored_card(tab) == start and picked(tab) == "Line 1 of 1, 100%, 0°"
  expect tally(tab) == "19 m driven, 0 turns on the spot"
}

test "a rock may go where the rover waits, and a line can still be swept and driven" {
  set_time_limit(120s)
  tab = arrange(card_of([], site: :jezero))

  // The rover's body is white just ahead of its middle.
  expect blue_at(tab, 4.15, 19.5) > 150
  click_at(tab, 3.7, 15.0)
  press_times(tab, "down", 9)
  tab.reload()
  settle(tab)
  expect stored_rock(tab, 2) == point(3.7, 19.5)
  expect blue_at(tab, 4.15, 19.5) < 110 and blue_at(tab, 5.65, 17.0) > 150

  sweep(tab, [(12.0, 12.0), (22.0, 12.0)])
  finish_drive(tab)
  expect tally(tab) == "10 m driven, 0 turns on the spot"
}

test "a line that a moved rock leaves no room for is marked, and is driven when there's room" {
  set_time_limit(120s)
  var card = card_of([[(30.0, 13.0), (46.0, 13.0)]], site: :jezero)
  card.drawing.layout = card.drawing.layout.moved(1, 3390, -50)
  tab = arrange(card)
  expect undriven(tab)
    == "Line 1 prints nothing, since there's no room for the rover between the rocks."
  expect has_label(tab, 30.0, 13.0) and tally(tab) == "0 m driven, 0 turns on the spot"

  tab.click("Draw")
  sweep(tab, [(30.0, 12.0), (46.0, 12.0)])
  expect tab.is_visible("There's no room between those rocks. Try outside the dotted rings.")

  tab.click("Arrange")
  click_at(tab, 37.6, 14.5)
  press_times(tab, "down", 4)
  expect undriven(tab) == "" and tally(tab) == "16 m driven, 0 turns on the spot"
  expect stored_card(tab)?.drawing.lines == card.drawing.lines
}

// The middle wheels' tracks are 1.58 m to each side, so only the bulge reaches this far west.
fn beside_upright(tab: BrowserTab) -> List<Int> {
  settle(tab)
  List.filled_by(8, i => brightness(tab, 32.5 + 0.2 * F64(i), 9.2))
}

test "a rock is dragged away from an L, which is then straight, and one Undo brings back the bulge" {
  set_time_limit(180s)
  tab = arrive_on_clear_sand("Jezero Crater")
  tab.click("Arrange")
  smooth = beside_upright(tab)
  tab.click("Draw")
  sweep(tab, [(36.0, 5.0), (36.0, 18.0), (43.0, 18.0)])
  (bulging, before) = (picture_from(tab), stored_card(tab) else panic("it's saved"))
  tab.click("Arrange")
  expect tally(tab) == "21 m driven, 1 turn on the spot" and beside_upright(tab) != smooth
  expect brightness(tab, 38.7, 10.0) < 90

  hold_sweep(tab, [(37.6, 9.2), (44.0, 12.0)])
  expect is_circled(tab, 44.0, 12.0) and stored_card(tab) == before
  tab.pointer_up()
  expect tally(tab) == "20 m driven, 1 turn on the spot" and tab.is_visible("Replay")
  expect picked(tab) == "Rock 3 of 4" and beside_upright(tab) == smooth
  expect brightness(tab, 38.7, 10.0) > 90 and brightness(tab, 45.1, 12.8) < 90

  var after = copy before
  after.drawing.layout = Layout(:jezero).moved(2, 640, 280)
  expect stored_card(tab) == after

  // The saved picture is that of a page which never had the rock in its old place.
  is_fresh = picture_from(tab) == picture_from(arrive(link_to(after), browser: "friend"))
  expect is_fresh

  tab.click("Undo")
  expect tally(tab) == "21 m driven, 1 turn on the spot" and stored_card(tab) == before
  is_back = picture_from(tab) == bulging
  expect is_back
}

// A taller window has the rock at Meridiani Planum clear of the toolbar.
fn arrange_at_meridiani() -> BrowserTab {
  tab = arrive_on_clear_sand()
  tab.resize(1200, 830)
  tab.click("Arrange")
  settle(tab)
  tab
}

test "a rock stops at the field's edge, and can't be resized, turned, reordered or removed" {
  tab = arrange_at_meridiani()
  sweep(tab, [(44.0, 3.5), (47.9, 3.5)])
  at_edge = stored_card(tab)
  expect stored_rock(tab, 1) == point(48.0, 3.5)
  for key in ["right", "delete", "backspace"] { tab.press(key) }
  for label in ["Smaller", "Larger", "Turn left", "Turn right", "Earlier", "Later", "Remove"] {
    expect tab.is_disabled(label)
    tab.press_in(label, "enter")
  }

  hold_sweep(tab, [(47.8, 3.5), (29.8, 8.0)])
  settle(tab)
  expect blue_at(tab, 30.0 - 0.78, 8.0) > 220
  tab.press("escape")
  tab.pointer_up()
  expect stored_card(tab) == at_edge and picked(tab) == "Rock 1 of 1"
  tab.click("Undo")
  expect stored_rock(tab, 1) == point(44.5, 3.5)
}

test "a moved rock outlasts a figure and Clear sand, and another site forgets it until Undo" {
  set_time_limit(120s)
  tab = arrange_at_meridiani()
  sweep(tab, [(44.5, 3.5), (42.0, 12.0)])
  for label in ["Heart", "Star", "Clear sand"] {
    tab.click(label)
    expect stored_rock(tab, 1) == point(42.0, 12.0)
  }

  tab.type("Landing site", "Jezero Crater")
  expect stored_card(tab)?.drawing.layout == Layout(:jezero)
  tab.click("Undo")
  settle(tab)
  expect tab.value("Landing site") == "meridiani" and stored_rock(tab, 1) == point(42.0, 12.0)
  expect brightness(tab, 42.8, 12.55) < 90 and brightness(tab, 45.3, 4.05) > 150

  for label in ["Jezero Crater", "Meridiani Planum"] { tab.type("Landing site", label) }
  settle(tab)
  expect stored_rock(tab, 1) == point(44.5, 3.5)
  expect brightness(tab, 42.8, 12.55) > 150 and brightness(tab, 45.3, 4.05) < 90
}

test "a rock is moved on an old link and passed on, and your own drawing stays as it was" {
  set_time_limit(120s)
  own = card_of(eastward)
  tab = arrange(own)
  tab.visit("/#{bulging_link}")
  finish_drive(tab)
  expect tally(tab) == "21 m driven, 1 turn on the spot"
  sweep(tab, [(37.6, 9.2), (44.0, 12.0)])
  expect stored_card(tab) == own and tab.is_visible("Keep as mine")

  copied = copied_card(tab) else panic("it's copied")
  expect copied.drawing.layout == Layout(:jezero).moved(2, 640, 280)
  friend = arrive(link_to(copied), browser: "friend")
  finish_drive(friend)
  expect tally(friend) == "20 m driven, 1 turn on the spot" and brightness(friend, 45.1, 12.8) < 90

  // The friend has no drawing, so their first change keeps this one.
  friend.click("Arrange")
  click_at(friend, 44.0, 12.0)
  friend.press("up")
  expect stored_rock(friend, 3) == point(44.0, 11.5) and picked(friend) == "Rock 3 of 4"
}
