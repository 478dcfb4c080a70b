// Picking a line, and changing it with the bar and the keys.
import random
import test_tabs { BrowserTab, css, role }
import ./drawing { Line }
import ./geometry { point }
import ./samples { card_of, circle_of, crossing, old_link }
import ./visitor {
  arrange, arrive, arrive_on_clear_sand, blue_at, brightness, click_at, click_times, copied_card,
  field, finish_drive, link_to, picked, picture_from, press_times, settle, store_from_other_tab,
  stored_card, stored_lines, sweep, tab_to, tally,
}

with test_tabs

test "a click picks the nearest line, which stands out, and picking changes nothing" {
  set_time_limit(120s)
  tab = arrive()
  store_from_other_tab(tab, card_of(crossing))
  unmarked = picture_from(tab)
  expect blue_at(tab, 12.0, 8.0) < 110
  tab.click("Arrange")
  settle(tab)
  expect 130 < blue_at(tab, 12.0, 8.0) < 200 and picked(tab) == "Pick a line."

  click_at(tab, 12.0, 9.0)
  expect picked(tab) == "Line 1 of 3, 100%, 0°"
  expect blue_at(tab, 12.0, 8.0) > 220 and blue_at(tab, 20.0, 15.0) < 200
  click_at(tab, 40.0, 10.0)
  expect picked(tab) == "Pick a line." and blue_at(tab, 12.0, 8.0) < 200
  click_at(tab, 21.0, 15.0)
  expect picked(tab) == "Line 2 of 3, 100%, 0°"
  is_same = picture_from(tab) == unmarked
  expect is_same and stored_card(tab) == card_of(crossing)

  tab.press("escape")
  expect picked(tab) == "Pick a line."
  click_at(tab, 20.0, 8.0)
  expect picked(tab) == "Line 2 of 3, 100%, 0°"
  tab.click("Draw")
  settle(tab)
  expect blue_at(tab, 12.0, 8.0) < 110 and not tab.is_visible(css("#picked"))
  tab.click("Arrange")
  expect picked(tab) == "Pick a line."
}

test "the keys and the buttons go round the lines, either way" {
  tab = arrange(card_of(crossing))
  for (key, number) in [("shift+enter", 3), ("enter", 1), ("enter", 2), ("shift+enter", 1)] {
    tab.press_in(field(), key)
    expect picked(tab) == "Line {number} of 3, 100%, 0°"
  }

  tab.click("Previous line")
  expect picked(tab) == "Line 3 of 3, 100%, 0°"
  tab.press("escape")
  tab.click("Next line")
  expect picked(tab) == "Line 1 of 3, 100%, 0°"
  tab.click("Clear sand")
  tab.press_in(field(), "enter")
  expect picked(tab) == "There's no line to pick." and tab.is_disabled("Next line")
}

test "the pick outlasts a new tread, sun or site, but not other lines" {
  set_time_limit(120s)
  tab = arrange(card_of(crossing))
  tab.click("Next line")
  tab.click("Invert")
  tab.click("Undo")
  tab.press_in(css("#sky"), "left")
  tab.type("Landing site", "Jezero Crater")
  expect picked(tab) == "Line 1 of 3, 100%, 0°"

  store_from_other_tab(tab, card_of(crossing[1..]))
  expect picked(tab) == "Pick a line."
  for go in 0..4 {
    tab.click("Next line")
    match go {
      0 => tab.click("Undo")
      1 => tab.click("Redo")
      2 => tab.visit(link_to(card_of(crossing)))
      else => tab.click("Back to mine")
    }

    expect picked(tab) == "Pick a line."
  }
}

test "on a phone, the camera goes to a picked line that's out of sight" {
  tab = arrange(card_of([[(2.0, 4.0), (2.0, 20.0)]]))
  tab.resize(390, 800)
  tab.click("Next line")
  settle(tab)
  scale = tab.bounding_box(field()).height / 24.0
  expect tab.color_at(field(), 2.0 * scale, 10.0 * scale).b > 220
}

test "a removed line leaves the picture of the other two, and one Undo brings it back" {
  set_time_limit(180s)
  tab = arrive_on_clear_sand()
  for i in [0, 2] { sweep(tab, crossing[i]) }
  two_lines = picture_from(tab)

  tab.click("Clear sand")
  for line in crossing { sweep(tab, line) }
  finish_drive(tab)
  expect tally(tab) == "46 m driven, 0 turns on the spot"
  tab.click("Arrange")
  click_at(tab, 21.0, 15.0)
  tab.click("Remove")
  expect tally(tab) == "30 m driven, 0 turns on the spot" and picked(tab) == "Pick a line."
  is_same = picture_from(tab) == two_lines
  expect is_same

  tab.click("Undo")
  click_at(tab, 21.0, 15.0)
  expect picked(tab) == "Line 2 of 3, 100%, 0°"
  tab.press("delete")
  expect stored_lines(tab) == card_of([crossing[0], crossing[2]]).drawing.lines
}

// A square of 24 cm, where the left middle wheel's tracks cross on the first two lines.
fn where_tracks_cross(tab: BrowserTab) -> List<Int> {
  settle(tab)
  List.filled_by(16, i => brightness(tab, 21.46 + 0.08 * F64(i % 4), 6.3 + 0.08 * F64(i / 4)))
}

test "a line is put later with the keys alone, and its tracks then lie on top" {
  set_time_limit(180s)

  // The north-south line is a whole number of chevrons long, so it doesn't shift the other's.
  tab = arrange(card_of(crossing[..1]))
  east_west = where_tracks_cross(tab)
  store_from_other_tab(tab, card_of(crossing[1..2]))
  north_south = where_tracks_cross(tab)
  store_from_other_tab(tab, card_of(crossing))
  expect where_tracks_cross(tab) == north_south and north_south != east_west

  tab.reload()
  tab_to(tab, "Arrange")
  tab.press("enter")
  tab_to(tab, "Next line")
  tab.press("enter")
  expect tab.is_disabled("Earlier")
  tab_to(tab, "Later")
  tab.press("enter")
  expect picked(tab) == "Line 2 of 3, 100%, 0°" and tally(tab) == "46 m driven, 0 turns on the spot"
  expect where_tracks_cross(tab) == east_west

  tab.press("space")
  expect tab.is_disabled("Later") and tab.is_focused("Later")
  expect stored_card(tab) == card_of([crossing[1], crossing[2], crossing[0]])
}

const too_big = "The line wouldn't fit in the field, which is 48 m by 24 m."

test "a circle is driven by the old rules at each size, and is none the worse for it" {
  set_time_limit(240s)
  tab = arrive_on_clear_sand()
  sweep(tab, circle_of(4.0, 64))
  first = picture_from(tab)
  expect tally(tab) == "25 m driven, 0 turns on the spot"

  tab.click("Arrange")
  tab.click("Next line")
  click_times(tab, "Smaller", 5)
  expect (tally(tab).words().list()[3].to_int() else 0) >= 2
  click_times(tab, "Larger", 15)
  expect tally(tab) == "50 m driven, 0 turns on the spot"
  click_times(tab, "Larger", 10)
  expect picked(tab) == "Line 1 of 1, 300%, 0°" and not tab.is_visible(too_big)
  tab.click("Larger")
  expect picked(tab) == "Line 1 of 1, 300%, 0°" and tab.is_visible(too_big)

  click_times(tab, "Smaller", 28)
  expect tab.is_disabled("Smaller")
  click_times(tab, "Turn right", 3)
  press_times(tab, "right", 6)
  tab.reload()
  tab.click("Arrange")
  settle(tab)
  click_at(tab, 29.5, 12.0)
  expect picked(tab) == "Line 1 of 1, 20%, 45°"
  press_times(tab, "left", 6)
  click_times(tab, "Larger", 8)
  click_times(tab, "Turn left", 3)
  is_same = picture_from(tab) == first
  expect is_same
}

test "a line that went on from another stays put, and gets the sky crane, when that one moves" {
  tab = arrive_on_clear_sand()
  sweep(tab, [(10.0, 8.0), (20.0, 8.0)])
  sweep(tab, [(20.0, 8.0), (20.0, 18.0)])
  finish_drive(tab)
  expect tally(tab) == "20 m driven, 1 turn on the spot"
  second = stored_lines(tab)[1]
  tab.click("Arrange")
  click_at(tab, 12.0, 8.0)
  press_times(tab, "up", 8)
  expect tally(tab) == "20 m driven, 0 turns on the spot" and tab.is_visible("Replay")
  expect stored_lines(tab)[0].places() == [point(10.0, 4.0), point(20.0, 4.0)]
  expect stored_lines(tab)[1] == second

  // The arrows haven't panned as well.
  expect blue_at(tab, 12.0, 4.0) > 220
}

test "each press is a step to undo, even if the key is held down" {
  tab = arrange(card_of(crossing))
  tab.click("Next line")
  tab.click("Larger")
  tab.press("down")
  tab.key_down("down")
  for _ in 0..2 { tab.key_repeat("down") }
  tab.key_up("down")
  for (south, percent) in [(200, 110), (50, 110), (0, 110), (0, 100)] {
    placing = stored_lines(tab)[0].placing
    expect (placing.south, placing.percent) == (south, percent)
    tab.press("ctrl+z")
  }
}

test "the sun, the tread and the name keep their keys while a line is picked" {
  tab = arrange(card_of(crossing))
  tab.click("Next line")
  tab.press_in(css("#sky"), "down")
  tab.press_in(css("#tread"), "down")
  for key in ["left", "backspace", "delete"] { tab.press_in("Name on the tread", key) }
  expect stored_lines(tab) == card_of(crossing).drawing.lines and tab.is_visible("12° high, NW")
}

test "an old link is arranged and passed on, and your own drawing stays as it was" {
  set_time_limit(180s)
  tab = arrange(card_of(crossing))
  tab.visit("/#{old_link}")
  finish_drive(tab)
  expect tally(tab) == "57 m driven, 3 turns on the spot"
  click_at(tab, 12.0, 8.0)
  tab.click("Remove")
  click_at(tab, 12.0, 14.0)
  click_times(tab, "Smaller", 5)
  click_times(tab, "Turn right", 2)
  expect stored_card(tab) == card_of(crossing) and tab.is_visible("Keep as mine")

  friend = arrive(link_to(copied_card(tab) else panic("it's copied")), browser: "friend")
  is_same = picture_from(friend) == picture_from(tab)
  expect is_same
  friend.click("Arrange")
  friend.click("Previous line")
  expect picked(friend) == "Line 2 of 2, 50%, 30°"

  // The friend has no drawing, so their first change keeps this one.
  friend.click("Larger")
  expect picked(friend) == "Line 2 of 2, 60%, 30°" and stored_lines(friend)[1].placing.percent == 60
}

test "the bar fits on any first screen, and picking a line doesn't resize the sand" {
  tab = arrange(card_of(crossing))
  for (width, height) in [(340, 640), (800, 390), (768, 1024), (1100, 700)] {
    tab.resize(width, height)
    tab.press("escape")
    (sand, bar) = (tab.bounding_box(field()), tab.bounding_box(css("#arrange-bar")))
    expect sand.height >= 270.0 and sand.y + sand.height <= bar.y
    expect bar.y + bar.height <= F64(height)
    expect not tab.overflows_horizontally(css("html"))
    tab.click(role(:button, "Next line"))
    expect tab.bounding_box(field()) == sand
  }
}

test "a link's line that has one spot, or none, can be picked, changed and removed" {
  var card = card_of(crossing[..1])
  card.drawing.lines += [Line.through([point(9.0, 15.0)]), Line { spots: [] }]
  tab = arrange(card)
  for number in [3, 2] {
    tab.click(role(:button, "Previous line"))
    for key in ["left", "down"] { tab.press(key) }
    tab.click("Larger")
    expect picked(tab) == "Line {number} of {number}, 110%, 0°"
    expect stored_lines(tab)[number - 1].placing.percent == 110
    tab.press("delete")
  }

  expect stored_card(tab) == card_of(crossing[..1])
}

type Move = next | arrow | larger | later | remove | heart | undo | redo | other_tab | reload

test "through any mix of changes, the pick stays on its line or is let go" {
  set_time_limit(240s)
  var rng = random.new(each(1, 2))
  tab = arrange(card_of(crossing))
  for i in 0..40 {
    if picked_line(tab) is none { tab.press_in(field(), "enter") }
    (before, move) = (picked_line(tab), Move.all[rng.below(Move.all.size)])
    match move {
      :next => tab.press_in(field(), "enter")
      :arrow => tab.press("up")
      :larger => tab.press_in("Larger", "enter")
      :later => tab.press_in("Later", "enter")
      :remove => tab.press("delete")
      :heart => tab.press_in("Heart", "enter")
      :undo => tab.press("ctrl+z")
      :redo => tab.press("ctrl+shift+z")
      :other_tab =>
        store_from_other_tab(tab, card_of([[(F64(i), 2.0), (9.0, 9.0)]] + crossing[1..]))
      :reload => {
        tab.reload()
        tab.press_in(role(:button, "Arrange"), "enter")
      }
    }

    after = picked_line(tab)
    match move {
      :arrow | :larger | :later => expect after?.spots == before?.spots
      :undo | :redo | :other_tab => expect after is none or after == before
      :remove | :reload => expect after is none
      :next | :heart => {}
    }
  }
}

fn picked_line(tab: BrowserTab) -> Line? {
  stored_lines(tab)[(try picked(tab).words().list()[1].to_int()) - 1]
}
