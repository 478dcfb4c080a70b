import random
import test_tabs { BrowserTab, css, role, wait }
import ./drawing { Line }
import ./figures { Figure }
import ./geometry { point }
import ./samples { card_of, circle_of, crossing, old_link }
import ./visitor {
  arrange, arrive, arrive_on_clear_sand, blue_at, brightness, click_at, click_times, copied_card,
  field, finish_drive, has_label, hold_sweep, link_to, picked, picture_from, pixel_of, point_at,
  press_times, settle, shows_plan_at, store_from_other_tab, stored_card, stored_lines, sweep,
  tab_to, tally, undriven,
}

with test_tabs

test "a click picks the nearest line, which stands out, and picking changes nothing" {
  set_time_limit(120s)
  tab = arrive()
  store_from_other_tab(tab, card_of(crossing))
  unmarked = picture_from(tab)
  expect blue_at(tab, 12.0, 8.0) < 110
  tab.click("Arrange")
  settle(tab)
  expect 130 < blue_at(tab, 12.0, 8.0) < 200 and picked(tab) == "Pick a line."

  click_at(tab, 12.0, 9.0)
  expect picked(tab) == "Line 1 of 3, 100%, 0°"
  expect blue_at(tab, 12.0, 8.0) > 220 and blue_at(tab, 20.0, 15.0) < 200
  click_at(tab, 40.0, 10.0)
  expect picked(tab) == "Pick a line." and blue_at(tab, 12.0, 8.0) < 200
  click_at(tab, 21.0, 15.0)
  expect picked(tab) == "Line 2 of 3, 100%, 0°"
  is_same = picture_from(tab) == unmarked
  expect is_same and stored_card(tab) == card_of(crossing)

  tab.press("escape")
  expect picked(tab) == "Pick a line."
  click_at(tab, 20.0, 8.0)
  expect picked(tab) == "Line 2 of 3, 100%, 0°"
  tab.click("Draw")
  settle(tab)
  expect blue_at(tab, 12.0, 8.0) < 110 and not tab.is_visible(css("#picked"))
  tab.click("Arrange")
  expect picked(tab) == "Pick a line."
}

test "the keys and the buttons go round the lines, either way" {
  tab = arrange(card_of(crossing))
  for (key, number) in [("shift+enter", 3), ("enter", 1), ("enter", 2), ("shift+enter", 1)] {
    tab.press_in(field(), key)
    expect picked(tab) == "Line {number} of 3, 100%, 0°"
  }

  tab.click("Previous line")
  expect picked(tab) == "Line 3 of 3, 100%, 0°"
  tab.press("escape")
  tab.click("Next line")
  expect picked(tab) == "Line 1 of 3, 100%, 0°"
  tab.click("Clear sand")
  tab.press_in(field(), "enter")
  expect picked(tab) == "There's no line to pick." and tab.is_disabled("Next line")
}

test "the pick outlasts a new tread, sun or site, but not other lines" {
  set_time_limit(120s)
  tab = arrange(card_of(crossing))
  tab.click("Next line")
  tab.click("Invert")
  tab.click("Undo")
  tab.press_in(css("#sky"), "left")
  tab.type("Landing site", "Jezero Crater")
  expect picked(tab) == "Line 1 of 3, 100%, 0°"

  store_from_other_tab(tab, card_of(crossing[1..]))
  expect picked(tab) == "Pick a line."
  for go in 0..4 {
    tab.click("Next line")
    match go {
      0 => tab.click("Undo")
      1 => tab.click("Redo")
      2 => tab.visit(link_to(card_of(crossing)))
      else => tab.click("Back to mine")
    }

    expect picked(tab) == "Pick a line."
  }
}

test "on a phone, the camera goes to a picked line that's out of sight" {
  tab = arrange(card_of([[(2.0, 4.0), (2.0, 20.0)]]))
  tab.resize(390, 800)
  tab.click("Next line")
  settle(tab)
  scale = tab.bounding_box(field()).height / 24.0
  expect tab.color_at(field(), 2.0 * scale, 10.0 * scale).b > 220
}

test "a removed line leaves the picture of the other two, and one Undo brings it back" {
  set_time_limit(180s)
  tab = arrive_on_clear_sand()
  for i in [0, 2] { sweep(tab, crossing[i]) }
  two_lines = picture_from(tab)

  tab.click("Clear sand")
  for line in crossing { sweep(tab, line) }
  finish_drive(tab)
  expect tally(tab) == "46 m driven, 0 turns on the spot"
  tab.click("Arrange")
  click_at(tab, 21.0, 15.0)
  tab.click("Remove")
  expect tally(tab) == "30 m driven, 0 turns on the spot" and picked(tab) == "Pick a line."
  is_same = picture_from(tab) == two_lines
  expect is_same

  tab.click("Undo")
  click_at(tab, 21.0, 15.0)
  expect picked(tab) == "Line 2 of 3, 100%, 0°"
  tab.press("delete")
  expect stored_lines(tab) == card_of([crossing[0], crossing[2]]).drawing.lines
}

// A square of 24 cm, where the left middle wheel's tracks cross on the first two lines.
fn where_tracks_cross(tab: BrowserTab) -> List<Int> {
  settle(tab)
  List.filled_by(16, i => brightness(tab, 21.46 + 0.08 * F64(i % 4), 6.3 + 0.08 * F64(i / 4)))
}

test "a line is put later with the keys alone, and its tracks then lie on top" {
  set_time_limit(180s)

  // The north-south line is a whole number of chevrons long, so it doesn't shift the other's.
  tab = arrange(card_of(crossing[..1]))
  east_west = where_tracks_cross(tab)
  store_from_other_tab(tab, card_of(crossing[1..2]))
  north_south = where_tracks_cross(tab)
  store_from_other_tab(tab, card_of(crossing))
  expect where_tracks_cross(tab) == north_south and north_south != east_west

  tab.reload()
  tab_to(tab, "Arrange")
  tab.press("enter")
  tab_to(tab, "Next line")
  tab.press("enter")
  expect tab.is_disabled("Earlier")
  tab_to(tab, "Later")
  tab.press("enter")
  expect picked(tab) == "Line 2 of 3, 100%, 0°" and tally(tab) == "46 m driven, 0 turns on the spot"
  expect where_tracks_cross(tab) == east_west

  tab.press("space")
  expect tab.is_disabled("Later") and tab.is_focused("Later")
  expect stored_card(tab) == card_of([crossing[1], crossing[2], crossing[0]])
}

const too_big = "The line wouldn't fit in the field, which is 48 m by 24 m."

test "a circle is driven by the old rules at each size, and is none the worse for it" {
  set_time_limit(240s)
  tab = arrive_on_clear_sand()
  sweep(tab, circle_of(4.0, 64))
  first = picture_from(tab)
  expect tally(tab) == "25 m driven, 0 turns on the spot"

  tab.click("Arrange")
  tab.click("Next line")
  click_times(tab, "Smaller", 5)
  expect (tally(tab).words().list()[3].to_int() else 0) >= 2
  click_times(tab, "Larger", 15)
  expect tally(tab) == "50 m driven, 0 turns on the spot"
  click_times(tab, "Larger", 10)
  expect picked(tab) == "Line 1 of 1, 300%, 0°" and not tab.is_visible(too_big)
  tab.click("Larger")
  expect picked(tab) == "Line 1 of 1, 300%, 0°" and tab.is_visible(too_big)

  click_times(tab, "Smaller", 28)
  expect tab.is_disabled("Smaller")
  click_times(tab, "Turn right", 3)
  press_times(tab, "right", 6)
  tab.reload()
  tab.click("Arrange")
  settle(tab)
  click_at(tab, 29.5, 12.0)
  expect picked(tab) == "Line 1 of 1, 20%, 45°"
  press_times(tab, "left", 6)
  click_times(tab, "Larger", 8)
  click_times(tab, "Turn left", 3)
  is_same = picture_from(tab) == first
  expect is_same
}

test "a line that went on from another stays put, and gets the sky crane, when that one moves" {
  tab = arrive_on_clear_sand()
  sweep(tab, [(10.0, 8.0), (20.0, 8.0)])
  sweep(tab, [(20.0, 8.0), (20.0, 18.0)])
  finish_drive(tab)
  expect tally(tab) == "20 m driven, 1 turn on the spot"
  second = stored_lines(tab)[1]
  tab.click("Arrange")
  click_at(tab, 12.0, 8.0)
  press_times(tab, "up", 8)
  expect tally(tab) == "20 m driven, 0 turns on the spot" and tab.is_visible("Replay")
  expect stored_lines(tab)[0].places() == [point(10.0, 4.0), point(20.0, 4.0)]
  expect stored_lines(tab)[1] == second

  // The arrows haven't panned as well.
  expect blue_at(tab, 12.0, 4.0) > 220
}

test "each press is a step to undo, even if the key is held down" {
  tab = arrange(card_of(crossing))
  tab.click("Next line")
  tab.click("Larger")
  tab.press("down")
  tab.key_down("down")
  for _ in 0..2 { tab.key_repeat("down") }
  tab.key_up("down")
  for (south, percent) in [(200, 110), (50, 110), (0, 110), (0, 100)] {
    placing = stored_lines(tab)[0].placing
    expect (placing.south, placing.percent) == (south, percent)
    tab.press("ctrl+z")
  }
}

test "the sun, the tread and the name keep their keys while a line is picked" {
  tab = arrange(card_of(crossing))
  tab.click("Next line")
  tab.press_in(css("#sky"), "down")
  tab.press_in(css("#tread"), "down")
  for key in ["left", "backspace", "delete"] { tab.press_in("Name on the tread", key) }
  expect stored_lines(tab) == card_of(crossing).drawing.lines and tab.is_visible("12° high, NW")
}

test "an old link is arranged and passed on, and your own drawing stays as it was" {
  set_time_limit(180s)
  tab = arrange(card_of(crossing))
  tab.visit("/#{old_link}")
  finish_drive(tab)
  expect tally(tab) == "57 m driven, 3 turns on the spot"
  click_at(tab, 12.0, 8.0)
  tab.click("Remove")
  click_at(tab, 12.0, 14.0)
  click_times(tab, "Smaller", 5)
  click_times(tab, "Turn right", 2)
  expect stored_card(tab) == card_of(crossing) and tab.is_visible("Keep as mine")

  friend = arrive(link_to(copied_card(tab) else panic("it's copied")), browser: "friend")
  is_same = picture_from(friend) == picture_from(tab)
  expect is_same
  friend.click("Arrange")
  friend.click("Previous line")
  expect picked(friend) == "Line 2 of 2, 50%, 30°"

  // The friend has no drawing, so their first change keeps this one.
  friend.click("Larger")
  expect picked(friend) == "Line 2 of 2, 60%, 30°" and stored_lines(friend)[1].placing.percent == 60
}

test "the bar fits on any first screen, and picking a line doesn't resize the sand" {
  tab = arrange(card_of(crossing))
  for (width, height) in [(340, 640), (800, 390), (768, 1024), (1100, 700)] {
    tab.resize(width, height)
    tab.press("escape")
    (sand, bar) = (tab.bounding_box(field()), tab.bounding_box(css("#arrange-bar")))
    expect sand.height >= 270.0 and sand.y + sand.height <= bar.y
    expect bar.y + bar.height <= F64(height)
    expect not tab.overflows_horizontally(css("html"))
    tab.click(role(:button, "Next line"))
    expect tab.bounding_box(field()) == sand
  }
}

test "a turned line slides in, and is dragged no farther than the edge" {
  set_time_limit(120s)
  tab = arrange(card_of([[(10.0, 4.0), (30.0, 4.0)]]))
  click_at(tab, 12.0, 4.0)
  click_times(tab, "Turn right", 6)
  expect stored_lines(tab)[0].places() == [point(20.0, 0.0), point(20.0, 20.0)]

  hold_sweep(tab, [(21.5, 10.0), (0.2, 10.0)])
  expect shows_plan_at(tab, 0.03, 15.0)
  tab.pointer_up()
  tab.press("left")
  expect stored_lines(tab)[0].places() == [point(0.0, 0.0), point(0.0, 20.0)]
  expect tally(tab) == "20 m driven, 0 turns on the spot"
  tab.click("Undo")
  expect stored_lines(tab)[0].places() == [point(20.0, 0.0), point(20.0, 20.0)]
}

test "a dragged line is planned round a rock, on the side where it lies" {
  set_time_limit(120s)
  start = card_of([[(28.0, 16.7), (47.0, 16.7)]], site: :jezero)
  tab = arrange(start)
  hold_sweep(tab, [(30.0, 17.0), (30.0, 10.0)])
  expect picked(tab) == "Line 1 of 1, 100%, 0°" and stored_card(tab) == start
  expect shows_plan_at(tab, 37.6, 12.65) and not shows_plan_at(tab, 37.6, 5.75)
  point_at(tab, (30.0, 9.0))
  expect shows_plan_at(tab, 37.6, 5.75) and not shows_plan_at(tab, 37.6, 12.65)
  tab.pointer_up()
  expect stored_lines(tab)[0].placing.south == -800 and not shows_plan_at(tab, 37.6, 5.75)
}

test "a dragged line is planned from where the line before it ends, and not from the last" {
  tab = arrange(card_of([crossing[0], [(10.0, 14.0), (10.0, 20.0)], crossing[2]]))

  // It now starts a meter from the first line's end, so the rover cuts across to it from there.
  hold_sweep(tab, [(10.0, 17.0), (31.0, 11.0)])
  expect shows_plan_at(tab, 30.5, 8.56) and not shows_plan_at(tab, 31.0, 8.3)
  expect shows_plan_at(tab, 31.0, 11.0)
}

type Interruption = escape | second_finger | lost_touch | undo | other_tab | next_line

test "a drag that's interrupted moves no line" {
  set_time_limit(180s)
  tab = arrange(card_of(crossing[1..]))
  for interruption in Interruption.all {
    store_from_other_tab(tab, card_of(crossing[1..]))
    store_from_other_tab(tab, card_of(crossing))
    (x, y) = pixel_of(tab, 12.0, 8.0)
    tab.finger_down(field(), x, y)
    tab.finger_move(field(), x, y + 100.0)
    expect shows_plan_at(tab, 12.0, 12.0)
    match interruption {
      :escape => tab.press("escape")
      :second_finger => {
        tab.finger_down(field(), 800.0, 200.0, finger: 2)
        tab.finger_up(finger: 2)
      }
      :lost_touch => tab.cancel_touch()
      :undo => tab.press("ctrl+z")
      :other_tab => store_from_other_tab(tab, card_of(crossing[1..]))
      :next_line => tab.press_in(field(), "enter")
    }

    expect not shows_plan_at(tab, 12.0, 12.0)
    if interruption != :lost_touch {
      tab.finger_move(field(), x + 50.0, y + 100.0)
      tab.finger_up()
    }

    (lines, pick) = match interruption {
      :escape | :second_finger | :lost_touch => (crossing[..], "Line 1 of 3, 100%, 0°")
      :undo | :other_tab => (crossing[1..], "Pick a line.")
      :next_line => (crossing[..], "Line 2 of 3, 100%, 0°")
    }

    expect stored_card(tab) == card_of(lines) and picked(tab) == pick
  }
}

test "on a phone a tap picks a line and doesn't move it, and a finger drags the picked one" {
  tab = arrange(card_of(crossing))
  tab.resize(390, 800)
  settle(tab)
  (x, y) = pixel_of(tab, 24.0, 9.0)
  tab.finger_down(field(), x, y)
  tab.finger_move(field(), x + 2.0, y)
  tab.finger_up()
  expect picked(tab) == "Line 1 of 3, 100%, 0°" and stored_card(tab) == card_of(crossing)

  // This is on line 2, and a meter from the picked line. The mouse has no say in it.
  (from, to) = (pixel_of(tab, 20.0, 9.0), pixel_of(tab, 22.0, 12.0))
  tab.finger_down(field(), from.0, from.1)
  tab.finger_move(field(), to.0, to.1)
  point_at(tab, (28.0, 18.0))
  tab.finger_up()
  expect stored_lines(tab).map(line => (line.placing.east, line.placing.south))
    == [(200, 300), (0, 0), (0, 0)]
}

test "in Arrange, a drag on bare sand pans, and keeps the pick" {
  tab = arrange(card_of(crossing))
  click_at(tab, 12.0, 8.0)
  sweep(tab, [(40.0, 10.0), (40.0, 12.0)])
  expect blue_at(tab, 12.0, 10.0) > 220 and stored_card(tab) == card_of(crossing)
}

test "a line on a stone is marked and prints nothing, and is driven again when it's moved off" {
  set_time_limit(120s)
  tab = arrange(card_of([[(28.0, 16.7), (47.0, 16.7)], [(20.0, 9.2), (21.2, 9.2)]], site: :jezero))
  expect tally(tab) == "20 m driven, 0 turns on the spot"
  expect undriven(tab) == "" and not has_label(tab, 20.0, 9.2)
  sweep(tab, [(20.0, 9.2), (37.0, 9.2)])
  expect tally(tab) == "19 m driven, 0 turns on the spot" and has_label(tab, 37.0, 9.2)

  tab.reload()
  finish_drive(tab)
  tab.click("Arrange")
  expect undriven(tab) == "Line 2 prints nothing, since it's on a stone, or too near one."
  expect has_label(tab, 37.0, 9.2)
  click_at(tab, 36.4, 9.2)
  expect picked(tab) == "Line 2 of 2, 100%, 0°"
  sweep(tab, [(37.0, 9.2), (20.0, 9.2)])
  expect tally(tab) == "20 m driven, 0 turns on the spot" and undriven(tab) == ""
}

test "a line that's left out by a change of site is marked, and so is one that's shrunk too far" {
  tab = arrange(card_of([[(37.0, 9.2), (38.2, 9.2)], [(10.0, 12.0), (13.0, 12.0)]]))
  tab.type("Landing site", "Jezero Crater")
  expect has_label(tab, 37.0, 9.2)
  click_at(tab, 11.0, 12.0)
  expect undriven(tab) == "Line 1 prints nothing, since it's on a stone, or too near one."
  click_times(tab, "Smaller", 8)
  expect undriven(tab) == "Line 2 prints nothing, since it's too short."
  expect has_label(tab, 11.2, 12.0) and tally(tab) == "0 m driven, 0 turns on the spot"
  tab.click("Draw")
  expect not has_label(tab, 11.2, 12.0)
  expect undriven(tab)
    == "Line 1 prints nothing, since it's on a stone, or too near one. "
      + "Line 2 prints nothing, since it's too short."
}

test "a link's line that has one spot, or none, can be picked, changed and removed" {
  var card = card_of(crossing[..1])
  card.drawing.lines += [Line.through([point(9.0, 15.0)]), Line { spots: [] }]
  tab = arrange(card)
  for number in [3, 2] {
    tab.click(role(:button, "Previous line"))
    for key in ["left", "down"] { tab.press(key) }
    tab.click("Larger")
    expect picked(tab) == "Line {number} of {number}, 110%, 0°"
    expect stored_lines(tab)[number - 1].placing.percent == 110
    tab.press("delete")
  }

  expect stored_card(tab) == card_of(crossing[..1])
}

fn figure_line(figure: Figure) -> Line { Line.through(figure.line()) }

test "figures replace one another at first, and are added once there's a line of your own" {
  set_time_limit(120s)
  tab = arrive()
  tab.click("Heart")
  tab.click("Star")
  expect stored_lines(tab) == [figure_line(:star)]
  expect tab.is_visible("Skip") and not tab.is_visible(css("#picked"))

  sweep(tab, [(6.0, 9.0), (12.0, 9.0)])
  before = stored_lines(tab)
  tab.click("Heart")
  expect stored_lines(tab) == before + [figure_line(:heart)] and before.size == 2
  expect picked(tab) == "Line 3 of 3, 100%, 0°" and tab.is_visible("Replay")
  tab.click("Undo")
  expect stored_lines(tab) == before and picked(tab) == "Pick a line."

  // The keys move a new figure at once, though its button has the focus.
  tab.press_in("Spiral", "enter")
  tab.press("left")
  expect stored_lines(tab)[2].placing.east == -50
}

test "a lone figure is replaced even after a reload, unless it has been arranged" {
  set_time_limit(120s)
  tab = arrive_on_clear_sand()
  tab.click("Spiral")
  tab.reload()
  tab.click("Arrange")
  tab.click("Next line")
  tab.click("Star")
  expect stored_lines(tab) == [figure_line(:star)] and picked(tab) == "Pick a line."
  tab.click(role(:button, "Next line"))
  tab.click("Smaller")
  tab.click("Heart")
  expect picked(tab) == "Line 2 of 2, 100%, 0°" and stored_lines(tab)[0].placing.percent == 90
}

const too_long = "The lines would add up to more than the rover's range of 1 km."

test "with 985 m of lines a figure is refused, and a 20 m line goes to 170% but no farther" {
  set_time_limit(240s)
  var card = card_of([[(14.0, 12.0), (34.0, 12.0)], [(4.0, 17.0), (9.0, 17.0)]])
  zigzag = List.filled_by(25, i => point(if i % 2 == 0 { 1.0 } else { 41.0 }, 20.0))
  card.drawing.lines.push(Line.through(zigzag))
  tab = arrive()
  store_from_other_tab(tab, card)
  tab.click("Heart")
  expect tab.is_visible(too_long) and stored_card(tab) == card
  expect not tab.is_visible(css("#picked"))

  wait(6s)
  tab.click("Arrange")
  tab.click("Next line")
  click_times(tab, "Larger", 7)
  expect tally(tab) == "999 m driven, 23 turns on the spot" and not tab.is_visible(too_long)
  tab.click("Larger")
  expect picked(tab) == "Line 1 of 3, 170%, 0°" and tab.is_visible(too_long)
}

type Move = next | arrow | larger | later | remove | heart | undo | redo | other_tab | reload

test "through any mix of changes, the pick stays on its line or is let go" {
  set_time_limit(240s)
  var rng = random.new(each(1, 2))
  tab = arrange(card_of(crossing))
  for i in 0..40 {
    if picked_line(tab) is none { tab.press_in(field(), "enter") }
    (before, move) = (picked_line(tab), Move.all[rng.below(Move.all.size)])
    match move {
      :next => tab.press_in(field(), "enter")
      :arrow => tab.press("up")
      :larger => tab.press_in("Larger", "enter")
      :later => tab.press_in("Later", "enter")
      :remove => tab.press("delete")
      :heart => tab.press_in("Heart", "enter")
      :undo => tab.press("ctrl+z")
      :redo => tab.press("ctrl+shift+z")
      :other_tab =>
        store_from_other_tab(tab, card_of([[(F64(i), 2.0), (9.0, 9.0)]] + crossing[1..]))
      :reload => {
        tab.reload()
        tab.press_in(role(:button, "Arrange"), "enter")
      }
    }

    after = picked_line(tab)
    match move {
      :arrow | :larger | :later => expect after?.spots == before?.spots
      :undo | :redo | :other_tab => expect after is none or after == before
      :remove | :reload => expect after is none
      :next | :heart => {}
    }
  }
}

fn picked_line(tab: BrowserTab) -> Line? {
  stored_lines(tab)[(try picked(tab).words().list()[1].to_int()) - 1]
}
