// What a drag does in Arrange.
import test_tabs { BrowserTab }
import ./geometry { point }
import ./postcard { Postcard }
import ./samples { card_of, crossing, eastward }
import ./visitor {
  arrange, blue_at, click_at, click_times, field, hold_sweep, is_circled, picked, pixel_of,
  point_at, settle, shows_plan_at, store_from_other_tab, stored_card, stored_lines, stored_rock,
  sweep, tally,
}

with test_tabs

test "a turned line slides in, and is dragged no farther than the edge" {
  set_time_limit(120s)
  tab = arrange(card_of([[(10.0, 4.0), (30.0, 4.0)]]))
  click_at(tab, 12.0, 4.0)
  click_times(tab, "Turn right", 6)
  expect stored_lines(tab)[0].places() == [point(20.0, 0.0), point(20.0, 20.0)]

  hold_sweep(tab, [(21.5, 10.0), (0.2, 10.0)])
  expect shows_plan_at(tab, 0.03, 15.0)
  tab.pointer_up()
  tab.press("left")
  expect stored_lines(tab)[0].places() == [point(0.0, 0.0), point(0.0, 20.0)]
  expect tally(tab) == "20 m driven, 0 turns on the spot"
  tab.click("Undo")
  expect stored_lines(tab)[0].places() == [point(20.0, 0.0), point(20.0, 20.0)]
}

test "a dragged line is planned round a rock, on the side where it lies" {
  set_time_limit(120s)
  start = card_of([[(28.0, 16.7), (47.0, 16.7)]], site: :jezero)
  tab = arrange(start)
  hold_sweep(tab, [(30.0, 17.0), (30.0, 10.0)])
  expect picked(tab) == "Line 1 of 1, 100%, 0°" and stored_card(tab) == start
  expect shows_plan_at(tab, 37.6, 12.65) and not shows_plan_at(tab, 37.6, 5.75)
  point_at(tab, (30.0, 9.0))
  expect shows_plan_at(tab, 37.6, 5.75) and not shows_plan_at(tab, 37.6, 12.65)
  tab.pointer_up()
  expect stored_lines(tab)[0].placing.south == -800 and not shows_plan_at(tab, 37.6, 5.75)
}

test "a dragged line is planned from where the line before it ends, and not from the last" {
  tab = arrange(card_of([crossing[0], [(10.0, 14.0), (10.0, 20.0)], crossing[2]]))

  // It now starts a meter from the first line's end, so the rover cuts across to it from there.
  hold_sweep(tab, [(10.0, 17.0), (31.0, 11.0)])
  expect shows_plan_at(tab, 30.5, 8.56) and not shows_plan_at(tab, 31.0, 8.3)
  expect shows_plan_at(tab, 31.0, 11.0)
}

test "on a phone a tap picks a line and doesn't move it, and a finger drags the picked one" {
  tab = arrange(card_of(crossing))
  tab.resize(390, 800)
  settle(tab)
  (x, y) = pixel_of(tab, 24.0, 9.0)
  tab.finger_down(field(), x, y)
  tab.finger_move(field(), x + 2.0, y)
  tab.finger_up()
  expect picked(tab) == "Line 1 of 3, 100%, 0°" and stored_card(tab) == card_of(crossing)

  // This is on line 2, and a meter from the picked line. The mouse has no say in it.
  (from, to) = (pixel_of(tab, 20.0, 9.0), pixel_of(tab, 22.0, 12.0))
  tab.finger_down(field(), from.0, from.1)
  tab.finger_move(field(), to.0, to.1)
  point_at(tab, (28.0, 18.0))
  tab.finger_up()
  expect stored_lines(tab).map(line => (line.placing.east, line.placing.south))
    == [(200, 300), (0, 0), (0, 0)]
}

test "in Arrange, a drag on bare sand pans, and keeps the pick" {
  tab = arrange(card_of(crossing))
  click_at(tab, 12.0, 8.0)
  sweep(tab, [(40.0, 10.0), (40.0, 12.0)])
  expect blue_at(tab, 12.0, 10.0) > 220 and stored_card(tab) == card_of(crossing)
}

test "a drag from a stone takes the picked line, if that's within 2 m" {
  tab = arrange(card_of(eastward, site: :jezero))
  click_at(tab, 37.6, 10.6)
  sweep(tab, [(37.6, 9.6), (37.6, 14.6)])
  expect stored_card(tab)?.drawing.lines[0].places() == [point(28.0, 16.0), point(46.0, 16.0)]
  expect stored_rock(tab, 3) == point(37.6, 9.2) and picked(tab) == "Line 1 of 1, 100%, 0°"

  sweep(tab, [(37.6, 9.6), (20.6, 9.6)])
  expect stored_rock(tab, 3) == point(20.6, 9.2) and picked(tab) == "Rock 3 of 4"
}

// A finger goes down on something at the first place of its `way`, is interrupted at the second,
// and goes on to the third. Undo goes from `start` back to `earlier`.
data Dragging { earlier: Postcard, start: Postcard, way: [(F64, F64); 3], pick: Text, next: Text }

type Held = line | rock

fn dragging_of(held: Held) -> Dragging {
  match held {
    :line => Dragging {
      earlier: card_of(crossing[1..]),
      start: card_of(crossing),
      way: [(12.0, 8.0), (12.0, 12.0), (14.0, 12.0)],
      pick: "Line 1 of 3, 100%, 0°",
      next: "Line 2 of 3, 100%, 0°",
    }
    :rock => Dragging {
      earlier: card_of(eastward),
      start: card_of(eastward, site: :jezero),
      way: [(37.6, 9.2), (27.6, 9.2), (25.6, 9.2)],
      pick: "Rock 3 of 4",
      next: "Rock 4 of 4",
    }
  }
}

fn shows_held_at(tab: BrowserTab, held: Held, place: (F64, F64)) -> Bool {
  (x, y) = place
  if held == :line { shows_plan_at(tab, x, y) } else { is_circled(tab, x, y) }
}

type Interruption = escape | second_finger | lost_touch | undo | other_tab | next_pick

test "a drag that's interrupted moves no line or rock" {
  set_time_limit(180s)
  held = each(Held.all)
  Dragging { earlier, start, way, pick, next } = dragging_of(held)
  tab = arrange(earlier)
  for interruption in Interruption.all {
    store_from_other_tab(tab, earlier)
    store_from_other_tab(tab, start)
    pixels = way.map(((x, y)) => pixel_of(tab, x, y))
    tab.finger_down(field(), pixels[0].0, pixels[0].1)
    tab.finger_move(field(), pixels[1].0, pixels[1].1)
    expect shows_held_at(tab, held, way[1])
    match interruption {
      :escape => tab.press("escape")
      :second_finger => {
        tab.finger_down(field(), if held == :line { 800.0 } else { 300.0 }, 200.0, finger: 2)
        tab.finger_up(finger: 2)
      }
      :lost_touch => tab.cancel_touch()
      :undo => tab.press("ctrl+z")
      :other_tab => store_from_other_tab(tab, earlier)
      :next_pick => tab.press_in(if held == :line { field() } else { "Next rock" }, "enter")
    }

    expect not shows_held_at(tab, held, way[1])
    if interruption != :lost_touch {
      tab.finger_move(field(), pixels[2].0, pixels[2].1)
      tab.finger_up()
    }

    match interruption {
      :escape | :second_finger | :lost_touch =>
        expect stored_card(tab) == start and picked(tab) == pick
      :undo | :other_tab => expect stored_card(tab) == earlier and picked(tab) == "Pick a line."
      :next_pick => expect stored_card(tab) == start and picked(tab) == next
    }
  }
}
