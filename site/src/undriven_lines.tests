// What the page says of a line that prints nothing.
import random
import test_tabs { BrowserTab, css }
import ./geometry { point }
import ./postcard { Postcard }
import ./samples { card_of, circle_of }
import ./visitor {
  arrange, arrive, arrive_on_clear_sand, blue_at, click_at, click_times, finish_drive, has_label,
  hold_sweep, link_to, picked, picture_from, settle, store_from_other_tab, stored_card, sweep,
  tally, undriven,
}

with test_tabs

const no_room = "Line 1 prints nothing, since there's no room for the rover between the rocks."

fn hints(tab: BrowserTab) -> List<Text> { tab.texts(css(".hint:not(.for-keys)")) }

test "a figure that has no room is explained with any tool on, in place of the welcome hint" {
  set_time_limit(180s)
  tab = arrive_on_clear_sand("Jezero Crater")

  // A taller window has the rock clear of the toolbar.
  tab.resize(1200, 840)
  tab.click("Arrange")
  sweep(tab, [(44.3, 4.2), (32.0, 8.0)])
  bare = picture_from(tab)
  tab.click("Draw")
  tab.click("Heart")
  expect hints(tab) == [no_room] and tally(tab) == "0 m driven, 0 turns on the spot"
  tab.click("Pan")
  expect hints(tab) == [no_room]
  tab.reload()
  settle(tab)
  expect hints(tab) == [no_room]
  tab.click("Loops")
  is_unmarked = picture_from(tab) == bare
  expect hints(tab) == [no_room] and is_unmarked

  tab.click("Arrange")
  sweep(tab, [(32.0, 8.0), (44.3, 4.2)])
  tab.click("Draw")
  expect tally(tab) == "144 m driven, 0 turns on the spot" and undriven(tab) == ""
  expect tab.is_visible("Start on fresh sand")
}

test "a line that another site's stone blanks is explained in Draw, until Undo brings it back" {
  set_time_limit(120s)
  tab = arrive_on_clear_sand()
  sweep(tab, [(22.5, 12.0), (24.5, 12.0)])
  finish_drive(tab)
  expect tally(tab) == "2 m driven, 0 turns on the spot" and hints(tab).is_empty()
  tab.type("Landing site", "Ares Vallis")
  expect not has_label(tab, 22.5, 12.0)
  expect hints(tab) == ["Line 1 prints nothing, since it's on a stone, or too near one."]
  tab.click("Undo")
  expect tally(tab) == "2 m driven, 0 turns on the spot" and hints(tab).is_empty()
}

// Lines for Jezero with its second rock moved beside its third, and why each prints nothing.
table Sample | ends: [(F64, F64); 2]        | reason: Str? {
  good       | [(12.0, 8.0), (16.0, 8.0)]   | none
  short      | [(20.0, 18.0), (20.4, 18.0)] | "it's too short"
  on_stone   | [(37.0, 9.2), (38.2, 9.2)]   | "it's on a stone"
  squeezed   | [(30.0, 13.0), (46.0, 13.0)] | "there's no room"
}

fn card_of_samples(samples: [Sample]) -> Postcard {
  var card = card_of(samples.map(sample => sample.ends), site: :jezero)
  card.drawing.layout = card.drawing.layout.moved(1, 3390, -50)
  card
}

// Reads the message as a person would: a line's reason is the one after the last "Line" before its
// number.
fn reason_given(tab: BrowserTab, number: Int) -> Text? {
  for part in undriven(tab).split_text("Line ") {
    if part.words().list().any(word => word.replace(",", "").replace(".", "") == "{number}") {
      return Sample.all
        .filter_map(it => it.reason)
        .first_where(reason => part.contains(reason))
        .map(it => Text(it))
    }
  }

  none
}

test "with any tool, the page says why of each line that prints nothing, and of no other" {
  set_time_limit(180s)
  var rng = random.new(each(1, 2))
  tab = arrive()
  tab.set_frame_rate(2)
  for round in 0..8 {
    samples = List.filled_by(1 + rng.below(6), _ => Sample.all[rng.below(Sample.all.size)])
    tab.click(["Draw", "Pan"][rng.below(2)])
    if round < 4 {
      store_from_other_tab(tab, card_of_samples(samples))
    } else {
      tab.visit(link_to(card_of_samples(samples)))
    }

    settle(tab)
    for i, sample in samples { expect reason_given(tab, i + 1) == sample.reason }
    expect hints(tab).size == if samples.all(sample => sample == :good) { 0 } else { 1 }

    // Arrange names one line at a time.
    tab.click("Arrange")
    for i, sample in samples {
      tab.press_in(css("#field"), "enter")
      expect reason_given(tab, i + 1) == sample.reason
    }
  }
}

test "a sweep that goes a meter and comes back is refused with a reason, and isn't a step" {
  tab = arrive_on_clear_sand()
  sweep(tab, [(20.0, 10.0), (21.0, 10.0), (20.0, 10.0)])
  expect tab.is_visible("Hold and sweep a longer line for the rover to follow.")
  expect tab.is_disabled("Clear sand")

  // The last step is still the one that cleared the sand.
  tab.click("Undo")
  settle(tab)
  expect tab.is_visible("Start on fresh sand")
}

test "a circle that a moved rock leaves nothing of is marked, and the rover stays where it waits" {
  set_time_limit(120s)
  tab = arrive_on_clear_sand()
  tab.resize(1200, 840)
  sweep(tab, circle_of(1.5, 24))
  finish_drive(tab)
  expect tally(tab).starts_with("9 m driven")

  tab.click("Arrange")
  sweep(tab, [(44.5, 3.5), (21.5, 12.0)])
  expect undriven(tab) == "Line 1 prints nothing, since it's on a stone, or too near one."
  expect has_label(tab, 24.0, 10.5) and tally(tab) == "0 m driven, 0 turns on the spot"

  // That's the rover's white body.
  expect blue_at(tab, 4.5, 19.55) > 150
  tab.click("Undo")
  expect tally(tab).starts_with("9 m driven") and undriven(tab) == ""
}

test "a circle that stays within 1.5 m of the rover is too short, though it's 8 m long" {
  tab = arrive_on_clear_sand()
  sweep(tab, [(14.0, 12.0), (24.0, 12.0)])
  finish_drive(tab)
  sweep(tab, circle_of(1.3, 24))
  expect tab.is_visible("Hold and sweep a longer line for the rover to follow.")
  expect tab.is_visible("Replay") and tally(tab) == "10 m driven, 0 turns on the spot"
}

test "a sweep through a tight gap is driven, unless it would have to be bent round another rock" {
  set_time_limit(120s)
  tab = arrive_on_clear_sand("Jezero Crater")
  tab.click("Arrange")
  sweep(tab, [(3.7, 15.0), (3.6, 10.9)])
  tab.click("Draw")
  expect stored_card(tab)?.drawing.layout.rocks()[1].center == point(3.6, 10.9)
  sweep(tab, [(2.0, 8.0), (45.0, 8.0)])
  expect tab.is_visible("There's no room between those rocks. Try outside the dotted rings.")
  expect tab.is_disabled("Clear sand")
  sweep(tab, [(2.0, 8.0), (28.0, 8.0)])
  finish_drive(tab)
  expect tally(tab) == "26 m driven, 0 turns on the spot"
}

test "why a line prints nothing is hidden during a sweep, and Escape brings it back" {
  set_time_limit(120s)
  tab = arrive_on_clear_sand()
  sweep(tab, [(22.5, 12.0), (24.5, 12.0)])
  tab.type("Landing site", "Ares Vallis")
  settle(tab)
  on_stone = "Line 1 prints nothing, since it's on a stone, or too near one."
  expect hints(tab) == [on_stone]
  hold_sweep(tab, [(6.0, 22.0), (10.0, 22.0)])
  expect hints(tab).is_empty()
  tab.press("escape")
  expect hints(tab) == [on_stone]
}

test "of 13 short lines, Draw names 11 and counts the rest, and Arrange names the picked one" {
  starts = List.filled_by(13, i => 10.0 + 2.0 * F64(i))
  tab = arrive(link_to(card_of(starts.map(x => [(x, 12.0), (x + 0.5, 12.0)]))))
  eleven = "Line 1 prints nothing, since it's too short. "
    + "The same goes for lines 2, 3, 4, 5, 6, 7, 8, 9, 10, 11"
  expect hints(tab) == ["{eleven} and 2 more."]
  tab.click("Arrange")
  tab.click("Previous line")
  expect hints(tab) == ["Line 13 prints nothing, since it's too short."]
  tab.press("backspace")
  tab.click("Draw")
  expect hints(tab) == ["{eleven} and 1 more."]
}

test "a line on a stone is marked and prints nothing, and is driven again when it's moved off" {
  set_time_limit(120s)
  tab = arrange(card_of([[(28.0, 16.7), (47.0, 16.7)], [(20.0, 9.2), (21.2, 9.2)]], site: :jezero))
  expect tally(tab) == "20 m driven, 0 turns on the spot"
  expect undriven(tab) == "" and not has_label(tab, 20.0, 9.2)
  sweep(tab, [(20.0, 9.2), (37.0, 9.2)])
  expect tally(tab) == "19 m driven, 0 turns on the spot" and has_label(tab, 37.0, 9.2)

  tab.reload()
  finish_drive(tab)
  tab.click("Arrange")
  expect undriven(tab) == "Line 2 prints nothing, since it's on a stone, or too near one."
  expect has_label(tab, 37.0, 9.2)
  click_at(tab, 36.4, 9.2)
  expect picked(tab) == "Line 2 of 2, 100%, 0°"
  sweep(tab, [(37.0, 9.2), (20.0, 9.2)])
  expect tally(tab) == "20 m driven, 0 turns on the spot" and undriven(tab) == ""
}

test "a line that's left out by a change of site is marked, and so is one that's shrunk too far" {
  tab = arrange(card_of([[(37.0, 9.2), (38.2, 9.2)], [(10.0, 12.0), (13.0, 12.0)]]))
  tab.type("Landing site", "Jezero Crater")
  expect has_label(tab, 37.0, 9.2)
  click_at(tab, 11.0, 12.0)
  expect undriven(tab) == "Line 1 prints nothing, since it's on a stone, or too near one."
  click_times(tab, "Smaller", 8)
  expect undriven(tab) == "Line 2 prints nothing, since it's too short."
  expect has_label(tab, 11.2, 12.0) and tally(tab) == "0 m driven, 0 turns on the spot"
  tab.click("Draw")
  expect not has_label(tab, 11.2, 12.0)
  expect undriven(tab)
    == "Line 1 prints nothing, since it's on a stone, or too near one. "
      + "Line 2 prints nothing, since it's too short."
}
