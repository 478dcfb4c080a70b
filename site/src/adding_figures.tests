// What the figures' buttons do to the drawing.
import test_tabs { css, role, wait }
import ./drawing { Line }
import ./figures { Figure }
import ./geometry { point }
import ./samples { card_of }
import ./visitor {
  arrive, arrive_on_clear_sand, click_times, picked, store_from_other_tab, stored_card,
  stored_lines, sweep, tally,
}

with test_tabs

fn figure_line(figure: Figure) -> Line { Line.through(figure.line()) }

test "figures replace one another at first, and are added once there's a line of your own" {
  set_time_limit(120s)
  tab = arrive()
  tab.click("Heart")
  tab.click("Star")
  expect stored_lines(tab) == [figure_line(:star)]
  expect tab.is_visible("Skip") and not tab.is_visible(css("#picked"))

  sweep(tab, [(6.0, 9.0), (12.0, 9.0)])
  before = stored_lines(tab)
  tab.click("Heart")
  expect stored_lines(tab) == before + [figure_line(:heart)] and before.size == 2
  expect picked(tab) == "Line 3 of 3, 100%, 0°" and tab.is_visible("Replay")
  tab.click("Undo")
  expect stored_lines(tab) == before and picked(tab) == "Pick a line."

  // The keys move a new figure at once, though its button has the focus.
  tab.press_in("Spiral", "enter")
  tab.press("left")
  expect stored_lines(tab)[2].placing.east == -50
}

test "a lone figure is replaced even after a reload, unless it has been arranged" {
  set_time_limit(120s)
  tab = arrive_on_clear_sand()
  tab.click("Spiral")
  tab.reload()
  tab.click("Arrange")
  tab.click("Next line")
  tab.click("Star")
  expect stored_lines(tab) == [figure_line(:star)] and picked(tab) == "Pick a line."
  tab.click(role(:button, "Next line"))
  tab.click("Smaller")
  tab.click("Heart")
  expect picked(tab) == "Line 2 of 2, 100%, 0°" and stored_lines(tab)[0].placing.percent == 90
}

const too_long = "The lines would add up to more than the rover's range of 1 km."

test "with 985 m of lines a figure is refused, and a 20 m line goes to 170% but no farther" {
  set_time_limit(240s)
  var card = card_of([[(14.0, 12.0), (34.0, 12.0)], [(4.0, 17.0), (9.0, 17.0)]])
  zigzag = List.filled_by(25, i => point(if i % 2 == 0 { 1.0 } else { 41.0 }, 20.0))
  card.drawing.lines.push(Line.through(zigzag))
  tab = arrive()
  store_from_other_tab(tab, card)
  tab.click("Heart")
  expect tab.is_visible(too_long) and stored_card(tab) == card
  expect not tab.is_visible(css("#picked"))

  wait(6s)
  tab.click("Arrange")
  tab.click("Next line")
  click_times(tab, "Larger", 7)
  expect tally(tab) == "999 m driven, 23 turns on the spot" and not tab.is_visible(too_long)
  tab.click("Larger")
  expect picked(tab) == "Line 1 of 3, 170%, 0°" and tab.is_visible(too_long)
}
