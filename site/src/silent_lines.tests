// What the page says of a line that prints nothing.
import test_tabs { BrowserTab, css }
import ./arrange_bar { arrive_on_clear_sand, has_label, undriven }
import ./visitor { finish_drive, picture_from, settle, sweep, tally }

with test_tabs

const no_room = "Line 1 prints nothing, since there's no room for the rover between the rocks."

fn hints(tab: BrowserTab) -> List<Text> { tab.texts(css(".hint:not(.for-keys)")) }

test "a figure that has no room is explained with any tool on, in place of the welcome hint" {
  set_time_limit(180s)
  tab = arrive_on_clear_sand("Jezero Crater")

  // A taller window has the rock clear of the toolbar.
  tab.resize(1200, 840)
  tab.click("Arrange")
  sweep(tab, [(44.3, 4.2), (32.0, 8.0)])
  bare = picture_from(tab)
  tab.click("Draw")
  tab.click("Heart")
  expect hints(tab) == [no_room] and tally(tab) == "0 m driven, 0 turns on the spot"
  tab.click("Pan")
  expect hints(tab) == [no_room]
  tab.reload()
  settle(tab)
  expect hints(tab) == [no_room]
  tab.click("Loops")
  is_unmarked = picture_from(tab) == bare
  expect hints(tab) == [no_room] and is_unmarked

  tab.click("Arrange")
  sweep(tab, [(32.0, 8.0), (44.3, 4.2)])
  tab.click("Draw")
  expect tally(tab) == "144 m driven, 0 turns on the spot" and undriven(tab) == ""
  expect tab.is_visible("Start on fresh sand")
}

test "a line that another site's stone blanks is explained in Draw, until Undo brings it back" {
  set_time_limit(120s)
  tab = arrive_on_clear_sand()
  sweep(tab, [(22.5, 12.0), (24.5, 12.0)])
  finish_drive(tab)
  expect tally(tab) == "2 m driven, 0 turns on the spot" and hints(tab).is_empty()
  tab.type("Landing site", "Ares Vallis")
  expect not has_label(tab, 22.5, 12.0)
  expect hints(tab) == ["Line 1 prints nothing, since it's on a stone, or too near one."]
  tab.click("Undo")
  expect tally(tab) == "2 m driven, 0 turns on the spot" and hints(tab).is_empty()
}
