// Picking and moving rocks on the page.
import test_tabs { BrowserTab, role }
import ./arrange_bar { arrange, arrive_on_clear_sand, blue_at, card_of, click_at, picked }
import ./visitor { field, link_to, picture_from, settle, store_from_other_tab, stored_card, sweep }

with test_tabs

const eastward = [[(28.0, 11.0), (46.0, 11.0)]]

// Whether there's a bright circle round Jezero's third rock, if that's at this place.
fn is_circled(tab: BrowserTab, x: F64, y: F64) -> Bool {
  settle(tab)
  blue_at(tab, x - 0.98, y) > 220 and blue_at(tab, x, y - 0.98) > 220
}

test "a click on a stone picks its rock in place of a line, and picking changes nothing" {
  set_time_limit(120s)
  tab = arrive_on_clear_sand("Jezero Crater")
  sweep(tab, eastward[0])
  (unmarked, saved) = (picture_from(tab), stored_card(tab))
  tab.click("Arrange")
  expect not is_circled(tab, 37.6, 9.2)
  click_at(tab, 37.6, 9.6)
  expect picked(tab) == "Rock 3 of 4" and is_circled(tab, 37.6, 9.2)
  is_same = picture_from(tab) == unmarked
  expect is_same and stored_card(tab) == saved

  click_at(tab, 37.6, 10.6)
  expect picked(tab) == "Line 1 of 1, 100%, 0°" and not is_circled(tab, 37.6, 9.2)
  click_at(tab, 37.6, 9.6)
  expect picked(tab) == "Rock 3 of 4" and blue_at(tab, 30.0, 11.0) < 200
}

test "Next rock goes round the rocks, and Next line goes back to the lines" {
  tab = arrange(card_of(eastward, site: :jezero))
  tab.click("Next line")
  for number in [1, 2, 3, 4, 1] {
    tab.click("Next rock")
    expect picked(tab) == "Rock {number} of 4"
  }

  tab.click("Next line")
  expect picked(tab) == "Line 1 of 1, 100%, 0°"
}

type Parting = escape | bare_sand | other_tool | clear | undo | other_tab | link | other_site

test "a rock is let go in the same ways as a line, and by a change of site" {
  set_time_limit(120s)
  tab = arrange(card_of([], site: :jezero))
  for parting in Parting.all {
    store_from_other_tab(tab, card_of([], site: :jezero))
    store_from_other_tab(tab, card_of(eastward, site: :jezero))
    click_at(tab, 37.6, 9.2)
    tab.click("Invert")
    tab.click("Undo")
    expect picked(tab) == "Rock 3 of 4"
    match parting {
      :escape => tab.press("escape")
      :bare_sand => click_at(tab, 15.0, 12.0)
      :other_tool => for tool in ["Draw", "Arrange"] { tab.click(role(:button, tool)) }
      :clear => tab.click("Clear sand")
      :undo => tab.click("Undo")
      :other_tab => store_from_other_tab(tab, card_of(eastward))
      :link => tab.visit(link_to(card_of(eastward, site: :jezero)))
      :other_site => tab.type("Landing site", "Meridiani Planum")
    }

    expect picked(tab) is "Pick a line." | "There's no line to pick."
    if parting == :link { tab.click("Back to mine") }
  }
}

test "the camera goes to a picked rock that's out of sight, or behind the toolbar" {
  tab = arrange(card_of([]))
  tab.click("Next rock")
  settle(tab)
  expect tab.color_at(field(), (44.5 - 0.78) * 25.0, 3.5 * 25.0).b > 220

  tab.press("escape")
  tab.resize(390, 800)
  tab.click("Next rock")
  settle(tab)
  scale = tab.bounding_box(field()).height / 24.0
  expect tab.color_at(field(), 390.0 - (3.5 + 0.7) * scale - 2.0, 3.5 * scale).b > 220
}
