import random
import test_tabs { BrowserTab, css }
import ./visitor { arrive, brightness, finish_drive, settle, stored_card, sweep }

with test_tabs

fn cleats(tab: BrowserTab) -> Text { tab.attribute(css(".cleats"), "d") else "" }

// Each place is the middle of a square, by its column and row.
fn paint(tab: BrowserTab, squares: [(F64, F64)]) {
  for i, (column, row) in squares {
    tab.point_at(css("#tread"), column * 5.0 + 2.5, row * 6.0 + 3.0)
    if i == 0 { tab.pointer_down() }
  }

  tab.pointer_up()
}

test "a stroke paints from a gap, erases from a cleat, and is one step to undo" {
  tab = arrive()
  tab.click("Blank tread")
  paint(tab, [(61.0, 2.0), (62.0, 2.0), (70.0, 2.0)])
  expect cleats(tab) == "M305 12h4.5v5.5h-4.5zM310 12h4.5v5.5h-4.5zM315 12h4.5v5.5h-4.5z"
  paint(tab, [(62.0, 2.0), (50.0, 2.0)])
  expect cleats(tab) == "M315 12h4.5v5.5h-4.5z"
  tab.click("Undo")
  expect tab.name_of(css("#tread")) == "A tread with 3 cleats"
  tab.click("Invert")
  expect tab.name_of(css("#tread")) == "A tread with 573 cleats"
}

test "a name is one step to undo, and the page says what it had to leave out" {
  tab = arrive()
  tab.type("Name on the tread", "Perseverance")
  expect cleats(tab) == outline(spell("PERSEVERAN").tread)
  expect tab.is_visible("Left out: CE. A wheel has room for about ten letters, from A to Z.")
  tab.click("Rockets")
  expect tab.value("Name on the tread") == "" and cleats(tab) == outline(Pattern.rockets.tread())
  tab.click("Undo")
  expect tab.value("Name on the tread") == "Perseverance"
  tab.click("Undo")
  expect cleats(tab) == outline(spell("MARS").tread) and tab.is_disabled("Undo")
}

test "a new name is printed in the tracks that are there, the right way round, every 3.2 m" {
  tab = arrive()
  tab.click("Clear sand")
  sweep(tab, [(12.0, 10.0), (26.0, 10.0)])
  finish_drive(tab)
  tab.type("Name on the tread", "L")
  settle(tab)

  // The left middle wheel's L has its stem from 1.35 to 1.45 m along, which is in shadow.
  for start in [12.0, 15.2, 18.4] {
    expect brightness(tab, start + 1.37, 8.4) + 30 < brightness(tab, start + 1.77, 8.4)
  }
}

test "a stroke that's interrupted leaves the tread as it was" {
  tab = arrive()
  before = cleats(tab)
  tab.finger_down(css("#tread"), 2.0, 3.0)
  tab.finger_move(css("#tread"), 100.0, 3.0)
  expect cleats(tab) != before
  tab.cancel_touch()
  expect cleats(tab) == before and tab.is_disabled("Undo")
}

test "a second finger that brushes the tread doesn't end the stroke" {
  tab = arrive()
  tab.click("Blank tread")
  tab.finger_down(css("#tread"), 2.0, 3.0)
  tab.finger_move(css("#tread"), 22.0, 3.0)
  tab.finger_down(css("#tread"), 200.0, 30.0, finger: 2)
  tab.finger_up(finger: 2)
  tab.finger_move(css("#tread"), 47.0, 3.0)
  tab.finger_up()
  expect tab.name_of(css("#tread")) == "A tread with 10 cleats"
}

test "the arrows and Space set a square, and the cursor stops at the edge" {
  tab = arrive()
  tab.click("Blank tread")
  for key in ["left", "up", "right", "right", "down", "space"] { tab.press_in(css("#tread"), key) }
  expect cleats(tab) == "M10 6h4.5v5.5h-4.5z"
  tab.press("space")
  expect cleats(tab) == ""
}

fn cleats_and_name(tab: BrowserTab) -> (Text, Text) {
  (tab.name_of(css("#tread")), tab.value("Name on the tread"))
}

test "Ctrl+Z in the name field goes back through a pattern and a name, and Ctrl+Shift+Z forward" {
  tab = arrive()
  tab.type("Name on the tread", "Ann")
  tab.click("Hearts")
  expect cleats_and_name(tab) == ("A tread with 188 cleats", "")
  tab.click("Name on the tread")
  tab.press("ctrl+z")
  expect cleats_and_name(tab) == ("A tread with 112 cleats", "Ann")
  tab.press("ctrl+z")
  expect tab.name_of(css("#tread")) == "A tread with 138 cleats"
  tab.press("ctrl+shift+z")
  expect cleats_and_name(tab) == ("A tread with 112 cleats", "Ann")
  tab.press("ctrl+shift+z")
  expect cleats_and_name(tab) == ("A tread with 188 cleats", "")
}

test "Ctrl+Z in the name field takes back a painted square, and the name's tread is what's saved" {
  tab = arrive()
  tab.type("Name on the tread", "Ann")
  paint(tab, [(1.0, 1.0)])
  expect tab.name_of(css("#tread")) == "A tread with 113 cleats"
  tab.click("Name on the tread")
  tab.press("ctrl+z")
  expect cleats_and_name(tab) == ("A tread with 112 cleats", "Ann")
  tab.reload()
  expect tab.name_of(css("#tread")) == "A tread with 112 cleats"
}

type Editing = letter | backspace | pattern | square | figure | undo | redo

// With no place for the keys, Undo and Redo are done by their buttons.
fn take_step(tab: BrowserTab, step: Editing, keys_in: Str?) {
  match step {
    :letter | :backspace => {
      tab.press_in("Name on the tread", "end")
      tab.press(if step == :letter { "x" } else { "backspace" })
    }
    :pattern => tab.click("Hearts")
    :square => tab.press_in(css("#tread"), "space")
    :figure => tab.click("Star")
    :undo | :redo => {
      (button, keys) = if step == :undo { ("Undo", "ctrl+z") } else { ("Redo", "ctrl+shift+z") }
      if keys_in is some(place) {
        tab.press_in(place, keys)
      } else if tab.is_enabled(button) {
        tab.click(button)
      }
    }
  }
}

test "wherever the focus is, the keys for Undo and Redo do just what the buttons do" {
  set_time_limit(180s)
  var rng = random.new(each(1, 2))
  (by_keys, by_buttons) = (arrive(), arrive(browser: "other"))
  places = ["Landing site", "Copy link", css("#field"), css("#tread"), css("#sky")]

  // This first leaves a step to undo that changes nothing, and goes on typing after it.
  opening = [Editing.letter, :backspace, :undo, :letter, :undo]
  for i in 0..30 {
    step = opening.get(i) else Editing.all[rng.below(Editing.all.size)]

    // Leaving the field ends a name's step, as a disabled button wouldn't.
    leaves_field = i >= opening.size and by_keys.is_enabled("Redo") and rng.below(2) == 0
    place = if leaves_field { places[rng.below(places.size)] } else { "Name on the tread" }
    take_step(by_keys, step, place)
    take_step(by_buttons, step, none)
    expect cleats_and_name(by_keys) == cleats_and_name(by_buttons)
    expect stored_card(by_keys) == stored_card(by_buttons)
    expect ["Undo", "Redo"].all(it => by_keys.is_enabled(it) == by_buttons.is_enabled(it))
  }
}
