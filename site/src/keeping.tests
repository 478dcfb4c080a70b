import json
import test_tabs { BrowserTab, css }
import ./samples { card_with_cleats }
import ./visitor {
  arrive, arrive_with, finish_drive, link_to, shows, store_from_other_tab, stored_card, sweep,
  tally,
}

with test_tabs

fn draw_something(tab: BrowserTab) {
  tab.click("Clear sand")
  tab.type("Name on the tread", "I")
  tab.press_in(css("#sky"), "down")
  sweep(tab, [(12.0, 9.0), (22.0, 9.0), (22.0, 15.0)])
}

fn expect_that_drawing(tab: BrowserTab) {
  expect tally(tab) == "16 m driven, 1 turn on the spot"
  expect tab.name_of(css("#tread")) == "A tread with 22 cleats" and tab.is_visible("12° high, NW")
}

test "a drawing reaches another open tab, and is still there after a reload" {
  set_time_limit(120s)
  (other, tab) = (arrive(), arrive())
  draw_something(tab)
  expect_that_drawing(other)
  tab.reload()
  finish_drive(tab)
  expect_that_drawing(tab)
}

test "a link replays a drawing for a friend, and leaves theirs alone until they keep it" {
  set_time_limit(120s)
  tab = arrive()
  draw_something(tab)
  tab.click("Copy link")
  link = "/#{(tab.copied() else "").cut('#').1 else ""}"

  friend = arrive(browser: "friend")
  friend.click("Heart")
  own = friend.stored(:local, "postcard") else panic("it's saved")
  friend.visit(link)
  friend.reload()
  finish_drive(friend)
  expect_that_drawing(friend)
  friend.press_in(css("#sky"), "left")
  expect friend.stored(:local, "postcard") == own

  friend.click("Invert")
  friend.click("Keep as mine")
  friend.reload()
  expect friend.name_of(css("#tread")) == "A tread with 554 cleats"
}

test "a tab that was frozen wakes to the newer drawing, and moving the sun keeps it" {
  newer = card_with_cleats(3)
  tab = arrive_with(card_with_cleats(2))
  tab.hide()
  store_from_other_tab(tab, newer, is_heard: false)
  tab.show()
  was_shown = shows(tab, newer)
  tab.press_in(css("#sky"), "left")
  expect stored_card(tab)?.drawing == newer.drawing and was_shown
  expect tab.is_visible("14° high, N") and stored_card(tab)?.sun.bearing == 348
}

// Every way to change what's saved.
type Change = sun | name | pattern | square | line | figure | arranging | site | clear | undo

fn make(tab: BrowserTab, change: Change) {
  match change {
    :sun => tab.press_in(css("#sky"), "left")
    :name => tab.type("Name on the tread", "I")
    :pattern => tab.click("Rockets")
    :square => tab.press_in(css("#tread"), "space")
    :line => sweep(tab, [(12.0, 9.0), (15.0, 9.0)])
    :figure => tab.click("Heart")
    :arranging => {
      tab.click("Arrange")
      for key in ["enter", "left"] { tab.press_in(css("#field"), key) }
      tab.click("Draw")
    }
    :site => tab.type("Landing site", "Meridiani Planum")
    :clear => tab.click("Clear sand")
    :undo => tab.click("Undo")
  }
}

test "no change is saved over a drawing that its tab has never shown" {
  set_time_limit(120s)
  tab = arrive_with(card_with_cleats(2))
  for change in Change.all {
    unseen = card_with_cleats(3 + Int(change))
    store_from_other_tab(tab, unseen, is_heard: false)
    make(tab, change)
    expect stored_card(tab) == unseen and shows(tab, unseen)
  }
}

test "Keep as mine isn't saved over a drawing that its tab hasn't heard of, but is one Undo away" {
  (unseen, shared) = (card_with_cleats(3), card_with_cleats(20))
  tab = arrive_with(card_with_cleats(2))
  tab.visit(link_to(shared))
  store_from_other_tab(tab, unseen, is_heard: false)
  tab.click("Keep as mine")
  expect stored_card(tab) == unseen
  tab.click("Undo")
  expect stored_card(tab)?.drawing == shared.drawing
}

test "no change to a link's drawing is saved, whether it's the first or follows others" {
  set_time_limit(120s)
  starts_afresh = each(true, false)
  own = card_with_cleats(2)
  tab = arrive_with(own)
  for i, change in Change.all {
    if i == 0 or starts_afresh { tab.visit(link_to(card_with_cleats(20 + i))) }
    make(tab, change)
    expect stored_card(tab) == own
  }
}

test "Undo brings back a change that lost to another tab's" {
  own = card_with_cleats(2)
  tab = arrive_with(own)
  store_from_other_tab(tab, card_with_cleats(3), is_heard: false)
  tab.click("Invert")
  tab.click("Undo")
  expect stored_card(tab)?.drawing.tread == own.drawing.tread.inverted()
}

test "while storage is full changes stay on the page, and they're saved once there's room" {
  tab = arrive_with(card_with_cleats(2))
  tab.set_storage_full(true)
  tab.click("Invert")
  tab.press_in(css("#sky"), "down")
  tab.hide()
  tab.show()
  expect tab.name_of(css("#tread")) == "A tread with 574 cleats" and tab.is_visible("12° high, N")
  tab.set_storage_full(false)
  tab.press_in(css("#sky"), "down")
  expect stored_card(tab)?.drawing.tread.cleat_count() == 574
}

test "a saved drawing that can't be read is explained, and set aside at the next save" {
  // This begins with version 4, as a later build's drawing might.
  later = json.encode("BA{postcard.encode(card_with_cleats(2))[2..]}")
  tab = arrive()
  tab.store(:local, "postcard", later)
  tab.reload()
  tab.press_in(css("#sky"), "left")
  expect tab.stored(:local, "postcard.unread") == later and stored_card(tab) is not none
  expect tab.is_visible("Your saved drawing couldn't be read, so it has been set aside.")
}
