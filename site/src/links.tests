import json
import random
import test_tabs { BrowserTab, css }
import ./drawing { Drawing, Line }
import ./geometry { point }
import ./layout { Layout }
import ./postcard { Postcard }
import ./samples { card_with_cleats, crossing }
import ./sun { Sun }
import ./visitor {
  arrive, arrive_on_clear_sand, arrive_with, copied_card, finish_drive, link_to, picture_from,
  shows, store_from_other_tab, stored_card, surfaces, sweep, tally,
}

with test_tabs

test "going back from a link shows your own drawing, and moving the sun doesn't lose it" {
  own = card_with_cleats(2)
  tab = arrive_with(own)
  tab.visit(link_to(card_with_cleats(20)))
  tab.back()
  tab.press_in(css("#sky"), "left")
  expect stored_card(tab)?.drawing == own.drawing and shows(tab, own)
}

test "Undo after two links brings back your own drawing and sun, and saves neither link" {
  own = card_with_cleats(2)
  tab = arrive_with(own)
  tab.visit(link_to(card_with_cleats(20)))
  tab.visit(link_to(card_with_cleats(21)))
  tab.click("Undo")
  expect stored_card(tab) == own and shows(tab, own)
  expect tab.is_visible("14° high, N") and tab.address().size <= 2
}

test "Undo on a link doesn't erase what another tab has drawn since it was opened" {
  newer = card_with_cleats(3)
  tab = arrive_with(card_with_cleats(2))
  tab.visit(link_to(card_with_cleats(20)))
  store_from_other_tab(tab, newer)
  tab.click("Undo")
  expect stored_card(tab) == newer and shows(tab, newer)
}

fn inverted(card: Postcard) -> Postcard {
  Postcard { ..card, drawing: Drawing { ..card.drawing, tread: card.drawing.tread.inverted() } }
}

fn has_notice(tab: BrowserTab) -> Bool {
  tab.is_visible(
    "This is a shared drawing. Changes to it aren't saved, and keeping it replaces yours."
  )
}

test "a link's drawing can be changed and copied, and a reload shows it as it was sent" {
  set_time_limit(120s)
  (own, shared) = (card_with_cleats(2), card_with_cleats(20))
  tab = arrive_with(own)
  tab.visit(link_to(shared))
  tab.type("Landing site", "Ares Vallis")
  tab.click("Invert")
  sweep(tab, [(14.0, 12.0), (18.0, 12.0)])
  tab.press_in(css("#sky"), "down")
  lines = shared.drawing.lines + [Line.through([point(14.0, 12.0), point(18.0, 12.0)])]
  expect copied_card(tab) == Postcard {
    drawing: Drawing { layout: Layout(:ares), tread: shared.drawing.tread.inverted(), lines },
    sun: Sun { bearing: 20, elevation: 12 },
  }

  expect stored_card(tab) == own and has_notice(tab)

  tab.reload()
  expect copied_card(tab) == shared and has_notice(tab)
  tab.press_in("Back to mine", "enter")
  expect copied_card(tab) == own and stored_card(tab) == own
  expect not has_notice(tab) and tab.address().size <= 2
}

test "Keep as mine saves what shows with its sun, and one Undo brings back the drawing before" {
  (own, shared) = (card_with_cleats(2), card_with_cleats(20))
  tab = arrive_with(own)
  tab.visit(link_to(shared))
  tab.click("Invert")
  tab.click("Undo")
  expect shows(tab, shared)
  tab.click("Redo")
  expect shows(tab, inverted(shared)) and stored_card(tab) == own
  tab.press_in("Keep as mine", "enter")
  expect stored_card(tab) == inverted(shared)
  expect not has_notice(tab) and tab.address().size <= 2
  tab.press("ctrl+z")
  expect stored_card(tab)?.drawing == own.drawing and shows(tab, own)
}

test "Undo after keeping a link to your own drawing goes no farther back than that drawing" {
  own = card_with_cleats(2)
  tab = arrive_with(own)
  tab.visit(link_to(own))
  tab.click("Keep as mine")
  tab.click("Undo")
  expect stored_card(tab) == own
}

test "a changed link is left by Back or by undoing it all, and the next starts with no steps" {
  (own, shared) = (card_with_cleats(2), card_with_cleats(20))
  tab = arrive_with(own)
  tab.visit(link_to(shared))
  tab.click("Invert")
  tab.back()
  expect shows(tab, own) and not has_notice(tab)

  tab.forward()
  for name in ["I", "II"] { tab.type("Name on the tread", name) }
  tab.click("Undo")
  expect shows(tab, shared) and has_notice(tab)
  tab.click("Undo")
  expect shows(tab, own) and stored_card(tab) == own and tab.is_disabled("Redo")
}

test "a changed link stays while another tab draws, and Back to mine shows that tab's line" {
  set_time_limit(120s)
  shared = card_with_cleats(20)
  (other, tab) = (arrive_with(card_with_cleats(2)), arrive(link_to(shared)))
  tab.click("Invert")
  sweep(other, [(12.0, 14.0), (17.0, 14.0)])
  expect copied_card(tab) == inverted(shared)
  tab.click("Back to mine")
  expect tally(tab) == "7 m driven, 0 turns on the spot" and shows(tab, card_with_cleats(2))
}

test "with no saved drawing there's no notice, and the first change keeps the link's" {
  shared = card_with_cleats(20)
  tab = arrive(link_to(shared))
  expect shows(tab, shared) and not has_notice(tab)
  tab.click("Invert")
  tab.reload()
  expect stored_card(tab) == inverted(shared) and shows(tab, inverted(shared))
  expect not has_notice(tab) and tab.address().size <= 2
}

test "a first drawing that another tab saves is safe from a link that's already open" {
  (own, shared) = (card_with_cleats(2), card_with_cleats(20))
  tab = arrive(link_to(shared))
  store_from_other_tab(tab, own, is_heard: each(true, false))
  tab.click("Invert")
  expect stored_card(tab) == own and shows(tab, inverted(shared)) and has_notice(tab)
}

test "the notice fits on any first screen, between the sand and the other controls" {
  tab = arrive_with(card_with_cleats(2))
  tab.visit(link_to(card_with_cleats(20)))
  for (width, height) in [(340, 640), (800, 390), (768, 1024), (1100, 700)] {
    tab.resize(width, height)
    (sand, dock) = (tab.bounding_box(css(".stage")), tab.bounding_box(css(".dock")))
    notice = tab.bounding_box(css("#link-notice"))
    expect sand.y + sand.height <= notice.y and notice.height < 100.0
    expect notice.y + notice.height <= min(dock.y, F64(height))
    expect not tab.overflows_horizontally(css("html"))
  }
}

test "trying another site on a link doesn't cost you your own drawing" {
  own = card_with_cleats(2)
  tab = arrive_with(own)
  tab.visit(link_to(card_with_cleats(20)))
  tab.type("Landing site", "Ares Vallis")
  tab.reload()
  expect stored_card(tab) == own
}

// All that a person can do with links, short of changing a drawing.
type Browsing =
  | open_first
  | open_second
  | open_damaged
  | back
  | reload
  | undo
  | redo
  | sun
  | other_tab

test "no browsing of links changes what's saved, and away from them it's what shows" {
  set_time_limit(120s)
  var rng = random.new(each(1, 2, 3))
  links = [card_with_cleats(60), card_with_cleats(61)]
  tab = arrive_with(card_with_cleats(2))
  tab.visit(link_to(links[0]))
  for i in 0..40 {
    step = Browsing.all[rng.below(Browsing.all.size)]
    (before, was_on_link) = (stored_card(tab), links.any(link => shows(tab, link)))
    match step {
      :open_first => tab.visit(link_to(links[0]))
      :open_second => tab.visit(link_to(links[1]))
      :open_damaged => tab.visit("/#AQIO")
      :back => if tab.address().size > 2 { tab.back() }
      :reload => tab.reload()
      :undo => tab.press("ctrl+z")
      :redo => tab.press("ctrl+shift+z")
      :sun => tab.press_in(css("#sky"), "left")
      :other_tab => store_from_other_tab(tab, card_with_cleats(3 + i))
    }

    after = stored_card(tab) else panic("it's saved")
    is_on_link = links.any(link => shows(tab, link))
    expect links.all(link => link.drawing != after.drawing)
    expect is_on_link or shows(tab, after)
    if step == :other_tab {
      expect after == card_with_cleats(3 + i)
    } else if was_on_link or is_on_link {
      expect after == before
    }
  }
}

test "a drag that began on a link's drawing doesn't end on your own" {
  set_time_limit(120s)
  own = card_with_cleats(2)
  tab = arrive_with(own)
  for (selector, size) in surfaces {
    tab.visit(link_to(card_with_cleats(20)))
    tab.finger_down(css(selector), 0.2 * size, 0.5 * size)
    tab.finger_move(css(selector), 0.6 * size, 0.5 * size)
    tab.press("ctrl+z")
    tab.finger_move(css(selector), size, 0.5 * size)
    tab.finger_up()
    expect stored_card(tab) == own and shows(tab, own)
  }
}

test "a change to a link's drawing doesn't replace a saved one that can't be read" {
  tab = arrive()
  tab.store(:local, "postcard", json.encode("Ag"))
  tab.visit(link_to(card_with_cleats(20)))
  tab.click("Invert")
  expect tab.stored(:local, "postcard") == json.encode("Ag") and has_notice(tab)
}

test "a damaged link is explained, and the page still opens" {
  tab = arrive("/#AQIO")
  expect tab.is_visible("That link is damaged, so its drawing can't be shown.")
  expect tab.is_visible("Start on fresh sand")
}

test "a picture of a changed link is of what shows, and not of your own drawing" {
  set_time_limit(120s)
  tab = arrive_with(card_with_cleats(2))
  tab.visit(link_to(card_with_cleats(20)))
  tab.click("Invert")
  on_link = picture_from(tab)
  store_from_other_tab(tab, inverted(card_with_cleats(20)))
  tab.click("Back to mine")
  is_same = picture_from(tab) == on_link
  expect is_same
}

test "a link that's cut between two lines opens without the later one, and another cut is damaged" {
  set_time_limit(120s)
  tab = arrive_on_clear_sand()
  for line in crossing { sweep(tab, line) }
  finish_drive(tab)
  expect tally(tab) == "46 m driven, 0 turns on the spot"
  tab.click("Copy link")
  expect tab.is_visible("Link copied. Whoever opens it will see your drive.")
  text = (tab.copied() else "").cut('#').1 else ""
  expect text.size == 218

  damaged = "That link is damaged, so its drawing can't be shown."
  friend = arrive("/#{text[..218 - 14]}", browser: "friend")
  expect not friend.is_visible(damaged)
  finish_drive(friend)
  expect tally(friend) == "36 m driven, 0 turns on the spot"
  friend.visit("/#{text[..218 - 10]}")
  expect friend.is_visible(damaged)

  _ = picture_from(tab)
  expect tab.downloads().map(file => file.name) == ["six-wheels.png"]
}
