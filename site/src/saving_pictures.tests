import random
import test_tabs { BrowserTab, css }
import ./drawing { Line }
import ./figures { Figure }
import ./patterns { Pattern }
import ./samples { card_of, line_of }
import ./visitor {
  arrive, arrive_on_clear_sand, finish_drive, link_to, picture_after, picture_from, settle,
  store_from_other_tab, stored_card, sweep, tally,
}

with test_tabs

test "a saved picture has the whole field and the whole drive, whatever the screen shows" {
  set_time_limit(120s)
  tab = arrive()
  tab.click("Zoom in")
  early = picture_from(tab)

  // A PNG's header has its width and height here.
  expect early.be32(16) == 2400 and early.be32(20) == 1200 and early.size > 1_000_000
  expect tally(tab) == "144 m driven, 0 turns on the spot"
  tab.click("Zoom out")
  is_same = picture_from(tab) == early
  expect is_same
}

// Unlike a click, this lets no time pass, so the page's workers haven't answered by the next step.
fn tap_quickly(tab: BrowserTab, target: Str) {
  tab.hover(target)
  tab.pointer_down()
  tab.pointer_up()
}

fn is_saving(tab: BrowserTab) -> Bool { tab.attribute("Save picture", "aria-busy") == "true" }

// Presses Save picture with the drive back at its start, and returns the one picture that comes.
// The button is then busy, so it has to ignore a second press.
fn picture_despite(tab: BrowserTab, meanwhile: fn()) -> List<u8> {
  if tab.is_visible("Skip") { finish_drive(tab) }
  tab.click("Replay")
  settle(tab)
  count = tab.downloads().size
  tap_quickly(tab, "Save picture")
  expect is_saving(tab) and tab.attribute(css("#field"), "aria-busy") == "true"
  tap_quickly(tab, "Save picture")
  meanwhile()
  picture = picture_after(tab, count)
  settle(tab)
  expect not is_saving(tab) and tab.downloads().size == count + 1
  picture
}

// To and fro in 26 rows, for a drive of 966 m.
fn rows() -> List<(F64, F64)> {
  List.filled_by(52, i => (if i % 4 is 0 | 3 { 3.0 } else { 40.0 }, 3.0 + 0.7 * F64(i / 2)))
}

test "a long drive's picture is the same whatever is pressed next, and the page obeys that press" {
  set_time_limit(600s)
  tab = arrive_on_clear_sand()
  tab.set_frame_rate(2)
  sweep(tab, rows())
  (first, card) = (picture_from(tab), stored_card(tab) else panic("it's saved"))
  expect tally(tab).starts_with("966 m")

  var is_same = picture_despite(tab, () => {
    tap_quickly(tab, "Replay")
    expect tally(tab).starts_with("0 m") and tab.is_visible("Skip")
  }) == first

  expect is_same

  is_same = picture_despite(tab, () => tap_quickly(tab, "Clear sand")) == first
  expect is_same and tally(tab).starts_with("0 m") and tab.is_disabled("Clear sand")
  tab.click("Undo")

  is_same = picture_despite(tab, () => tap_quickly(tab, "Undo")) == first
  expect is_same and tally(tab).starts_with("0 m") and tab.is_disabled("Clear sand")
  tab.click("Redo")

  is_same = picture_despite(tab, () => tap_quickly(tab, "Rockets")) == first
  expect is_same and stored_card(tab)?.drawing.tread == Pattern.rockets.tread()
  tab.click("Undo")

  is_same = picture_despite(tab, () => tab.type("Landing site", "Ares Vallis")) == first
  expect is_same and tab.name_of(css("#field")) == "The sand of Ares Vallis"
  tab.click("Undo")

  expect stored_card(tab) == card
  is_same = picture_despite(tab, () => tab.press_in(css("#sky"), "up")) == first
  expect is_same and tab.is_visible("16° high, NW")
}

test "a changed link's picture still comes after Back to mine, and your own drawing stays saved" {
  set_time_limit(180s)
  var shared = card_of([])
  shared.drawing.lines = [line_of(rows())]
  tab = arrive()
  tab.set_frame_rate(2)
  tab.click("Heart")
  (heart, own) = (picture_from(tab), stored_card(tab))
  expect own?.drawing.lines == [Line.through(Figure.heart.line())]

  tab.visit(link_to(shared))
  tab.click("Rockets")
  settle(tab)
  wanted = picture_from(tab)
  expect tally(tab).starts_with("966 m")
  is_same = picture_despite(tab, () => tap_quickly(tab, "Back to mine")) == wanted
  shows_heart = picture_from(tab) == heart
  expect is_same and shows_heart and stored_card(tab) == own
}

// All that can change what the sand shows.
table Meddling | button: Str? {
  replay       | "Replay"
  clear        | "Clear sand"
  figure       | "Star"
  pattern      | "Rockets"
  undo         | "Undo"
  redo         | "Redo"
  line         | none
  arrange      | none
  sun          | none
  site         | none
  link         | none
  other_tab    | none
}

fn meddle(tab: BrowserTab, meddling: Meddling) {
  theirs = card_of([[(30.0, 16.0), (36.0, 16.0)]], site: :gale)
  match meddling {
    :line => sweep(tab, [(12.0, 14.0), (16.0, 14.0)])
    :arrange => {
      for button in ["Arrange", "Next rock"] { tap_quickly(tab, button) }
      tab.press("left")
    }
    :sun => tab.press_in(css("#sky"), "left")
    :site => tab.type("Landing site", "Ares Vallis")
    :link => tab.visit(link_to(theirs))
    :other_tab => store_from_other_tab(tab, theirs)
    else => if meddling.button is some(button) and tab.is_visible(button) {
      tap_quickly(tab, button)
    }
  }
}

test "a picture is of the drawing and sun at the press, whatever is done while it's awaited" {
  set_time_limit(180s)

  // Each run takes some seconds, so all the meddlings are dealt out among four.
  var rng = random.new(1), deck: List<Meddling> = Meddling.all
  rng.shuffle(edit deck)
  meddlings = deck[each(0, 3, 6, 9)..][..3]
  tab = arrive()
  tab.set_frame_rate(2)
  store_from_other_tab(tab, card_of([[(10.0, 8.0), (20.0, 8.0)]]))
  undisturbed = picture_from(tab)
  is_same = picture_despite(tab, () => {
    for meddling in meddlings { meddle(tab, meddling) }
  }) == undisturbed

  expect is_same
}
