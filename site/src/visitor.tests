// The helpers that page tests share. They point and look in meters on the ground.
import json
import test_tabs { BrowserTab, becomes_true, css, open_blank_tab, role, wait }
import ./drawing { Line }
import ./geometry { Point }
import ./postcard { Postcard }

// Opening the page.

pub fn arrive(address: Str = "/", browser: Str = "tab") -> BrowserTab {
  tab = open_blank_tab(browser: browser)

  // A meter is then exactly 25 pixels.
  tab.resize(1200, 700)
  tab.set_frame_rate(10)
  tab.visit(address)
  settle(tab)
  tab
}

pub fn arrive_on_clear_sand(site: Str = "Meridiani Planum") -> BrowserTab {
  tab = arrive()
  tab.type("Landing site", site)
  tab.click("Clear sand")
  tab
}

// This is the saved drawing.
pub fn arrive_with(own: Postcard) -> BrowserTab {
  tab = arrive()
  store_from_other_tab(tab, own)
  expect shows(tab, own)
  tab
}

// Arrange is on, and this is the saved drawing.
pub fn arrange(card: Postcard) -> BrowserTab {
  tab = arrive()
  store_from_other_tab(tab, card)
  tab.click("Arrange")
  settle(tab)
  tab
}

pub fn link_to(shared: Postcard) -> Text { "/#{postcard.encode(shared)}" }

// Waits until the picture has caught up with the drawing.
pub fn settle(tab: BrowserTab) {
  expect becomes_true(5s, () => tab.attribute(field(), "aria-busy") == "false")
  wait(20ms)
}

pub fn finish_drive(tab: BrowserTab) {
  tab.click("Skip")
  settle(tab)
}

// Pointing and pressing.

pub fn field() -> Text { css("#field") }

// Everything that can be dragged, and a distance that's well inside it.
pub const surfaces = [("#field", 300.0), ("#tread", 50.0), ("#sky", 30.0)]

// Where a place is on the canvas, before any zooming.
pub fn pixel_of(tab: BrowserTab, x: F64, y: F64) -> (F64, F64) {
  box = tab.bounding_box(field())
  scale = max(box.width / 48.0, box.height / 24.0)
  (box.width / 2.0 + (x - 24.0) * scale, box.height / 2.0 + (y - 12.0) * scale)
}

pub fn point_at(tab: BrowserTab, place: (F64, F64)) {
  (x, y) = pixel_of(tab, place.0, place.1)
  tab.point_at(field(), x, y)
}

// Presses at the first place and moves through the rest, without letting go.
pub fn hold_sweep(tab: BrowserTab, places: [(F64, F64)]) {
  point_at(tab, places[0])
  tab.pointer_down()
  for place in places[1..] { point_at(tab, place) }
}

pub fn sweep(tab: BrowserTab, places: [(F64, F64)]) {
  hold_sweep(tab, places)
  tab.pointer_up()
}

pub fn click_at(tab: BrowserTab, x: F64, y: F64) { sweep(tab, [(x, y)]) }

pub fn click_times(tab: BrowserTab, label: Str, times: Int) {
  for _ in 0..times { tab.click(label) }
}

pub fn press_times(tab: BrowserTab, key: Str, times: Int) {
  for _ in 0..times { tab.press(key) }
}

// Presses Tab until the focus is on a button.
pub fn tab_to(tab: BrowserTab, label: Str) {
  target = role(:button, label)
  for _ in 0..20 {
    if not tab.is_focused(target) { tab.press("tab") }
  }

  expect tab.is_focused(target)
}

// Reading what the page says.

pub fn tally(tab: BrowserTab) -> Text { tab.texts(css("#tally")).join("") }

pub fn picked(tab: BrowserTab) -> Text { tab.texts(css("#picked")).join("") }

pub fn undriven(tab: BrowserTab) -> Text { tab.texts(css("#undriven")).join("") }

// Whether the page shows this drawing, going by its tread's number of cleats.
pub fn shows(tab: BrowserTab, expected: Postcard) -> Bool {
  tab.name_of(css("#tread")) == "A tread with {expected.drawing.tread.cleat_count()} cleats"
}

// Looking at the sand.

// How much red the canvas has at a place, from 0 to 255.
pub fn brightness(tab: BrowserTab, x: F64, y: F64) -> Int {
  (across, down) = pixel_of(tab, x, y)
  tab.color_at(field(), across, down).r
}

// The sand has little blue, a faint line has more, and the picked line is nearly white.
pub fn blue_at(tab: BrowserTab, x: F64, y: F64) -> Int {
  (across, down) = pixel_of(tab, x, y)
  tab.color_at(field(), across, down).b
}

// The brightness of five places in a line that runs south, far enough to cross a rover's tracks.
pub fn transect(tab: BrowserTab, x: F64, y: F64) -> List<Int> {
  List.filled_by(5, i => brightness(tab, x, y - 1.6 + 0.8 * F64(i)))
}

// Nothing on Mars is blue, apart from the plan.
pub fn shows_plan_at(tab: BrowserTab, x: F64, y: F64) -> Bool {
  (across, down) = pixel_of(tab, x, y)
  color = tab.color_at(field(), across, down)
  color.b > color.r
}

// Whether there's a dark label above this place, going by its two top corners.
pub fn has_label(tab: BrowserTab, x: F64, y: F64) -> Bool {
  settle(tab)
  [-1.7, 1.7].all(across => brightness(tab, x + across, y - 1.1) == 26)
}

// Whether there's a bright circle round Jezero's third rock, if that's at this place.
pub fn is_circled(tab: BrowserTab, x: F64, y: F64) -> Bool {
  settle(tab)
  blue_at(tab, x - 0.98, y) > 220 and blue_at(tab, x, y - 0.98) > 220
}

// What's saved, copied and downloaded.

pub fn stored_card(tab: BrowserTab) -> Postcard? {
  postcard.decode(try json.try_decode<Text>(try tab.stored(:local, "postcard")))
}

pub fn stored_lines(tab: BrowserTab) -> List<Line> { stored_card(tab)?.drawing.lines else [] }

pub fn stored_rock(tab: BrowserTab, number: Int) -> Point? {
  (try stored_card(tab)).drawing.layout.rocks()[number - 1].center
}

pub fn store_from_other_tab(tab: BrowserTab, theirs: Postcard, is_heard: Bool = true) {
  tab.store(:local, "postcard", json.encode(postcard.encode(theirs)), is_heard: is_heard)
}

pub fn copied_card(tab: BrowserTab) -> Postcard? {
  tab.click("Copy link")
  postcard.decode(try (try tab.copied()).cut('#').1)
}

pub fn picture_from(tab: BrowserTab) -> List<u8> {
  count = tab.downloads().size
  tab.click("Save picture")
  picture_after(tab, count)
}

// Waits for the picture that comes after `count` earlier ones.
pub fn picture_after(tab: BrowserTab, count: Int) -> List<u8> {
  // The browser encodes a PNG in real time, and not on the test's clock, so this keeps asking.
  for _ in 0..20_000 {
    wait(100ms)
    if tab.downloads().get(count) is some(file) { return file.body }
  }

  panic("no picture was saved")
}
