// Helpers for page tests, which point and look in meters on the ground.
import json
import test_tabs { BrowserTab, becomes_true, css, open_blank_tab, wait }
import ./postcard { Postcard }

// Everything that can be dragged, and a distance that's well inside it.
pub const surfaces = [("#field", 300.0), ("#tread", 50.0), ("#sky", 30.0)]

// Three lines at Jezero, as the page wrote them before lines could be arranged.
pub const old_link = "AQAOATEBOQE5AZMBkwDGAMYAbABsATkBOQGTAZMAxgDGAGwAbAE5ATkBkwGTAMYAxgBsAG"
  + "wBOQE5AZMBkwDGAMYAbABsATkBOQGTAZMAxgDGAGwAbAE5ATkBkwGTAMYAxgBsAGwBOQE5AZMBkwDGAMYAbABsATkB"
  + "OQGTAZMAxgDGAGwAbAACA-gDIAu4AyAAAwvqAzQQBQTRDawHDwADAyAFeAfQBXgH0AfQ"

// An L at Jezero that bulges round a rock, as the page wrote it before rocks could be moved.
pub const bulging_link = "AQAOATEAAAAAAAAAAAAAAAAAAAAAAAAA_gD-AAQABAAYABgABAAEAP4A_gAAAAAA_AD8ABIA"
  + "EgASABIAEgASAPwA_AAAAAAA_gD-ABIAEgAyADIAUgBSAIwAjAAAAAAAjACMAJIAkgCSAJIAkgCSAGIAYgAAAAAAAA"
  + "AAAAAAAAAAAAAAAAADDhAB9A4QBwcQzAcH"

pub fn field() -> Text { css("#field") }

pub fn arrive(address: Str = "/", browser: Str = "tab") -> BrowserTab {
  tab = open_blank_tab(browser: browser)

  // A meter is then exactly 25 pixels.
  tab.resize(1200, 700)
  tab.set_frame_rate(10)
  tab.visit(address)
  settle(tab)
  tab
}

// Waits until the picture has caught up with the drawing.
pub fn settle(tab: BrowserTab) {
  expect becomes_true(5s, () => tab.attribute(field(), "aria-busy") == "false")
  wait(20ms)
}

// Where a place is on the canvas, before any zooming.
pub fn pixel_of(tab: BrowserTab, x: F64, y: F64) -> (F64, F64) {
  box = tab.bounding_box(field())
  scale = max(box.width / 48.0, box.height / 24.0)
  (box.width / 2.0 + (x - 24.0) * scale, box.height / 2.0 + (y - 12.0) * scale)
}

// How much red the canvas has at a place, from 0 to 255.
pub fn brightness(tab: BrowserTab, x: F64, y: F64) -> Int {
  (across, down) = pixel_of(tab, x, y)
  tab.color_at(field(), across, down).r
}

pub fn finish_drive(tab: BrowserTab) {
  tab.click("Skip")
  settle(tab)
}

pub fn tally(tab: BrowserTab) -> Text { tab.texts(css("#tally")).join("") }

pub fn stored_card(tab: BrowserTab) -> Postcard? {
  postcard.decode(try json.try_decode<Text>(try tab.stored(:local, "postcard")))
}

// The brightness of five places in a line that runs south, far enough to cross a rover's tracks.
pub fn transect(tab: BrowserTab, x: F64, y: F64) -> List<Int> {
  List.filled_by(5, i => brightness(tab, x, y - 1.6 + 0.8 * F64(i)))
}

pub fn point_at(tab: BrowserTab, place: (F64, F64)) {
  (x, y) = pixel_of(tab, place.0, place.1)
  tab.point_at(field(), x, y)
}

// Presses at the first place and moves through the rest, without letting go.
pub fn hold_sweep(tab: BrowserTab, places: [(F64, F64)]) {
  point_at(tab, places[0])
  tab.pointer_down()
  for place in places[1..] { point_at(tab, place) }
}

pub fn sweep(tab: BrowserTab, places: [(F64, F64)]) {
  hold_sweep(tab, places)
  tab.pointer_up()
}

// Nothing on Mars is blue, apart from the plan.
pub fn shows_plan_at(tab: BrowserTab, x: F64, y: F64) -> Bool {
  (across, down) = pixel_of(tab, x, y)
  color = tab.color_at(field(), across, down)
  color.b > color.r
}

pub fn link_to(shared: Postcard) -> Text { "/#{postcard.encode(shared)}" }

pub fn store_from_other_tab(tab: BrowserTab, theirs: Postcard, is_heard: Bool = true) {
  tab.store(:local, "postcard", json.encode(postcard.encode(theirs)), is_heard: is_heard)
}

pub fn copied_card(tab: BrowserTab) -> Postcard? {
  tab.click("Copy link")
  postcard.decode(try (try tab.copied()).cut('#').1)
}

pub fn picture_from(tab: BrowserTab) -> List<u8> {
  count = tab.downloads().size
  tab.click("Save picture")
  picture_after(tab, count)
}

// Waits for the picture that comes after `count` earlier ones.
pub fn picture_after(tab: BrowserTab, count: Int) -> List<u8> {
  // The browser encodes a PNG in real time, and not on the test's clock, so this keeps asking.
  for _ in 0..20_000 {
    wait(100ms)
    if tab.downloads().get(count) is some(file) { return file.body }
  }

  panic("no picture was saved")
}
