import test_tabs { BrowserTab, css, wait }
import ./visitor { arrive, finish_drive, sweep, tally }

with test_tabs

fn draw_something(tab: BrowserTab) {
  tab.click("Clear sand")
  tab.type("Name on the tread", "I")
  tab.press_in(css("#sky"), "down")
  sweep(tab, [(12.0, 9.0), (22.0, 9.0), (22.0, 15.0)])
}

fn expect_that_drawing(tab: BrowserTab) {
  expect tally(tab) == "16 m driven, 1 turn on the spot"
  expect tab.name_of(css("#tread")) == "A tread with 22 cleats" and tab.is_visible("12° high, NW")
}

test "a drawing reaches another open tab, and is still there after a reload" {
  (other, tab) = (arrive(), arrive())
  draw_something(tab)
  expect_that_drawing(other)
  tab.reload()
  finish_drive(tab)
  expect_that_drawing(tab)
}

test "a link replays a drawing for a friend, and leaves theirs alone until they change it" {
  tab = arrive()
  draw_something(tab)
  tab.click("Copy link")
  link = "/#{(tab.copied() else "").cut('#').1 else ""}"

  friend = arrive(browser: "friend")
  friend.click("Heart")
  own = friend.stored(:local, "postcard") else panic("it's saved")
  friend.visit(link)
  friend.reload()
  finish_drive(friend)
  expect_that_drawing(friend)
  friend.press_in(css("#sky"), "left")
  expect friend.stored(:local, "postcard") == own

  friend.click("Invert")
  friend.reload()
  expect friend.name_of(css("#tread")) == "A tread with 554 cleats"
}

test "a damaged link is explained, and the page still opens" {
  tab = arrive("/#AQIO")
  expect tab.is_visible("That link is damaged, so its drawing can't be shown.")
  expect tab.is_visible("Start on fresh sand")
}

fn picture_from(tab: BrowserTab) -> List<u8> {
  count = tab.downloads().size
  tab.click("Save picture")

  // The browser encodes a PNG in real time, and not on the test's clock, so this keeps asking.
  for _ in 0..20_000 {
    wait(100ms)
    if tab.downloads().get(count) is some(file) { return file.body }
  }

  panic("no picture was saved")
}

test "a saved picture has the whole field and the whole drive, whatever the screen shows" {
  set_time_limit(120s)
  tab = arrive()
  tab.click("Zoom in")
  early = picture_from(tab)

  // A PNG's header has its width and height here.
  expect early.be32(16) == 2400 and early.be32(20) == 1200 and early.size > 1_000_000
  expect tally(tab) == "144 m driven, 0 turns on the spot"
  tab.click("Zoom out")
  is_same = picture_from(tab) == early
  expect is_same
}
