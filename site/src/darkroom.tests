import test_tabs { BrowserTab, wait }
import ./visitor { arrive, brightness, finish_drive, settle, sweep }

with test_tabs

const east_line = [(8.0, 9.0), (21.0, 9.0)]

// This is a whole number of chevrons long, so the next line's marks fall where they would without
// it.
const south_line = [(14.0, 2.0), (14.0, 14.0)]

// A square of 24 cm, where the left middle wheel's tracks cross on those two lines.
fn where_lines_cross(tab: BrowserTab) -> List<Int> {
  List.filled_by(16, i => brightness(tab, 15.46 + 0.08 * F64(i % 4), 7.3 + 0.08 * F64(i / 4)))
}

test "a later line shows over an earlier one, whether it's watched or printed again at once" {
  set_time_limit(120s)
  tab = arrive()
  tab.click("Chevrons")
  tab.click("Clear sand")
  sweep(tab, east_line)
  finish_drive(tab)
  alone = where_lines_cross(tab)

  tab.click("Clear sand")
  sweep(tab, south_line)
  finish_drive(tab)
  expect where_lines_cross(tab) != alone
  sweep(tab, east_line)
  finish_drive(tab)
  expect where_lines_cross(tab) == alone

  // Undo prints both lines again from smooth sand.
  tab.click("Clear sand")
  settle(tab)
  tab.click("Undo")
  settle(tab)
  expect where_lines_cross(tab) == alone

  tab.click("Replay")
  wait(8s)
  settle(tab)
  expect where_lines_cross(tab) == alone
}
