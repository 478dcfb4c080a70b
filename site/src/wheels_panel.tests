import test_tabs { css }
import ./visitor { arrive, finish_drive, sweep }

with test_tabs

test "each wheel's revolutions are its own distance over 3.2 m, until it meets a drift" {
  tab = arrive()
  tab.click("Clear sand")

  // That's 16 m, and a quarter turn that rolls the left wheels forward and the right ones back.
  sweep(tab, [(12.0, 7.0), (24.0, 7.0), (24.0, 11.0)])
  finish_drive(tab)
  expect tab.texts(css("dd")) == ["5.8", "4.2", "5.8", "4.2", "5.7", "4.3"]
  expect tab.texts(css("#slip")) == ["No wheel is slipping"]

  // On firm ground these 8 m would add 2.5 revolutions.
  sweep(tab, [(24.0, 11.0), (24.0, 19.0)])
  finish_drive(tab)
  expect tab.texts(css("#slip")) == ["6 slipping, up to 60%"]
  expect 6.8 < (tab.texts(css("dd"))[0].to_float() else 0.0) < 7.8
}
