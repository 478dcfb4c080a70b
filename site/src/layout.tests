import ./geometry { disc }

test "unmoved rocks are exactly where they always were" {
  site = each(Site.all)
  expect Layout(site).rocks() == site.rocks()
}

test "a moved rock keeps its size and its number, and the others stay" {
  expect Layout(:jezero).moved(2, 640, 280).rocks()
    == [disc(3.6, 4.6, 1.0), disc(3.7, 15.0, 0.5), disc(44.0, 12.0, 0.9), disc(44.3, 4.2, 1.1)]
}

test "a rock's middle stops at the field's edge, and slides along it" {
  start = Layout(:meridiani)
  expect start.moved(0, 351, 100).rocks() == [disc(48.0, 4.5, 0.7)]
  expect start.moved(0, -100, -351).rocks() == [disc(43.5, 0.0, 0.7)]
  expect start.moved(0, -9000, 9000).rocks() == [disc(0.0, 24.0, 0.7)]
}
