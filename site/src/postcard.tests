import ./geometry { point }
import ./patterns { Pattern }
import ./samples { line_through, strewn }

fn card_at_gale(take lines: List<Line>) -> Postcard {
  Postcard { drawing: Drawing { layout: Layout(:gale), tread: Tread.blank(), lines }, sun: Sun {} }
}

test "a postcard reads back as it was written" (
  site: Site,
  sun: Sun,
  pattern: Pattern,
  a: List<(u8, u8)>,
  b: List<(u8, u8)>,
) {
  lines = [a, b].map(places => Line.through(line_through(places)))
  card = Postcard { drawing: Drawing { layout: Layout(site), tread: pattern.tread(), lines }, sun }
  expect decode(encode(card)) == card
}

test "the format stays the same, so that old links go on working" {
  var card = card_at_gale([Line.through([point(2.57, 0.03)])])
  card.drawing.tread.set(0, 8, true)
  bytes = concat([[1, 2, 14, 1, 49, 1, 0], List.filled(126, u8(0)), [0, 1, 1, 1, 0, 3]])
  expect encode(card) == codec.base64_url(bytes)
}

test "a damaged postcard is refused, or can be driven" (at: u8, byte: u8, cut: u8) {
  text = encode(card_at_gale([Line.through([point(2.0, 2.0), point(20.0, 9.0), point(20.0, 9.0)])]))
  var bytes = codec.from_base64(text) else panic("it's base64")
  bytes[at % bytes.size] = byte
  for damaged in [bytes[..], bytes[..cut % bytes.size]] {
    card = decode(codec.base64_url(damaged)) else continue
    expect drawing.drive_of(card.drawing.layout, card.drawing.lines).route.end().meters < 150.0
  }
}

test "a drawing of 1 km is read, and a longer one isn't" {
  line = Line.through([point(0.0, 1.0), point(40.0, 1.0)])
  expect decode(encode(card_at_gale(List.filled(25, line)))) is not none
  expect decode(encode(card_at_gale(List.filled(26, line)))) is none
}

test "places, sizes, angles and order read back as they were written" (
  drawn: List<(List<(u8, u8)>, i16, i16, u8, u8)>,
) {
  lines = drawn[..min(drawn.size, 3)].map(((places, east, south, size, turns)) => {
    line = Line.through(line_through(places).map(place => place * 0.2))
    (percent, degrees) = (20 + Int(size) % 39 * 10, Int(turns) % 24 * 15)
    line.placed(Placing { east, south, percent, degrees }) else line
  })

  expect decode(encode(card_at_gale(lines))) == card_at_gale(lines)
}

test "the format of an arranged drawing stays the same too" {
  placing = Placing { east: 258, south: -2, percent: 50, degrees: 345 }
  card = card_at_gale([Line { ..Line.through([point(2.57, 0.03)]), placing }])
  line: List<u8> = [0, 1, 1, 1, 0, 3, 129, 2, 127, 254, 0, 50, 1, 89]
  expect encode(card)
    == codec.base64_url(concat([[2, 2, 14, 1, 49], List.filled(128, u8(0)), line]))
}

fn is_read(placing: Placing, copies: Int = 1) -> Bool {
  line = Line { ..Line.through([point(14.0, 4.0), point(34.0, 4.0)]), placing }
  decode(encode(card_at_gale(List.filled(copies, line)))) is not none
}

test "a link whose line sticks out of the field is refused, and doesn't slide in" {
  expect is_read(Placing { east: -1400, south: -400 })
    and is_read(Placing { east: 1400, south: 2000 })
  expect not is_read(Placing { east: each(-1401, 1401) })
  expect not is_read(Placing { south: each(-401, 2001) })
  expect is_read(Placing { percent: 240 }) and not is_read(Placing { percent: 250 })
  expect is_read(Placing { south: 600, degrees: 90 }) and not is_read(Placing { degrees: 90 })
}

test "a link's 1 km is measured at its lines' present sizes" {
  (percent, most) = each((200, 25), (20, 250))
  expect is_read(Placing { percent }, copies: most)
  expect not is_read(Placing { percent }, copies: most + 1)
}

test "a link with a size or an angle that isn't one of the steps, or cut short, is refused" {
  line = Line {
    ..Line.through([point(20.0, 12.0), point(22.0, 12.0)]),
    placing: Placing { east: 1 },
  }

  bytes = codec.from_base64(encode(card_at_gale([line]))) else panic("it's base64")
  for (percent, degrees) in [
    (20, 345), (400, 0), (10, 0), (410, 0), (105, 0), (100, 20), (100, 360),
  ] {
    var changed: List<u8> = copy bytes[..bytes.size - 4]
    changed.put_be16(u16(percent))
    changed.put_be16(u16(degrees))
    expect (decode(codec.base64_url(changed)) is not none) == (percent is 20 | 400)
  }

  for cut in 1..=8 {
    expect decode(codec.base64_url(bytes[..bytes.size - cut])) is none
  }
}

test "the rocks' places read back as they were written, with any lines" (
  site: Site,
  rocks: List<(u8, u8)>,
  places: List<(u8, u8)>,
  south: i8,
) {
  line = Line.through(line_through(places))
  var card = card_at_gale([line, line.placed(Placing { south }) else line])
  card.drawing.layout = strewn(site, rocks)
  expect decode(encode(card)) == card
}

// The bytes of a drawing at Meridiani Planum, up to its lines.
fn with_rock_at(x: u16, y: u16) -> List<u8> {
  var bytes = concat([[3, 1, 14, 1, 49], List.filled(128, u8(0))])
  bytes.put_be16(x)
  bytes.put_be16(y)
  bytes
}

test "the format of a drawing with a moved rock stays the same too" {
  var card = card_at_gale([Line.through([point(2.57, 0.03)])])
  card.drawing.layout = Layout(:meridiani).moved(0, -200, 100)
  line: List<u8> = [0, 1, 1, 1, 0, 3, 128, 0, 128, 0, 0, 100, 0, 0]
  expect encode(card) == codec.base64_url(with_rock_at(4250, 450) + line)
}

test "a link whose rock is outside the field, or cut short, is refused" {
  expect decode(codec.base64_url(with_rock_at(each(0, 4800), each(0, 2400)))) is not none
  expect decode(codec.base64_url(with_rock_at(4801, 0))) is none
  expect decode(codec.base64_url(with_rock_at(0, 2401))) is none
  bytes = with_rock_at(100, 100)
  for cut in 1..=4 {
    expect decode(codec.base64_url(bytes[..bytes.size - cut])) is none
  }
}

test "a version that's still to come is refused" {
  bytes = with_rock_at(100, 100)
  expect decode(codec.base64_url(concat([[each(0, 4)], bytes[1..]]))) is none
}
