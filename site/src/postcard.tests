import ./detour { line_through }
import ./geometry { point }
import ./patterns { Pattern }

fn card_of(take lines: List<Line>) -> Postcard {
  Postcard { drawing: Drawing { site: :gale, tread: Tread.blank(), lines }, sun: Sun {} }
}

test "a postcard reads back as it was written" (
  site: Site,
  sun: Sun,
  pattern: Pattern,
  a: List<(u8, u8)>,
  b: List<(u8, u8)>,
) {
  lines = [a, b].map(places => Line.through(line_through(places)))
  card = Postcard { drawing: Drawing { site, tread: pattern.tread(), lines }, sun }
  expect decode(encode(card)) == card
}

test "the format stays the same, so that old links go on working" {
  var card = card_of([Line.through([point(2.57, 0.03)])])
  card.drawing.tread.set(0, 8, true)
  bytes = concat([[1, 2, 14, 1, 49, 1, 0], List.filled(126, u8(0)), [0, 1, 1, 1, 0, 3]])
  expect encode(card) == codec.base64_url(bytes)
}

test "a damaged postcard is refused, or can be driven" (at: u8, byte: u8, cut: u8) {
  text = encode(card_of([Line.through([point(2.0, 2.0), point(20.0, 9.0), point(20.0, 9.0)])]))
  var bytes = codec.from_base64(text) else panic("it's base64")
  bytes[at % bytes.size] = byte
  for damaged in [bytes[..], bytes[..cut % bytes.size]] {
    card = decode(codec.base64_url(damaged)) else continue
    expect drawing.route_of(card.drawing.site, card.drawing.lines).end().meters < 150.0
  }
}

test "a drawing of 1 km is read, and a longer one isn't" {
  line = Line.through([point(0.0, 1.0), point(40.0, 1.0)])
  expect decode(encode(card_of(List.filled(25, line)))) is not none
  expect decode(encode(card_of(List.filled(26, line)))) is none
}
