// A drawing and its sun, as a short text that can be saved or put in a link.
//
// It's base64 of these bytes: the format's version, the site, the sun's elevation, two for its
// bearing, two for each column of the tread, and then the lines. Each line has two bytes for its
// number of spots, and four for each spot. In version 2 its placing follows, with two bytes each
// for east, south, percent and degrees. A drawing with no line arranged is still written as
// version 1.
import codec
import ./drawing { Drawing, Line, Spot }
import ./layout { Layout }
import ./placing { Degrees, Percent, Placing }
import ./sites { Site }
import ./sun { Bearing, Elevation, Sun }
import ./tread { Tread, columns, rows }

const plain_version = 1
const arranged_version = 2
const tread_start = 5
const lines_start = tread_start + 2 * columns

// This is added to `east` and `south`, which may be negative.
const unmoved = 0x8000

pub data Postcard { drawing: Drawing, sun: Sun }

pub fn encode(card: Postcard) -> Text {
  is_arranged = card.drawing.lines.any(line => line.placing != Placing {})
  version: u8 = if is_arranged { arranged_version } else { plain_version }
  var bytes: List<u8> = [version, u8(Int(card.drawing.layout.site)), u8(card.sun.elevation)]
  bytes.put_be16(u16(card.sun.bearing))
  for column in 0..columns {
    var bits: u16 = 0
    for row in 0..rows {
      if card.drawing.tread.has_cleat(column, row) { bits |= u16(1) << row }
    }

    bytes.put_be16(bits)
  }

  for line in card.drawing.lines {
    bytes.put_be16(u16(line.spots.size))
    for spot in line.spots {
      bytes.put_be16(spot.x)
      bytes.put_be16(spot.y)
    }

    if is_arranged {
      Placing { east, south, percent, degrees } = line.placing
      for number in [unmoved + east, unmoved + south, percent, degrees] {
        bytes.put_be16(u16(number))
      }
    }
  }

  codec.base64_url(bytes)
}

// Anyone can write a link, so this also refuses a drawing that's beyond the rover's range, or that
// sticks out of the field.
pub fn decode(text: Str) -> Postcard? {
  claim if result is some(card) {
    card.drawing.range_left() >= 0 and every line in card.drawing.lines { line.is_in_field() }
  }

  bytes = try codec.from_base64_exact(text, codec.base64_url_safe)
  if bytes.size < lines_start or (bytes[0] != plain_version and bytes[0] != arranged_version) {
    return none
  }

  sun = Sun { elevation: try Elevation.of(bytes[2]), bearing: try Bearing.of(bytes.load_be16(3)) }
  drawing = Drawing {
    layout: Layout(try Site.all.get(bytes[1])),
    tread: Tread.drawn_by(
      (column, row) => (bytes.load_be16(tread_start + 2 * column) >> row) & 1 == 1
    ),
    lines: try decode_lines(bytes[lines_start..], bytes[0] == arranged_version),
  }

  if drawing.range_left() < 0 { none } else { Postcard { drawing, sun } }
}

fn decode_lines(bytes: [u8], is_arranged: Bool) -> List<Line>? {
  claim if result is some(lines) {
    every line in lines { line.is_in_field() }
  }

  var lines = List<Line>(), at = 0
  while at < bytes.size {
    count = Int(try bytes.be16(at))
    at += 2
    var spots = List<Spot>()
    for _ in 0..count {
      spots.push(try Spot.in_field(try bytes.be16(at), try bytes.be16(at + 2)))
      at += 4
    }

    var line = Line { spots }
    if is_arranged {
      line.placing = try decode_placing(bytes[at..])
      at += 8
    }

    if line.placed(line.placing) != line { return none }
    lines.push(line)
  }

  lines
}

fn decode_placing(bytes: [u8]) -> Placing? {
  Placing {
    east: Int(try bytes.be16(0)) - unmoved,
    south: Int(try bytes.be16(2)) - unmoved,
    percent: try Percent.of(try bytes.be16(4)),
    degrees: try Degrees.of(try bytes.be16(6)),
  }
}
