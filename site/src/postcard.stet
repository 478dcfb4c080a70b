// A drawing and its sun, as a short text that can be saved or put in a link.
//
// It's base64 of these bytes: the format's version, the site, the sun's elevation, two for its
// bearing, two for each column of the tread, and then the lines. Each line has two bytes for its
// number of spots, and four for each spot. In version 2 its placing follows, with two bytes each
// for east, south, percent and degrees. Version 3 also has four bytes for each rock's spot,
// between the tread and the lines. A drawing is written in the earliest version that can hold it.
import codec
import ./drawing { Drawing, Line }
import ./field { Spot }
import ./layout { Layout }
import ./placing { Degrees, Percent, Placing }
import ./sites { Site }
import ./sun { Bearing, Elevation, Sun }
import ./tread { Tread, columns, rows }

const plain_version = 1
const arranged_version = 2
const moved_rocks_version = 3
const tread_start = 5
const tread_end = tread_start + 2 * columns

// This is added to `east` and `south`, which may be negative.
const unmoved = 0x8000

pub data Postcard { drawing: Drawing, sun: Sun }

pub fn encode(card: Postcard) -> Text {
  version = version_for(card.drawing)
  var bytes: List<u8> = [version, u8(Int(card.drawing.layout.site)), u8(card.sun.elevation)]
  bytes.put_be16(u16(card.sun.bearing))
  for column in 0..columns {
    var bits: u16 = 0
    for row in 0..rows {
      if card.drawing.tread.has_cleat(column, row) { bits |= u16(1) << row }
    }

    bytes.put_be16(bits)
  }

  if version == moved_rocks_version { put_spots(edit bytes, card.drawing.layout.spots) }
  for line in card.drawing.lines {
    bytes.put_be16(u16(line.spots.size))
    put_spots(edit bytes, line.spots)
    if version >= arranged_version {
      Placing { east, south, percent, degrees } = line.placing
      for number in [unmoved + east, unmoved + south, percent, degrees] {
        bytes.put_be16(u16(number))
      }
    }
  }

  codec.base64_url(bytes)
}

fn version_for(drawing: Drawing) -> u8 {
  if drawing.layout != Layout(drawing.layout.site) { return moved_rocks_version }
  if drawing.lines.any(line => line.placing != Placing {}) {
    arranged_version
  } else {
    plain_version
  }
}

fn put_spots(edit bytes: List<u8>, spots: [Spot]) {
  for spot in spots {
    bytes.put_be16(spot.x)
    bytes.put_be16(spot.y)
  }
}

// Anyone can write a link, so this also refuses a drawing that's beyond the rover's range, or that
// sticks out of the field.
pub fn decode(text: Str) -> Postcard? {
  claim if result is some(card) {
    card.drawing.range_left() >= 0 and every line in card.drawing.lines { line.is_in_field() }
  }

  bytes = try codec.from_base64_exact(text, codec.base64_url_safe)
  if bytes.size < tread_end or not plain_version <= bytes[0] <= moved_rocks_version { return none }

  var layout = Layout(try Site.all.get(bytes[1])), lines_start = tread_end
  if bytes[0] == moved_rocks_version {
    layout.spots = try decode_spots(bytes[tread_end..], layout.spots.size)
    lines_start += 4 * layout.spots.size
  }

  sun = Sun { elevation: try Elevation.of(bytes[2]), bearing: try Bearing.of(bytes.load_be16(3)) }
  drawing = Drawing {
    layout,
    tread: Tread.drawn_by(
      (column, row) => (bytes.load_be16(tread_start + 2 * column) >> row) & 1 == 1
    ),
    lines: try decode_lines(bytes[lines_start..], bytes[0] >= arranged_version),
  }

  if drawing.range_left() < 0 { none } else { Postcard { drawing, sun } }
}

fn decode_lines(bytes: [u8], is_arranged: Bool) -> List<Line>? {
  claim if result is some(lines) {
    every line in lines { line.is_in_field() }
  }

  var lines = List<Line>(), at = 0
  while at < bytes.size {
    count = Int(try bytes.be16(at))
    var line = Line { spots: try decode_spots(bytes[at + 2..], count) }
    at += 2 + 4 * count
    if is_arranged {
      line.placing = try decode_placing(bytes[at..])
      at += 8
    }

    if line.placed(line.placing) != line { return none }
    lines.push(line)
  }

  lines
}

fn decode_spots(bytes: [u8], count: Int) -> List<Spot>? {
  var spots = List<Spot>()
  for i in 0..count {
    spots.push(try Spot.in_field(try bytes.be16(4 * i), try bytes.be16(4 * i + 2)))
  }

  spots
}

fn decode_placing(bytes: [u8]) -> Placing? {
  Placing {
    east: Int(try bytes.be16(0)) - unmoved,
    south: Int(try bytes.be16(2)) - unmoved,
    percent: try Percent.of(try bytes.be16(4)),
    degrees: try Degrees.of(try bytes.be16(6)),
  }
}
