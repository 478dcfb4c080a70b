// Lines, drawings and links that several files of tests share. A place is in meters, east and then
// south.
import math { tau }
import ./drawing { Drawing, Line }
import ./field { Spot }
import ./geometry { Point, direction, point }
import ./layout { Layout }
import ./patterns { Pattern }
import ./postcard { Postcard }
import ./sites { Site }
import ./sun { Sun }
import ./tread { Tread }

// The second of these lines crosses the first, and the third is by itself.
pub const crossing = [
  [(10.0, 8.0), (30.0, 8.0)],
  [(20.0, 4.0), (20.0, 20.0)],
  [(26.0, 16.0), (36.0, 16.0)],
]

// At Jezero, this line swerves round the third rock.
pub const eastward = [[(28.0, 11.0), (46.0, 11.0)]]

pub fn line_of(places: [(F64, F64)]) -> Line { Line.through(places.map(((x, y)) => point(x, y))) }

// A drawing of straight lines, each from one place to another.
pub fn card_of(lines: [[(F64, F64); 2]], site: Site = :meridiani) -> Postcard {
  drawing = Drawing {
    layout: Layout(site),
    tread: Pattern.all[0].tread(),
    lines: lines.map(ends => line_of(ends)),
  }

  Postcard { drawing, sun: Sun {} }
}

// A short drive, which can be told from others by its number of cleats.
pub fn card_with_cleats(cleats: Int) -> Postcard {
  tread = Tread.drawn_by((column, row) => row == 0 and column < cleats)
  lines: List<Line> = [Line.through([point(10.0, 10.0), point(12.0, 10.0)])]
  Postcard {
    drawing: Drawing { layout: Layout(:jezero), tread, lines },
    sun: Sun { bearing: cleats },
  }
}

// It goes clockwise round the middle of the field, from the east.
pub fn circle_of(radius: F64, sides: Int) -> List<(F64, F64)> {
  List.filled_by(sides + 1, i => {
    place = point(24.0, 12.0) + direction(F64(i) * tau / F64(sides)) * radius
    (place.x, place.y)
  })
}

// A line across the field, through up to eight of these places.
pub fn line_through(places: [(u8, u8)]) -> List<Point> {
  places[..min(places.size, 8)].map(
    ((x, y)) => point(F64(Int(x) * 37 % 241), F64(Int(y) * 53 % 121)) / 5.0
  )
}

// The rocks are anywhere at all. Those that `places` doesn't reach stay in their own.
pub fn strewn(site: Site, places: [(u8, u8)]) -> Layout {
  var layout = Layout(site)
  for i, place in line_through(places) { layout.spots[i % layout.spots.size] = Spot.near(place) }

  layout
}

// A version 1 link to three lines at Jezero.
pub const old_link = "AQAOATEBOQE5AZMBkwDGAMYAbABsATkBOQGTAZMAxgDGAGwAbAE5ATkBkwGTAMYAxgBsAG"
  + "wBOQE5AZMBkwDGAMYAbABsATkBOQGTAZMAxgDGAGwAbAE5ATkBkwGTAMYAxgBsAGwBOQE5AZMBkwDGAMYAbABsATkB"
  + "OQGTAZMAxgDGAGwAbAACA-gDIAu4AyAAAwvqAzQQBQTRDawHDwADAyAFeAfQBXgH0AfQ"

// A version 1 link to an L at Jezero, which bulges round a rock.
pub const bulging_link = "AQAOATEAAAAAAAAAAAAAAAAAAAAAAAAA_gD-AAQABAAYABgABAAEAP4A_gAAAAAA_AD8ABIA"
  + "EgASABIAEgASAPwA_AAAAAAA_gD-ABIAEgAyADIAUgBSAIwAjAAAAAAAjACMAJIAkgCSAJIAkgCSAGIAYgAAAAAAAA"
  + "AAAAAAAAAAAAAAAAADDhAB9A4QBwcQzAcH"
