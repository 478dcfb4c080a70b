// A site, and where its rocks now lie.
import ./field { Spot }
import ./geometry { Disc }
import ./sites { Site }

// `spots` has the middle of each rock, in the site's order. A Spot is always in the field.
pub data Layout { site: Site, spots: List<Spot> } where spots.size == site.rocks().size

// Each rock is in its own place.
pub fn Layout.new(site: Site) -> Layout {
  Layout { site, spots: site.rocks().map(rock => Spot.near(rock.center)) }
}

pub fn Layout.rocks(self) -> List<Disc> {
  // Each of the site's rocks keeps its number and its size.
  claim result.size == @site.rocks().size
  claim every i, rock in result {
    identical(rock.radius, @site.rocks()[i].radius) and identical(rock.center, @spots[i].place())
  }

  rocks = @site.rocks()
  List.filled_by(rocks.size, i => Disc { ..rocks[i], center: @spots[i].place() })
}

pub fn Layout.moved(self, index: Int, east: Int, south: Int) -> Layout {
  require 0 <= index < @spots.size

  claim result.site == @site and result.spots.size == @spots.size
  claim every i, spot in @spots { i == index or result.spots[i] == spot }

  // It goes as far as it's asked, or else to the edge of the field, which is 48 m by 24 m.
  claim result.spots[index].x == max(0, min(@spots[index].x + east, 4800))
  claim result.spots[index].y == max(0, min(@spots[index].y + south, 2400))

  var spots = copy @spots
  spots[index] = spots[index].moved(east, south)
  Layout { ..self, spots }
}
