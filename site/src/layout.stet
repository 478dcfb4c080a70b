// A site, and where its rocks now lie.
import ./drawing { Spot }
import ./geometry { Disc }
import ./sites { Site }

// `spots` has the middle of each rock, in the site's order. A Spot is always in the field.
pub data Layout { site: Site, spots: List<Spot> } where spots.size == site.rocks().size

// Each rock is in its own place.
pub fn Layout.new(site: Site) -> Layout {
  Layout { site, spots: site.rocks().map(rock => Spot.near(rock.center)) }
}

pub fn Layout.rocks(self) -> List<Disc> {
  rocks = @site.rocks()
  List.filled_by(rocks.size, i => Disc { ..rocks[i], center: @spots[i].place() })
}

pub fn Layout.moved(self, index: Int, east: Int, south: Int) -> Layout {
  require 0 <= index < @spots.size

  var spots = copy @spots
  spots[index] = spots[index].moved(east, south)
  Layout { ..self, spots }
}
