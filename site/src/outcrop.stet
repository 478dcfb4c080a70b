// The look of a rock: a boulder with stones round it, all inside the disc that the rover avoids.
import math { tau }
import random { Rng }
import vectors { vec3 }
import extra/perlin { Noise }
import ./geometry { Disc, direction, point }
import ./grid { Patch }
import ./terrain { Cell, grain_at }

const basalt_color = vec3(112.0, 86.0, 80.0)
const stone_count = 14
const facet_count = 7
const roughness = Noise { grid_spacing: 0.7, octaves: 4 }

pub fn raise(edit cells: [Cell], rock: Disc) {
  var rng = random.new(rock.center.x.bits() ^ (rock.center.y.bits() >> 16))
  for _ in 0..stone_count {
    radius = rock.radius * (0.07 + 0.25 * rng.float().powi(2))
    center = rock.center + direction(rng.float() * tau) * (rock.radius - radius)
    raise_stone(edit cells, Disc { center, radius }, edit rng)
  }

  raise_stone(edit cells, Disc { ..rock, radius: rock.radius * 0.9 }, edit rng)
}

// A stone is a dome from which flat faces have been cut.
fn raise_stone(edit cells: [Cell], stone: Disc, edit rng: Rng) {
  facets = List.filled_by(facet_count, i => {
    direction((F64(i) + rng.float()) * tau / F64(facet_count)) * (1.1 + 0.4 * rng.float())
  })

  tilt = direction(rng.float() * tau) * 0.12
  patch = Patch.around(stone.center, point(stone.radius, stone.radius))
  for y in patch.top..patch.bottom {
    for x in patch.left..patch.right {
      place = grid.middle_of(x, y)
      offset = (place - stone.center) / stone.radius
      bump = roughness.sample(place.x, place.y)
      var rise = (0.6 + tilt.dot(offset)) * (1.0 - offset.length_squared())
      for facet in facets { rise = min(rise, 0.8 * (1.0 - facet.dot(offset))) }
      if rise <= 0.0 { continue }

      i = grid.index(x, y)
      height = F64(cells[i].height) + stone.radius * rise * (1.0 + 0.12 * bump)
      dusted = basalt_color.mix(cells[i].color(), 0.3 + 0.35 * bump)
      cells[i] = Cell(height, dusted * (1.0 + 0.05 * grain_at(i)))
    }
  }
}
