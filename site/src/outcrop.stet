// The look of a rock: a boulder with stones round it, all inside the disc that the rover avoids.
import math { tau }
import random { Rng }
import vectors { vec3 }
import extra/perlin { Noise }
import ./geometry { Disc, Point, direction, point }
import ./grid { Patch }
import ./terrain { Cell, grain_at }

const basalt_color = vec3(112.0, 86.0, 80.0)
const stone_count = 14
const facet_count = 7
const roughness = Noise { grid_spacing: 0.7, octaves: 4 }

// A cell of a rock, and its column and row where the site has it.
data Piece { x: Int, y: Int, cell: Cell }

// A rock is shaped once, in its own place, so that it's the same rock wherever it's laid.
pub type Outcrop { home: Point, pieces: List<Piece> }

pub fn Outcrop.new(ground: [Cell], rock: Disc) -> Outcrop {
  patch = Patch.around(rock.center, point(rock.radius, rock.radius))
  var pieces = List<Piece>()
  for y in patch.top..patch.bottom {
    for x in patch.left..patch.right { pieces.push(Piece { x, y, cell: ground[grid.index(x, y)] }) }
  }

  var rng = random.new(rock.center.x.bits() ^ (rock.center.y.bits() >> 16))
  for _ in 0..stone_count {
    radius = rock.radius * (0.07 + 0.25 * rng.float().powi(2))
    center = rock.center + direction(rng.float() * tau) * (rock.radius - radius)
    raise_stone(edit pieces, Disc { center, radius }, edit rng)
  }

  raise_stone(edit pieces, Disc { ..rock, radius: rock.radius * 0.9 }, edit rng)
  pieces.retain(piece => piece.cell != ground[grid.index(piece.x, piece.y)])
  Outcrop { home: rock.center, pieces }
}

// Sets the rock down on its bed, to the nearest cell. Where it meets another, the taller shows.
pub fn Outcrop.lay(self, edit cells: [Cell], bed: [F32], rock: Disc) {
  shift = ((rock.center - @home) * grid.cells_per_meter).map(F64.round)
  (across, down) = (shift.x.to_int_clamped(), shift.y.to_int_clamped())
  for piece in @pieces {
    (x, y) = (piece.x + across, piece.y + down)
    if not grid.whole.has(x, y) or not rock.covers(grid.middle_of(x, y)) { continue }
    i = grid.index(x, y)
    height = piece.cell.height + (bed[i] - bed[grid.index(piece.x, piece.y)])
    if height >= cells[i].height { cells[i] = Cell { ..piece.cell, height } }
  }
}

// A stone is a dome from which flat faces have been cut.
fn raise_stone(edit pieces: [Piece], stone: Disc, edit rng: Rng) {
  facets = List.filled_by(facet_count, i => {
    direction((F64(i) + rng.float()) * tau / F64(facet_count)) * (1.1 + 0.4 * rng.float())
  })

  tilt = direction(rng.float() * tau) * 0.12
  for edit piece in pieces {
    place = grid.middle_of(piece.x, piece.y)
    if not stone.covers(place) { continue }
    offset = (place - stone.center) / stone.radius
    bump = roughness.sample(place.x, place.y)
    var rise = (0.6 + tilt.dot(offset)) * (1.0 - offset.length_squared())
    for facet in facets { rise = min(rise, 0.8 * (1.0 - facet.dot(offset))) }
    if rise <= 0.0 { continue }

    height = F64(piece.cell.height) + stone.radius * rise * (1.0 + 0.12 * bump)
    dusted = basalt_color.mix(piece.cell.color(), 0.3 + 0.35 * bump)
    piece.cell = Cell(height, dusted * (1.0 + 0.05 * grain_at(grid.index(piece.x, piece.y))))
  }
}
