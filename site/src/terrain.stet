// What a site looks like before anything drives on it: the height and color of each cell.
import vectors { Vec3, vec3 }
import extra/perlin { Noise }
import ./geometry { Disc, Point, point }
import ./grid
import ./outcrop { Outcrop }
import ./sites { Site, softness }

// Red, green and blue, from 0 to 255.
pub type Color = Vec3<F64>

const firm_color = vec3(198.0, 112.0, 68.0)
const dust_color = vec3(214.0, 140.0, 92.0)
const drift_color = vec3(166.0, 84.0, 60.0)

// `height` is in meters.
pub data Cell { height: F32 = 0.0, red: u8 = 0, green: u8 = 0, blue: u8 = 0 }

pub fn Cell.new(height: F64, color: Color) -> Cell {
  Cell { height: F32(height), red: byte(color.x), green: byte(color.y), blue: byte(color.z) }
}

pub fn Cell.color(self) -> Color { vec3(F64(@red), F64(@green), F64(@blue)) }

fn byte(level: F64) -> u8 { u8(level.to_int_clamped(0, 255)) }

// `cells` is the ground without its rocks. `bed` is its height without the ripples, which a wheel
// flattens.
pub data Terrain { cells: List<Cell>, bed: List<F32>, outcrops: List<Outcrop> = [] }

// The features that change slowly. Noise is costly, so they're worked out on a coarser grid.
data Lie { level: F64, softness: F64, dust: F64, ripple_phase: F64, ripple_height: F64 }
Lie is vector

const coarseness = 5
const coarse_width = grid.width / coarseness + 1
const coarse_height = grid.height / coarseness + 1

pub fn Terrain.new(site: Site) -> Terrain {
  drifts = site.drifts()
  lies = List.filled_by(coarse_width * coarse_height, i => {
    place = grid.middle_of(i % coarse_width * coarseness, i / coarse_width * coarseness)
    lie_at(place, drifts, u64(Int(site) * 10))
  })

  var terrain = Terrain { cells: List.filled(grid.size, Cell {}), bed: List.filled(grid.size, 0.0) }
  for y in 0..grid.height {
    for x in 0..grid.width {
      i = grid.index(x, y)
      (lie, grain) = (lie_between(lies, x, y), grain_at(i))
      terrain.cells[i] = ground_cell(lie, grain)
      terrain.bed[i] = F32(lie.level + grain * 0.0004)
    }
  }

  terrain.outcrops = site.rocks().map(rock => Outcrop(terrain.cells, rock))
  terrain
}

// Fills `cells` with the ground, and the site's rocks where `rocks` has them.
pub fn Terrain.lay_out(self, edit cells: [Cell], rocks: [Disc]) {
  require rocks.size == @outcrops.size

  cells.copy_from(@cells)
  for i, rock in rocks { @outcrops[i].lay(edit cells, @bed, rock) }
}

fn lie_at(place: Point, drifts: [Disc], seed: u64) -> Lie {
  (x, y) = (place.x, place.y)
  swell = Noise { grid_spacing: 17.0, seed, octaves: 5, gain: 0.38 }.sample(x, y)
  dust = Noise { grid_spacing: 11.0, seed: seed + 1, octaves: 4, gain: 0.6 }.sample(x + y, y * 2.0)
  meander = Noise { grid_spacing: 4.5, seed: seed + 2, octaves: 3, gain: 0.35 }.sample(x, y)
  soft = softness(drifts, place)
  heaped = soft * soft * (3.0 - 2.0 * soft)
  Lie {
    level: 0.16 * swell + 0.07 * heaped,
    softness: soft,
    dust: (0.35 + dust).clamp(0.0, 1.0),
    ripple_phase: place.dot(point(1.9, 0.9)) + 1.3 * meander,
    ripple_height: 0.024 * heaped + 0.012 * max(0.0, -dust),
  }
}

fn lie_between(lies: [Lie], x: Int, y: Int) -> Lie {
  i = y / coarseness * coarse_width + x / coarseness
  (across, down) = (F64(x % coarseness) / F64(coarseness), F64(y % coarseness) / F64(coarseness))
  upper = lies[i] * (1.0 - across) + lies[i + 1] * across
  lower = lies[i + coarse_width] * (1.0 - across) + lies[i + coarse_width + 1] * across
  upper * (1.0 - down) + lower * down
}

// Firm ground is pale and gritty, and a drift is dark, fine and rippled.
fn ground_cell(lie: Lie, grain: F64) -> Cell {
  crest = (2.0 * (lie.ripple_phase - lie.ripple_phase.floor()) - 1.0).powi(2)
  grit = (0.0007 * grain + if grain > 0.997 { 0.009 } else { 0.0 }) * (1.0 - 0.8 * lie.softness)
  color = firm_color.mix(dust_color, lie.dust).mix(drift_color, lie.softness)
  Cell(lie.level + (crest - 0.33) * lie.ripple_height + grit, color * (1.0 + 0.025 * grain))
}

// A number from -1 to 1 that has nothing to do with its neighbors'.
pub fn grain_at(cell: Int) -> F64 {
  var hash = u32(cell) *% 0x9e3779b1
  hash = (hash ^ (hash >> 15)) *% 0x85ebca6b
  hash = (hash ^ (hash >> 13)) *% 0xc2b2ae35
  F64(hash >> 16) / 32767.5 - 1.0
}
