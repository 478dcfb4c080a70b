// Turns heights into a picture, by shading each slope and casting shadows.
import vectors { vec2, vec3 }
import ./grid { Patch, cells_per_meter }
import ./sun { Sun }
import ./terrain { Cell }

const sky_light = vec3(0.085, 0.085, 0.17)
const low_sunlight = vec3(1.0, 0.86, 0.7)
const high_sunlight = vec3(0.9, 0.97, 0.95)

// A shadow's edge fades over this much height, in meters.
const penumbra = 0.012

// The shadows of a track seldom reach past this many cells.
const shadow_margin = 16

// Sunlight is looked up in a table of this many levels, and flat ground is near `flat_level`.
const levels = 1024
const flat_level = 300.0

// What to multiply each part of a color by, in 256ths.
data Tint { red: u16, green: u16, blue: u16 }

// `ceilings` has, for each cell, the height above which the sun can be seen from there.
pub type Light { ceilings: List<F32> }

pub fn Light.new() -> Light { Light { ceilings: List.filled(grid.size, 0.0) } }

// `pixels` has four bytes for each cell of the patch.
pub data Picture { patch: Patch, pixels: List<u8> }

// Lights the cells that have changed, and as many more as their shadows fall on. The rest have to
// have been lit by the same sun already.
pub fn Light.shine(edit self, cells: [Cell], sun: Sun, changed: Patch) -> Picture {
  var patch = changed.grown_by(shadow_margin)
  while @cast_shadows(cells, sun, patch) and patch != grid.whole {
    patch = patch.grown_by(shadow_margin)
  }

  tints = tints_of(sun)
  line_size = patch.width() * 4
  var pixels = List.filled(line_size * patch.height(), u8(255))
  for y in patch.top..patch.bottom {
    start = (y - patch.top) * line_size
    @shade_line(cells, sun, tints, patch.left, y, edit pixels[start..start + line_size])
  }

  Picture { patch, pixels }
}

// This is the page's busiest loop, so it works in F32s and whole numbers.
fn Light.shade_line(
  self,
  cells: [Cell],
  sun: Sun,
  tints: [Tint],
  left: Int,
  y: Int,
  edit pixels: [u8],
) {
  (above, below) = (line_of(cells, max(y - 1, 0)), line_of(cells, min(y + 1, grid.height - 1)))
  (line, ceilings) = (line_of(cells, y), line_of(@ceilings, y))
  (toward, slope) = (sun.toward().to_f32(), F32(sun.slope()))

  // The eye adjusts to a low sun, though not completely.
  exposure = F32(flat_level) / (slope + 0.02)
  for x in left..left + pixels.size / 4 {
    across = line[min(x + 1, grid.width - 1)].height - line[max(x - 1, 0)].height
    rise = vec2(across, below[x].height - above[x].height) * F32(cells_per_meter / 2.0)
    facing = (slope - rise.dot(toward)) / (1.0 + rise.length_squared()).sqrt()
    unshaded = 1.0 - (ceilings[x] - line[x].height) * F32(1.0 / penumbra)
    level = if unshaded > 0.0 { facing * unshaded * exposure } else { 0.0 }
    tint = tints[level.to_int_clamped(0, levels - 1)]
    (red, green, blue) = (
      tinted(line[x].red, tint.red),
      tinted(line[x].green, tint.green),
      tinted(line[x].blue, tint.blue),
    )
    pixels.store_le32((x - left) * 4, red | (green << 8) | (blue << 16) | 0xff000000)
  }
}

fn line_of<T>(items: [T], y: Int) -> [T] { items[y * grid.width..(y + 1) * grid.width] }

fn tinted(color: u8, tint: u16) -> u32 { min(255, (u32(color) * tint) >> 8) }

// Sweeps away from the sun, so that each cell can take its ceiling from the two neighbors that its
// ray passes between. A long shadow then costs no more than a short one. Returns whether a change
// has reached the patch's far edge.
fn Light.cast_shadows(edit self, cells: [Cell], sun: Sun, patch: Patch) -> Bool {
  toward = sun.toward()
  (side_x, side_y) = (if toward.x < 0.0 { -1 } else { 1 }, if toward.y < 0.0 { -1 } else { 1 })
  diagonal = grid.index(side_x, side_y)
  straight = if toward.x.abs() > toward.y.abs() {
    grid.index(side_x, 0)
  } else {
    grid.index(0, side_y)
  }

  major = toward.max_abs_component()
  lean = F32(min(toward.x.abs(), toward.y.abs()) / major)
  drop = F32(sun.slope() / major / cells_per_meter)
  var spills = false
  for row in 0..patch.height() {
    y = if side_y < 0 { patch.top + row } else { patch.bottom - 1 - row }
    for column in 0..patch.width() {
      x = if side_x < 0 { patch.left + column } else { patch.right - 1 - column }
      i = grid.index(x, y)
      var ceiling = cells[i].height
      if grid.whole.has(x + side_x, y + side_y) {
        passing = @ceilings[i + straight] * (1.0 - lean) + (@ceilings[i + diagonal] * lean - drop)
        if passing > ceiling { ceiling = passing }
      }

      is_edge = row == patch.height() - 1 or column == patch.width() - 1
      if is_edge and ceiling != @ceilings[i] { spills = true }
      @ceilings[i] = ceiling
    }
  }

  spills
}

// The tint for each level of sunlight. A low sun is warmer.
fn tints_of(sun: Sun) -> List<Tint> {
  sunlight = low_sunlight.mix(high_sunlight, min(1.0, F64(sun.elevation) / 45.0))
  List.filled_by(levels, level => {
    strength = F64(level) / flat_level
    softened = 1.3 * strength / (1.0 + 0.3 * strength)
    light = sky_light + sunlight * softened
    Tint { red: on_screen(light.x), green: on_screen(light.y), blue: on_screen(light.z) }
  })
}

// A screen's values aren't in proportion to the light that it gives.
fn on_screen(light: F64) -> u16 { u16((light.pow(1.0 / 2.2) * 256.0).to_int_clamped(0, 1024)) }
