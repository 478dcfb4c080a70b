// Turns heights into a picture, by shading each slope and casting shadows.
import vectors { vec3 }
import ./geometry { Point }
import ./grid { Patch, cells_per_meter }
import ./sun { Sun }
import ./terrain { Cell, Color }

const sky_light = vec3(0.085, 0.085, 0.17)
const low_sunlight = vec3(1.0, 0.86, 0.7)
const high_sunlight = vec3(0.9, 0.97, 0.95)

// A shadow's edge fades over this much height, in meters.
const penumbra = 0.012

// Sunlight is looked up in a table of this many levels, and flat ground is near `flat_level`.
const levels = 1024
const flat_level = 300.0

// `ceilings` has, for each cell, the height above which the sun can be seen from there.
pub type Light { ceilings: List<F32> }

pub fn Light.new() -> Light { Light { ceilings: List.filled(grid.size, 0.0) } }

// Returns the patch's pixels, with four bytes for each. The cells between it and the sun have to
// have been lit by the same sun already, since their shadows fall into it.
pub fn Light.shine(edit self, cells: [Cell], sun: Sun, patch: Patch) -> List<u8> {
  @cast_shadows(cells, sun, patch)
  (tints, toward, slope) = (tints_of(sun), sun.toward(), sun.slope())

  // The eye adjusts to a low sun, though not completely.
  exposure = flat_level / (slope + 0.02)
  var pixels = List.filled(patch.width() * patch.height() * 4, u8(255)), at = 0
  for y in patch.top..patch.bottom {
    for x in patch.left..patch.right {
      i = grid.index(x, y)
      rise = rise_at(cells, x, y)
      facing = max(0.0, slope - rise.dot(toward)) / (1.0 + rise.length_squared()).sqrt()
      unshaded = max(0.0, 1.0 - F64(@ceilings[i] - cells[i].height) / penumbra)
      lit = Cell(
        0.0,
        cells[i].color() * tints[(facing * unshaded * exposure).to_int_clamped(0, levels - 1)],
      )
      (pixels[at], pixels[at + 1], pixels[at + 2]) = (lit.red, lit.green, lit.blue)
      at += 4
    }
  }

  pixels
}

// Sweeps away from the sun, so that each cell can take its ceiling from the two neighbors that its
// ray passes between. A long shadow then costs no more than a short one.
fn Light.cast_shadows(edit self, cells: [Cell], sun: Sun, patch: Patch) {
  toward = sun.toward()
  (side_x, side_y) = (if toward.x < 0.0 { -1 } else { 1 }, if toward.y < 0.0 { -1 } else { 1 })
  diagonal = grid.index(side_x, side_y)
  straight = if toward.x.abs() > toward.y.abs() {
    grid.index(side_x, 0)
  } else {
    grid.index(0, side_y)
  }

  major = toward.max_abs_component()
  lean = F32(min(toward.x.abs(), toward.y.abs()) / major)
  drop = F32(sun.slope() / major / cells_per_meter)
  for row in 0..patch.height() {
    y = if side_y < 0 { patch.top + row } else { patch.bottom - 1 - row }
    for column in 0..patch.width() {
      x = if side_x < 0 { patch.left + column } else { patch.right - 1 - column }
      i = grid.index(x, y)
      var ceiling = cells[i].height
      if grid.whole.has(x + side_x, y + side_y) {
        passing = @ceilings[i + straight] * (1.0 - lean) + (@ceilings[i + diagonal] * lean - drop)
        if passing > ceiling { ceiling = passing }
      }

      @ceilings[i] = ceiling
    }
  }
}

// How steeply the ground rises to the east and to the south.
fn rise_at(cells: [Cell], x: Int, y: Int) -> Point {
  (west, east) = (grid.index(max(x - 1, 0), y), grid.index(min(x + 1, grid.width - 1), y))
  (north, south) = (grid.index(x, max(y - 1, 0)), grid.index(x, min(y + 1, grid.height - 1)))
  (across, down) =
    (cells[east].height - cells[west].height, cells[south].height - cells[north].height)
  geometry.point(F64(across), F64(down)) * (cells_per_meter / 2.0)
}

// What to multiply a color by at each level of sunlight. A low sun is warmer.
fn tints_of(sun: Sun) -> List<Color> {
  sunlight = low_sunlight.mix(high_sunlight, min(1.0, F64(sun.elevation) / 45.0))
  List.filled_by(levels, level => {
    strength = F64(level) / flat_level
    softened = 1.3 * strength / (1.0 + 0.3 * strength)
    (sky_light + sunlight * softened).map(linear => linear.pow(1.0 / 2.2))
  })
}
