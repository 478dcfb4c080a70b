// The ground with its tracks, and the picture of it. This runs as Wasm, where its millions of cells
// stay, and the page only gets the pixels that have changed.
import vectors { vec3 }
import ./chassis { reach }
import ./footprint { Depth }
import ./geometry { Disc, point }
import ./grid { Patch }
import ./light { Light, Picture }
import ./odometry { Frame }
import ./sand { Sand, frame_mark }
import ./sites { Site }
import ./sun { Sun }
import ./terrain { Cell, Terrain }
import ./tread { Tread }

// The soil far under the dust is darker by this share, and half as much at this many millimeters.
const darkening = vec3(0.72, 0.9, 0.8)
const half_dark_depth = 36.0

// `cells` is the terrain with its rocks and the sand's marks, apart from new ones in `unshaped`.
// `lit_by` is the sun of the last picture, or none if the next has to start afresh.
pub unique type Relief {
  terrain: Terrain,
  sand: Sand,
  cells: List<Cell>,
  light: Light,
  unshaped: Patch? = none,
  lit_by: Sun? = none,
}

export fn survey(site: Site) -> Relief {
  terrain = Terrain(site)
  var cells = List.filled(grid.size, Cell {})
  terrain.lay_out(edit cells, site.rocks())
  Relief { cells, terrain, sand: Sand(), light: Light() }
}

// Smooths the sand, and puts the site's rocks in these places.
export fn Relief.wipe(edit self, rocks: [Disc]) {
  @sand = Sand()
  @terrain.lay_out(edit @cells, rocks)
  (@unshaped, @lit_by) = (none, none)
}

export fn Relief.press(edit self, frames: [Frame], tread: Tread) {
  // Each cell has the mark of the last frame that touched it.
  claim every cell in 0..grid.size {
    every i, frame in frames {
      if frame_mark(frame, tread, cell) is some(depth)
          and every later in i + 1..frames.size { frame_mark(frames[later], tread, cell) is none } {
        @sand.depths[cell] == depth
      }
    }
  }

  // A cell that none of them touched is as it was.
  claim every cell in 0..grid.size {
    if every frame in frames { frame_mark(frame, tread, cell) is none } {
      @sand.depths[cell] == old @sand.depths[cell]
    }
  }

  for frame in frames {
    @sand.press_frame(frame, tread)
    changed = Patch.around(frame.step.pose.position, point(reach, reach))
    @unshaped = changed.joined(@unshaped else changed)
  }
}

fn Relief.reshape(edit self, patch: Patch) {
  for y in patch.top..patch.bottom {
    for x in patch.left..patch.right {
      depth = F64(@sand.depth_at(x, y) else continue)
      i = grid.index(x, y)
      color = @terrain.cells[i].color() * (1.0 - darkening * (depth / (depth + half_dark_depth)))
      @cells[i] = Cell(F64(@terrain.bed[i]) - depth / 1000.0, color)
    }
  }
}

// The part of the picture that has changed since the last call, if any has.
export fn Relief.develop(edit self, sun: Sun) -> Picture? {
  changed = @unshaped.take()
  if changed is some(patch) { @reshape(patch) }
  patch = if @lit_by == sun { try changed } else { grid.whole }
  @lit_by = sun
  @light.shine(@cells, sun, patch)
}
