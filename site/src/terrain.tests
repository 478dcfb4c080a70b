test "every rock shows, and nothing like a rock shows where the rover may drive" {
  set_time_limit(120s)
  site = each(Site.all)
  (terrain, rocks) = (Terrain(site), site.rocks())
  var rock_cells = List.filled(rocks.size, 0)
  for i, cell in terrain.cells {
    // No ripple is this high.
    if cell.height - terrain.bed[i] < 0.04 { continue }
    place = grid.middle_of(i % grid.width, i / grid.width)
    rock_cells[rocks.find_where(rock => rock.covers(place)) else panic("a stray rock")] += 1
  }

  for i, rock in rocks { expect F64(rock_cells[i]) > (rock.radius * 50.0).powi(2) }
}

expect F64(grid.width) == sites.field_width * grid.cells_per_meter
expect F64(grid.height) == sites.field_height * grid.cells_per_meter
