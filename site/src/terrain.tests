import ./layout { Layout }

fn laid_out(terrain: Terrain, rocks: [Disc]) -> List<Cell> {
  var cells = List.filled(grid.size, Cell {})
  terrain.lay_out(edit cells, rocks)
  cells
}

test "every rock shows, and nothing like a rock shows where the rover may drive" {
  set_time_limit(120s)
  site = each(Site.all)
  (terrain, rocks) = (Terrain(site), site.rocks())
  var rock_cells = List.filled(rocks.size, 0)
  for i, cell in laid_out(terrain, rocks) {
    // No ripple is this high.
    if cell.height - terrain.bed[i] < 0.04 { continue }
    place = grid.middle_of(i % grid.width, i / grid.width)
    rock_cells[rocks.find_where(rock => rock.covers(place)) else panic("a stray rock")] += 1
  }

  for i, rock in rocks { expect F64(rock_cells[i]) > (rock.radius * 50.0).powi(2) }
}

// The cells that stand 4 cm or more above their bed, within a meter of a place, each way.
fn stone_round(terrain: Terrain, cells: [Cell], middle: Point) -> List<(Int, Int, Cell)> {
  (column, row) =
    ((middle.x * 50.0).round().to_int_clamped(), (middle.y * 50.0).round().to_int_clamped())
  var stone = List<(Int, Int, Cell)>()
  for down in -50..50 {
    for across in -50..50 {
      i = grid.index(column + across, row + down)
      height = cells[i].height - terrain.bed[i]
      if height >= 0.04 { stone.push((across, down, Cell { ..cells[i], height })) }
    }
  }

  stone
}

test "a moved rock has the same shape and colors, on firm ground or in a drift" {
  set_time_limit(120s)
  (terrain, start) = (Terrain(:jezero), Layout(:jezero))
  before = stone_round(terrain, laid_out(terrain, start.rocks()), point(37.6, 9.2))
  for (east, south) in [(640, 280), (-1000, 0), (-1410, 1030)] {
    rocks = start.moved(2, east, south).rocks()
    after = stone_round(terrain, laid_out(terrain, rocks), rocks[2].center)
    expect after.size == before.size and before.size > 2500
    for i, (across, down, cell) in before {
      expect (after[i].0, after[i].1, after[i].2.color()) == (across, down, cell.color())
      expect (after[i].2.height - cell.height).abs() < 1e-6
    }
  }
}

test "there's plain ground everywhere but on the rocks, even in the field's corners" {
  set_time_limit(120s)
  terrain = Terrain(:jezero)
  rocks = Layout(:jezero).moved(0, -999, -999).moved(1, 9999, 9999).moved(2, 641, 281).rocks()
  var rock_cells = List.filled(rocks.size, 0)
  for i, cell in laid_out(terrain, rocks) {
    if cell == terrain.cells[i] { continue }
    place = grid.middle_of(i % grid.width, i / grid.width)
    rock_cells[rocks.find_where(rock => rock.covers(place)) else panic("a stray rock")] += 1
  }

  expect rock_cells.all(count => count > 150)
}

test "rocks that overlap don't pile up, and the taller shows" {
  set_time_limit(120s)
  (terrain, start) = (Terrain(:jezero), Layout(:jezero))

  // Rock 1 goes half a meter east of rock 3, which is then taken away.
  together = start.moved(0, 3450, 460)
  (first, third) =
    (laid_out(terrain, together.moved(2, -1000, 0).rocks()), laid_out(terrain, start.rocks()))
  both = laid_out(terrain, together.rocks())
  for y in 400..520 {
    for x in 1820..1970 {
      i = grid.index(x, y)
      expect both[i].height == max(first[i].height, third[i].height)
    }
  }
}
