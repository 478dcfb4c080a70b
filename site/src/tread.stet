// The pattern on a wheel, unrolled into a strip. Columns run round the rim, and rows run across it.

pub const columns = 64
pub const rows = 9

pub type Column = Int where 0 <= it < columns
pub type Row = Int where 0 <= it < rows

// A cleat is a raised square of the tread, which presses deeper than the rim around it.
pub data Tread { cleats: List<Bool> } where cleats.size == columns * rows

pub fn Tread.blank() -> Tread { Tread { cleats: List.filled(columns * rows, false) } }

pub fn Tread.drawn_by(has_cleat: fn(Column, Row) -> Bool) -> Tread {
  var tread = Tread.blank()
  for column in 0..columns {
    for row in 0..rows { tread.set(column, row, has_cleat(column, row)) }
  }

  tread
}

pub fn Tread.has_cleat(self, column: Column, row: Row) -> Bool { @cleats[column * rows + row] }

pub fn Tread.cleat_count(self) -> Int { @cleats.count(is_cleat => is_cleat) }

pub fn Tread.set(edit self, column: Column, row: Row, is_cleat: Bool) {
  // The wheel's claims read a tread by `has_cleat`, so no two squares may share an answer.
  claim every x: Column {
    every y: Row {
      @has_cleat(x, y) == if x == column and y == row { is_cleat } else { old @has_cleat(x, y) }
    }
  }

  @cleats[column * rows + row] = is_cleat
}

// Sets every square on a straight line, so that a quick stroke of the pointer leaves no gaps.
pub fn Tread.set_line(edit self, from: (Column, Row), to: (Column, Row), is_cleat: Bool) {
  steps = max(1, max((to.0 - from.0).abs(), (to.1 - from.1).abs()))
  for step in 0..=steps {
    @set(part_way(from.0, to.0, step, steps), part_way(from.1, to.1, step, steps), is_cleat)
  }
}

// The whole number that's nearest to `step / steps` of the way.
fn part_way(from: Int, to: Int, step: Int, steps: Int) -> Int {
  (from * (steps - step) + to * step + steps / 2) / steps
}

pub fn Tread.inverted(self) -> Tread {
  Tread.drawn_by((column, row) => not @has_cleat(column, row))
}
