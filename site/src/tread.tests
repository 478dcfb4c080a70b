// The columns from `from` up to `to`, with a line of text for each row.
pub fn picture(tread: Tread, from: Int, to: Int) -> List<Text> {
  List.filled_by(rows, row => {
    List.filled_by(to - from, i => if tread.has_cleat(from + i, row) { "#" } else { "." }).join("")
  })
}

test "a slanting line has no gaps" {
  var tread = Tread.blank()
  tread.set_line((5, 2), (0, 0), true)
  expect picture(tread, 0, 7)[..4] == ["##.....", "..##...", "....##.", "......."]
}

test "a line has both its ends, and a square for each step" (
  from: (Column, Row),
  to: (Column, Row),
) {
  var tread = Tread.blank()
  tread.set_line(from, to, true)
  expect tread.has_cleat(from.0, from.1) and tread.has_cleat(to.0, to.1)
  expect tread.cleat_count() == 1 + max((to.0 - from.0).abs(), (to.1 - from.1).abs())
}

test "inverting swaps cleats and gaps" (column: Column, row: Row) {
  var tread = Tread.blank()
  tread.set(column, row, true)
  expect not tread.inverted().has_cleat(column, row)
  expect tread.inverted().cleat_count() == 575
}
