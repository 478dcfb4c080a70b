// How a wheel turns, and which part of its tread meets the ground. Lengths here are whole
// micrometers, so that no rounding builds up over a long drive.
import ./tread { Column, Row, Tread, columns }

pub const meter = 1_000_000
pub const column_length = 50_000
pub const circumference = columns * column_length

// The percentage of its travel for which a wheel skids and doesn't turn. It's 0 on firm ground.
pub const most_slip = 60
pub type Slip = Int where 0 <= it <= most_slip

// Each of these percentages of slip drags the cleats over one more column.
const slip_per_smeared_column = 30

// `turned` is how much of the rim has passed under the axle. It goes down in reverse.
pub data Wheel { turned: Int = 0, slip: Slip = 0 }

pub fn Wheel.roll(edit self, travel: Int, slip: Slip) {
  claim @slip == slip
  claim if slip == 0 { @turned == old @turned + travel }

  // Soft ground stretches the print, and never squeezes it or runs it backward.
  claim if slip > 0 and travel > 0 { old @turned <= @turned < old @turned + travel }
  claim if slip > 0 and travel < 0 { old @turned + travel < @turned <= old @turned }

  // It turns for the share of its travel that it doesn't skid, to within a micrometer.
  claim (100 * (@turned - old @turned) - (100 - slip) * travel).abs() < 100

  // So no ground locks a wheel that's moving, and none turns a wheel that's standing.
  claim (@turned - old @turned).abs() >= travel.abs() * 2 / 5
  claim if travel == 0 { @turned == old @turned }

  @turned += travel * (100 - slip) / 100
  @slip = slip
}

// The column that meets the ground this far ahead of the axle.
fn Wheel.column_at(self, ahead: Int) -> Column {
  (@turned + ahead).floor_mod(circumference) / column_length
}

// It's 1 or 0. The columns go on round the rim.
spec fn cleats_at(tread: Tread, column: Int, row: Row) -> Int {
  if tread.has_cleat(column.floor_mod(columns), row) { 1 } else { 0 }
}

// How hard the tread presses the ground this far ahead of the axle, from 0 between cleats to 100
// under one. A wheel that slips leaves a blend of neighboring columns.
pub fn Wheel.pressure(self, tread: Tread, ahead: Int, row: Row) -> Int {
  claim if @slip == 0 {
    result == if tread.has_cleat(@column_at(ahead), row) { 100 } else { 0 }
  }

  // A smear blends two columns, or three in the softest ground.
  spec under = @column_at(ahead)
  spec pair = cleats_at(tread, under, row) + cleats_at(tread, under + 1, row)
  claim if 0 < @slip <= 30 { result == 100 * pair / 2 }
  claim if @slip > 30 {
    result == 100 * (pair + cleats_at(tread, under + 2, row)) / 3
  }

  column = @column_at(ahead)
  smeared = @slip.ceil_div(slip_per_smeared_column)
  var cleats = if tread.has_cleat(column, row) { 1 } else { 0 }
  for offset in 1..=smeared {
    if tread.has_cleat((column + offset) % columns, row) { cleats += 1 }
  }

  100 * cleats / (smeared + 1)
}

// On firm ground, each revolution prints one copy of the tread. So after any number of whole
// circumferences, the next stretches of ground get each column once, in order and at its own
// length.
pub proof fn prints_one_copy_per_revolution(
  tread: Tread,
  wheel: Wheel,
  ahead: Int,
  revolutions: Int,
  column: Column,
  row: Row,
) {
  require (wheel.turned + ahead).abs() <= Int.max_value()
  require 0
    <= wheel.turned + ahead - revolutions * circumference - column * column_length
    < column_length
  require wheel.slip == 0
  claim wheel.pressure(tread, ahead, row) == if tread.has_cleat(column, row) { 100 } else { 0 }
}
