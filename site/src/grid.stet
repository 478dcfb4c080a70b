// The field is divided into square cells, which are stored row by row.
import ./field { meters_across, meters_down }
import ./geometry { Point, point }

const cells_in_a_meter = 50

pub const cells_per_meter = F64(cells_in_a_meter)
pub const width = meters_across * cells_in_a_meter
pub const height = meters_down * cells_in_a_meter
pub const size = width * height

pub fn index(x: Int, y: Int) -> Int { y * width + x }

pub fn middle_of(x: Int, y: Int) -> Point { point(F64(x) + 0.5, F64(y) + 0.5) / cells_per_meter }

// A rectangle of cells, which stops short of `right` and `bottom`.
pub data Patch { left: Int, top: Int, right: Int, bottom: Int }
  where 0 <= left <= right <= width and 0 <= top <= bottom <= height

pub const whole = Patch { left: 0, top: 0, right: width, bottom: height }

// Within 1,000 km of the field, rounding is far too small to move a place into another cell.
pub fn is_nearby(place: Point) -> Bool { place.x.abs() <= 1e6 and place.y.abs() <= 1e6 }

// Whether the middle of a row or a column is within `extent` of `center`, or a millimeter more.
pub spec fn is_within(cell: Int, center: F64, extent: F64) -> Bool {
  ((F64(cell) + 0.5) / cells_per_meter - center).abs() <= extent + 0.001
}

// The cells of the field that are within `extent` of a place, each way.
pub fn Patch.around(center: Point, extent: Point) -> Patch {
  claim if is_nearby(center) and is_nearby(extent) {
    every y in 0..height {
      every x in 0..width {
        if is_within(x, center.x, extent.x) and is_within(y, center.y, extent.y) {
          result.has(x, y)
        }
      }
    }
  } by {
    rounds_outward(center.x, extent.x, width)
    rounds_outward(center.y, extent.y, height)
  }

  (low, high) = ((center - extent) * cells_per_meter, (center + extent) * cells_per_meter)
  (left, top) = (low.x.to_int_clamped(0, width), low.y.to_int_clamped(0, height))
  right = high.x.ceil().to_int_clamped(left, width)
  Patch { left, top, right, bottom: high.y.ceil().to_int_clamped(top, height) }
}

proof fn rounds_outward(center: F64, extent: F64, count: Int) {
  require center.abs() <= 1e6, extent.abs() <= 1e6, 0 <= count <= width

  spec first = ((center - extent) * cells_per_meter).to_int_clamped(0, count)
  spec end = ((center + extent) * cells_per_meter).ceil().to_int_clamped(first, count)
  claim every cell in 0..count {
    if is_within(cell, center, extent) { first <= cell < end }
  } by {
    prove (center - extent) * cells_per_meter <= F64(cell) + 0.75
    prove (center + extent) * cells_per_meter >= F64(cell) + 0.25
  }
}

pub fn Patch.has(self, x: Int, y: Int) -> Bool { @left <= x < @right and @top <= y < @bottom }

pub fn Patch.width(self) -> Int { @right - @left }

pub fn Patch.height(self) -> Int { @bottom - @top }

// The smallest patch that has both in it.
pub fn Patch.joined(self, other: Patch) -> Patch {
  Patch {
    left: min(@left, other.left),
    top: min(@top, other.top),
    right: max(@right, other.right),
    bottom: max(@bottom, other.bottom),
  }
}

pub fn Patch.grown_by(self, cells: Size) -> Patch {
  Patch {
    left: max(@left - cells, 0),
    top: max(@top - cells, 0),
    right: min(@right + cells, width),
    bottom: min(@bottom + cells, height),
  }
}
