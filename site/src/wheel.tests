// The pressure under the axle after each centimeter, for a tread with one cleat.
fn pressures(centimeters: Int, slip: Slip) -> List<Int> {
  tread = Tread.drawn_by((column, _) => column == 10)
  var wheel = Wheel {}, felt = List<Int>()
  for _ in 0..centimeters {
    wheel.roll(10_000, slip)
    felt.push(wheel.pressure(tread, 0, 0))
  }

  felt
}

fn mark_starts(felt: [Int]) -> List<Int> {
  List.filled_by(felt.size, i => i).filter(i => i > 0 and felt[i] > 0 and felt[i - 1] == 0)
}

test "on firm ground a cleat leaves a sharp mark of 5 cm, every 3.2 m" {
  felt = pressures(960, 0)
  expect mark_starts(felt) == [49, 369, 689]
  expect felt.filter(pressure => pressure > 0) == List.filled(15, 100)
}

test "at half slip the marks are twice as far apart, and smeared" {
  felt = pressures(1280, 50)
  expect mark_starts(felt) == [79, 719]
  expect felt.filter(pressure => pressure > 0) == List.filled(60, 33)
}

test "backing up undoes rolling forward" (travel: i32, slip: Slip) {
  var wheel = Wheel {}
  wheel.roll(travel, slip)
  wheel.roll(-Int(travel), slip)
  expect wheel.turned == 0
}

test "a meter of ground turns a wheel by what it doesn't skid, and standing there doesn't" {
  (slip, turned) = each((0, 1_000_000), (1, 990_000), (30, 700_000), (60, 400_000))
  var wheel = Wheel {}
  wheel.roll(meter, slip)
  expect wheel.turned == turned
  wheel.roll(0, slip)
  expect wheel.turned == turned
}
