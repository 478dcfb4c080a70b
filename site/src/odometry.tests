import math { pi, tau }
import ./chassis { Move }
import ./geometry { Pose, disc, point }
import ./route { Route }

// The frames of some moves, on ground with no rocks.
pub fn drive(x: F64, y: F64, heading: F64, moves: [Move], drifts: [Disc] = []) -> List<Frame> {
  var route = Route([], Pose { position: point(x, y), heading })
  for move in moves { expect route.drive(move) }
  frames_of(route.steps, drifts)
}

fn revolutions(move: Move, drifts: [Disc] = []) -> Text {
  frames = drive(0.0, 0.0, 0.0, [move], drifts)
  frames[frames.size - 1].wheels.map(wheel => (F64(wheel.turned) / 3.2e6).to_fixed(2)).join(" ")
}

expect revolutions(:arc(16.0, 0.0)) == "5.00 5.00 5.00 5.00 5.00 5.00"
expect revolutions(:arc(16.0, 0.0), [disc(8.0, 0.0, 40.0)]) == "2.00 2.00 2.00 2.00 2.00 2.00"

test "on a bend each wheel turns at its own rate" {
  // For a half circle that's pi times the wheel's distance from the bend's center, over 3.2 m.
  expect revolutions(:arc(4.0 * pi, 0.25)) == "5.04 3.27 5.48 2.38 4.74 3.47"
}

expect revolutions(:spin(tau)) == "3.24 -3.24 3.10 -3.10 2.71 -2.71"

test "only the wheels that are in a drift slip" {
  // This drift's wavy edge runs between the right rear wheel and the two ahead of it.
  frames = drive(0.0, 0.0, 0.0, [:arc(0.1, 0.0)], [disc(0.0, 10.0, 8.9)])
  expect Hub.all.filter(hub => frames[1].wheel(hub).slip > 0) == [:front_right, :middle_right]
}

test "in a drift, the wheels don't turn while they swivel, and skid both ways on the spot" {
  drifts = [disc(0.0, 0.0, 40.0)]
  swivels =
    drive(0.0, 0.0, 0.0, [:spin(tau)], drifts).filter(it => it.step.action is :swivel(_, _, _))
  expect swivels.size == 18
  expect swivels.all(frame => frame.wheels == [Wheel { turned: 0, slip: 60 }; 6])
  expect revolutions(:spin(tau), drifts) == "1.30 -1.30 1.24 -1.24 1.08 -1.08"
}
