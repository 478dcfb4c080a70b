// Counts how far each of the six wheels has turned, at each step of a route.
import ./chassis { Hub }
import ./geometry { Disc }
import ./route { Step }
import ./sites { slip_at }
import ./wheel { Wheel, meter, most_slip }

// `wheels` is in the order of `Hub.all`.
pub data Frame { step: Step, wheels: [Wheel; 6] }

pub fn Frame.wheel(self, hub: Hub) -> Wheel { @wheels[Int(hub)] }

// A wheel that's pressing slips as the ground under its own hub does. It turns by what it doesn't
// skid of its own travel, and not at all in a swivel, a flight or a rest.
spec fn follows_from(before: Wheel, after: Wheel, step: Step, hub: Hub, drifts: [Disc]) -> Bool {
  ground = slip_at(drifts, step.pose.to_ground(hub.offset()))
  turn = after.turned - before.turned
  match step.action {
    :roll(move) => after.slip == ground
      and (100 * turn - (100 - ground) * micrometers(move.travel(hub))).abs() < 100
    :swivel(_, _, _) => after.slip == ground and turn == 0
    :rest | :fly(_) => after.slip == 0 and turn == 0
  }
}

spec fn wheels_before(frames: [Frame], i: Int) -> [Wheel; 6] {
  frames.get(i - 1)?.wheels else [Wheel {}; 6]
}

spec fn is_counted(frames: [Frame], drifts: [Disc]) -> Bool {
  every i, frame in frames {
    every hub: Hub {
      follows_from(wheels_before(frames, i)[Int(hub)], frame.wheel(hub), frame.step, hub, drifts)
    }
  }
}

pub fn frames_of(steps: [Step], drifts: [Disc]) -> List<Frame> {
  claim result.size == steps.size
  claim every i, frame in result { identical(frame.step, steps[i]) }
  claim is_counted(result, drifts)

  var wheels = [Wheel {}; 6], frames = List<Frame>()
  for step in steps {
    invariant is_counted(frames, drifts)
    invariant wheels == wheels_before(frames, frames.size)

    spec before = wheels
    for done, hub in Hub.all {
      invariant every other: Hub {
        (was, now) = (before[Int(other)], wheels[Int(other)])
        if Int(other) < done { follows_from(was, now, step, other, drifts) } else { now == was }
      }

      ground = slip_at(drifts, step.pose.to_ground(hub.offset()))
      match step.action {
        :roll(move) => wheels[Int(hub)].roll(micrometers(move.travel(hub)), ground)
        :swivel(_, _, _) => wheels[Int(hub)].roll(0, ground)
        :rest | :fly(_) => wheels[Int(hub)].roll(0, 0)
      }
    }

    frames.push(Frame { step, wheels })
  }

  frames
}

pub fn micrometers(meters: F64) -> Int {
  (meters * F64(meter)).round().to_int() else panic("a length is finite")
}
