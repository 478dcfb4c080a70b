// Counts how far each of the six wheels has turned, at each step of a route.
import ./chassis { Hub }
import ./geometry { Disc }
import ./route { Step }
import ./sites { slip_at }
import ./wheel { Wheel, meter, most_slip }

// `wheels` is in the order of `Hub.all`.
pub data Frame { step: Step, wheels: [Wheel; 6] }

pub fn Frame.wheel(self, hub: Hub) -> Wheel { @wheels[Int(hub)] }

pub fn frames_of(steps: [Step], drifts: [Disc]) -> List<Frame> {
  var wheels = [Wheel {}; 6], frames = List<Frame>()
  for step in steps {
    for hub in Hub.all {
      ground = slip_at(drifts, step.pose.to_ground(hub.offset()))
      match step.action {
        :roll(move) => wheels[Int(hub)].roll(micrometers(move.travel(hub)), ground)
        :swivel(_, _, _) => wheels[Int(hub)].roll(0, ground)
        :rest | :fly(_) => wheels[Int(hub)].roll(0, 0)
      }
    }

    frames.push(Frame { step, wheels })
  }

  frames
}

pub fn micrometers(meters: F64) -> Int {
  (meters * F64(meter)).round().to_int() else panic("a length is finite")
}
