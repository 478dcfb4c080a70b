// A drive, cut into short steps. The rover is only ever drawn at a step, and only presses the sand
// at one, so what holds for every step holds for the whole picture.
import math { pi }
import ./chassis { Hub, Move, reach }
import ./geometry { Disc, Point, Pose, distance, shortest_turn }

// No wheel goes farther than this in one step, in meters.
pub const longest_step = 0.05

// The wheels steer by up to this angle as they roll. For more, the rover stops to swivel them,
// since a wheel's edge would swing farther in one step than its footprint is long.
const largest_rolling_swivel = 0.09
const swivel_per_step = 0.06

const flight_steps = 90

pub type Action =
  | rest
  | roll(Move)
  | swivel(from: Move, to: Move, share: F64)
  // The sky crane carries the rover between lines. It's at its highest at 1.
  | fly(height: F64)

// `meters` and `spins` are totals for the route so far.
pub data Step { pose: Pose, action: Action = :rest, meters: F64 = 0.0, spins: Int = 0 }

pub fn Step.steering(self, hub: Hub) -> F64 {
  match @action {
    :rest | :fly(_) => 0.0
    :roll(move) => move.steering(hub)
    :swivel(from, to, share) => from.steering(hub) * (1.0 - share) + to.steering(hub) * share
  }
}

pub fn has_room(position: Point, rocks: [Disc]) -> Bool {
  rocks.all(rock => distance(position, rock.center) >= rock.radius + reach)
}

pub type Route { pub readonly rocks: List<Disc>, pub readonly steps: List<Step> }
  // The rover is never left in the air.
  claim @steps.size > 0 and @steps[@steps.size - 1].action is not :fly(_)
  // Whenever the rover is on the ground, every rock is out of its reach.
  claim every step in @steps {
    step.action is :fly(_) or every rock in @rocks {
      distance(step.pose.position, rock.center) >= rock.radius + reach
    }
  }

pub fn Route.new(take rocks: List<Disc>, start: Pose) -> Route {
  require has_room(start.position, rocks)

  Route { rocks, steps: [Step { pose: start }] }
}

pub fn Route.end(self) -> Step { @steps[@steps.size - 1] }

// It's among the same rocks, and any new steps come after all of the earlier route's.
pub spec fn Route.extends(self, earlier: Route) -> Bool {
  identical(@rocks, earlier.rocks)
    and @steps.size >= earlier.steps.size
    and every i, step in earlier.steps { identical(@steps[i], step) }
}

// Returns false, and goes nowhere, if any of the move would come too near a rock.
pub fn Route.drive(edit self, move: Move) -> Bool {
  claim if result { @extends(old self) } else { identical(self, old self) }

  // A drive can't get past the rocks by passing for a flight.
  claim every i in old @steps.size..@steps.size { @steps[i].action is :roll(_) | :swivel(_, _, _) }

  @add_if_clear(swivel_steps(@end(), move) + rolling_steps(@end(), move))
}

// Returns false, and goes nowhere, if there's no room to land.
pub fn Route.fly_to(edit self, landing: Pose) -> Bool {
  claim result == has_room(landing.position, @rocks)
  claim if result { @extends(old self) } else { identical(self, old self) }
  claim if result { identical(@end().pose, landing) }
  claim every i in old @steps.size..@steps.size { @steps[i].action is :fly(_) | :rest }

  @add_if_clear(flying_steps(@end(), landing))
}

// Forgets all but the first `count` steps.
pub fn Route.cut_back(edit self, count: Int) {
  proved require 0 < count <= @steps.size and @steps[count - 1].action is not :fly(_)

  @steps.truncate(count)
}

fn Route.add_if_clear(edit self, steps: [Step]) -> Bool {
  proved require steps.is_empty() or steps[steps.size - 1].action is not :fly(_)

  claim identical(@steps, if result { old @steps + steps } else { old @steps })

  is_clear = steps.all(step => step.action is :fly(_) or has_room(step.pose.position, @rocks))
  if is_clear { @steps.extend(steps) }
  is_clear
}

fn swivel_steps(start: Step, move: Move) -> List<Step> {
  angle = largest(hub => move.steering(hub) - start.steering(hub))
  if angle <= largest_rolling_swivel { return [] }
  previous = match start.action {
    :roll(last) | :swivel(_, last, _) => last
    :rest | :fly(_) => Move.arc(0.0, 0.0)
  }

  spread(angle / swivel_per_step, share => Step { ..start, action: :swivel(previous, move, share) })
}

fn rolling_steps(start: Step, move: Move) -> List<Step> {
  count = (largest(hub => move.travel(hub)) / longest_step).ceil()
  (meters, spins) = match move {
    :arc(length, _) => (length, 0)
    :spin(_) => (0.0, 1)
  }

  spread(count, share => Step {
    pose: move.part(share).end(start.pose),
    action: :roll(move.part(1.0 / count)),
    meters: start.meters + meters * share,
    spins: start.spins + spins,
  })
}

fn flying_steps(start: Step, landing: Pose) -> List<Step> {
  turn = shortest_turn(landing.heading - start.pose.heading)
  flight = spread(F64(flight_steps), share => {
    eased = (1.0 - (share * pi).cos()) / 2.0
    position = start.pose.position.mix(landing.position, eased)
    pose = Pose { position, heading: start.pose.heading + turn * eased }
    Step { ..start, pose, action: :fly((share * pi).sin()) }
  })

  flight + [Step { ..start, pose: landing, action: :rest }]
}

fn largest(measure: fn(Hub) -> F64) -> F64 {
  var most = 0.0
  for hub in Hub.all { most = max(most, measure(hub).abs()) }
  most
}

// At least this many steps, each made from the share of the way at which it ends.
fn spread(least_count: F64, step_at: fn(F64) -> Step) -> List<Step> {
  count = least_count.ceil().to_int() else panic("a move has a finite length")
  List.filled_by(count, i => step_at(F64(i + 1) / F64(count)))
}
