// The ring round each rock, which the page shows dotted.
import ./chassis { reach }
import ./geometry { Disc, Point }
import ./path { evenly_spaced }

// The rover cuts a bend slightly, so its line keeps this much farther from a rock than it has to.
const margin = 0.3

// The ground round a rock that a line may not cross.
pub fn keep_out(rock: Disc) -> Disc { Disc { ..rock, radius: rock.radius + reach + margin } }

pub fn enters_ring(line: [Point], rocks: [Disc]) -> Bool {
  evenly_spaced(line).any(place => rocks.any(rock => keep_out(rock).covers(place)))
}
