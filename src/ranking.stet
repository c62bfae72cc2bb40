// How good an order of steps is, and how sure it is that no other is better.
import ./catalog { Metres }

// Costs are compared field by field, so nothing makes up for more climbing. Orders that climb the
// same also descend the same, and do the same tasks, so only their states' minutes and steps can
// differ. Unless the visit has a window its minutes count as 0, so that they can't affect the
// order.
pub data Cost { climbed: Metres = 0, state_minutes: Int = 0, state_steps: Int = 0 }

pub Cost is Ordered

// Each case rules out all that those before it do.
pub type Certainty =
  | unsure       // Another order may climb less.
  | least_climb  // None climbs less.
  | best_order   // Nor does any climb the same in fewer minutes.

// `floor` is the least that any order could cost.
pub fn certainty_of(found: Cost, floor: Cost) -> Certainty {
  if floor.climbed != found.climbed { return :unsure }
  if floor.state_minutes != found.state_minutes { :least_climb } else { :best_order }
}

pub fn weakest(certainties: [Certainty]) -> Certainty {
  Certainty.all.first_where(certainty => certainties.has(certainty)) else :best_order
}
