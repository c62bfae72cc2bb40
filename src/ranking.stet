// How good an order of steps is, and how sure it is that no other is better.
import ./catalog { Metres, Procedure }

// Costs are compared field by field, so nothing makes up for more climbing. Orders that climb the
// same also descend the same, and do the same tasks, so travel times and the tasks' own steps are
// left out.
pub data Cost { climbed: Metres = 0, state_minutes: Int = 0, state_steps: Int = 0 }

pub Cost is Ordered

pub fn Cost.add(edit self, more: Cost) {
  @climbed += more.climbed
  @state_minutes += more.state_minutes
  @state_steps += more.state_steps
}

// Leaves out the climb to the step. Minutes only affect the order if the visit has a window.
pub fn step_cost(procedure: Procedure, step: Size, is_timed: Bool) -> Cost {
  if procedure.kind is :task { return Cost {} }
  Cost { state_minutes: if is_timed { procedure.steps[step].minutes() } else { 0 }, state_steps: 1 }
}

// Each case rules out all that those before it do.
pub type Certainty =
  | unsure       // Another order may climb less.
  | least_climb  // None climbs less.
  | best_order   // Nor does any climb the same in fewer minutes.

// `floor` is the least that any order could cost.
pub fn certainty_of(found: Cost, floor: Cost) -> Certainty {
  if floor.climbed != found.climbed { return :unsure }
  if floor.state_minutes != found.state_minutes { :least_climb } else { :best_order }
}

pub fn weakest(certainties: [Certainty]) -> Certainty {
  Certainty.all.first_where(certainty => certainties.has(certainty)) else :best_order
}
