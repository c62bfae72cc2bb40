// How good an order of steps is.
import ./catalog { Metres }

// Costs are compared field by field, so nothing makes up for more climbing. Orders that climb the
// same also descend the same, and do the same tasks, so only their states' minutes and steps can
// differ. Unless the visit has a window its minutes count as 0, so that they can't affect the
// order.
pub data Cost { climbed: Metres = 0, state_minutes: Int = 0, state_steps: Int = 0 }

pub Cost is Ordered
