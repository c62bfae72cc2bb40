// What the planners have described: tasks, states, and the visits that are due.
part proofs/catalog

pub type Metres = Decimal(2)
pub type Height = Metres where -1000 <= it <= 1000

// The crew boards and leaves the turbine at this height.
pub const boarding_height: Height = 0

// Every step on a level has its `needs`. Passing it on the way to another needs nothing.
pub data Level { name: Text, height: Height, needs: List<Need> = [] }

pub type ItemKind = tool | consumable(unit: Text?)
pub data Item { name: Text, kind: ItemKind }

pub fn Item.unit(self) -> Str? {
  if @kind is :consumable(some(unit)) { unit } else { none }
}

pub type Quantity = Decimal(3)

// The range leaves room to add up far more lines than fit in memory.
pub type StatedQuantity = Quantity where 0 < it <= 1_000_000
pub data Amount { item: Item, quantity: StatedQuantity } where can_issue(item, quantity)

// The store can only measure out a fraction of something that has a unit.
pub fn can_issue(item: Item, quantity: Quantity) -> Bool {
  item.kind is :consumable(some(_)) or quantity % 1 == 0
}

// A position in a list of procedures.
pub type ProcedureId = Size

// That a state is fully entered, or else fully undone. Partway between, neither is in force.
pub data Need { state: ProcedureId, is_entered: Bool }

pub fn Need.opposite(self) -> Need { Need { state: @state, is_entered: not @is_entered } }

pub type Minutes = Int where 1 <= it <= 1440

pub data Step {
  text: Text,
  level: Level,
  needs: List<Need> = [],
  uses: List<Amount> = [],
  takes: Minutes? = none,
}

pub fn Step.all_needs(self) -> List<Need> { @needs + @level.needs }

pub fn Step.minutes(self) -> Minutes {
  @takes else panic("a visit with a window has a time for every step")
}

pub type Steps = List<Step> where it.size > 0

// A state's steps form a cycle: the first `entering_steps` of them enter it, and the rest undo it.
pub type Kind = task | state(entering_steps: Size, opposite_name: Text)

// A task or a state. It's under way from its first step until its last, and all that it `holds`
// has to stay in force for that long. The tools that it `keeps`, such as a padlock, are in place
// for that long too, so no step can use them.
pub data Procedure {
  name: Text,
  kind: Kind,
  holds: List<Need> = [],
  keeps: List<Amount> = [],
  steps: Steps,
}
  where kind is not :state(entering_steps, _) or 0 < entering_steps < steps.size,
    keeps.all(amount => amount.item.kind is :tool)

// Minutes after midnight.
pub type ClockTime = Int where 0 <= it < 24 * 60

// Seconds for each metre.
pub type Pace = Int where 1 <= it <= 600

// A crew that's still on the turbine after `due` has begun its break by then.
pub data Meal { minutes: Minutes, due: ClockTime }

// When the crew may be on the turbine, how fast it moves there, and when it has to eat.
pub data Window {
  opens: ClockTime,
  closes: ClockTime,
  ascent: Pace,
  descent: Pace,
  meal: Meal? = none,
} where opens < closes, meal is not some(given) or opens <= given.due <= closes

// The tasks are listed most urgent first. Those in `musts` may not be deferred.
pub data Visit {
  turbine: Text,
  tasks: List<ProcedureId>,
  musts: List<ProcedureId> = [],
  window: Window? = none,
} where musts.all(task => tasks.has(task))

pub data Catalog { procedures: List<Procedure>, visits: List<Visit> }

pub fn Procedure.all_needs(self) -> List<Need> {
  claim every need: Need { result.has(need) == names(self, need) }

  @holds + @steps.flat_map(step => step.all_needs())
}

// Returns these needs and all that's in force with them, since an entered state holds others.
pub fn implied_needs(procedures: [Procedure], needs: [Need]) -> List<Need> {
  claim every need in needs { result.has(need) }
  claim every need in result {
    every held: Need {
      if brings(procedures, need, held) { result.has(held) }
    }
  }

  claim every at, need in result {
    needs.has(need) or any earlier in 0..at { brings(procedures, result[earlier], need) }
  }

  var found = List<Need>(), next = 0
  for need in needs { found.push_unique(need) }

  while next < found.size {
    invariant every at in 0..next {
      every held in held_with(procedures, found[at]) { found.has(held) }
    }

    brought = held_with(procedures, found[next])
    for index, held in brought {
      invariant every past in brought[..index] { found.has(past) }
      invariant every at, need in found {
        needs.has(need) or any earlier in 0..at { brings(procedures, found[earlier], need) }
      }

      found.push_unique(held)
    }

    next += 1
  }

  found
}

fn held_with(procedures: [Procedure], need: Need) -> [Need] {
  if need.is_entered { procedures[need.state].holds } else { [] }
}

// Rivals are two tasks that need opposite states, at any of their steps, directly or not.
pub fn are_rivals(procedures: [Procedure], one: ProcedureId, other: ProcedureId) -> Bool {
  claim result == need_opposite_states(procedures, one, other)

  if one == other or procedures[one].kind is not :task or procedures[other].kind is not :task {
    return false
  }

  own_needs = relied_on_by(procedures, procedures[one])
  others_needs = relied_on_by(procedures, procedures[other])
  own_needs.any(need => others_needs.has(need.opposite()))
}

fn relied_on_by(procedures: [Procedure], task: Procedure) -> List<Need> {
  claim every need: Need { result.has(need) == relies_on(procedures, task, need) }

  named = task.all_needs()
  found = implied_needs(procedures, named)
  prove every need: Need {
    if relies_on(procedures, task, need) { found.has(need) }
  } by {
    prove every links: Size {
      if relies_within(procedures, task, need, links) { found.has(need) }
    } by {
      nothing_is_missed(procedures, task, found, need, links)
    }
  }

  prove every at, need in found { relies_within(procedures, task, need, at) } by {
    nothing_is_added(procedures, task, found, at, at)
  }

  found
}

pub spec fn need_opposite_states(procedures: [Procedure], one: Int, other: Int) -> Bool {
  first = procedures.get(one) else return false
  second = procedures.get(other) else return false
  one != other and first.kind is :task and second.kind is :task and any need: Need {
    relies_on(procedures, first, need)
      and relies_on(procedures, second, Need { ..need, is_entered: not need.is_entered })
  }
}

// The procedure or one of its steps' levels names the need, or a state that brings it along,
// through any number of others.
pub spec fn relies_on(procedures: [Procedure], procedure: Procedure, need: Need) -> Bool {
  any links: Size { relies_within(procedures, procedure, need, links) }
}

spec fn relies_within(
  procedures: [Procedure],
  procedure: Procedure,
  need: Need,
  links: Int,
) -> Bool {
  decreases links

  names(procedure, need)
    or (links > 0 and any nearer: Need {
      brings(procedures, nearer, need) and relies_within(procedures, procedure, nearer, links - 1)
    })
}

spec fn names(procedure: Procedure, need: Need) -> Bool {
  procedure.holds.has(need)
    or any step in procedure.steps { step.needs.has(need) or step.level.needs.has(need) }
}

// Needing the hub hatch open brings needing the rotor locked. Needing it closed brings nothing.
pub spec fn brings(procedures: [Procedure], need: Need, held: Need) -> Bool {
  need.is_entered and procedures.get(need.state) is some(state) and state.holds.has(held)
}
