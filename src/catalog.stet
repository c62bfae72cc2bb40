// What the planners have described: tasks, states, and the visits that are due.

pub type Metres = Decimal(2)
pub type Height = Metres where -1000 <= it <= 1000

// The crew boards and leaves the turbine at this height.
pub const boarding_height: Height = 0

pub data Level { name: Text, height: Height }

pub type ItemKind = tool | consumable(unit: Text?)
pub data Item { name: Text, kind: ItemKind }

pub type Quantity = Decimal(3)

// The range leaves room to add up far more lines than fit in memory.
pub type StatedQuantity = Quantity where 0 < it <= 1_000_000
pub data Amount { item: Item, quantity: StatedQuantity }

// A position in a list of procedures.
pub type ProcedureId = Size

// That a state is fully entered, or else fully undone. Partway between, neither is in force.
pub data Need { state: ProcedureId, is_entered: Bool }

pub fn Need.opposite(self) -> Need { Need { state: @state, is_entered: not @is_entered } }

pub data Step { text: Text, level: Level, needs: List<Need> = [], uses: List<Amount> = [] }

pub type Steps = List<Step> where it.size > 0

// A state's steps form a cycle: the first `entering_steps` of them enter it, and the rest undo it.
pub type Kind = task | state(entering_steps: Size, opposite_name: Text)

// A task or a state. It's under way from its first step until its last, and all that it `holds`
// has to stay in force for that long. The tools that it `keeps`, such as a padlock, are in place
// for that long too, so no step can use them.
pub data Procedure {
  name: Text,
  kind: Kind,
  holds: List<Need> = [],
  keeps: List<Amount> = [],
  steps: Steps,
}

pub data Visit { turbine: Text, tasks: List<ProcedureId> }

pub data Catalog { procedures: List<Procedure>, visits: List<Visit> }

pub fn Procedure.all_needs(self) -> List<Need> {
  claim every need in @holds { result.has(need) }
  claim every step in @steps {
    every need in step.needs { result.has(need) }
  }

  @holds + @steps.flat_map(step => step.needs)
}

// Returns these needs and all that's in force with them, since an entered state holds others.
pub fn implied_needs(procedures: [Procedure], needs: [Need]) -> List<Need> {
  claim every need in needs { result.has(need) }
  claim every need in result {
    every held in held_with(procedures, need) { result.has(held) }
  }

  var found = List<Need>(), next = 0
  for need in needs { found.push_unique(need) }
  while next < found.size {
    invariant every at in 0..next {
      every held in held_with(procedures, found[at]) { found.has(held) }
    }

    for held in held_with(procedures, found[next]) { found.push_unique(held) }
    next += 1
  }

  found
}

fn held_with(procedures: [Procedure], need: Need) -> [Need] {
  if need.is_entered { procedures[need.state].holds } else { [] }
}

// Rivals are two tasks that need opposite states, at any of their steps, directly or not.
pub fn are_rivals(procedures: [Procedure], one: ProcedureId, other: ProcedureId) -> Bool {
  claim if one != other and procedures[one].kind is :task and procedures[other].kind is :task {
    every need in procedures[one].all_needs() {
      every theirs in procedures[other].all_needs() {
        if need.state == theirs.state and need.is_entered != theirs.is_entered { result }
      }
    }
  }

  if one == other or procedures[one].kind is not :task or procedures[other].kind is not :task {
    return false
  }

  others_needs = implied_needs(procedures, procedures[other].all_needs())
  implied_needs(procedures, procedures[one].all_needs())
    .any(need => others_needs.has(need.opposite()))
}
