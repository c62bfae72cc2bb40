// What the planners have described: tasks, states, and the visits that are due.

pub type Metres = Decimal(2)
pub type Height = Metres where -1000 <= it <= 1000

// The crew boards and leaves the turbine at this height.
pub const boarding_height: Height = 0

pub data Level { name: Text, height: Height }

// A position in a list of procedures.
pub type ProcedureId = Size

// That a state is fully entered, or else fully undone. Partway between, neither is in force.
pub data Need { state: ProcedureId, is_entered: Bool }

pub fn Need.opposite(self) -> Need { Need { state: @state, is_entered: not @is_entered } }

pub data Step { text: Text, level: Level, needs: List<Need> = [] }

pub type Steps = List<Step> where it.size > 0

// A state's steps form a cycle: the first `entering_steps` of them enter it, and the rest undo it.
pub type Kind = task | state(entering_steps: Size, opposite_name: Text)

// A task or a state. It's under way from its first step until its last, and all that it `holds`
// has to stay in force for that long.
pub data Procedure { name: Text, kind: Kind, holds: List<Need> = [], steps: Steps }

pub data Visit { turbine: Text, tasks: List<ProcedureId> }

pub data Catalog { procedures: List<Procedure>, visits: List<Visit> }
