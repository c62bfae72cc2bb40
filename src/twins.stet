// Finds the states that can be planned as one, such as a row of breakers.
//
// Twins have their steps on the same levels, with the same needs, and are only needed together. In
// any route they could all copy the one that's changed least, so some cheapest route does that.
import ./catalog { Level, Need, Procedure, ProcedureId }
import ./checklist { Line }
import ./runs { split_into_runs }

// Grouping changes which of several equally good orders is printed, so it's only done where it
// takes this many states out of the search.
const least_saving = 4

// A visit's tasks, each alone, and after them the states that they lead to, in groups of twins. The
// first member of a group is its leader, and stands for them all in the search.
pub type Groups { by_leader: Map<ProcedureId, List<ProcedureId>> }

pub fn Groups.new(procedures: [Procedure], tasks: [ProcedureId]) -> Groups {
  groups = grouped(procedures, involved(procedures, tasks))
  Groups { by_leader: Map.of(groups, members => (members[0], members)) }
}

pub fn Groups.leaders(self) -> List<ProcedureId> { @by_leader.keys() }

pub fn Groups.members(self, leader: ProcedureId) -> [ProcedureId] { @by_leader[leader] }

// Leaves out the needs of the other members, since their leader is always needed with them.
pub fn Groups.of_leaders(self, needs: [Need]) -> List<Need> {
  needs.filter(need => @by_leader.has(need.state))
}

// Takes a route of leaders, and has their twins repeat each run before the crew moves on.
pub fn Groups.with_twins(self, procedures: [Procedure], lines: [Line]) -> List<Line> {
  split_into_runs(procedures, lines).flat_map(run => {
    @members(run.procedure).flat_map(id => run.lines.map(line => Line { ..line, procedure: id }))
  })
}

// Returns the tasks, and after them every state that they lead to.
fn involved(procedures: [Procedure], tasks: [ProcedureId]) -> List<ProcedureId> {
  var ids = copy tasks, next = 0
  while next < ids.size {
    for need in procedures[ids[next]].all_needs() { ids.push_unique(need.state) }
    next += 1
  }

  ids
}

fn grouped(procedures: [Procedure], ids: [ProcedureId]) -> List<List<ProcedureId>> {
  var mentions = Map.of(ids, id => (id, List<Mention>()))
  for user in ids {
    mention(edit mentions, user, step: none, needs: procedures[user].holds)
    for at, step in procedures[user].steps { mention(edit mentions, user, at, step.all_needs()) }
  }

  groups = ids.group_by(id => likeness(procedures[id], id, mentions[id])).values()
  if ids.size - groups.size >= least_saving { groups } else { ids.map(id => List.filled(1, id)) }
}

// Where a state is needed. With no `step`, its user holds it.
type Mention { user: ProcedureId, step: Size?, is_entered: Bool }

fn mention(
  edit mentions: Map<ProcedureId, List<Mention>>,
  user: ProcedureId,
  step: Size?,
  needs: [Need],
) {
  for need in distinct(needs) {
    mentions[need.state].push(Mention { user, step, is_entered: need.is_entered })
  }
}

type Likeness =
  | alone(ProcedureId)
  | state(entering_steps: Size, holds: List<Need>, steps: List<(Level, List<Need>)>, List<Mention>)

fn likeness(procedure: Procedure, id: ProcedureId, mentions: [Mention]) -> Likeness {
  :state(entering_steps, _) = procedure.kind else return :alone(id)

  // Its twin would need it too, so the two couldn't be changed in turn.
  if procedure.all_needs().any(need => need.state == id) { return :alone(id) }

  steps = procedure.steps.map(step => (step.level, distinct(step.all_needs())))
  :state(entering_steps, distinct(procedure.holds), steps, mentions)
}

fn distinct(needs: [Need]) -> List<Need> {
  Set.of(needs).keys().sorted_by(need => (need.state, need.is_entered))
}
