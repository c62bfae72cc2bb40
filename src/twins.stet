// Finds the states that can be planned as one, such as a row of breakers.
//
// Twins have their steps on the same levels, with the same needs, and are only needed together. In
// any route they could all copy the one that's changed least, so some cheapest route does that.
import ./catalog { Level, Need, Procedure, ProcedureId }

// Grouping changes which of several equally good orders is printed, so it's only done where it
// takes this many states out of the search.
const least_saving = 4

// Splits a visit's procedures into groups of twins, in their order. A task is always alone.
pub fn groups(procedures: [Procedure], ids: [ProcedureId]) -> List<List<ProcedureId>> {
  var mentions = Map.of(ids, id => (id, List<Mention>()))
  for user in ids {
    mention(edit mentions, user, step: none, needs: procedures[user].holds)
    for at, step in procedures[user].steps { mention(edit mentions, user, at, step.all_needs()) }
  }

  grouped = ids.group_by(id => likeness(procedures[id], id, mentions[id])).values()
  if ids.size - grouped.size >= least_saving { grouped } else { ids.map(id => List.filled(1, id)) }
}

// Where a state is needed. With no `step`, its user holds it.
type Mention { user: ProcedureId, step: Size?, is_entered: Bool }

fn mention(
  edit mentions: Map<ProcedureId, List<Mention>>,
  user: ProcedureId,
  step: Size?,
  needs: [Need],
) {
  for need in distinct(needs) {
    mentions[need.state].push(Mention { user, step, is_entered: need.is_entered })
  }
}

type Likeness =
  | alone(ProcedureId)
  | state(entering_steps: Size, holds: List<Need>, steps: List<(Level, List<Need>)>, List<Mention>)

fn likeness(procedure: Procedure, id: ProcedureId, mentions: [Mention]) -> Likeness {
  :state(entering_steps, _) = procedure.kind else return :alone(id)

  // Its twin would need it too, so the two couldn't be changed in turn.
  if procedure.all_needs().any(need => need.state == id) { return :alone(id) }

  steps = procedure.steps.map(step => (step.level, distinct(step.all_needs())))
  :state(entering_steps, distinct(procedure.holds), steps, mentions)
}

fn distinct(needs: [Need]) -> List<Need> {
  Set.of(needs).keys().sorted_by(need => (need.state, need.is_entered))
}
