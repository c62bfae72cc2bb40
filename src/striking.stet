// Strikes needless preparation and restoration out of a safe route.
//
// A round is all of a state's steps, starting at any one, so it leaves the state as it was. Lines
// can only be struck out in whole rounds that don't overlap. What's left is safe just if every line
// that depends on a struck round is struck too. The search for such rounds has no budget, since it
// mustn't miss any.
import ./catalog { Procedure, ProcedureId }
import ./checklist { Line }

pub fn without_needless_lines(procedures: [Procedure], take lines: List<Line>) -> List<Line> {
  while needless_positions(procedures, lines) is some(positions) {
    for at in reverse positions { _ = lines.remove(at) }
  }

  lines
}

fn needless_positions(procedures: [Procedure], lines: [Line]) -> List<Size>? {
  var strike = Strike(procedures, lines)
  for round in 0..strike.rounds.size {
    if strike.add(round) is :struck {
      return strike.chosen.flat_map(id => strike.rounds[id].lines).sorted()
    }
  }

  none
}

// Both lists have positions in the route. The `dependents` are the lines that would be unsafe if
// the state were left alone.
type Round { lines: List<Size> = [], dependents: List<Size> = [] }

// Returns none if no round begins there, or a task depends on it.
fn round_from(procedures: [Procedure], lines: [Line], first: Size) -> Round? {
  id = lines[first].procedure
  state = procedures[id]
  if state.kind is :task { return none }
  var round = Round {}
  for at in first..lines.size {
    line = lines[at]
    if line.procedure == id {
      round.lines.push(at)
      if round.lines.size == state.steps.size { return round }
    } else if has_need_of(procedures, line, id)
        or state.holds.any(need => need.state == line.procedure) {
      if procedures[line.procedure].kind is :task { return none }
      round.dependents.push(at)
    }
  }

  none
}

// Whether the line needs the state to be entered, or to be undone.
pub fn has_need_of(procedures: [Procedure], line: Line, state: ProcedureId) -> Bool {
  procedure = procedures[line.procedure]
  step = procedure.steps[line.step]
  procedure.holds.any(need => need.state == state)
    or step.needs.any(need => need.state == state)
    or step.level.needs.any(need => need.state == state)
}

// A position in a Strike's rounds.
type RoundId = Size

// The rounds in a clash can't all be struck, whatever else is.
type Attempt = struck | clash(Set<RoundId>)

type Strike {
  rounds: List<Round>,
  rounds_with: List<List<RoundId>>,  // For each line, those that haven't been ruled out.
  struck_by: List<RoundId?>,         // For each line.
  chosen: List<RoundId> = [],
}

fn Strike.new(procedures: [Procedure], lines: [Line]) -> Strike {
  var rounds = List<Round>(), rounds_with = List.filled(lines.size, List<RoundId>())
  for first in 0..lines.size {
    if round_from(procedures, lines, first) is some(round) { rounds.push(round) }
  }

  rounds.sort_by(round => round.dependents.size)
  for id, round in rounds {
    for at in round.lines { rounds_with[at].push(id) }
  }

  Strike { rounds, rounds_with, struck_by: List.filled(lines.size, none) }
}

// Chooses the round, and whatever others that takes. After a clash, none of them is left chosen.
fn Strike.add(edit self, round: RoundId) -> Attempt {
  lines = @rounds[round].lines
  for at in lines {
    if @struck_by[at] is some(other) { return :clash(Set.of([round, other])) }
  }

  @chosen.push(round)
  for at in lines { @struck_by[at] = round }
  :clash(clash) = @add_for_dependents() else return :struck

  _ = @chosen.pop()
  is_ruled_out = clash == Set.of([round])
  for at in lines {
    @struck_by[at] = none
    if is_ruled_out { @rounds_with[at].retain(other => other != round) }
  }

  :clash(clash)
}

fn Strike.add_for_dependents(edit self) -> Attempt {
  (cause, dependent) = @hardest_dependent() else return :struck
  var culprits = Set.of([cause])
  for round in copy @rounds_with[dependent] {
    :clash(clash) = @add(round) else return :struck

    // If this round isn't to blame, another won't help. Trying on would double the work for each
    // state that has a choice of rounds.
    if not clash.has(round) { return :clash(clash) }
    culprits.add_all(clash.filter(other => other != round))
  }

  :clash(culprits)
}

// Of the lines that have yet to be struck, returns the one with the fewest ways left, after a
// chosen round that it depends on.
fn Strike.hardest_dependent(self) -> (RoundId, Size)? {
  var unsafe_lines = List<(RoundId, Size)>()
  for round in @chosen {
    for at in @rounds[round].dependents {
      if @struck_by[at] is none { unsafe_lines.push((round, at)) }
    }
  }

  unsafe_lines.min_by(((_, at)) => @rounds_with[at].count(round => @is_untouched(round)))
}

fn Strike.is_untouched(self, round: RoundId) -> Bool {
  @rounds[round].lines.all(at => @struck_by[at] is none)
}
