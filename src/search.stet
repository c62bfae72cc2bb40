// Finds the cheapest way through a visit, or the cheapest that it can within a budget.
//
// Unfinished routes wait in one queue for each stage of the visit. The search sweeps through the
// stages again and again, and extends the most promising route of each. So it soon has a whole
// route, and then improves on it until no waiting route could be cheaper.
import sorted { SortedMap }
import ./checklist { Line }
import ./choices
import ./estimate { Stage }
import ./pressing { pressing_jobs }
import ./puzzle { JobId, Leg, Puzzle, Score, Situation }
import ./ranking { Certainty }

pub data Route { lines: List<Line>, certainty: Certainty = :unsure }

pub type Outcome = found(Route) | impossible | gave_up

type NodeId = Size
type Node { parent: NodeId?, leg: Leg }

type Candidate { least_total: Score, node: NodeId }

// Among equals the newest goes first. Otherwise a visit that has many states to enter before a
// climb would try every subset of them before it tried them all.
fn is_more_promising(one: Candidate, other: Candidate) -> Bool {
  (one.least_total, -one.node) < (other.least_total, -other.node)
}

type Aim = cheapest_route | any_route

type Search {
  puzzle: read Puzzle,
  aim: Aim,
  nodes: List<Node> = [],
  cheapest: Map<Situation, Score> = Map(),
  waiting: SortedMap<Stage, Heap<Candidate>> = SortedMap.new(),
  best: Candidate? = none,
  legs_tried: Int = 0,
}

// The budget counts the steps that are looked at, and not time, so that the same files always give
// the same checklist.
pub fn cheapest_route(puzzle: Puzzle, budget: Int) -> Outcome {
  search_for(:cheapest_route, puzzle, budget)
}

// Tries so few orders that it seldom gives up, but its route may be a poor one.
pub fn any_route(puzzle: Puzzle, budget: Int) -> Outcome { search_for(:any_route, puzzle, budget) }

fn search_for(aim: Aim, puzzle: Puzzle, budget: Int) -> Outcome {
  most_legs = budget / puzzle.jobs.sum(job => job.actions.size)
  var search = Search { puzzle, aim }, last_stage: Stage? = none
  search.offer(none, Leg { end: puzzle.arrival() })
  while search.legs_tried < most_legs {
    stage = search.stage_after(last_stage) else break
    search.extend_best_of(stage)
    last_stage = stage
  }

  best = search.best else return if search.waiting.is_empty() { :impossible } else { :gave_up }
  lines = search.lines_to(best.node)
  if aim is :any_route { return :found(Route { lines }) }

  // No route costs less than this.
  var floor = best.least_total.cost
  for entry in search.waiting.iter() {
    if entry.value.peek() is some(candidate) { floor = min(floor, candidate.least_total.cost) }
  }

  :found(Route { lines, certainty: ranking.certainty_of(best.least_total.cost, floor) })
}

fn Search.stage_after(self, last_stage: Stage?) -> Stage? {
  if last_stage is some(last) {
    for entry in @waiting.iter().less_than(last).descending() { return entry.key }
  }

  @waiting.last()?.key
}

fn Search.extend_best_of(edit self, stage: Stage) {
  id = @take_best_of(stage) else {
    _ = @waiting.remove(stage)
    return
  }

  so_far = @nodes[id].leg
  legs = choices.next_legs(@puzzle, so_far.end, so_far.score, @jobs_to_try(so_far.end))
  for leg in take legs { @offer(id, leg) }
}

fn Search.jobs_to_try(self, now: Situation) -> List<JobId> {
  match @aim {
    :cheapest_route => List.filled_by(@puzzle.jobs.size, job => JobId(job))
    :any_route => pressing_jobs(@puzzle, now)
  }
}

fn Search.take_best_of(edit self, stage: Stage) -> NodeId? {
  loop {
    edit queue = try @waiting.get(stage)
    candidate = try queue.pop(is_more_promising)
    if not @could_improve(candidate) { return none }
    leg = @nodes[candidate.node].leg
    if @cheapest.get(leg.end) == leg.score { return candidate.node }
  }
}

fn Search.offer(edit self, parent: NodeId?, take leg: Leg) {
  @legs_tried += 1
  if @cheapest.get(leg.end) is some(known) and known <= leg.score { return }
  candidate = Candidate {
    least_total: Score {
      ..leg.score,
      cost: estimate.least_total(@puzzle, leg.end, leg.score.cost),
    },
    node: @nodes.size,
  }

  if not @could_improve(candidate) { return }

  @cheapest[leg.end] = leg.score
  if @puzzle.is_finished(leg.end) {
    @best = candidate
  } else {
    stage = estimate.stage(@puzzle, leg.end)
    @waiting.get_or_insert(stage, Heap()).push(candidate, is_more_promising)
  }

  @nodes.push(Node { parent, leg })
}

// Changes of level only break ties. It isn't worth searching on to save one.
fn Search.could_improve(self, candidate: Candidate) -> Bool {
  best = @best else return true
  candidate.least_total.cost < best.least_total.cost
}

fn Search.lines_to(self, last: NodeId) -> List<Line> {
  var path: List<NodeId> = [last]
  while @nodes[path[path.size - 1]].parent is some(parent) { path.push(parent) }
  path.reversed().flat_map(id => @nodes[id].leg.lines)
}
