import ./model
import ./samples
import ./twins { Groups }

test "a search for any route finds a safe one just if trying every order does" {
  set_time_limit(120s)
  for seed in 0..5000 {
    for sample in [
      samples.random_visit_with_interlocks(seed, states: 2 + seed % 4, tasks: 1),
      samples.random_visit_with_level_needs(seed, states: 2 + seed % 4, tasks: 1),
      samples.random_visit_with_clashes(seed, states: 2 + seed % 4, tasks: 1),
    ] {
      groups = Groups(sample.procedures, sample.tasks)
      puzzle = Puzzle(sample.procedures, groups, is_timed: false)
      outcome = any_route(puzzle, budget: 1_000_000)
      if outcome is :found(route) {
        lines = groups.with_twins(sample.procedures, route.lines)
        expect checklist.check(sample.procedures, sample.tasks, lines) succeeds
        expect route.certainty is :unsure
      } else {
        expect outcome is :impossible and model.least_effort(sample) is none
      }
    }
  }
}
