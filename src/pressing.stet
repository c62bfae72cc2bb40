// Narrows a search for any safe route. It counts every order of the same steps as equally good, so
// it has far fewer choices than a search for the cheapest, and may climb far more.
import ./catalog { Metres }
import ./puzzle { JobId, Puzzle, Situation }

// Returns an unfinished job and some others. For each that has to wait there's one that it waits
// for, and for each that can go on there are all that depend on it. So the first step that a route
// takes of any of them could be moved to its start. (This is known as a stubborn set.)
pub fn pressing_jobs(puzzle: Puzzle, now: Situation) -> List<JobId> {
  var first = 0, next = 0
  while not puzzle.is_unfinished(now, first) { first += 1 }
  var jobs: List<JobId> = [first]
  while next < jobs.size {
    obstacles = puzzle.obstacles(now, jobs[next])
    if obstacles.min_by(job => (not jobs.has(job), distance_to(puzzle, now, job))) is some(job) {
      jobs.push_unique(job)
    } else {
      for id, job in puzzle.jobs {
        if job.depends_on(jobs[next]) and puzzle.phase(now, id) is not :finished {
          jobs.push_unique(id)
        }
      }
    }

    next += 1
  }

  jobs
}

fn distance_to(puzzle: Puzzle, now: Situation, job: JobId) -> Metres {
  level = puzzle.jobs[job].actions[now.progress[job]].level
  puzzle.rise(now.level, level) + puzzle.rise(level, now.level)
}
