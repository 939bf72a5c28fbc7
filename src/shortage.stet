// Finds by counting that too few units can be put in some condition. The exhaustive search would
// only see that after trying every way to deal the treatments out.
part proofs/shortage

import ./fit { Problem }
import ./layout { Layout, Route, are_different, samples_of }

// Returns jobs that can't all get prepared units, however many units there are. It misses no
// shortage that one job has by itself, or that the destructive jobs have together.
pub fn shortage(problem: Problem) -> List<Size>? {
  claim if result is some(jobs) { are_different(jobs) and cannot_be_served(problem, jobs) }

  for condition in 0..problem.program.conditions.size {
    // A job that needs the condition only leaves it on a unit that had it already.
    sources = problem.all_jobs().filter(job => {
      problem.jobs[job].leaves.has(condition) and not problem.jobs[job].needs.has(condition)
    })

    supply = problem.samples(sources)
    waiting = problem.all_jobs()
      .filter(job => problem.jobs[job].needs.has(condition))
      .sorted_by(job => -problem.jobs[job].samples)
    jobs = crowd(problem, waiting, supply)
      else crowd(problem, waiting.filter(job => problem.jobs[job].is_destructive), supply)
      else continue

    proof too_few_are_prepared(problem, condition, sources, jobs)
    return jobs
  }

  none
}

// Takes each job that can't share a unit with those before, until they need more than the supply.
fn crowd(problem: Problem, candidates: [Size], supply: Int) -> List<Size>? {
  claim if result is some(jobs) {
    never_share(problem, jobs)
      and jobs.sum(job => samples_of(problem, job)) > supply
      and every job in jobs { candidates.has(job) }
  }

  var jobs = List<Size>()
  for job in candidates {
    if jobs.all(other => other != job and problem.are_rivals(other, job)) { jobs.push(job) }
    if problem.samples(jobs) > supply { return jobs }
  }

  none
}
