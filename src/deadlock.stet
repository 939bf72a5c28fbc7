// Finds the jobs on a unit that each have to wait for another of them, so that none can go first.
import bitset { BitSet }
import ./fit { Problem }

// The jobs that can never run, even if the unit is `given` some conditions whenever they're needed.
pub fn stuck_jobs(problem: Problem, unit: [Size], given: BitSet) -> List<Size> {
  still_stuck(problem, unit, copy unit, given)
}

// For a unit that has no order, returns some jobs that hold each other up, with no bystanders.
pub fn deadlock(problem: Problem, unit: [Size]) -> List<Size> {
  var kept = stuck_jobs(problem, unit, BitSet.new())
  for job in unit {
    rest = still_stuck(problem, unit, kept.filter(other => other != job), BitSet.new())
    if not rest.is_empty() { kept = rest }
  }

  kept
}

// Lets waiting jobs run for as long as any can, supposing that the unit's other jobs have run.
fn still_stuck(
  problem: Problem,
  unit: [Size],
  take waiting: List<Size>,
  given: BitSet,
) -> List<Size> {
  loop {
    var reached = copy given
    for job in unit {
      if not waiting.has(job) { reached.add_all(problem.jobs[job].leaves) }
    }

    stuck = waiting.filter(job => {
      not reached.has_all(problem.jobs[job].needs) or problem.rules_out_any(job, waiting)
    })

    if stuck.size == waiting.size { return stuck }
    waiting = stuck
  }
}
