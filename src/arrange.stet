// An exhaustive search for an order of one unit's jobs that ends by the deadline, while the other
// units keep their bookings. In any one order, it never hurts to run each test as soon as it can.
import bitset { BitSet }
import ./fit { Problem }
import ./lab { Lab, Load }
import ./timetable { Run, Schedule }

pub type Arrangement = found(Schedule) | impossible | gave_up

type Arranger {
  runs: List<Run> = [],
  too_late: Map<List<Size>, Int> = Map(),  // For the jobs that are left, a time that led nowhere.
  steps_left: Int,
}

const steps_per_job = 12

// Enough to find an order that takes no second thoughts, and to try a few others.
pub fn steps_for_a_glance(jobs: [Size]) -> Int { 3 * steps_per_job * (jobs.size + 2).pow(2) }

// The jobs have to fit on one unit, and `load` has only the other units' bookings. It favors the
// job that waits least, and then the one that's first in `jobs`.
pub fn arrange(
  problem: Problem,
  lab: Lab,
  load: Load,
  jobs: [Size],
  edit steps_left: Int,
) -> Arrangement {
  var arranger = Arranger { steps_left }
  is_found = arranger.finish(problem, lab, load, jobs, BitSet.new(), 0)
  steps_left = arranger.steps_left
  if is_found {
    return :found(Schedule { jobs: copy jobs, runs: take arranger.runs })
  }

  if steps_left < 0 { :gave_up } else { :impossible }
}

// Tries to run the jobs that are left, on a unit that has reached these conditions by now.
fn Arranger.finish(
  edit self,
  problem: Problem,
  lab: Lab,
  load: Load,
  left: [Size],
  reached: BitSet,
  now: Int,
) -> Bool {
  if left.is_empty() { return true }
  @steps_left -= steps_per_job * (left.size + 2)
  if @steps_left < 0 or (@too_late.get(left) is some(time) and time <= now) { return false }

  done = @runs.size
  for (job, end) in next_jobs(problem, lab, load, left, reached, now) {
    for step, asked in lab.steps[job] {
      ready = @runs.last()?.end(lab) else 0
      start = load.earliest(lab, asked, ready) else panic("the job was found to end in time")
      @runs.push(Run { job, step, start })
    }

    var after = copy reached
    after.add_all(problem.jobs[job].leaves)
    if @finish(problem, lab, load, left.filter(other => other != job), after, end) { return true }
    @runs.truncate(done)
    if @steps_left < 0 { return false }
  }

  @too_late[copy left] = now
  false
}

// The jobs that are worth running next, each with the time when it would end.
fn next_jobs(
  problem: Problem,
  lab: Lab,
  load: Load,
  left: [Size],
  reached: BitSet,
  now: Int,
) -> List<(Size, Int)> {
  days_left = problem.days(left)
  var choices = List<(Size, Int)>()
  for job in left {
    if choices.any(((other, _)) => lab.kinds[other] == lab.kinds[job]) { continue }

    // A job that can't end in time from now can't from later either.
    var end = now
    for step in lab.steps[job] {
      end = step.days + (load.earliest(lab, step, end) else return [])
    }

    is_possible = days_left - problem.jobs[job].days <= lab.deadline - end
      and reached.has_all(problem.jobs[job].needs)
      and not problem.rules_out_any(job, left)
    if is_possible { choices.push((job, end)) }
  }

  choices.sort_by(((job, end)) => end - problem.jobs[job].days)
  choices
}
