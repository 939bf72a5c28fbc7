// An exhaustive search for an order of one unit's jobs that ends by the deadline, while the other
// units keep their bookings. In any one order, it never hurts to run each test as soon as it can.
import bitset { BitSet }
import ./effort { Allowance, ticks_for_a_glance, ticks_per_job }
import ./fit { Problem }
import ./lab { Lab, Load }
import ./outcome { Outcome }
import ./timetable { Run, Schedule }

type Arranger {
  runs: List<Run> = [],
  too_late: Map<List<Size>, Int> = Map(),  // For the jobs that are left, a time that led nowhere.
  ticks_left: Int,
}

// The jobs have to fit on one unit, and `load` has only the other units' bookings. It favors the
// job that waits least, and then the one that's first in `jobs`.
pub fn arrange(
  problem: Problem,
  lab: Lab,
  load: Load,
  jobs: [Size],
  edit ticks_left: Int,
) -> Outcome<Schedule> {
  var arranger = Arranger { ticks_left }
  is_found = arranger.finish(problem, lab, load, jobs, BitSet.new(), 0)
  ticks_left = arranger.ticks_left
  if is_found {
    return :found(Schedule { jobs: copy jobs, runs: take arranger.runs })
  }

  if ticks_left < 0 { :gave_up } else { :impossible }
}

// The same, for when it matters to know that there's no order. With no ticks left, it still
// glances.
pub fn arrange_with_care(
  problem: Problem,
  lab: Lab,
  load: Load,
  jobs: [Size],
  edit allowance: Allowance,
) -> Outcome<Schedule> {
  var ticks_left = min(ticks_for_a_glance(jobs), allowance.each)
  at_a_glance = arrange(problem, lab, load, jobs, edit ticks_left)
  if at_a_glance is not :gave_up { return at_a_glance }
  if allowance.left <= 0 { return :gave_up }
  var for_a_few = allowance.each, for_all = allowance.each
  outcome = if is_stuck_on_a_few(problem, lab, load, jobs, edit for_a_few) {
    :impossible
  } else {
    arrange(problem, lab, load, jobs, edit for_all)
  }

  allowance.left -= 2 * allowance.each - for_a_few - for_all
  outcome
}

// Tries ever more of the jobs that have the least room, by themselves. If a few of those get in
// each other's way, the whole search only sees it after trying every way to fit the rest around
// them.
fn is_stuck_on_a_few(
  problem: Problem,
  lab: Lab,
  load: Load,
  jobs: [Size],
  edit ticks_left: Int,
) -> Bool {
  hardest =
    jobs.map(job => (room_for(lab, load, job, jobs.size), job)).sorted().map(((_, job)) => job)
  for count in 2..jobs.size {
    // The jobs that are left out are taken to have prepared the unit.
    var reached = BitSet.new()
    for job in hardest[count..] { reached.add_all(problem.jobs[job].leaves) }
    var arranger = Arranger { ticks_left }
    is_found = arranger.finish(problem, lab, load, hardest[..count], reached, 0)
    ticks_left = arranger.ticks_left
    if not is_found { return ticks_left >= 0 }
  }

  false
}

// How often a job could be run before the deadline, counting no further than `most`.
fn room_for(lab: Lab, load: Load, job: Size, most: Int) -> Int {
  var now = 0
  for count in 0..most { now = soonest_end(lab, load, job, now) else return count }
  most
}

// Returns none if the job can't end by the deadline.
fn soonest_end(lab: Lab, load: Load, job: Size, now: Int) -> Int? {
  var end = now
  for step in lab.steps[job] { end = step.days + (try load.earliest(lab, step, end)) }
  end
}

// Tries to run the jobs that are left, on a unit that has reached these conditions by now.
fn Arranger.finish(
  edit self,
  problem: Problem,
  lab: Lab,
  load: Load,
  left: [Size],
  reached: BitSet,
  now: Int,
) -> Bool {
  if left.is_empty() { return true }
  @ticks_left -= ticks_per_job * (left.size + 2)
  if @ticks_left < 0 or (@too_late.get(left) is some(time) and time <= now) { return false }

  done = @runs.size
  for (job, end) in next_jobs(problem, lab, load, left, reached, now) {
    for step, asked in lab.steps[job] {
      ready = @runs.last()?.end(lab) else 0
      start = load.earliest(lab, asked, ready) else panic("the job was found to end in time")
      @runs.push(Run { job, step, start })
    }

    var after = copy reached
    after.add_all(problem.jobs[job].leaves)
    if @finish(problem, lab, load, left.filter(other => other != job), after, end) { return true }
    @runs.truncate(done)
    if @ticks_left < 0 { return false }
  }

  @too_late[copy left] = now
  false
}

// The jobs that are worth running next, each with the time when it would end.
fn next_jobs(
  problem: Problem,
  lab: Lab,
  load: Load,
  left: [Size],
  reached: BitSet,
  now: Int,
) -> List<(Size, Int)> {
  days_left = problem.days(left)
  var choices = List<(Size, Int)>()
  for job in left {
    if choices.any(((other, _)) => lab.kinds[other] == lab.kinds[job]) { continue }

    // A job that can't end in time from now can't from later either.
    end = soonest_end(lab, load, job, now) else return []
    is_possible = days_left - problem.jobs[job].days <= lab.deadline - end
      and reached.has_all(problem.jobs[job].needs)
      and not problem.rules_out_any(job, left)
    if is_possible { choices.push((job, end)) }
  }

  choices.sort_by(((job, end)) => end - problem.jobs[job].days)
  choices
}
