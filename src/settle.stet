// Moves jobs between the units of a finished plan, so that each unit can be given a reason.
import ./effort { Allowance }
import ./fit { Problem }
import ./lab { Lab }
import ./search { Units }
import ./timetable { Schedule, Timetable }
import ./transfer { Transfer, make_transfer, try_transfer }

// Moves jobs to earlier units until each unit has one that can't move by itself, and no earlier
// unit can take all of its jobs. If no rig is used, each unit then has a reason.
pub fn settle_units(problem: Problem, take units: Units) -> Units {
  var has_moved = true
  while has_moved {
    has_moved = false
    for at in 1..units.size {
      while not units[at].is_empty()
          and units[at].all(job => first_taker(problem, units[..at], [job]) is not none) {
        // Nothing depends on a unit's last job, so the rest still fit.
        units[at] = problem.in_order(units[at])
        job = units[at].pop() else panic("the unit isn't empty")
        taker = first_taker(problem, units[..at], [job]) else panic("every job here can move")
        units[taker].push(job)
        has_moved = true
      }
    }

    units.retain(unit => not unit.is_empty())
    if not has_moved { has_moved = move_whole_units(problem, edit units) }
  }

  units
}

// Once no single job is left to move, moves all of a unit's jobs to one earlier unit wherever it
// can. Returns whether any moved.
fn move_whole_units(problem: Problem, edit units: Units) -> Bool {
  count = units.size
  for at in reverse 1..count {
    // Jobs that need no treatment would have moved one at a time.
    if units[at].all(job => problem.jobs[job].needs.is_empty()) { continue }
    taker = first_taker(problem, units[..at], units[at]) else continue
    jobs = units.remove(at)
    units[taker].append(jobs)
  }

  units.size < count
}

fn first_taker(problem: Problem, units: [List<Size>], jobs: [Size]) -> Size? {
  units.find_where(unit => problem.can_join(jobs, unit))
}

// The same with the rigs counted. It leaves the timetable tidy, and with no unit whose jobs were
// found to fit on one earlier unit.
pub fn settle_timetable(problem: Problem, lab: Lab, edit timetable: Timetable, given: Allowance) {
  var allowance = given

  // A unit is best explained by one job, so jobs move until one can't. That's only done once,
  // because tidying renumbers the units, and jobs could then move back and forth for ever.
  timetable.tidy(problem, lab)
  for from in 1..timetable.schedules.size {
    // Nothing depends on a unit's last job, so the rest keep their times.
    while timetable.schedules[from].runs.last()?.job is some(last)
        and timetable.schedules[from].jobs.all(job => {
          first_transfer(problem, lab, timetable, [job], from, edit allowance) is not none
        }) {
      _ = move_earlier(problem, lab, edit timetable, [last], from, edit allowance)
    }
  }

  var has_moved = true
  while has_moved {
    has_moved = false
    timetable.tidy(problem, lab)
    for from in reverse 1..timetable.schedules.size {
      jobs = timetable.schedules[from].jobs
      if move_earlier(problem, lab, edit timetable, jobs, from, edit allowance) { has_moved = true }
    }
  }
}

// Returns false if no earlier unit takes the jobs.
fn move_earlier(
  problem: Problem,
  lab: Lab,
  edit timetable: Timetable,
  jobs: [Size],
  from: Size,
  edit allowance: Allowance,
) -> Bool {
  (transfer, schedule) =
    first_transfer(problem, lab, timetable, jobs, from, edit allowance) else return false
  make_transfer(lab, edit timetable, transfer, schedule)
  true
}

// The transfer to the first earlier unit that has days for the jobs, with its new schedule.
fn first_transfer(
  problem: Problem,
  lab: Lab,
  timetable: Timetable,
  jobs: [Size],
  from: Size,
  edit allowance: Allowance,
) -> (Transfer, Schedule)? {
  for to, theirs in timetable.schedules[..from] {
    if theirs.jobs.is_empty() or not problem.can_join(jobs, theirs.jobs) { continue }
    transfer = Transfer { jobs: copy jobs, from, to }
    if try_transfer(problem, lab, timetable, transfer, edit allowance) is :found(schedule) {
      return (transfer, schedule)
    }
  }

  none
}

// On full rigs, no search may be able to show that one unit's jobs don't fit on another. But two
// units that each have a sample of one job can't be merged. So wherever only the rigs keep two
// apart, the later one takes over such a sample from a third, if it can. It ends tidy.
pub fn share_samples(problem: Problem, lab: Lab, edit timetable: Timetable, given: Allowance) {
  var allowance = given
  for to in 1..timetable.schedules.size {
    for earlier in 0..to {
      (ours, theirs) = (timetable.schedules[to].jobs, timetable.schedules[earlier].jobs)
      if not problem.can_join(ours, theirs) { continue }
      for transfer in spare_samples(problem, timetable.units(), earlier, to) {
        :found(schedule) =
          try_transfer(problem, lab, timetable, transfer, edit allowance) else continue
        make_transfer(lab, edit timetable, transfer, schedule)
        break
      }
    }
  }

  timetable.tidy(problem, lab)
}

// The other samples of a unit's jobs that could go `to` another, but for the rigs. The unit that
// gives one up mustn't need it as a treatment, and has to stay apart from those that it's apart
// from.
fn spare_samples(problem: Problem, units: Units, unit: Size, to: Size) -> List<Transfer> {
  var transfers = List<Transfer>()
  for job in units[unit] {
    if not problem.can_join([job], units[to]) { continue }
    for from, jobs in units {
      if from == unit or not jobs.has(job) { continue }
      rest = jobs.filter(other => other != job)
      is_spare = not rest.is_empty()
        and not rest.any(other => problem.jobs[other].needs.has_any(problem.jobs[job].leaves))
        and units.all(other => not problem.can_join(rest, other) or problem.can_join(jobs, other))
      if is_spare { transfers.push(Transfer { jobs: [job], from, to }) }
    }
  }

  transfers
}
