// Moves jobs to earlier units of a timetable, and finds the rigs that keep them from moving.
import ./arrange { Allowance, arrange_with_care }
import ./fit { Problem }
import ./lab { Lab, ticks_for_timetables }
import ./outcome { Outcome }
import ./search { Units }
import ./timetable { Schedule, Timetable }

// Some of one unit's jobs, and an earlier unit for them.
pub data Transfer { jobs: List<Size>, from: Size, to: Size }

const transfers_per_search = 100
const least_share = 10_000  // With less, not even a few jobs could be tried in every order.

// There are many transfers to try, so each gets a share of a search's ticks, until those are gone.
pub fn allowance_for_transfers(problem: Problem, ticks: Int) -> Allowance {
  each = max(ticks / transfers_per_search, min(least_share, ticks))
  Allowance { each, left: ticks_for_timetables(problem, ticks) }
}

// Leaves the timetable tidy, and with no unit whose jobs were found to fit on one earlier unit.
pub fn settle(problem: Problem, lab: Lab, edit timetable: Timetable, ticks: Int) {
  var allowance = allowance_for_transfers(problem, ticks)

  // A unit is best explained by one job, so jobs move until one can't. That's only done once,
  // because tidying renumbers the units, and jobs could then move back and forth for ever.
  timetable.tidy(problem, lab)
  for from in 1..timetable.schedules.size {
    // Nothing depends on a unit's last job, so the rest keep their times.
    while timetable.schedules[from].runs.last()?.job is some(last)
        and timetable.schedules[from].jobs.all(job => {
          first_taker(problem, lab, timetable, [job], from, edit allowance) is not none
        }) {
      _ = move(problem, lab, edit timetable, [last], from, edit allowance)
    }
  }

  var has_moved = true
  while has_moved {
    has_moved = false
    timetable.tidy(problem, lab)
    for from in reverse 1..timetable.schedules.size {
      jobs = timetable.schedules[from].jobs
      if move(problem, lab, edit timetable, jobs, from, edit allowance) { has_moved = true }
    }
  }
}

// Returns false if no earlier unit takes the jobs.
fn move(
  problem: Problem,
  lab: Lab,
  edit timetable: Timetable,
  jobs: [Size],
  from: Size,
  edit allowance: Allowance,
) -> Bool {
  (to, schedule) =
    first_taker(problem, lab, timetable, jobs, from, edit allowance) else return false
  rest = timetable.schedules[from].without(jobs)
  _ = timetable.assign(lab, from, rest)
  _ = timetable.assign(lab, to, schedule)
  true
}

fn first_taker(
  problem: Problem,
  lab: Lab,
  timetable: Timetable,
  jobs: [Size],
  from: Size,
  edit allowance: Allowance,
) -> (Size, Schedule)? {
  for to, theirs in timetable.schedules[..from] {
    if theirs.jobs.is_empty() or not problem.can_join(jobs, theirs.jobs) { continue }
    transfer = Transfer { jobs: copy jobs, from, to }
    if try_transfer(problem, lab, timetable, transfer, edit allowance) is :found(schedule) {
      return (to, schedule)
    }
  }

  none
}

// The jobs have to be able to join the unit, but for the rigs. They give up their own bookings, and
// may change the unit's order and days, but every other run keeps its time.
pub fn try_transfer(
  problem: Problem,
  lab: Lab,
  timetable: Timetable,
  transfer: Transfer,
  edit allowance: Allowance,
) -> Outcome<Schedule> {
  theirs = timetable.schedules[transfer.to]
  moving = timetable.schedules[transfer.from].runs.filter(run => transfer.jobs.has(run.job))
  var load = copy timetable.load
  for run in theirs.runs + moving { load.release(run.asks(lab), run.start) }
  jobs = problem.in_order(theirs.jobs + transfer.jobs)
  arrange_with_care(problem, lab, load, jobs, edit allowance)
}

// Names rigs that are enough to make a transfer impossible, if all of them together are.
pub fn rigs_in_the_way(
  problem: Problem,
  lab: Lab,
  timetable: Timetable,
  transfer: Transfer,
  edit allowance: Allowance,
) -> Text {
  rigs = lab.rigs_at_fault(timetable.schedules[transfer.to].jobs + transfer.jobs, eased => {
    try_transfer(problem, eased, timetable, transfer, edit allowance) is :impossible
  })

  problem.program.rig_names(rigs)
}

// On full rigs, no search may be able to show that one unit's jobs don't fit on another. But two
// units that each have a sample of one job can't be merged. So wherever only the rigs keep two
// apart, the later one takes over such a sample from a third, if it can. It ends tidy.
pub fn firm_up(problem: Problem, lab: Lab, edit timetable: Timetable, ticks: Int) {
  var allowance = allowance_for_transfers(problem, ticks)
  for to in 1..timetable.schedules.size {
    for earlier in 0..to {
      (ours, theirs) = (timetable.schedules[to].jobs, timetable.schedules[earlier].jobs)
      if not problem.can_join(ours, theirs) { continue }
      for transfer in spare_samples(problem, timetable.units(), earlier, to) {
        :found(schedule) =
          try_transfer(problem, lab, timetable, transfer, edit allowance) else continue
        rest = timetable.schedules[transfer.from].without(transfer.jobs)
        _ = timetable.assign(lab, transfer.from, rest)
        _ = timetable.assign(lab, to, schedule)
        break
      }
    }
  }

  timetable.tidy(problem, lab)
}

// The other samples of a unit's jobs that could go `to` another, but for the rigs. The unit that
// gives one up mustn't need it as a treatment, and has to stay apart from those that it's apart
// from.
fn spare_samples(problem: Problem, units: Units, unit: Size, to: Size) -> List<Transfer> {
  var transfers = List<Transfer>()
  for job in units[unit] {
    if not problem.can_join([job], units[to]) { continue }
    for from, jobs in units {
      if from == unit or not jobs.has(job) { continue }
      rest = jobs.filter(other => other != job)
      is_spare = not rest.is_empty()
        and not rest.any(other => problem.jobs[other].needs.has_any(problem.jobs[job].leaves))
        and units.all(other => not problem.can_join(rest, other) or problem.can_join(jobs, other))
      if is_spare { transfers.push(Transfer { jobs: [job], from, to }) }
    }
  }

  transfers
}
