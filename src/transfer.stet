// Tries some of one unit's jobs on another unit of a timetable.
import ./arrange { Allowance, arrange_with_care }
import ./fit { Problem }
import ./lab { Lab, ticks_for_timetables }
import ./outcome { Outcome }
import ./timetable { Schedule, Timetable }

// Some of one unit's jobs, and another unit for them.
pub data Transfer { jobs: List<Size>, from: Size, to: Size }

const transfers_per_search = 100
const least_share = 10_000  // With less, not even a few jobs could be tried in every order.

// There are many transfers to try, so each gets a share of a search's ticks, until those are gone.
pub fn allowance_for_transfers(problem: Problem, ticks: Int) -> Allowance {
  each = max(ticks / transfers_per_search, min(least_share, ticks))
  Allowance { each, left: ticks_for_timetables(problem, ticks) }
}

// Looks for the schedule that the unit would have with the jobs, which have to be able to join it
// but for the rigs. They give up their own bookings, and may change the unit's order and days, but
// every other run keeps its time.
pub fn try_transfer(
  problem: Problem,
  lab: Lab,
  timetable: Timetable,
  transfer: Transfer,
  edit allowance: Allowance,
) -> Outcome<Schedule> {
  theirs = timetable.schedules[transfer.to]
  moving = timetable.schedules[transfer.from].runs.filter(run => transfer.jobs.has(run.job))
  var load = copy timetable.load
  for run in theirs.runs + moving { load.release(run.asks(lab), run.start) }
  jobs = problem.in_order(theirs.jobs + transfer.jobs)
  arrange_with_care(problem, lab, load, jobs, edit allowance)
}

// `schedule` is the one that `try_transfer` found.
pub fn make_transfer(
  lab: Lab,
  edit timetable: Timetable,
  transfer: Transfer,
  take schedule: Schedule,
) {
  rest = timetable.schedules[transfer.from].without(transfer.jobs)
  _ = timetable.assign(lab, transfer.from, rest)
  _ = timetable.assign(lab, transfer.to, schedule)
}
