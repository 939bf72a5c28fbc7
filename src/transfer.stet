// Tries some of one unit's jobs on another unit of a timetable.
import ./arrange { arrange_with_care }
import ./effort { Allowance }
import ./fit { Problem }
import ./lab { Lab }
import ./outcome { Outcome }
import ./timetable { Schedule, Timetable }

// Some of one unit's jobs, and another unit for them.
pub data Transfer { jobs: List<Size>, from: Size, to: Size }

// Looks for the schedule that the unit would have with the jobs, which have to be able to join it
// but for the rigs. They give up their own bookings, and may change the unit's order and days, but
// every other run keeps its time.
pub fn try_transfer(
  problem: Problem,
  lab: Lab,
  timetable: Timetable,
  transfer: Transfer,
  edit allowance: Allowance,
) -> Outcome<Schedule> {
  theirs = timetable.schedules[transfer.to]
  moving = timetable.schedules[transfer.from].runs.filter(run => transfer.jobs.has(run.job))
  var load = copy timetable.load
  for run in theirs.runs + moving { load.release(run.asks(lab), run.start) }
  jobs = problem.in_order(theirs.jobs + transfer.jobs)
  arrange_with_care(problem, lab, load, jobs, edit allowance)
}

// `schedule` is the one that `try_transfer` found.
pub fn make_transfer(
  lab: Lab,
  edit timetable: Timetable,
  transfer: Transfer,
  take schedule: Schedule,
) {
  rest = timetable.schedules[transfer.from].without(transfer.jobs)
  _ = timetable.assign(lab, transfer.from, rest)
  _ = timetable.assign(lab, transfer.to, schedule)
}
