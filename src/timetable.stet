// When each unit runs each of its tests.
import ./fit { Problem }
import ./lab { Lab, Load, Step }
import ./rules { Place, Slot }
import ./search { Units }

// One step of a job, at its time.
pub data Run { job: Size, step: Size, start: Int }

// One unit's jobs, in no particular order, and its runs, in order.
pub data Schedule { jobs: List<Size> = [], runs: List<Run> = [] }

pub type Timetable { pub readonly schedules: List<Schedule>, pub readonly load: Load }

pub fn Run.asks(self, lab: Lab) -> read Step { lab.steps[@job][@step] }

pub fn Run.end(self, lab: Lab) -> Int { @start + @asks(lab).days }

// The schedule of a unit that fits and never has to wait.
pub fn Schedule.without_waiting(problem: Problem, unit: [Size]) -> Schedule {
  var runs = List<Run>(), start = 0
  for job in problem.in_order(unit) {
    for step, listed in problem.jobs[job].tests {
      runs.push(Run { job, step, start })
      start += listed.days
    }
  }

  Schedule { jobs: copy unit, runs }
}

pub fn Schedule.of_runs(take runs: List<Run>) -> Schedule {
  var schedule = Schedule { runs }
  schedule.jobs = schedule.order()
  schedule
}

pub fn Schedule.order(self) -> List<Size> { @runs.filter(run => run.step == 0).map(run => run.job) }

// Leaves the other jobs at their times.
pub fn Schedule.without(self, jobs: [Size]) -> Schedule {
  Schedule {
    jobs: @jobs.filter(job => not jobs.has(job)),
    runs: @runs.filter(run => not jobs.has(run.job)),
  }
}

pub fn Timetable.new(lab: Lab, take schedules: List<Schedule>) -> Timetable {
  var load = Load(lab)
  for schedule in schedules {
    for run in schedule.runs { load.book(run.asks(lab), run.start) }
  }

  Timetable { schedules, load }
}

pub fn Timetable.units(self) -> Units { @schedules.map(schedule => schedule.jobs) }

// Gives a unit a new schedule, and returns the one that it had.
pub fn Timetable.assign(edit self, lab: Lab, unit: Size, take schedule: Schedule) -> Schedule {
  for run in @schedules[unit].runs { @load.release(run.asks(lab), run.start) }
  for run in schedule.runs { @load.book(run.asks(lab), run.start) }
  replace(edit @schedules[unit], schedule)
}

// Drops the empty units and ends all needless waiting. Units of one variant then come together,
// the busiest first, and among equals the one that's booked first.
pub fn Timetable.tidy(edit self, problem: Problem, lab: Lab) {
  @schedules.retain(schedule => not schedule.jobs.is_empty())

  // One pass is enough, since a run is only kept from starting sooner by runs that start before it.
  for (unit, at) in @in_order_of_time() {
    run = @schedules[unit].runs[at]
    ready = if at == 0 { 0 } else { @schedules[unit].runs[at - 1].end(lab) }
    @load.release(run.asks(lab), run.start)
    start = @load.earliest(lab, run.asks(lab), ready) else panic("its own days are free")
    @load.book(run.asks(lab), start)
    @schedules[unit].runs[at].start = start
  }

  @schedules.sort_by(schedule => {
    booked = schedule.runs.first_where(run => not run.asks(lab).rigs.is_empty())
    (problem.variant(schedule.jobs), -problem.days(schedule.jobs), booked?.start else lab.deadline)
  })
}

// Each run's unit and position, by its start and then its unit.
fn Timetable.in_order_of_time(self) -> List<(Size, Size)> {
  var runs = List<(Size, Size)>()
  for unit, schedule in @schedules {
    for at in 0..schedule.runs.size { runs.push((unit, at)) }
  }

  runs.sort_by_int(((unit, at)) => @schedules[unit].runs[at].start)
  runs
}

// Each unit's days and places. Each run in turn gets the lowest place that's free.
pub fn Timetable.slots(self, problem: Problem, lab: Lab) -> List<List<Slot>> {
  var slots = @schedules.map(schedule => {
    schedule.runs.map(run => Slot { first_day: run.start + 1, last_day: run.end(lab) })
  })

  var free_from = lab.places.map(places => List.filled(places, 0))
  for (unit, at) in @in_order_of_time() {
    run = @schedules[unit].runs[at]
    for rig in run.asks(lab).rigs {
      place = free_from[rig].find_where(time => time <= run.start) else panic("a rig is overfull")
      free_from[rig][place] = run.end(lab)
      slots[unit][at].places.push(Place { rig: problem.program.rigs[rig].name, number: place + 1 })
    }
  }

  slots
}
