// An easy job uses no rig, needs no condition and leaves none that another job needs. It can always
// have units to itself, so a plan for the hard jobs can be made into one for them all.
import ./fit { Problem }
import ./jobs { rules_out }
import ./lab { Lab }
import ./program { Program }
import ./rules { Plan }
import ./timetable { Run, Schedule }
import ./waivers { leave_out }

pub fn hard_jobs(problem: Problem, lab: Lab) -> List<Size> {
  wanted = problem.wanted_conditions()
  problem.all_jobs().filter(job => {
    lab.steps[job].any(step => not step.rigs.is_empty())
      or not problem.jobs[job].needs.is_empty()
      or problem.jobs[job].leaves.has_any(wanted)
  })
}

fn easy_jobs(problem: Problem, lab: Lab) -> List<Size> {
  hard = hard_jobs(problem, lab)
  problem.all_jobs().filter(job => not hard.has(job))
}

// It's just what `--without` would leave. Returns none if no job is easy.
pub fn without_easy_jobs(problem: Problem, lab: Lab) -> Program? {
  claim if result is some(rest) { rest.is_well_formed() }

  names = problem.tests(easy_jobs(problem, lab)).map(run => run.name)
  if names.is_empty() { return none }
  rest = leave_out(problem.program, names) catch _ { panic("only whole series are left out") }
  rest.program
}

// Adds the easy jobs to a plan for the others, whose days stay as they are. Each sample goes on the
// first unit that has a gap for it, or else on a new one.
pub fn with_easy_jobs(problem: Problem, lab: Lab, plan: Plan) -> List<Schedule> {
  var schedules = schedules_of(problem, plan)
  for job in easy_jobs(problem, lab).sorted_by(job => -problem.jobs[job].days) {
    var unit = 0, unplaced = Int(problem.jobs[job].samples)
    while unplaced > 0 {
      if unit == schedules.size { schedules.push(Schedule {}) }
      if fill_a_gap(problem, lab, edit schedules[unit], job) { unplaced -= 1 }
      unit += 1
    }
  }

  schedules
}

fn schedules_of(problem: Problem, plan: Plan) -> List<Schedule> {
  var steps = Map<Text, (Size, Size)>()
  for at, job in problem.jobs {
    for step, listed in job.tests { steps[listed.name] = (at, step) }
  }

  plan.prototypes.map(unit => {
    runs = List.filled_by(unit.tests.size, at => {
      (job, step) = steps[unit.tests[at].name]
      Run { job, step, start: unit.slots[at].first_day - 1 }
    })

    Schedule.of_runs(runs)
  })
}

// Returns false if the unit has no idle days between its jobs that suit this easy one.
fn fill_a_gap(problem: Problem, lab: Lab, edit unit: Schedule, job: Size) -> Bool {
  if not problem.can_join([job], unit.jobs) { return false }
  easy = problem.jobs[job]
  for at in 0..=unit.runs.size {
    (before, after) = (unit.runs[..at], unit.runs[at..])
    var start = before.last()?.end(lab) else 0
    is_suitable = (after.first()?.start else lab.deadline) - start >= easy.days
      and (after.is_empty() or after[0].step == 0)
      and not before.any(run => rules_out(problem.jobs[run.job], easy))
      and not after.any(run => rules_out(easy, problem.jobs[run.job]))
    if not is_suitable { continue }
    for step, asked in lab.steps[job] {
      unit.runs.insert(at + step, Run { job, step, start })
      start += asked.days
    }

    unit.jobs.push(job)
    return true
  }

  false
}
