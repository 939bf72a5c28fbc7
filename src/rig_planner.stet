// Fits a plan that ignores the rigs to them, on as few more units as it can.
import ./fit { Problem }
import ./lab { Lab }
import ./rig_search { rig_search, takes_part_in_treatment }
import ./search { Units }
import ./timetable { Timetable }
import ./waiting { settle }

// The rigs rule out every plan, however many units are built. Unlike Impossible, that's only
// tested.
pub data TooFewPlaces { reason: Text, details: List<Text> = [] }

// `is_fewest` says that the rigs take more units, and were shown to take as many as this.
pub data Fitted { timetable: Timetable, is_fewest: Bool }

// The searches never give up on a program that has no more samples than this.
const small_program_samples = 8
const endless = 1 << 60

pub fn steps_for_rigs(problem: Problem, steps: Int) -> Int {
  if problem.samples(problem.all_jobs()) <= small_program_samples { endless } else { steps }
}

pub fn refuse_overbooking(problem: Problem, lab: Lab) {
  var overbooked = List<Size>(), details = List<Text>()
  for at, rig in problem.program.rigs {
    users = problem.program.tests.filter(listed => listed.uses.has(rig.name))
    needed = users.sum(listed => listed.days * listed.samples)
    available = i128(rig.places) * lab.deadline
    if needed <= available { continue }
    overbooked.push(at)
    details.push(
      "{rig.name} is needed for {needed} days, and has {available} available: "
        + "{Int(rig.places).with_noun("place", "places")} until day {lab.deadline}"
    )
  }

  if overbooked.is_empty() { return }
  verb = if overbooked.size == 1 { "is" } else { "are" }
  fail TooFewPlaces { reason: "{problem.program.rig_names(overbooked)} {verb} overbooked", details }
}

// `units` is the best plan that was found without the rigs. Returns none if it finds no timetable,
// though there may be one.
pub fn fitted(problem: Problem, lab: Lab, units: Units, steps: Int) -> Fitted? {
  all = problem.all_jobs()
  var best = match rig_search(problem, lab, all, problem.samples(all), steps) {
    :found(schedules) => schedules
    :impossible => fail no_timetable(problem, lab, steps)
    :gave_up => return none
  }

  var is_fewest = false
  while best.size > units.size and not is_fewest {
    match rig_search(problem, lab, all, best.size - 1, steps) {
      :found(fewer) => best = fewer
      :impossible => is_fewest = true
      :gave_up => break
    }
  }

  // The order of a unit's jobs breaks ties between reasons, so a unit that wasn't regrouped keeps
  // it.
  orders = Map.of(units, unit => (unit.sorted(), unit))
  for edit schedule in best {
    if orders.get(schedule.jobs.sorted()) is some(jobs) { schedule.jobs = jobs }
  }

  var timetable = Timetable(lab, best)
  settle(problem, lab, edit timetable, steps)
  Fitted { timetable, is_fewest }
}

// With a unit for every sample, any other job could have its units to itself.
fn hard_jobs(problem: Problem, lab: Lab) -> List<Size> {
  problem.all_jobs().filter(job => {
    lab.steps[job].any(step => not step.rigs.is_empty()) or takes_part_in_treatment(problem, job)
  })
}

fn no_timetable(problem: Problem, lab: Lab, steps: Int) -> TooFewPlaces {
  all = problem.all_jobs()
  rigs = lab.rigs_at_fault(all, eased => {
    jobs = hard_jobs(problem, eased)
    rig_search(problem, eased, jobs, problem.samples(all), steps / lab.places.size) is :impossible
  })

  names = problem.program.rig_names(rigs)
  TooFewPlaces { reason: "waiting for {names} would run past the deadline in every timetable" }
}
