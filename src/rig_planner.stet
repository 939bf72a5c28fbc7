// Fits a plan that ignores the rigs to them, on as few more units as it can.
import ./arrange { arrange }
import ./easy { hard_jobs }
import ./effort {
  Budget, first_turn, next_turn, rig_search_turn, ticks_for_a_glance, ticks_per_suspect,
}
import ./fit { Problem }
import ./lab { Lab }
import ./outcome { Outcome }
import ./repack { rebook }
import ./rig_search { rig_search }
import ./search { Units }
import ./timetable { Schedule, Timetable }

// The rigs rule out every plan, however many units are built. Unlike Impossible, that's only
// tested.
pub data TooFewPlaces { reason: Text, details: List<Text> = [] }

// `is_fewest` says that the rigs take more units, and were shown to take as many as this.
pub data Fitted { schedules: List<Schedule>, is_fewest: Bool }

const ticks_per_sample = 200  // Roughly what it costs to set a turn up.

pub fn refuse_overbooking(problem: Problem, lab: Lab) {
  var overbooked = List<Size>(), details = List<Text>()
  for at, rig in problem.program.rigs {
    users = problem.program.tests.filter(listed => listed.uses.has(rig.name))
    needed = users.sum(listed => listed.days * listed.samples)
    available = i128(rig.places) * lab.deadline
    if needed <= available { continue }
    overbooked.push(at)
    details.push(
      "{rig.name} is needed for {needed} days, and has {available} available: "
        + "{Int(rig.places).with_noun("place", "places")} until day {lab.deadline}"
    )
  }

  if overbooked.is_empty() { return }
  verb = if overbooked.size == 1 { "is" } else { "are" }
  fail TooFewPlaces { reason: "{problem.program.rig_names(overbooked)} {verb} overbooked", details }
}

// `units` is the best plan that was found without the rigs. Returns none if it finds no timetable,
// though there may be one.
pub fn first_timetable(
  problem: Problem,
  lab: Lab,
  units: Units,
  edit budget: Budget,
) -> List<Schedule>? {
  start = arranged(problem, lab, units)
  unit_count = problem.samples(problem.all_jobs())
  match place(problem, lab, start, hard_jobs(problem, lab), unit_count, edit budget.timetables) {
    :found(schedules) => schedules
    :impossible => fail no_timetable(problem, lab, budget.rigs_at_fault)
    :gave_up => none
  }
}

// Keeps trying for a timetable with fewer units than `best`, until it has as few as `units`.
pub fn fewest_with_rigs(
  problem: Problem,
  lab: Lab,
  units: Units,
  take best: List<Schedule>,
  take ticks_left: Int,
) -> Fitted {
  all = problem.all_jobs()
  var is_fewest = false
  while best.size > units.size and not is_fewest and ticks_left > 0 {
    match place(problem, lab, best, all, best.size - 1, edit ticks_left) {
      :found(fewer) => best = fewer
      :impossible => is_fewest = true
      :gave_up => break
    }
  }

  // The order of a unit's jobs breaks ties between reasons, so it's kept unless they're regrouped.
  orders = Map.of(units, unit => (unit.sorted(), unit))
  for edit schedule in best {
    if orders.get(schedule.jobs.sorted()) is some(jobs) { schedule.jobs = jobs }
  }

  Fitted { schedules: best, is_fewest }
}

// Reorders each unit in turn to suit the rigs, and leaves empty those that it can't.
fn arranged(problem: Problem, lab: Lab, units: Units) -> List<Schedule> {
  var timetable = Timetable(lab, List.filled(units.size, Schedule {}))
  for at, unit in units {
    var ticks_left = ticks_for_a_glance(unit)
    :found(schedule) =
      arrange(problem, lab, timetable.load, problem.in_order(unit), edit ticks_left) else continue
    _ = timetable.assign(lab, at, schedule)
  }

  timetable.schedules
}

// Puts every job on `unit_count` units. The searches take turns, as they do without the rigs, and
// the exhaustive one only places the `required` jobs.
fn place(
  problem: Problem,
  lab: Lab,
  start: [Schedule],
  required: [Size],
  unit_count: Size,
  edit ticks_left: Int,
) -> Outcome<List<Schedule>> {
  var turn = first_turn(ticks_left)
  loop {
    ticks_left -= turn + ticks_per_sample * problem.samples(problem.all_jobs())
    if rebook(problem, lab, start, unit_count, turn) is some(schedules) { return :found(schedules) }
    match rig_search(problem, lab, required, unit_count, rig_search_turn(turn)) {
      :found(schedules) =>
        return :found(rebook(problem, lab, schedules, unit_count, 0) else panic("the rest fit"))
      :impossible => return :impossible
      :gave_up => if ticks_left <= 0 { return :gave_up }
    }

    turn = next_turn(turn, ticks_left)
  }
}

fn no_timetable(problem: Problem, lab: Lab, ticks: Int) -> TooFewPlaces {
  all = problem.all_jobs()
  rigs = lab.rigs_at_fault(all, eased => {
    jobs = hard_jobs(problem, eased)
    share = ticks_per_suspect(ticks, lab.places.size)
    rig_search(problem, eased, jobs, problem.samples(all), share) is :impossible
  })

  too_much_waiting(problem, rigs)
}

pub fn too_much_waiting(problem: Problem, rigs: [Size]) -> TooFewPlaces {
  names = problem.program.rig_names(rigs)
  TooFewPlaces { reason: "waiting for {names} would run past the deadline in every timetable" }
}
