// Finds a plan, and then keeps trying for one with fewer units. It counts the rigs only after that.
import ./bound { lower_bound }
import ./culprits { culprits, unprepared }
import ./easy { with_easy_jobs, without_easy_jobs }
import ./effort { Allowance, Budget, first_turn, next_turn }
import ./fit { Problem }
import ./groups { refuse_hopeless_groups }
import ./jobs { Impossible }
import ./lab { Lab }
import ./layout { are_different, every_job, no_plan_has_fewer, takes_at_least }
import ./minimum { Minimum, by_counting, by_rigs, by_search }
import ./outcome { Outcome }
import ./program { Program }
import ./reasons { Reason, reasons }
import ./repack { repack }
import ./rig_planner { TooFewPlaces, fewest_with_rigs, first_timetable, refuse_overbooking }
import ./rules { Choice, Plan, Prototype, Slot, has_no_plan }
import ./search { Units, are_too_few, search }
import ./settle { settle_timetable, settle_units, share_samples }
import ./shortage { shortage }
import ./timetable { Schedule, Timetable }

// The plan has more prototypes than the minimum only if the searches gave up.
pub type Solution {
  pub readonly plan: Plan,
  pub readonly reasons: List<Reason>,
  pub readonly minimum: Minimum,
}
  claim @minimum.is_proved_for(@plan.program)

// No plan was found, but there may be one. Or else one was, but not a reason for each prototype.
pub data GaveUp { has_a_plan: Bool = false }

// `ticks` limits the work that's spent on each question that has no quick answer.
pub fn solve(program: Program, ticks: Int) -> Solution {
  proved require program.is_well_formed()
  claim if succeeds { result.plan.program == program }

  // A program is only called impossible if it has no plan, on any number of prototypes.
  claim if fails Impossible(_) { has_no_plan(program) }
  claim if fails TooFewPlaces(_) { program.uses_rigs() }

  problem = Problem(program)
  lab = Lab(problem)
  from_scratch(problem, lab, ticks) catch GaveUp(gave_up) {
    if not gave_up.has_a_plan { refuse_hopeless_groups(problem, lab) }
    plan = plan_for_hard_jobs(problem, lab, ticks) else fail gave_up
    completed(problem, lab, plan, ticks)
  }
}

fn from_scratch(problem: Problem, lab: Lab, ticks: Int) -> Solution {
  claim if succeeds { result.plan.program == problem.program }
  claim if fails Impossible(_) { has_no_plan(problem.program) }
  claim if fails TooFewPlaces(_) { problem.program.uses_rigs() }

  uses_rigs = problem.program.uses_rigs()
  var budget = Budget(problem, ticks)
  first = first_plan(problem, budget.without_rigs) catch GaveUp(gave_up) {
    if uses_rigs { refuse_overbooking(problem, lab) }
    fail gave_up
  }

  if uses_rigs { refuse_overbooking(problem, lab) }
  (units, minimum) = fewest(problem, first, budget.without_rigs)
  if not uses_rigs {
    return without_rigs(problem, lab, units, minimum, budget.transfers)
  }

  schedules = first_timetable(problem, lab, units, edit budget) else fail GaveUp {}
  found = fewest_with_rigs(problem, lab, units, schedules, budget.timetables)
  var timetable = Timetable(lab, found.schedules)
  settle_timetable(problem, lab, edit timetable, budget.transfers)
  with_rigs(problem, lab, units, minimum, timetable, found.is_fewest, budget.transfers)
}

// Plans the hard jobs just as if the easy ones were left out. Returns none if no job is easy, or
// the others get no plan either.
fn plan_for_hard_jobs(problem: Problem, lab: Lab, ticks: Int) -> Plan? {
  claim if fails { problem.program.uses_rigs() }

  rest = Problem(try without_easy_jobs(problem, lab)) catch _ {
    panic("its jobs were all made once")
  }

  found = from_scratch(rest, Lab(rest), ticks) catch e {
    if e is TooFewPlaces(why) and problem.program.uses_rigs() { fail why }
    return none
  }

  found.plan
}

// Adds the easy jobs to a plan for the others. It's the third search, so it's a short one.
fn completed(problem: Problem, lab: Lab, plan: Plan, ticks: Int) -> Solution {
  claim if succeeds { result.plan.program == problem.program }

  schedules = with_easy_jobs(problem, lab, plan)
  budget = Budget.for_adding_easy_jobs(problem, ticks)
  (units, minimum) = fewest(problem, schedules.map(schedule => schedule.jobs), budget.without_rigs)
  if not problem.program.uses_rigs() {
    return without_rigs(problem, lab, units, minimum, budget.transfers)
  }

  found = fewest_with_rigs(problem, lab, units, schedules, budget.timetables)
  var timetable = Timetable(lab, found.schedules)
  settle_timetable(problem, lab, edit timetable, budget.transfers)
  with_rigs(
    problem, lab, units, minimum, timetable, found.is_fewest, budget.transfers,
  ) catch GaveUp(_) {
    share_samples(problem, lab, edit timetable, budget.transfers)
    with_rigs(problem, lab, units, minimum, timetable, found.is_fewest, budget.transfers)
  }
}

// Keeps trying for a plan with fewer units, as if there were no limit on rigs. There may be
// hundreds of tries, so they share the ticks.
fn fewest(problem: Problem, take units: Units, ticks: Int) -> (Units, Minimum) {
  claim result.1.is_proved_for(problem.program)

  var minimum = by_counting(problem, lower_bound(problem)), ticks_left = ticks
  while units.size > minimum.units {
    // The minimum is true whenever the loop ends, even if that's because a search gave up.
    invariant takes_at_least(problem, every_job(problem), minimum.units)

    match place(problem, units, problem.all_jobs(), units.size - 1, edit ticks_left) {
      :found(fewer) => units = fewer
      :impossible => {
        to_blame = culprits(problem, problem.all_jobs(), units.size - 1, ticks)
        minimum = by_search(problem, to_blame, units.size)
      }
      :gave_up => break
    }
  }

  proof no_plan_has_fewer(problem, every_job(problem), minimum.units)
  (settle_units(problem, in_build_order(problem, units)), minimum)
}

fn without_rigs(
  problem: Problem,
  lab: Lab,
  units: Units,
  minimum: Minimum,
  allowance: Allowance,
) -> Solution {
  proved require minimum.is_proved_for(problem.program)
  claim if succeeds { result.plan.program == problem.program }

  timetable = Timetable(lab, units.map(unit => Schedule.without_waiting(problem, unit)))
  solution(problem, lab, timetable, minimum, allowance)
}

// The units and the minimum are those without the rigs.
fn with_rigs(
  problem: Problem,
  lab: Lab,
  units: Units,
  minimum: Minimum,
  timetable: Timetable,
  is_fewest: Bool,
  allowance: Allowance,
) -> Solution {
  proved require problem.program.uses_rigs(), minimum.is_proved_for(problem.program)
  claim if succeeds { result.plan.program == problem.program }

  count = timetable.schedules.size
  best = if is_fewest { by_rigs(units.size, count) } else { minimum }
  solution(problem, lab, timetable, best, allowance)
}

fn solution(
  problem: Problem,
  lab: Lab,
  timetable: Timetable,
  minimum: Minimum,
  allowance: Allowance,
) -> Solution {
  proved require minimum.is_proved_for(problem.program)
  claim if succeeds { result.plan.program == problem.program }

  var prototypes = List<Prototype>()
  for unit, slots in take timetable.slots(problem, lab) {
    prototypes.push(prototype(problem, timetable.schedules[unit], slots))
  }

  plan = Plan.checked(problem.program, prototypes) else panic("the search broke one of the rules")
  is_fewest = plan.prototypes.size == minimum.units
  found = reasons(problem, lab, timetable, is_fewest, allowance)
    else fail GaveUp { has_a_plan: true }
  Solution { plan, reasons: found, minimum }
}

// With a unit for every sample, only the jobs that need a prepared unit can be hard to place.
fn first_plan(problem: Problem, ticks: Int) -> Units {
  claim if fails Impossible(_) { has_no_plan(problem.program) }

  unit_count = problem.samples(problem.all_jobs())
  if shortage(problem) is some(jobs) { fail unprepared(problem, jobs, ticks) }

  demanding = problem.all_jobs().filter(job => not problem.jobs[job].needs.is_empty())
  var ticks_left = ticks
  match place(problem, [], demanding, unit_count, edit ticks_left) {
    :found(units) => units
    :impossible => fail unprepared(problem, demanding, ticks)
    :gave_up => fail GaveUp {}
  }
}

// Puts every job on `unit_count` units. Either search may be the quick one, so they take turns of
// growing length. The exhaustive one only places the `required` jobs, so the rest have to be sure
// to fit on the units that those leave empty. Each turn that fails leaves the next call fewer
// ticks.
fn place(
  problem: Problem,
  start: Units,
  required: [Size],
  unit_count: Size,
  edit ticks_left: Int,
) -> Outcome<Units> {
  proved require are_different(required)
  claim if result is :impossible { are_too_few(problem, required, unit_count) }

  ticks = ticks_left
  var turn = first_turn(ticks)
  loop {
    if repack(problem, start, unit_count, turn) is some(units) { return :found(units) }
    match search(problem, required, unit_count, turn) {
      :found(units) =>
        return :found(repack(problem, units, unit_count, 0) else panic("the rest fit"))
      :impossible => return :impossible
      :gave_up => if turn == ticks { return :gave_up }
    }

    ticks_left = max(ticks_left - turn, 0)
    turn = next_turn(turn, ticks)
  }
}

// Units of one variant come together, the busiest first.
fn in_build_order(problem: Problem, take units: Units) -> Units {
  units.sort_by(unit => (problem.variant(unit), -problem.days(unit)))
  units
}

fn prototype(problem: Problem, schedule: Schedule, take slots: List<Slot>) -> Prototype {
  values = problem.variant(schedule.jobs)
  variant = List.filled_by(values.size, at => {
    option = problem.program.options[at]
    Choice { option: option.name, value: option.values[values[at]] }
  })

  Prototype { variant, tests: problem.tests(schedule.order()), slots }
}
