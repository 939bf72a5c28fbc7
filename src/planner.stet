// Decides what's tried, and in what order. effort.stet decides for how long.
//
// 1. Plan the whole program from scratch. Find any plan that ignores the rigs, and refuse a rig
//    that's overbooked. Try for fewer units, fit those to the rigs, and try for fewer again. Then
//    settle the plan, check it and explain it. Most programs end here.
// 2. If that gives up without a plan, see whether some small group of tests rules every plan out.
// 3. If it gave up at all, plan the hard jobs from scratch by themselves, and add the easy ones to
//    that plan. Try for fewer units from there, and settle, check and explain it as before.
// 4. If one of that plan's prototypes has no reason, share samples between its units, and explain
//    it again.
import ./easy { with_easy_jobs, without_easy_jobs }
import ./effort { Budget }
import ./fit { Problem }
import ./groups { refuse_hopeless_groups }
import ./jobs { Impossible }
import ./lab { Lab }
import ./minimum { by_rigs }
import ./program { Program }
import ./rig_planner { TooFewPlaces, fewest_with_rigs, first_timetable, refuse_overbooking }
import ./rules { Plan, has_no_plan }
import ./search { Units }
import ./settle { settle_timetable, share_samples }
import ./solution { Draft, Solution, explained }
import ./timetable { Schedule, Timetable }
import ./unit_planner { fewest_without_rigs, first_plan }

// No plan was found, but there may be one. Or else one was, but not a reason for each prototype.
pub data GaveUp { has_a_plan: Bool = false }

pub fn solve(program: Program, ticks: Int) -> Solution {
  proved require program.is_well_formed()
  claim if succeeds { result.plan.program == program }

  // A program is only called impossible if it has no plan, on any number of prototypes.
  claim if fails Impossible(_) { has_no_plan(program) }
  claim if fails TooFewPlaces(_) { program.uses_rigs() }

  problem = Problem(program)
  lab = Lab(problem)
  plan_from_scratch(problem, lab, ticks) catch GaveUp(gave_up) {
    if not gave_up.has_a_plan { refuse_hopeless_groups(problem, lab) }
    plan = plan_hard_jobs(problem, lab, ticks) else fail gave_up
    add_easy_jobs(problem, lab, plan, ticks)
  }
}

fn plan_from_scratch(problem: Problem, lab: Lab, ticks: Int) -> Solution {
  claim if succeeds { result.plan.program == problem.program }
  claim if fails Impossible(_) { has_no_plan(problem.program) }
  claim if fails TooFewPlaces(_) { problem.program.uses_rigs() }

  budget = Budget(problem, ticks)
  first = first_plan(problem, budget.without_rigs)
  if problem.program.uses_rigs() { refuse_overbooking(problem, lab) }
  units = first else fail GaveUp {}
  draft = on_fewest_units(problem, lab, units, none, budget)
  explained(problem, lab, draft, budget.transfers) else fail GaveUp { has_a_plan: true }
}

// Plans the hard jobs just as if the easy ones were left out. Returns none if no job is easy, or
// the others get no plan either.
fn plan_hard_jobs(problem: Problem, lab: Lab, ticks: Int) -> Plan? {
  claim if fails { problem.program.uses_rigs() }

  rest = Problem(try without_easy_jobs(problem, lab)) catch _ {
    panic("its jobs were all made once")
  }

  found = plan_from_scratch(rest, Lab(rest), ticks) catch e {
    if e is TooFewPlaces(why) and problem.program.uses_rigs() { fail why }
    return none
  }

  found.plan
}

// Makes a plan for the hard jobs into a solution for them all.
fn add_easy_jobs(problem: Problem, lab: Lab, plan: Plan, ticks: Int) -> Solution {
  claim if succeeds { result.plan.program == problem.program }
  claim if fails TooFewPlaces(_) { problem.program.uses_rigs() }

  budget = Budget.for_adding_easy_jobs(problem, ticks)
  schedules = with_easy_jobs(problem, lab, plan)
  units = schedules.map(schedule => schedule.jobs)
  var draft = on_fewest_units(problem, lab, units, schedules, budget)
  if explained(problem, lab, draft, budget.transfers) is some(solution) { return solution }
  share_samples(problem, lab, edit draft.timetable, budget.transfers)
  explained(problem, lab, draft, budget.transfers) else fail GaveUp { has_a_plan: true }
}

// Goes from any plan that ignores the rigs to a settled one that fits them, on as few units as it
// can. `known` is a timetable that fits them already. Only without one can it fail.
fn on_fewest_units(
  problem: Problem,
  lab: Lab,
  take start: Units,
  take known: List<Schedule>?,
  budget: Budget,
) -> Draft {
  claim if succeeds { result.minimum.is_proved_for(problem.program) }
  claim if fails TooFewPlaces(_) { problem.program.uses_rigs() }

  (units, minimum) = fewest_without_rigs(problem, start, budget.without_rigs)
  if not problem.program.uses_rigs() {
    schedules = units.map(unit => Schedule.without_waiting(problem, unit))
    return Draft { timetable: Timetable(lab, schedules), minimum }
  }

  var left = budget
  first = known else first_timetable(problem, lab, units, edit left) else fail GaveUp {}
  best = fewest_with_rigs(problem, lab, units, first, left.timetables)
  var timetable = Timetable(lab, best.schedules)
  settle_timetable(problem, lab, edit timetable, budget.transfers)
  count = timetable.schedules.size
  Draft { timetable, minimum: if best.is_fewest { by_rigs(units.size, count) } else { minimum } }
}
