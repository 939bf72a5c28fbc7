// Turns what the searches found into an answer: a plan that has passed the check, with its reasons.
import ./effort { Allowance }
import ./fit { Problem }
import ./lab { Lab }
import ./minimum { Minimum }
import ./reasons { Reason, reasons }
import ./rules { Choice, Plan, Prototype, Slot }
import ./timetable { Schedule, Timetable }

// A settled timetable that hasn't been checked or explained yet.
pub data Draft { timetable: Timetable, minimum: Minimum }

// The plan has more prototypes than the minimum only if the searches gave up.
pub type Solution {
  pub readonly plan: Plan,
  pub readonly reasons: List<Reason>,
  pub readonly minimum: Minimum,
}
  claim @minimum.is_proved_for(@plan.program)

// Returns none if some prototype's reason can't be shown, which only the rigs can cause.
pub fn explained(problem: Problem, lab: Lab, draft: Draft, allowance: Allowance) -> Solution? {
  proved require draft.minimum.is_proved_for(problem.program)
  claim if result is some(solution) { solution.plan.program == problem.program }

  (timetable, minimum) = (draft.timetable, draft.minimum)
  var prototypes = List<Prototype>()
  for unit, slots in take timetable.slots(problem, lab) {
    prototypes.push(prototype(problem, timetable.schedules[unit], slots))
  }

  plan = Plan.checked(problem.program, prototypes) else panic("the search broke one of the rules")
  is_fewest = plan.prototypes.size == minimum.units
  Solution { plan, reasons: try reasons(problem, lab, timetable, is_fewest, allowance), minimum }
}

fn prototype(problem: Problem, schedule: Schedule, take slots: List<Slot>) -> Prototype {
  values = problem.variant(schedule.jobs)
  variant = List.filled_by(values.size, at => {
    option = problem.program.options[at]
    Choice { option: option.name, value: option.values[values[at]] }
  })

  Prototype { variant, tests: problem.tests(schedule.order()), slots }
}
