// Finds a plan, and then keeps trying for one with fewer units.
import ./fit { Problem }
import ./jobs { Impossible }
import ./program { Program }
import ./rules { Choice, Plan, Prototype }
import ./search { Units, search }

// `at_least` is a number of prototypes that no plan can go below.
pub data Solution { plan: Plan, at_least: Int }

// No plan was found, but there may be one.
pub data GaveUp {}

// `steps` limits the work that's spent on each question that has no quick answer.
pub fn solve(program: Program, steps: Int) -> Solution {
  claim if succeeds { result.plan.program == program }

  problem = Problem(program)
  all = problem.all_jobs()
  var units = match search(problem, all, problem.samples(all), steps) {
    :found(found) => found
    :impossible => fail Impossible { reason: "no unit can be prepared for some of the tests" }
    :gave_up => fail GaveUp {}
  }

  var at_least = 0
  while units.size > at_least {
    match search(problem, all, units.size - 1, steps) {
      :found(fewer) => units = fewer
      :impossible => at_least = units.size
      :gave_up => break
    }
  }

  prototypes = in_build_order(problem, units).map(unit => prototype(problem, unit))
  plan = Plan.checked(program, prototypes) else panic("the search broke one of the rules")
  Solution { plan, at_least }
}

// Units of one variant come together, the busiest first.
fn in_build_order(problem: Problem, units: Units) -> Units {
  units.sorted_by(unit => (problem.variant(unit), -problem.days(unit)))
}

fn prototype(problem: Problem, unit: [Size]) -> Prototype {
  values = problem.variant(unit)
  variant = List.filled_by(values.size, at => {
    option = problem.program.options[at]
    Choice { option: option.name, value: option.values[values[at]] }
  })

  Prototype { variant, tests: problem.in_order(unit).flat_map(job => problem.jobs[job].tests) }
}
