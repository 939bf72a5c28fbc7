// What a plan looks like in terms of jobs. It's only for proofs: every plan has a layout with as
// many units, so code that rules out every layout has ruled out every plan.
part proofs/layout

import ./fit { Problem }
import ./jobs {
  Job, are_jobs_of, block_names, ruled_out_is_never_later, rules_out, runs_whole_block,
}
import ./program { Test }
import ./rules { Plan, Prototype, every_unit_obeys, has_no_plan }

// One unit's way through the lab. Each job has a place in its order, which is -1 if it's left out.
pub spec data Route { places: List<Int> }

pub spec data Layout { routes: List<Route> }

pub spec fn Route.has(self, job: Int) -> Bool { 0 <= job < @places.size and @places[job] >= 0 }

pub spec fn Route.is_before(self, a: Int, b: Int) -> Bool {
  @has(a) and @has(b) and @places[a] < @places[b]
}

pub spec fn days_of(problem: Problem, job: Int) -> Int {
  claim result >= 0

  if 0 <= job < problem.jobs.size { problem.jobs[job].days } else { 0 }
}

pub spec fn samples_of(problem: Problem, job: Int) -> Int {
  claim result >= 0

  if 0 <= job < problem.jobs.size { problem.jobs[job].samples } else { 0 }
}

pub spec fn Route.days(self, problem: Problem) -> Int {
  range_list(0, problem.jobs.size).sum(job => if @has(job) { days_of(problem, job) } else { 0 })
}

pub spec fn Route.is_possible(self, problem: Problem) -> Bool {
  opaque
  @places.size == problem.jobs.size
    and @days(problem) <= problem.program.deadline
    and @can_be_built(problem)
    and @is_in_order(problem)
    and @is_prepared(problem)
}

pub spec fn Route.can_be_built(self, problem: Problem) -> Bool {
  every option, declared in problem.program.options {
    any value in 0..declared.values.size { @can_use(problem, option, value) }
  }
}

pub spec fn Route.can_use(self, problem: Problem, option: Size, value: Size) -> Bool {
  every at, job in problem.jobs {
    if @has(at) { option < job.values.size and job.values[option].has(value) }
  }
}

pub spec fn Route.is_in_order(self, problem: Problem) -> Bool {
  every a, first in problem.jobs {
    every b, second in problem.jobs {
      if a != b and @has(a) and @has(b) {
        @is_before(b, a) or (@is_before(a, b) and not rules_out(first, second))
      }
    }
  }
}

pub spec fn Route.is_prepared(self, problem: Problem) -> Bool {
  every at, job in problem.jobs {
    every condition: Size {
      if @has(at) and job.needs.has(condition) {
        any other, source in problem.jobs { @is_before(other, at) and source.leaves.has(condition) }
      }
    }
  }
}

pub spec fn Layout.samples(self, job: Int) -> Int { @routes.count(route => route.has(job)) }

// No job is run more often than it's listed, and the required ones are run just that often.
pub spec fn Layout.serves(self, problem: Problem, required: [Size]) -> Bool {
  (every route in @routes { route.is_possible(problem) }) and every at, job in problem.jobs {
    @samples(at) <= job.samples and (not required.has(at) or @samples(at) == job.samples)
  }
}

pub spec fn every_job(problem: Problem) -> List<Size> {
  claim result.size == problem.jobs.size and every at, job in result { job == at }

  range_list(0, problem.jobs.size).map(job => Size(job))
}

// It takes at least this many units to run the required jobs.
pub spec fn takes_at_least(problem: Problem, required: [Size], units: Int) -> Bool {
  every layout: Layout {
    if layout.serves(problem, required) { layout.routes.size >= units }
  }
}

pub proof fn no_plan_has_fewer(problem: Problem, required: [Size], units: Int) {
  require takes_at_least(problem, required, units)
  claim every plan: Plan {
    if plan.program == problem.program { plan.prototypes.size >= units }
  } by {
    every_plan_has_a_layout(problem, plan, required)
  }
}

pub proof fn no_plan_at_all(problem: Problem, required: [Size]) {
  require every layout: Layout { not layout.serves(problem, required) }
  claim has_no_plan(problem.program)

  prove every plan: Plan { plan.program != problem.program } by {
    every_plan_has_a_layout(problem, plan, required)
  }
}

// These are different jobs, and the route has them all.
pub spec fn are_on(route: Route, jobs: [Size]) -> Bool {
  are_different(jobs) and every job in jobs { route.has(job) }
}

pub spec fn are_different(jobs: [Size]) -> Bool {
  every j in 0..jobs.size {
    every i in 0..j { jobs[i] != jobs[j] }
  }
}

pub proof fn days_fit_in(problem: Problem, route: Route, jobs: [Size]) {
  require are_on(route, jobs), route.places.size == problem.jobs.size
  claim jobs.sum(job => days_of(problem, job)) <= route.days(problem)
  decreases jobs.size

  if jobs.last() is some(last) {
    rest = Route { places: route.places.with_item_at(last, -1) }
    days_fit_in(problem, rest, jobs[..jobs.size - 1])
    sum_differs_at(
      range_list(0, problem.jobs.size),
      last,
      job => if route.has(job) { days_of(problem, job) } else { 0 },
      job => if rest.has(job) { days_of(problem, job) } else { 0 },
    )
  }
}
