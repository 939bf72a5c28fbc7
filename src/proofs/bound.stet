// Each quota needs its units, and no unit serves two of the chosen quotas, so their units add up.
part of bound

spec fn Quota.is_on(self, route: Route) -> Bool {
  any job: Size { @jobs.has(job) and route.has(job) }
}

spec fn Quota.is_needed(self, problem: Problem) -> Bool {
  opaque
  every layout: Layout {
    if layout.serves(problem, every_job(problem)) {
      layout.routes.count(route => @is_on(route)) >= @units
    }
  }
}

spec fn are_apart(problem: Problem, a: Quota, b: Quota) -> Bool {
  every route: Route {
    if route.is_possible(problem) { not (a.is_on(route) and b.is_on(route)) }
  }
}

spec fn keeps_apart(problem: Problem, quotas: [Quota], apart: [BitSet]) -> Bool {
  apart.size == quotas.size and every a, first in quotas {
    every b, second in quotas {
      if apart[a].has(b) { are_apart(problem, first, second) }
    }
  }
}

spec fn are_all_apart(apart: [BitSet], chosen: [Size]) -> Bool {
  (every quota in chosen { quota < apart.size }) and every j in 0..chosen.size {
    every i in 0..j {
      apart[chosen[i]].has(chosen[j]) or apart[chosen[j]].has(chosen[i])
    }
  }
}

proof fn samples_are_needed(problem: Problem, quota: Quota) {
  require any at, job in problem.jobs { quota.jobs.has(at) and quota.units == job.samples }
  claim quota.is_needed(problem)
}

// The days that a route spends on these jobs.
spec fn days_on(problem: Problem, route: Route, jobs: [Size]) -> Int {
  jobs.sum(job => if route.has(job) { days_of(problem, job) } else { 0 })
}

proof fn time_is_needed(problem: Problem, quota: Quota, jobs: [Size]) {
  require are_different(jobs), every job in jobs { job < problem.jobs.size and quota.jobs.has(job) }
  require (quota.units - 1) * problem.program.deadline
    < jobs.sum(job => problem.jobs[job].days * problem.jobs[job].samples)
  claim quota.is_needed(problem)

  unfold quota.is_needed(problem)
  deadline = problem.program.deadline
  prove every layout: Layout {
    if layout.serves(problem, every_job(problem)) {
      layout.routes.count(route => quota.is_on(route)) >= quota.units
    }
  } by {
    routes = layout.routes
    prove every route in routes {
      days_on(problem, route, jobs) <= deadline * Int(quota.is_on(route))
    } by {
      unfold route.is_possible(problem)
      filter_sum(jobs, job => route.has(job), job => days_of(problem, job))
      days_fit_in(problem, route, jobs.filter(job => route.has(job)))
    }

    prove every job in jobs {
      routes.sum(route => if route.has(job) { days_of(problem, job) } else { 0 })
        == problem.jobs[job].days * problem.jobs[job].samples
    } by {
      prove every_job(problem)[job] == job
      sum_scaled(
        routes,
        days_of(problem, job),
        route => Int(route.has(job)),
        route => if route.has(job) { days_of(problem, job) } else { 0 },
      )
    }

    sum_by_rows_or_columns(
      routes,
      jobs,
      (route, job) => if route.has(job) { days_of(problem, job) } else { 0 },
      route => days_on(problem, route, jobs),
      job => problem.jobs[job].days * problem.jobs[job].samples,
    )
    sum_le(
      routes,
      route => days_on(problem, route, jobs),
      route => deadline * Int(quota.is_on(route)),
    )
    sum_scaled(
      routes,
      deadline,
      route => Int(quota.is_on(route)),
      route => deadline * Int(quota.is_on(route)),
    )
  }
}

spec fn is_any_on(quotas: [Quota], chosen: [Size], route: Route) -> Bool {
  any quota in chosen { quota < quotas.size and quotas[quota].is_on(route) }
}

// Each further quota takes units that none of the earlier ones are on.
proof fn units_add_up(
  problem: Problem,
  quotas: [Quota],
  apart: [BitSet],
  chosen: [Size],
  layout: Layout,
) {
  require keeps_apart(problem, quotas, apart), are_all_apart(apart, chosen)
  require every quota in quotas { quota.is_needed(problem) },
    layout.serves(problem, every_job(problem))
  claim chosen.sum(quota => quotas[quota].units)
    <= layout.routes.count(route => is_any_on(quotas, chosen, route))
  decreases chosen.size

  if chosen.last() is some(last) {
    rest = chosen[..chosen.size - 1]
    units_add_up(problem, quotas, apart, rest, layout)
    prove every route in layout.routes {
      Int(is_any_on(quotas, rest, route)) + Int(quotas[last].is_on(route))
        <= Int(is_any_on(quotas, chosen, route))
    }
  }
}

proof fn needs_add_up(problem: Problem, quotas: [Quota], apart: [BitSet], chosen: [Size]) {
  require keeps_apart(problem, quotas, apart), are_all_apart(apart, chosen)
  require every quota in quotas { quota.is_needed(problem) }
  claim every layout: Layout {
    if layout.serves(problem, every_job(problem)) {
      layout.routes.size >= chosen.sum(quota => quotas[quota].units)
    }
  } by {
    units_add_up(problem, quotas, apart, chosen, layout)
  }
}
