// Jobs that are said not to fit on one unit are never together on a route.
part of fit

spec fn do_clash(program: Program, first: Job, second: Job) -> Bool {
  (any option, values in first.values {
    option < second.values.size and not values.has_any(second.values[option])
  })
    or (rules_out(first, second) and rules_out(second, first))
    or first.days + second.days > program.deadline
}

spec fn all_clash(program: Program, jobs: [Job], a: Int, rivals: BitSet) -> Bool {
  0 <= a < jobs.size and every b: Size {
    if rivals.has(b) {
      b < jobs.size and (a == b or do_clash(program, jobs[a], jobs[b]))
    }
  }
}

proof fn clashing_jobs_never_meet(problem: Problem, a: Size, b: Size) {
  require a != b, a < problem.jobs.size, b < problem.jobs.size
  require do_clash(problem.program, problem.jobs[a], problem.jobs[b])
  claim problem.never_meet(a, b)
}

spec fn Problem.bars(self, unit: [Size], option: Size, value: Size) -> Bool {
  any job in unit {
    job < @jobs.size
      and option < @jobs[job].values.size
      and not @jobs[job].values[option].has(value)
  }
}

spec fn Problem.has_no_value(self, unit: [Size], option: Size) -> Bool {
  option < @program.options.size
    and every value in 0..@program.options[option].values.size { @bars(unit, option, value) }
}

proof fn no_value_no_route(problem: Problem, unit: [Size], option: Size) {
  require problem.has_no_value(unit, option)
  claim every route: Route { not (route.is_possible(problem) and are_on(route, unit)) }
}

proof fn too_long_for_any_route(problem: Problem, unit: [Size]) {
  claim every route: Route {
    if route.is_possible(problem) and are_on(route, unit) {
      unit.sum(job => days_of(problem, job)) <= problem.program.deadline
    }
  } by {
    days_fit_in(problem, route, unit)
  }
}

// The unit's jobs that are no longer left have brought about only what's been reached.
spec fn Problem.is_under_way(self, unit: [Size], left: [Size], reached: BitSet) -> Bool {
  (every job in left { unit.has(job) }) and every job in unit {
    left.has(job) or (job < @jobs.size and reached.has_all(@jobs[job].leaves))
  }
}

spec fn Problem.is_held_up(
  self,
  job: Size,
  left: [Size],
  reached: BitSet,
  lacking: BitSet,
) -> Bool {
  job < @jobs.size
    and ((any other in left {
      other != job and other < @jobs.size and rules_out(@jobs[job], @jobs[other])
    }) or (not reached.has_all(@jobs[job].needs) and lacking.has_all(@jobs[job].needs)))
}

spec fn Problem.mends(self, route: Route, unit: [Size], lacking: BitSet) -> Bool {
  any at, job in @jobs {
    route.has(at) and not unit.has(at) and job.leaves.has_any(lacking)
  }
}

// One of the jobs that are left comes first on the route. It rules out none of the others, so it's
// held up by a condition, and no job of the unit's that comes before it leaves that.
proof fn another_job_is_needed(
  problem: Problem,
  route: Route,
  unit: [Size],
  left: [Size],
  reached: BitSet,
  wanted: BitSet,
  lacking: BitSet,
) {
  require route.is_possible(problem), are_on(route, unit), left.size > 0
  require problem.is_under_way(unit, left, reached)
  require every job in left { problem.is_held_up(job, left, reached, wanted) }
  require every condition: Size {
    lacking.has(condition) == (wanted.has(condition) and not reached.has(condition))
  }

  claim problem.mends(route, unit, lacking)

  unfold route.is_possible(problem)
  first = first_on(route, left)
  prove not reached.has_all(problem.jobs[first].needs) and wanted.has_all(problem.jobs[first].needs)
}

spec fn first_on(route: Route, jobs: [Size]) -> Size {
  require jobs.size > 0
  claim jobs.has(result)
  claim if every job in jobs { route.has(job) } {
    every job in jobs { not route.is_before(job, result) }
  }

  if jobs.size == 1 { return jobs[0] }
  other = first_on(route, jobs[1..])
  if route.is_before(jobs[0], other) { jobs[0] } else { other }
}
