// Jobs that are said not to fit on one unit are never together on a route.
part of fit

spec fn do_clash(program: Program, first: Job, second: Job) -> Bool {
  (any option, values in first.values {
    option < second.values.size and not values.has_any(second.values[option])
  })
    or (rules_out(first, second) and rules_out(second, first))
    or first.days + second.days > program.deadline
}

spec fn all_clash(program: Program, jobs: [Job], a: Int, rivals: BitSet) -> Bool {
  0 <= a < jobs.size and every b: Size {
    if rivals.has(b) {
      b < jobs.size and (a == b or do_clash(program, jobs[a], jobs[b]))
    }
  }
}

proof fn clashing_jobs_never_meet(problem: Problem, a: Size, b: Size) {
  require a != b, a < problem.jobs.size, b < problem.jobs.size
  require do_clash(problem.program, problem.jobs[a], problem.jobs[b])
  claim problem.never_meet(a, b)

  prove problem.jobs[a].values.size == problem.program.options.size by {
    unfold are_jobs_of(problem.program, problem.jobs)
  }

  prove every route: Route {
    if route.is_possible(problem) { not (route.has(a) and route.has(b)) }
  } by {
    unfold route.is_possible(problem)
    days_fit_in(problem, route, [a, b])
  }
}
