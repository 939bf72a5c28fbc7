// Each sample of a crowd takes a unit of its own, and each of those takes a sample of some source.
part of shortage

pub spec fn cannot_be_served(problem: Problem, required: [Size]) -> Bool {
  every layout: Layout { not layout.serves(problem, required) }
}

spec fn never_share(problem: Problem, jobs: [Size]) -> Bool {
  are_different(jobs) and every j in 0..jobs.size {
    every i in 0..j { problem.never_meet(jobs[i], jobs[j]) }
  }
}

// These include every job that can be the first to leave a unit in the condition.
spec fn are_the_sources(problem: Problem, condition: Size, sources: [Size]) -> Bool {
  every at, job in problem.jobs {
    if job.leaves.has(condition) and not job.needs.has(condition) { sources.has(at) }
  }
}

spec fn count_on(route: Route, jobs: [Size]) -> Int { jobs.sum(job => Int(route.has(job))) }

// Goes back along a route, from a job that needs the condition to one that brought it about.
proof fn has_a_source(problem: Problem, condition: Size, sources: [Size], route: Route, job: Size) {
  require are_the_sources(problem, condition, sources), route.is_prepared(problem)
  require job < problem.jobs.size, route.has(job), problem.jobs[job].needs.has(condition)
  claim any source in sources { route.has(source) }
  decreases route.places[job]

  prove every other, earlier in problem.jobs {
    if route.is_before(other, job) and earlier.needs.has(condition) {
      any source in sources { route.has(source) }
    }
  } by {
    has_a_source(problem, condition, sources, route, other)
  }
}

proof fn one_at_most(problem: Problem, route: Route, jobs: [Size]) {
  require never_share(problem, jobs), route.is_possible(problem)
  claim count_on(route, jobs) <= Int(any job in jobs { route.has(job) })
  decreases jobs.size

  if jobs.size > 0 { one_at_most(problem, route, jobs[..jobs.size - 1]) }
}

proof fn samples_add_up(layout: Layout, jobs: [Size]) {
  claim layout.routes.sum(route => count_on(route, jobs)) == jobs.sum(job => layout.samples(job))

  sum_by_rows_or_columns(
    layout.routes,
    jobs,
    (route, job) => Int(route.has(job)),
    route => count_on(route, jobs),
    job => layout.samples(job),
  )
}

proof fn too_few_are_prepared(problem: Problem, condition: Size, sources: [Size], jobs: [Size]) {
  require are_the_sources(problem, condition, sources), never_share(problem, jobs)
  require every job in sources { job < problem.jobs.size }
  require every job in jobs {
    job < problem.jobs.size and problem.jobs[job].needs.has(condition)
  }

  require jobs.sum(job => samples_of(problem, job)) > sources.sum(job => samples_of(problem, job))
  claim cannot_be_served(problem, jobs)

  prove every layout: Layout {
    if layout.serves(problem, jobs) { false }
  } by {
    prove every route in layout.routes { count_on(route, jobs) <= count_on(route, sources) } by {
      one_at_most(problem, route, jobs)
      prove every job in jobs {
        if route.has(job) {
          any source in sources { route.has(source) }
        }
      } by {
        has_a_source(problem, condition, sources, route, job)
      }
    }

    // Added up over the routes, that gives the sources more samples than they have.
    samples_add_up(layout, jobs)
    samples_add_up(layout, sources)
  }
}
