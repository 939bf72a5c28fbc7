// Every plan has a layout.
part of layout

// A job's place is that of its first test.
spec fn place_of(job: Job, unit: Prototype) -> Int {
  claim -1 <= result < unit.tests.size
  claim if result >= 0 { job.tests.size > 0 and unit.tests[result] == job.tests[0] }
  claim if job.tests.size > 0 and unit.tests.has(job.tests[0]) { result >= 0 }

  if job.tests.size > 0 and unit.tests.find(job.tests[0]) is some(at) { at } else { -1 }
}

spec fn route_of(problem: Problem, unit: Prototype) -> Route {
  Route { places: problem.jobs.map(job => place_of(job, unit)) }
}

// The route's jobs take up the unit's tests, with no gaps and no overlaps.
spec fn Route.tiles(self, problem: Problem, unit: Prototype) -> Bool {
  @places.size == problem.jobs.size
    and (every at, job in problem.jobs {
      job.sums_up(problem.program)
        and (not @has(at)
          or (unit.runs(job.tests, @places[at])
            and job.is_true_at(problem.program, unit, @places[at])))
    })
    and (every k in 0..unit.tests.size {
      any at in 0..problem.jobs.size { @spans(problem, at, k) }
    })
    and every a in 0..problem.jobs.size {
      every b in 0..problem.jobs.size {
        if a != b and @has(b) { not @spans(problem, a, @places[b]) }
      }
    }
}

// Whether the unit's test number `k` is part of this job.
spec fn Route.spans(self, problem: Problem, job: Int, k: Int) -> Bool {
  @has(job)
    and job < problem.jobs.size
    and @places[job] <= k < @places[job] + problem.jobs[job].tests.size
}

proof fn same_block(problem: Problem, name: Text, other: Text) {
  require block_names(problem.program, name).has(other)
  claim block_names(problem.program, other) == block_names(problem.program, name)
}

proof fn test_has_a_job(problem: Problem, run: Test) {
  require problem.program.tests.has(run)
  claim any job in problem.jobs {
    any step in job.tests { step.name == run.name }
  }

  unfold are_jobs_of(problem.program, problem.jobs)
  names = block_names(problem.program, run.name)
  same_block(problem, run.name, names[0])
}

proof fn jobs_share_no_test(problem: Problem, a: Size, b: Size, step: Size) {
  require a < problem.jobs.size, b < problem.jobs.size, step < problem.jobs[a].tests.size
  require problem.jobs[b].tests.size > 0, problem.jobs[a].tests[step] == problem.jobs[b].tests[0]
  claim a == b

  unfold are_jobs_of(problem.program, problem.jobs)
  (first, second) = (problem.jobs[a].tests, problem.jobs[b].tests)
  same_block(problem, first[0].name, second[0].name)
}

proof fn jobs_tile_the_unit(problem: Problem, unit: Prototype) {
  require unit.obeys(problem.program)
  claim route_of(problem, unit).tiles(problem, unit)

  route = route_of(problem, unit)

  prove every at, job in problem.jobs {
    if route.has(at) { unit.runs(job.tests, route.places[at]) }
  } by {
    runs_whole_block(problem.program, unit, job.tests, 0, route.places[at])
  }

  prove every k in 0..unit.tests.size {
    any at in 0..problem.jobs.size { route.spans(problem, at, k) }
  } by {
    test_has_a_job(problem, unit.tests[k])
    prove every at, job in problem.jobs {
      every step, run in job.tests {
        if run.name == unit.tests[k].name { route.spans(problem, at, k) }
      }
    } by {
      runs_whole_block(problem.program, unit, job.tests, step, k)
    }
  }

  prove every a in 0..problem.jobs.size {
    every b in 0..problem.jobs.size {
      if a != b and route.has(b) { not route.spans(problem, a, route.places[b]) }
    }
  } by {
    jobs_share_no_test(problem, a, b, route.places[b] - route.places[a])
  }
}

// The days of the jobs that start before the unit's test number `end`.
spec fn Route.days_before(self, problem: Problem, end: Int) -> Int {
  range_list(0, problem.jobs.size).sum(job => @share_before(problem, job, end))
}

spec fn Route.share_before(self, problem: Problem, job: Int, end: Int) -> Int {
  if @has(job) and job < problem.jobs.size and @places[job] + problem.jobs[job].tests.size <= end {
    days_of(problem, job)
  } else {
    0
  }
}

proof fn days_add_up(problem: Problem, unit: Prototype, route: Route, end: Int) {
  require route.tiles(problem, unit), 0 <= end <= unit.tests.size
  claim route.days_before(problem, end) <= unit.tests[..end].sum(run => run.days)
  decreases end

  all = range_list(0, problem.jobs.size)
  if end == 0 {} else if all.find_where(
    job => route.has(job) and route.places[job] + problem.jobs[job].tests.size == end
  ) is some(last) {
    start = route.places[last]
    days_add_up(problem, unit, route, start)
    sum_differs_at(
      all,
      last,
      job => route.share_before(problem, job, end),
      job => route.share_before(problem, job, start),
    )
    prove unit.tests[..end] == unit.tests[..start] + problem.jobs[last].tests
  } else {
    days_add_up(problem, unit, route, end - 1)
  }
}

proof fn tiled_route_is_possible(problem: Problem, unit: Prototype, route: Route) {
  require unit.obeys(problem.program), route.tiles(problem, unit)
  claim route.is_possible(problem)

  program = problem.program
  days_add_up(problem, unit, route, unit.tests.size)
  prove route.days(problem) <= program.deadline  // The first of the four parts of `is_possible`.
  prove every option, declared in program.options {
    every value, name in declared.values {
      if unit.variant[option].value == name { route.can_use(problem, option, value) }
    }
  }

  prove route.can_be_built(problem)  // The second.
  prove every a, first in problem.jobs {
    every b, second in problem.jobs {
      if route.is_before(a, b) { not rules_out(first, second) }
    }
  } by {
    ruled_out_is_never_later(program, unit, first, route.places[a], second, route.places[b])
  }

  prove route.is_in_order(problem)  // The third.
  prove every k, run in unit.tests {
    every condition, name in program.conditions {
      every at, job in problem.jobs {
        if run.leaves.has(name) and route.spans(problem, at, k) { job.leaves.has(condition) }
      }
    }
  }

  // A test that comes before a job's first is part of a job that comes before it.
  prove every at in 0..problem.jobs.size {
    every k in 0..route.places[at] {
      any other in 0..problem.jobs.size {
        route.spans(problem, other, k) and route.is_before(other, at)
      }
    }
  }

  prove every at, job in problem.jobs {
    every condition: Size {
      if route.has(at) and job.needs.has(condition) {
        any other, source in problem.jobs {
          route.is_before(other, at) and source.leaves.has(condition)
        }
      }
    }
  } by {
    // This is the test that prepared the unit.
    if unit.tests.find_where(run => run.leaves.has(program.conditions[condition])) is some(k) {
      prove k < route.places[at]
    }
  }

  prove route.is_prepared(problem)   // The last.
  unfold route.is_possible(problem)  // Together they make the claim.
}

spec fn layout_of(problem: Problem, plan: Plan) -> Layout {
  Layout { routes: plan.prototypes.map(unit => route_of(problem, unit)) }
}

proof fn every_plan_has_a_layout(problem: Problem, plan: Plan, required: [Size]) {
  require plan.program == problem.program
  claim layout_of(problem, plan).serves(problem, required)

  layout = layout_of(problem, plan)
  prove every unit in plan.prototypes { route_of(problem, unit).is_possible(problem) } by {
    every_unit_obeys(plan, unit)
    jobs_tile_the_unit(problem, unit)
    tiled_route_is_possible(problem, unit, route_of(problem, unit))
  }

  prove every at, job in problem.jobs { layout.samples(at) == job.samples } by {
    prove job.sums_up(problem.program) and problem.program.tests.has(job.tests[0])
    count_same(
      plan.prototypes,
      unit => unit.tests.has(job.tests[0]),
      unit => route_of(problem, unit).has(at),
    )
  }
}
