// A job asks no more of a unit than its tests do, so what rules a job out also rules out a plan.
part of jobs

// The jobs divide up the program's tests, and each is faithful to its own.
pub spec fn are_jobs_of(program: Program, jobs: [Job]) -> Bool {
  opaque
  (every job in jobs { job.is_faithful(program) and is_block(program, job.tests) })
    and start_apart(jobs)
    and every listed in program.tests {
      if block_names(program, listed.name)[0] == listed.name {
        any job in jobs { job.tests[0] == listed }
      }
    }
}

pub spec fn start_apart(jobs: [Job]) -> Bool {
  every j in 0..jobs.size {
    every i in 0..j { jobs[i].tests.first() != jobs[j].tests.first() }
  }
}

// The series that a test is in, or else just that test.
pub spec fn block_names(program: Program, name: Text) -> List<Text> {
  claim result.has(name)

  if program.series.first_where(series => series.has(name)) is some(series) {
    series
  } else {
    [name]
  }
}

pub spec fn is_block(program: Program, tests: [Test]) -> Bool {
  tests.size > 0 and are_named(program, tests, block_names(program, tests[0].name))
}

pub spec fn Job.is_faithful(self, program: Program) -> Bool {
  @sums_up(program) and every unit: Prototype {
    every at: Size {
      if unit.obeys(program) and unit.runs(@tests, at) { @is_true_at(program, unit, at) }
    }
  }
}

pub spec fn Job.sums_up(self, program: Program) -> Bool {
  @tests.size > 0
    and @samples == @tests[0].samples
    and @days == @tests.sum(run => run.days)
    and @values.size == program.options.size
    and every run in @tests {
      every condition, name in program.conditions {
        if run.leaves.has(name) { @leaves.has(condition) }
      }
    }
}

// What the job's sets say is true of this unit, which starts the job as its test number `at`.
pub spec fn Job.is_true_at(self, program: Program, unit: Prototype, at: Int) -> Bool {
  end = at + @tests.size
  @allows(program, unit)
    and (not @is_destructive or end == unit.tests.size)
    and (every condition: Size {
      if @needs.has(condition) { is_in(program, unit, condition, at) }
    })
    and (every condition: Size {
      if @refuses.has(condition) { not is_in(program, unit, condition, at) }
    })
    and every condition: Size {
      if @ends_in.has(condition) { is_in(program, unit, condition, end) }
    }
}

pub spec fn Job.allows(self, program: Program, unit: Prototype) -> Bool {
  @values.size == program.options.size
    and unit.variant.size == program.options.size
    and every option, declared in program.options {
      every value, name in declared.values {
        if unit.variant[option].value == name { @values[option].has(value) }
      }
    }
}

pub spec fn is_in(program: Program, unit: Prototype, condition: Int, at: Int) -> Bool {
  0 <= condition < program.conditions.size and unit.is_left(program.conditions[condition], at)
}

// The job says what this one test says, in numbers.
spec fn Job.restates(self, program: Program, listed: Test) -> Bool {
  names = program.conditions
  @tests == [listed]
    and @sums_up(program)
    and @is_destructive == listed.is_destructive
    and (every at: Size {
      if @needs.has(at) { at < names.size and listed.needs.has(names[at]) }
    })
    and (every at: Size {
      if @refuses.has(at) {
        at < names.size and not listed.needs.has(names[at]) and not listed.accepts.has(names[at])
      }
    })
    and (every at: Size {
      if @ends_in.has(at) {
        at < names.size and (listed.needs.has(names[at]) or listed.leaves.has(names[at]))
      }
    })
    and every option, declared in program.options {
      every value, name in declared.values {
        @values[option].has(value) or any required in listed.build {
          required.name == declared.name and not required.values.has(name)
        }
      }
    }
}

proof fn single_is_faithful(program: Program, job: Job, listed: Test) {
  about job.restates(program, listed)

  require program.is_well_formed(), job.restates(program, listed)

  claim job.is_faithful(program)
}

spec fn Job.joins(self, first: Job, second: Job) -> Bool {
  @tests == first.tests + second.tests
    and @days == first.days + second.days
    and @samples == first.samples
    and @is_destructive == second.is_destructive
    and @values.size == first.values.size
    and @values.size == second.values.size
    and (every option in 0..@values.size {
      every value: Size {
        @values[option].has(value)
          == (first.values[option].has(value) and second.values[option].has(value))
      }
    })
    and every at: Size {
      @needs.has(at) == first.needs.has(at)
        and @refuses.has(at) == (first.refuses.has(at) or second.refuses.has(at))
        and @leaves.has(at) == (first.leaves.has(at) or second.leaves.has(at))
        and @ends_in.has(at) == (first.ends_in.has(at) or second.ends_in.has(at))
    }
}

proof fn joined_is_faithful(program: Program, first: Job, second: Job, whole: Job) {
  require first.is_faithful(program), second.is_faithful(program), whole.joins(first, second)
  claim whole.is_faithful(program)

  prove every unit: Prototype {
    every at: Size {
      if unit.obeys(program) and unit.runs(whole.tests, at) { whole.is_true_at(program, unit, at) }
    }
  } by {
    if unit.obeys(program) and unit.runs(whole.tests, at) {
      middle = at + first.tests.size
      prove unit.runs(first.tests, at)
      prove second.is_true_at(program, unit, middle)
    }
  }
}

// A unit that runs any test of a block runs the whole block.
pub proof fn runs_whole_block(
  program: Program,
  unit: Prototype,
  tests: [Test],
  step: Int,
  at: Int,
) {
  require program.is_well_formed(), unit.obeys(program), is_block(program, tests)
  require 0 <= step < tests.size, 0 <= at < unit.tests.size, unit.tests[at].name == tests[step].name
  claim unit.runs(tests, at - step)

  prove every other, run in tests {
    0 <= at - step + other < unit.tests.size and unit.tests[at - step + other].name == run.name
  }
}

// Every plan runs every block, so there's no plan if no unit can.
proof fn block_is_needed(program: Program, tests: [Test]) {
  require program.is_well_formed(), is_block(program, tests)
  require every unit: Prototype {
    every at: Size { not (unit.obeys(program) and unit.runs(tests, at)) }
  }

  claim has_no_plan(program)

  prove every plan: Plan { plan.program != program } by {
    if plan.prototypes.first_where(unit => unit.tests.has(tests[0])) is some(unit) {
      every_unit_obeys(plan, unit)
      if unit.tests.find(tests[0]) is some(at) { runs_whole_block(program, unit, tests, 0, at) }
    }
  }
}

pub proof fn ruled_out_is_never_later(
  program: Program,
  unit: Prototype,
  earlier: Job,
  first: Int,
  later: Job,
  second: Int,
) {
  require earlier.is_true_at(program, unit, first), later.is_true_at(program, unit, second)
  require first + earlier.tests.size <= second < unit.tests.size
  claim not rules_out(earlier, later)
}

proof fn step_ruled_out(
  program: Program,
  tests: [Test],
  earlier: Job,
  first: Size,
  later: Job,
  second: Size,
) {
  require program.is_well_formed(), is_block(program, tests), first < second < tests.size
  require earlier.is_faithful(program), earlier.tests == [tests[first]]
  require later.is_faithful(program), later.tests == [tests[second]]
  claim if rules_out(earlier, later) { has_no_plan(program) }

  if rules_out(earlier, later) {
    prove every unit: Prototype {
      every at: Size { not (unit.obeys(program) and unit.runs(tests, at)) }
    } by {
      ruled_out_is_never_later(program, unit, earlier, at + first, later, at + second)
    }

    block_is_needed(program, tests)
  }
}

proof fn no_value_left(program: Program, tests: [Test], start: Job, option: Size) {
  require program.is_well_formed(), is_block(program, tests)
  require start.is_faithful(program), start.tests.is_prefix_of(tests)
  require option < start.values.size, start.values[option].is_empty()
  claim has_no_plan(program)

  prove every unit: Prototype {
    every at: Size { not (unit.obeys(program) and unit.runs(tests, at)) }
  } by {
    prove start.allows(program, unit)
  }

  block_is_needed(program, tests)
}

proof fn too_long_a_job(program: Program, job: Job) {
  require program.is_well_formed(),
    is_block(program, job.tests),
    job.sums_up(program),
    job.days > program.deadline
  claim has_no_plan(program)

  prove every unit: Prototype {
    every at: Size { not (unit.obeys(program) and unit.runs(job.tests, at)) }
  } by {
    end = at + job.tests.size
    prove unit.tests[at..end] == job.tests
  }

  block_is_needed(program, job.tests)
}
