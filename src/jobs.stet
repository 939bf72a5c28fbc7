// Turns a program into jobs, which are what the searches move between units. A job is one test, or
// one series, so that no search can split a series.
part proofs/jobs

import bitset { BitSet }
import ./program { Positive, Program, Test, are_named }
import ./rules { Plan, Prototype, every_unit_obeys, has_no_plan }

// Conditions and options are numbered by their positions in the program, and an option's values by
// their positions in that option.
pub data Job {
  tests: List<Test>,
  days: Positive,
  samples: Positive,
  values: List<BitSet>,  // For each option, the values that the job can use.
  needs: BitSet,
  refuses: BitSet,
  leaves: BitSet,
  ends_in: BitSet,  // The conditions that the unit is sure to be in afterward.
  is_destructive: Bool,
}

// No plan exists, however many units are built.
pub data Impossible { reason: Text, details: List<Text> = [] }

pub fn jobs_of(program: Program) -> List<Job> {
  proved require program.is_well_formed()
  claim if succeeds { are_jobs_of(program, result) }
  claim if fails { has_no_plan(program) }

  var jobs = List<Job>()
  for at, listed in program.tests {
    invariant every job in jobs { job.is_faithful(program) and is_block(program, job.tests) }
    invariant every job in jobs { program.tests[..at].has(job.tests[0]) }
    invariant every done in program.tests[..at] {
      if block_names(program, done.name)[0] == done.name {
        any job in jobs { job.tests[0] == done }
      }
    }

    match program.series.first_where(series => series.has(listed.name)) {
      none => jobs.push(single_job(program, listed))
      some(series) => if series[0] == listed.name { jobs.push(series_job(program, series)) }
    }
  }

  if jobs.first_where(job => job.days > program.deadline) is some(job) {
    proof too_long_a_job(program, job)
    fail Impossible {
      reason: "{job.name()} takes {job.days} days, and the deadline is day {program.deadline}",
    }
  }

  jobs
}

pub fn Job.name(self) -> Text {
  first = @tests[0].name
  if @tests.size == 1 { "'{first}'" } else { "the series from '{first}'" }
}

// Whether the later job is ruled out on any unit that has had the earlier one.
pub fn rules_out(earlier: Job, later: Job) -> Bool {
  earlier.is_destructive or earlier.ends_in.has_any(later.refuses)
}

// Says why `rules_out(earlier, later)` holds, and names the very tests of a series that cause it.
pub fn why_ruled_out(program: Program, earlier: Job, later: Job) -> Text {
  if earlier.tests.first_where(run => run.is_destructive) is some(run) {
    return "'{run.name}' destroys the unit"
  }

  condition = program.conditions[first_shared(earlier.ends_in, later.refuses)]
  cause = earlier.tests.first_where(run => run.needs.has(condition) or run.leaves.has(condition))
  victim = later.tests.first_where(run => refuses(run, condition))
  (some(first), some(second)) = (cause, victim) else panic("a job's sets come from its tests")
  verb = if first.needs.has(condition) { "needs" } else { "leaves" }
  "'{first.name}' {verb} the unit {condition}, which '{second.name}' doesn't accept"
}

// Says why two jobs that rule each other out can't share a unit.
pub fn why_neither_first(program: Program, a: Job, b: Job) -> Text {
  "{why_ruled_out(program, a, b)}, and {why_ruled_out(program, b, a)}"
}

fn refuses(listed: Test, condition: Text) -> Bool {
  not listed.needs.has(condition) and not listed.accepts.has(condition)
}

fn first_shared(a: BitSet, b: BitSet) -> Size {
  a.list().first_where(number => b.has(number)) else panic("the caller found that the sets overlap")
}

// Numbers the names that pass a test by their positions.
fn positions(names: [Text], is_wanted: fn(Str) -> Bool) -> BitSet {
  claim every i: Size { result.has(i) == (i < names.size and is_wanted(names[i])) }

  var found = BitSet.new()
  for at, name in names {
    if is_wanted(name) { found.add(at) }
  }

  found
}

fn single_job(program: Program, listed: Test) -> Job {
  claim result.tests == [listed] and result.restates(program, listed)

  values = program.options.map(option => {
    required = listed.build.first_where(required => required.name == option.name) else option
    positions(option.values, value => required.values.has(value))
  })

  conditions = program.conditions
  Job {
    tests: [listed],
    days: listed.days,
    samples: listed.samples,
    values,
    needs: positions(conditions, name => listed.needs.has(name)),
    refuses: positions(conditions, name => refuses(listed, name)),
    leaves: positions(conditions, name => listed.leaves.has(name)),
    ends_in: positions(conditions, name => listed.needs.has(name) or listed.leaves.has(name)),
    is_destructive: listed.is_destructive,
  }
}

fn series_job(program: Program, series: [Text]) -> Job {
  proved require program.is_well_formed(), any listed in program.series { listed == series }
  claim if succeeds {
    result.is_faithful(program) and are_named(program, result.tests, series)
  }

  claim if fails { has_no_plan(program) }

  steps = series.map(name => {
    listed = program.tests.first_where(listed => listed.name == name)
    single_job(program, listed else panic("a series only names listed tests"))
  })

  spec tests = steps.map(step => step.tests[0])
  prove are_named(program, tests, series)
  prove every at, step in steps { step.tests == [tests[at]] and step.is_faithful(program) }
  prove is_block(program, tests)

  var whole = steps[0]
  for at in 1..steps.size {
    invariant whole.is_faithful(program) and whole.tests == tests[..at]

    step = steps[at]
    if steps[..at].first_where(earlier => rules_out(earlier, step)) is some(earlier) {
      prove every k in 0..at {
        if rules_out(steps[k], step) { has_no_plan(program) }
      } by {
        step_ruled_out(program, tests, steps[k], k, step, at)
      }

      fail broken_series(step, why_ruled_out(program, earlier, step))
    }

    spec before = whole
    whole.append(step)
    proof joined_is_faithful(program, before, step, whole)
    if whole.values.find_where(values => values.is_empty()) is some(option) {
      proof no_value_left(program, tests, whole, option)
      fail broken_series(step, "no {program.options[option].name} suits them all")
    }
  }

  whole
}

fn broken_series(step: Job, why: Str) -> Impossible {
  Impossible {
    reason: "{step.name()} can't follow the tests before it on its 'same unit:' line: {why}",
  }
}

// A series includes its treatments, so it needs no more than its first test does.
fn Job.append(edit self, step: Job) {
  proved require @values.size == step.values.size
  claim @joins(old self, step)

  @refuses.add_all(step.refuses)
  @leaves.add_all(step.leaves)
  @ends_in.add_all(step.ends_in)
  for option, values in step.values { @values[option].retain_all(values) }
  @tests.extend(step.tests)
  @days += step.days
  @is_destructive = step.is_destructive
}
