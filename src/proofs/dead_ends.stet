// When the search meets a dead end, no layout completes what it has placed so far.
part of search

// The layout runs the required jobs on just these units, and keeps the jobs that they already have.
spec fn completes(layout: Layout, problem: Problem, required: [Size], units: [List<Size>]) -> Bool {
  layout.serves(problem, required)
    and layout.routes.size == units.size
    and every unit, jobs in units {
      every job in jobs { layout.routes[unit].has(job) }
    }
}

spec fn is_hopeless(problem: Problem, required: [Size], units: [List<Size>]) -> Bool {
  every layout: Layout { not completes(layout, problem, required, units) }
}

// The layout has the job on this unit, and the search hasn't put it there yet.
spec fn adds(layout: Layout, units: [List<Size>], job: Size, unit: Int) -> Bool {
  0 <= unit < units.size
    and unit < layout.routes.size
    and layout.routes[unit].has(job)
    and not units[unit].has(job)
}

spec fn is_futile(
  problem: Problem,
  required: [Size],
  units: [List<Size>],
  job: Size,
  unit: Int,
) -> Bool {
  every layout: Layout {
    if completes(layout, problem, required, units) { not adds(layout, units, job, unit) }
  }
}

// The search's tallies are right, and it has only closed units where it's futile to add the job.
spec fn Search.is_accurate(self, problem: Problem) -> Bool {
  @tallies_up(problem) and every unit, open in @is_open {
    every job in 0..open.size {
      open[job] or is_futile(problem, @required, @units, job, unit)
    }
  }
}

spec fn Search.tallies_up(self, problem: Problem) -> Bool {
  are_different(@required)
    and (every job in @required { job < problem.jobs.size })
    and counts_days(problem, @units, @free_days)
    and counts_samples(problem, @units, @unplaced)
    and @is_open.size == @units.size
    and counts_openings(problem, @is_open, @open_count)
}

spec fn counts_days(problem: Problem, units: [List<Size>], free_days: [Int]) -> Bool {
  free_days.size == units.size and every unit, jobs in units {
    are_different(jobs)
      and (every job in jobs { job < problem.jobs.size })
      and free_days[unit] == problem.program.deadline - jobs.sum(job => days_of(problem, job))
  }
}

spec fn counts_samples(problem: Problem, units: [List<Size>], unplaced: [Int]) -> Bool {
  unplaced.size == problem.jobs.size and every job in 0..unplaced.size {
    unplaced[job] == samples_of(problem, job) - units.count(jobs => jobs.has(job))
  }
}

spec fn counts_openings(problem: Problem, is_open: [List<Bool>], open_count: [Int]) -> Bool {
  open_count.size == problem.jobs.size
    and (every open in is_open { open.size == problem.jobs.size })
    and every job in 0..open_count.size {
      open_count[job] >= is_open.count(open => job < open.size and open[job])
    }
}

// Only the heuristics' counters differ.
spec fn Search.has_the_board_of(self, other: Search) -> Bool {
  identical(self, Search { ..other, trouble: @trouble, ticks_left: @ticks_left })
}

spec fn Search.offers(self, unit: Int, job: Int) -> Bool {
  0 <= job < @unplaced.size
    and @unplaced[job] > 0
    and 0 <= unit < @is_open.size
    and job < @is_open[unit].size
    and @is_open[unit][job]
}

// Among the first `count` units, a job's samples are those that are placed and those that are
// added.
proof fn samples_are_placed_or_added(layout: Layout, units: [List<Size>], job: Size, count: Int) {
  require layout.routes.size == units.size, 0 <= count <= units.size
  require every unit, jobs in units {
    if jobs.has(job) { layout.routes[unit].has(job) }
  }

  claim layout.routes[..count].count(route => route.has(job))
    == units[..count].count(jobs => jobs.has(job))
      + range_list(0, count).count(unit => adds(layout, units, job, unit))
  decreases count

  if count > 0 { samples_are_placed_or_added(layout, units, job, count - 1) }
}

spec fn added_samples(layout: Layout, units: [List<Size>], job: Size) -> Int {
  range_list(0, units.size).count(unit => adds(layout, units, job, unit))
}

proof fn unplaced_samples_are_added(state: Search, problem: Problem, layout: Layout, job: Size) {
  require state.tallies_up(problem),
    completes(layout, problem, state.required, state.units),
    job < problem.jobs.size
  claim added_samples(layout, state.units, job) <= state.unplaced[job]
  claim if state.required.has(job) {
    added_samples(layout, state.units, job) == state.unplaced[job]
  }

  samples_are_placed_or_added(layout, state.units, job, state.units.size)
}

proof fn what_is_added_is_offered(
  state: Search,
  problem: Problem,
  layout: Layout,
  job: Size,
  unit: Int,
) {
  require state.is_accurate(problem),
    completes(layout, problem, state.required, state.units),
    job < problem.jobs.size
  claim if adds(layout, state.units, job, unit) { state.offers(unit, job) }

  unplaced_samples_are_added(state, problem, layout, job)
  if adds(layout, state.units, job, unit) { prove range_list(0, state.units.size)[unit] == unit }
}

proof fn nothing_prepares(state: Search, problem: Problem, unit: Size, conditions: BitSet) {
  require unit < state.units.size, problem.is_true(:lacks(conditions), state.units[unit])
  require every at, job in problem.jobs {
    not (state.offers(unit, at) and job.leaves.has_any(conditions))
  }

  claim if state.is_accurate(problem) { is_hopeless(problem, state.required, state.units) }

  if state.is_accurate(problem) {
    prove every layout: Layout { not completes(layout, problem, state.required, state.units) } by {
      prove every job in 0..problem.jobs.size {
        if adds(layout, state.units, job, unit) { state.offers(unit, job) }
      } by {
        what_is_added_is_offered(state, problem, layout, job, unit)
      }
    }
  }
}

proof fn too_few_open_units(state: Search, problem: Problem, job: Size) {
  require state.required.has(job)
  claim if state.is_accurate(problem) and state.open_count[job] < state.unplaced[job] {
    is_hopeless(problem, state.required, state.units)
  }

  if state.is_accurate(problem) and state.open_count[job] < state.unplaced[job] {
    prove every layout: Layout { not completes(layout, problem, state.required, state.units) }
  }
}

spec fn Search.days_to_place(self, problem: Problem) -> Int {
  @required.sum(job => (@unplaced.get(job) else 0) * days_of(problem, job))
}

spec fn Search.days_offered(self, problem: Problem, unit: Int, job: Size) -> Int {
  claim result >= 0

  if @offers(unit, job) { days_of(problem, job) } else { 0 }
}

spec fn Search.usable_days(self, problem: Problem, unit: Int) -> Int {
  min(
    @required.sum(job => @days_offered(problem, unit, job)),
    if 0 <= unit < @free_days.size { @free_days[unit] } else { 0 },
  )
}

spec fn Search.usable_days_from(self, problem: Problem, unit: Int) -> Int {
  decreases @units.size - unit

  if unit >= @units.size {
    0
  } else {
    @usable_days(problem, unit) + @usable_days_from(problem, unit + 1)
  }
}

spec fn Search.is_short_of_days(self, problem: Problem) -> Bool {
  @units.size == 0 or @usable_days_from(problem, 0) < @days_to_place(problem)
}

spec fn days_added(
  problem: Problem,
  layout: Layout,
  units: [List<Size>],
  job: Size,
  unit: Int,
) -> Int {
  if adds(layout, units, job, unit) { days_of(problem, job) } else { 0 }
}

proof fn added_days_are_usable(state: Search, problem: Problem, layout: Layout, unit: Int) {
  require state.is_accurate(problem),
    completes(layout, problem, state.required, state.units),
    0 <= unit < state.units.size
  claim state.required.sum(job => days_added(problem, layout, state.units, job, unit))
    <= state.usable_days(problem, unit)

  prove every job in state.required {
    days_added(problem, layout, state.units, job, unit) <= state.days_offered(problem, unit, job)
  } by {
    what_is_added_is_offered(state, problem, layout, job, unit)
  }

  added = state.required.filter(job => adds(layout, state.units, job, unit))
  additions_fit(state, problem, layout, unit, added)
}

proof fn additions_fit(state: Search, problem: Problem, layout: Layout, unit: Int, added: [Size]) {
  require state.tallies_up(problem),
    completes(layout, problem, state.required, state.units),
    0 <= unit < state.units.size
  require are_different(added), every job in added { adds(layout, state.units, job, unit) }
  claim added.sum(job => days_of(problem, job)) <= state.free_days[unit]

  route = layout.routes[unit]
  days_fit_in(problem, route, state.units[unit] + added)
}

// Counts the days that are added to the units from this one on, job by job and then unit by unit.
proof fn added_days_from(state: Search, problem: Problem, layout: Layout, from: Int) {
  require state.is_accurate(problem),
    completes(layout, problem, state.required, state.units),
    0 <= from <= state.units.size
  claim state.required.sum(job => job_days_from(problem, layout, state.units, job, from))
    <= state.usable_days_from(problem, from)
  decreases state.units.size - from

  if from < state.units.size {
    added_days_from(state, problem, layout, from + 1)
    added_days_are_usable(state, problem, layout, from)
    prove state.required.sum(job => job_days_from(problem, layout, state.units, job, from))
      == state.required.sum(job => days_added(problem, layout, state.units, job, from))
        + state.required.sum(job => job_days_from(problem, layout, state.units, job, from + 1))
  } else {
    sum_bounds(state.required, job => job_days_from(problem, layout, state.units, job, from), 0, 0)
  }
}

spec fn job_days_from(
  problem: Problem,
  layout: Layout,
  units: [List<Size>],
  job: Size,
  from: Int,
) -> Int {
  decreases units.size - from

  if from >= units.size {
    0
  } else {
    days_added(problem, layout, units, job, from)
      + job_days_from(problem, layout, units, job, from + 1)
  }
}

proof fn job_days_by_samples(
  problem: Problem,
  layout: Layout,
  units: [List<Size>],
  job: Size,
  from: Int,
) {
  require 0 <= from <= units.size
  claim job_days_from(problem, layout, units, job, from)
    == (
      added_samples(layout, units, job)
        - range_list(0, from).count(unit => adds(layout, units, job, unit))
    ) * days_of(problem, job)
  decreases units.size - from

  if from < units.size { job_days_by_samples(problem, layout, units, job, from + 1) }
}

proof fn too_few_days(state: Search, problem: Problem, any_job: Size) {
  require state.required.has(any_job)
  claim if state.is_accurate(problem) and state.is_short_of_days(problem) {
    is_hopeless(problem, state.required, state.units)
  }

  if state.is_accurate(problem) and state.is_short_of_days(problem) {
    prove every layout: Layout { not completes(layout, problem, state.required, state.units) } by {
      added_days_from(state, problem, layout, 0)
      prove every job in state.required {
        job_days_from(problem, layout, state.units, job, 0)
          == (state.unplaced.get(job) else 0) * days_of(problem, job)
      } by {
        unplaced_samples_are_added(state, problem, layout, job)
        job_days_by_samples(problem, layout, state.units, job, 0)
      }
    }
  }
}
