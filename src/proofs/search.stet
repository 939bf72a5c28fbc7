// Every move of the search, forward or back, keeps its tallies right and its closings justified. So
// if it has to undo every choice, there's no layout at all.
part of search

spec fn Search.is_sound(self, problem: Problem) -> Bool {
  @tallies_up(problem) and leads_to(problem, @required, @trail, @units) and @has_noted_closings()
}

spec fn Search.has_noted_closings(self) -> Bool {
  every unit, open in @is_open {
    every job in 0..open.size { open[job] or @trail.has(:closed(job, unit)) }
  }
}

spec fn Search.has_the_goal_of(self, other: Search) -> Bool {
  @required == other.required and @units.size == other.units.size
}

// From empty units, the trail leads to these, and each closing on the way was right at the time.
spec fn leads_to(problem: Problem, required: [Size], trail: [Change], units: [List<Size>]) -> Bool {
  decreases trail.size

  last = trail.last() else return every jobs in units { jobs.size == 0 }
  earlier = trail[..trail.size - 1]
  match last {
    :closed(job, unit) =>
      is_futile(problem, required, units, job, unit) and leads_to(problem, required, earlier, units)
    :placed(job, unit) => unit < units.size
      and units[unit].last() == job
      and leads_to(problem, required, earlier, without_last(units, unit))
  }
}

spec fn without_last(units: [List<Size>], unit: Size) -> List<List<Size>> {
  require unit < units.size, units[unit].size > 0

  units.with_item_at(unit, units[unit][..units[unit].size - 1])
}

spec fn has_no_layout(problem: Problem, required: [Size], units: Int) -> Bool {
  every layout: Layout {
    if layout.serves(problem, required) { layout.routes.size != units }
  }
}

spec fn is_refuted(
  problem: Problem,
  required: [Size],
  units: [List<Size>],
  job: Size,
  unit: Size,
) -> Bool {
  every layout: Layout {
    if completes(layout, problem, required, units) {
      unit < units.size and not layout.routes[unit].has(job)
    }
  }
}

proof fn starts_sound(state: Search, problem: Problem) {
  require are_different(state.required), every job in state.required { job < problem.jobs.size }
  require state.trail.size == 0, every jobs in state.units { jobs.size == 0 }
  require state.free_days.size == state.units.size,
    every days in state.free_days { days == problem.program.deadline }
  require state.unplaced.size == problem.jobs.size,
    every at, job in problem.jobs { state.unplaced[at] == job.samples }
  require state.is_open.size == state.units.size,
    every open in state.is_open {
      open.size == problem.jobs.size and every is_open in open { is_open }
    }

  require state.open_count.size == problem.jobs.size,
    every count in state.open_count { count == state.units.size }
  claim state.is_sound(problem)
}

// What was futile stays so as more is placed.
proof fn closed_stays_futile(
  problem: Problem,
  required: [Size],
  trail: [Change],
  units: [List<Size>],
  job: Size,
  unit: Size,
) {
  require leads_to(problem, required, trail, units), trail.has(:closed(job, unit))
  claim is_futile(problem, required, units, job, unit)
  decreases trail.size

  earlier = trail[..trail.size - 1]
  last = trail[trail.size - 1]
  if last is :placed(_, changed) {
    fewer = without_last(units, changed)
    closed_stays_futile(problem, required, earlier, fewer, job, unit)
  } else if last != :closed(job, unit) {
    closed_stays_futile(problem, required, earlier, units, job, unit)
  }
}

proof fn sound_is_accurate(state: Search, problem: Problem) {
  require state.is_sound(problem)
  claim state.is_accurate(problem)

  prove every unit, open in state.is_open {
    every job in 0..open.size {
      open[job] or is_futile(problem, state.required, state.units, job, unit)
    }
  } by {
    closed_stays_futile(problem, state.required, state.trail, state.units, job, unit)
  }
}

// The second state is the first with one more job on a unit.
spec fn is_placing(before: Search, after: Search, problem: Problem, job: Size, unit: Size) -> Bool {
  unit < before.units.size
    and unit < before.free_days.size
    and job < before.unplaced.size
    and job < problem.jobs.size
    and after.required == before.required
    and after.is_open == before.is_open
    and after.open_count == before.open_count
    and after.trail == before.trail + [:placed(job, unit)]
    and after.units == before.units.with_item_at(unit, before.units[unit] + [job])
    and after.free_days
      == before.free_days.with_item_at(unit, before.free_days[unit] - days_of(problem, job))
    and after.unplaced == before.unplaced.with_item_at(job, before.unplaced[job] - 1)
}

proof fn placing_is_sound(before: Search, after: Search, problem: Problem, job: Size, unit: Size) {
  require before.is_sound(problem),
    is_placing(before, after, problem, job, unit),
    not before.units[unit].has(job)
  claim after.is_sound(problem)
}

proof fn taking_back_is_sound(
  before: Search,
  after: Search,
  problem: Problem,
  job: Size,
  unit: Size,
) {
  require before.is_sound(problem), before.trail == after.trail + [:placed(job, unit)]
  require unit < before.units.size, job < problem.jobs.size
  require after.required == before.required,
    after.is_open == before.is_open,
    after.open_count == before.open_count
  require if before.units[unit].size > 0 { after.units == without_last(before.units, unit) }
  require after.free_days
    == before.free_days.with_item_at(unit, before.free_days[unit] + days_of(problem, job))
  require after.unplaced == before.unplaced.with_item_at(job, before.unplaced[job] + 1)
  claim after.is_sound(problem), after.has_the_goal_of(before)
  claim if is_hopeless(problem, before.required, before.units) {
    is_refuted(problem, after.required, after.units, job, unit)
  }

  prove before.trail[..before.trail.size - 1] == after.trail
  prove before.units[unit] == after.units[unit] + [job] and not after.units[unit].has(job)
}

proof fn no_room_for(state: Search, problem: Problem, placed: Size, job: Size, unit: Size) {
  require state.tallies_up(problem), unit < state.units.size, state.units[unit].has(placed)
  require days_of(problem, job) > state.free_days[unit]
    or job == placed
    or problem.never_meet(placed, job)
  claim is_futile(problem, state.required, state.units, job, unit)

  prove every layout: Layout {
    if completes(layout, problem, state.required, state.units) {
      not adds(layout, state.units, job, unit)
    }
  } by {
    additions_fit(state, problem, layout, unit, [job])
  }
}

// Different jobs that are all among some others take no longer, and less long if one is missing.
proof fn fewer_jobs_take_less(problem: Problem, part: [Size], whole: [Size]) {
  require are_different(part), every job in part { whole.has(job) }
  claim part.sum(job => days_of(problem, job)) <= whole.sum(job => days_of(problem, job))
  decreases part.size

  if part.last() is some(last) and whole.find(last) is some(at) {
    fewer_jobs_take_less(problem, part[..part.size - 1], whole.without(at))
  }
}

// A layout with the job on the other unit would, with the two routes swapped, have it on this one.
proof fn alike_is_futile(state: Search, problem: Problem, job: Size, unit: Size, other: Size) {
  require state.tallies_up(problem), unit < state.units.size, other < state.units.size
  require is_refuted(problem, state.required, state.units, job, unit)
  require state.free_days[other] == state.free_days[unit],
    every placed in state.units[other] { state.units[unit].has(placed) }
  claim is_futile(problem, state.required, state.units, job, other)

  prove every placed in state.units[unit] { state.units[other].has(placed) } by {
    fewer_jobs_take_less(problem, state.units[other] + [placed], state.units[unit])
  }

  prove every layout: Layout {
    if completes(layout, problem, state.required, state.units) {
      not adds(layout, state.units, job, other)
    }
  } by {
    routes = layout.routes
    swapped = Layout {
      routes: routes.with_item_at(unit, routes[other]).with_item_at(other, routes[unit]),
    }

    prove swapped.serves(problem, state.required)
  }
}

// A unit may stand idle, so a layout on fewer units would give one on just this many.
proof fn idle_units_are_harmless(problem: Problem, required: [Size], layout: Layout, units: Int) {
  require has_no_layout(problem, required, units), layout.routes.size <= units
  claim not layout.serves(problem, required)
  decreases units - layout.routes.size

  if layout.routes.size < units {
    idle = Route { places: problem.jobs.map(_ => -1) }
    sum_bounds(
      range_list(0, problem.jobs.size),
      job => if idle.has(job) { days_of(problem, job) } else { 0 },
      0,
      0,
    )
    longer = Layout { routes: layout.routes + [idle] }
    idle_units_are_harmless(problem, required, longer, units)
  }
}

spec fn has_any_of(route: Route, jobs: [Size]) -> Bool {
  any job in jobs { route.has(job) }
}

proof fn each_busy_unit_has_a_sample(layout: Layout, jobs: [Size]) {
  claim layout.routes.count(route => has_any_of(route, jobs))
    <= jobs.sum(job => layout.samples(job))
  decreases jobs.size

  if jobs.last() is some(last) {
    rest = jobs[..jobs.size - 1]
    each_busy_unit_has_a_sample(layout, rest)
  }
}

// A unit with no required job can be left out, so a unit for each required sample is always enough.
proof fn no_way_on_fewer(
  problem: Problem,
  required: [Size],
  reordered: [Size],
  most_units: Int,
  unit_count: Int,
) {
  require every job: Size { reordered.has(job) == required.has(job) }
  require every job in required { job < problem.jobs.size }
  require has_no_layout(problem, reordered, unit_count)
  require unit_count == min(most_units, required.sum(job => samples_of(problem, job)))
  claim are_too_few(problem, required, most_units)

  prove every layout: Layout {
    if layout.serves(problem, required) { layout.routes.size > unit_count }
  } by {
    idle_units_are_harmless(problem, required, layout, unit_count)
  }

  prove every layout: Layout {
    if layout.serves(problem, required) {
      unit_count < required.sum(job => samples_of(problem, job))
    }
  } by {
    busy = Layout { routes: layout.routes.filter(route => has_any_of(route, required)) }
    prove busy.serves(problem, required)
    each_busy_unit_has_a_sample(layout, required)
  }
}
