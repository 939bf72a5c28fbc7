// Decides which jobs can share one unit, and in what order. Jobs are named by their positions.
part proofs/fit

import bitset { BitSet }
import ./jobs { Job, are_jobs_of, jobs_of, rules_out }
import ./layout { Route, are_on, days_fit_in, days_of, samples_of }
import ./program { Program, Test }
import ./rules { has_no_plan }

pub type Problem {
  pub readonly program: Program,
  pub readonly jobs: List<Job>,
  rivals: List<BitSet>,  // For each job, those that it clashes with.
}
  claim @program.is_well_formed() and are_jobs_of(@program, @jobs)
  claim every a, rivals in @rivals { all_clash(@program, @jobs, a, rivals) }

// Why two jobs can't share a unit, whatever else is on it.
pub type Clash = same_job | build(option: Size) | both_destructive | condition | too_long

// Only `lacks` can be mended by adding a job, and that job has to leave one of those conditions.
pub type Fit = in_order(List<Size>) | lacks(BitSet) | no_build(option: Size) | no_order | too_long

pub fn Problem.new(program: Program) -> Problem {
  proved require program.is_well_formed()
  claim if succeeds { result.program == program }
  claim if fails { has_no_plan(program) }

  var problem = Problem { program, jobs: jobs_of(program), rivals: [] }
  for a in 0..problem.jobs.size {
    var rivals = BitSet.new()
    for b in 0..problem.jobs.size {
      if problem.clash(a, b) is not none { rivals.add(b) }
    }

    problem.rivals.push(rivals)
  }

  problem
}

pub fn Problem.clash(self, a: Size, b: Size) -> Clash? {
  claim result is none or a == b or do_clash(@program, @jobs[a], @jobs[b])

  if a == b { return :same_job }
  first = @jobs[a]
  second = @jobs[b]
  for option, values in first.values {
    if not values.has_any(second.values[option]) { return :build(option) }
  }

  if first.is_destructive and second.is_destructive { return :both_destructive }
  if rules_out(first, second) and rules_out(second, first) { return :condition }
  if first.days + second.days > @program.deadline { :too_long } else { none }
}

pub fn Problem.are_rivals(self, a: Size, b: Size) -> Bool {
  claim if result and a != b { @never_meet(a, b) }

  are_rivals = @rivals[a].has(b)
  proof if are_rivals and a != b { clashing_jobs_never_meet(self, a, b) }
  are_rivals
}

// No unit of any plan has both jobs.
pub spec fn Problem.never_meet(self, a: Int, b: Int) -> Bool {
  every route: Route {
    if route.is_possible(self) { not (route.has(a) and route.has(b)) }
  }
}

// How many samples can't share a unit with this job, which is a guide to how hard it is to place.
pub fn Problem.rival_samples(self, job: Size) -> Int { @samples(@rivals[job].list()) }

pub fn Problem.all_jobs(self) -> List<Size> { List.filled_by(@jobs.size, job => Size(job)) }

pub fn Problem.samples(self, jobs: [Size]) -> Int {
  claim result == jobs.sum(job => samples_of(self, job)), every job in jobs { job < @jobs.size }

  jobs.sum(job => @jobs[job].samples)
}

pub fn Problem.days(self, unit: [Size]) -> Int {
  claim result == unit.sum(job => days_of(self, job))

  unit.sum(job => @jobs[job].days)
}

pub fn Problem.tests(self, unit: [Size]) -> List<Test> { unit.flat_map(job => @jobs[job].tests) }

// The conditions that some job needs.
pub fn Problem.wanted_conditions(self) -> BitSet {
  var wanted = BitSet.new()
  for job in @jobs { wanted.add_all(job.needs) }
  wanted
}

// The first value of an option that suits all of a unit's jobs.
fn Problem.value_for(self, unit: [Size], option: Size) -> Size? {
  claim if result is none { @has_no_value(unit, option) }

  for value in 0..@program.options[option].values.size {
    if unit.all(job => @jobs[job].values[option].has(value)) { return value }
  }

  none
}

// Finds an order for these different jobs on one unit, if there is any.
pub fn Problem.fit(self, unit: [Size]) -> Fit {
  claim @is_true(result, unit)

  for option in 0..@program.options.size {
    if @value_for(unit, option) is none {
      proof no_value_no_route(self, unit, option)
      return :no_build(option)
    }
  }

  proof too_long_for_any_route(self, unit)
  if @days(unit) > @program.deadline { :too_long } else { @order(unit) }
}

// Whether a unit could take these jobs too, if it never had to wait.
pub fn Problem.can_join(self, jobs: [Size], unit: [Size]) -> Bool {
  not jobs.any(job => unit.any(other => @are_rivals(job, other)))
    and @fit(unit + jobs) is :in_order(_)
}

// What `fit` says of some jobs holds for every route that has them, whatever else it has.
pub spec fn Problem.is_true(self, fit: Fit, unit: [Size]) -> Bool {
  every route: Route {
    if route.is_possible(self) and are_on(route, unit) {
      match fit {
        :in_order(_) => true
        :lacks(conditions) => any at, job in @jobs {
          route.has(at) and not unit.has(at) and job.leaves.has_any(conditions)
        }
        :no_build(_) | :no_order | :too_long => false
      }
    }
  }
}

// The value of each option for a unit that fits.
pub fn Problem.variant(self, unit: [Size]) -> List<Size> {
  List.filled_by(@program.options.size, option => {
    @value_for(unit, option) else panic("the unit fits")
  })
}

// The order for a unit that fits. Where there's a choice, it favors jobs that don't alter the unit.
pub fn Problem.in_order(self, unit: [Size]) -> List<Size> {
  preferred = unit.sorted_by(job => (not @jobs[job].leaves.is_empty(), job))
  :in_order(order) = @fit(preferred) else panic("the unit fits")
  order
}

// Roughly what `fit` costs.
pub fn Problem.ticks_to_fit(self, unit: [Size]) -> Int {
  50 + unit.size * (unit.size + @program.options.size)
}

// Runs any job whose needs are met and that rules out none of those left. That never has to be
// undone, since a unit loses no condition, so the job can only help the others.
fn Problem.order(self, unit: [Size]) -> Fit {
  claim @is_true(result, unit)

  var order = List<Size>(), left = copy unit, reached = BitSet.new(), lacking = BitSet.new()
  while not left.is_empty() {
    invariant @is_under_way(unit, left, reached)

    done_before = order.size
    lacking.clear()
    var at = 0
    while at < left.size {
      invariant @is_under_way(unit, left, reached), order.size >= done_before
      invariant if order.size == done_before {
        left.size > 0
          and at <= left.size
          and every k in 0..at { @is_held_up(left[k], left, reached, lacking) }
      }

      job = @jobs[left[at]]
      if @rules_out_any(left[at], left) {
        at += 1
      } else if reached.has_all(job.needs) {
        reached.add_all(job.leaves)
        order.push(left.remove(at))
      } else {
        lacking.add_all(job.needs)
        at += 1
      }
    }

    if order.size == done_before {
      spec wanted = lacking
      lacking.remove_all(reached)
      prove every route: Route {
        if route.is_possible(self) and are_on(route, unit) { @mends(route, unit, lacking) }
      } by {
        another_job_is_needed(self, route, unit, left, reached, wanted, lacking)
      }

      return if lacking.is_empty() { :no_order } else { :lacks(lacking) }
    }
  }

  :in_order(order)
}

pub fn Problem.rules_out_any(self, job: Size, others: [Size]) -> Bool {
  earlier = @jobs[job]
  if not earlier.is_destructive and earlier.ends_in.is_empty() { return false }
  others.any(other => other != job and rules_out(earlier, @jobs[other]))
}
