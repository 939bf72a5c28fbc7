// A local search for a way to put every job on a given number of units. It finds good plans for
// large programs, but it can never show that there is none.
//
// Each round takes some jobs off a few units, and then puts back as many waiting jobs as it can.
// A job gains weight for every round that it waits, until it pushes others out.
import random
import ./arrange { arrange }
import ./effort { ticks_for_a_glance }
import ./fit { Problem }
import ./lab { Lab }
import ./search { Units }
import ./timetable { Schedule, Timetable }

// Every unit always fits.
type Packing {
  units: Units,
  free_days: List<Int>,
  waiting: List<Int>,            // For each job, the samples that have no unit.
  timetable: Timetable? = none,  // It's only kept if the rigs count.
}

type Repacker { style: Style, rng: random.Rng, weights: List<F64>, ticks_left: Int, lab: read Lab? }

const most_units_disturbed = 4

// A job's weight starts as its days, and gains a share of them in each round. These numbers were
// tuned by trial. The first style suits programs that are short of time, and the second those whose
// tests mostly get in each other's way.
table Style | gain: F64 | reward_for_gaps: F64 {
  patient   | 0.001     | 1.0
  restless  | 0.1       | 0.0
}

// Starts from the fullest of the `start` units, which have to fit. However few the ticks, it tries
// once to place every other job. Each of the two styles gets half of them.
pub fn repack(problem: Problem, start: Units, unit_count: Size, ticks: Int) -> Units? {
  for style in Style.all {
    packing =
      repack_in(style, problem, none, Packing(problem, start, unit_count), ticks / 2) else continue
    return packing.units.filter(unit => not unit.is_empty())
  }

  none
}

// The same with the rigs counted. The `start` schedules have to fit them together.
pub fn rebook(
  problem: Problem,
  lab: Lab,
  start: [Schedule],
  unit_count: Size,
  ticks: Int,
) -> List<Schedule>? {
  // A Packing puts the fullest units first, and its timetable has to match.
  var kept = start.sorted_by(schedule => -problem.days(schedule.jobs))
  kept.truncate(unit_count)
  var first = Packing(problem, kept.map(schedule => schedule.jobs), unit_count)
  kept.grow_to(unit_count, Schedule {})
  first.timetable = Timetable(lab, kept)
  for style in Style.all {
    timetable = repack_in(style, problem, lab, copy first, ticks / 2)?.timetable else continue
    return timetable.schedules.filter(schedule => not schedule.jobs.is_empty())
  }

  none
}

fn repack_in(
  style: Style,
  problem: Problem,
  lab: read Lab?,
  take current: Packing,
  ticks: Int,
) -> Packing? {
  // A search that fails is started over with more ticks. With a fixed seed, it would spend the
  // first of those on the very choices that just failed. This one varies, yet is the same in every
  // run.
  rng = random.new(ticks)
  weights = problem.jobs.map(job => F64(job.days))
  var repacker = Repacker { style, rng, weights, ticks_left: ticks, lab }
  repacker.refill(problem, edit current)
  while not current.is_complete() {
    if repacker.ticks_left <= 0 { return none }
    repacker.ticks_left -= 4 * problem.jobs.size + 20 * current.units.size
    var next = copy current
    repacker.disturb(problem, edit next)
    repacker.refill(problem, edit next)
    is_no_worse = repacker.cost(problem, next) <= repacker.cost(problem, current)
    if is_no_worse or next.is_complete() { current = next }
    repacker.add_weight(problem, current)
  }

  current
}

fn Packing.new(problem: Problem, start: Units, unit_count: Size) -> Packing {
  var packing = Packing {
    units: List.filled(unit_count, List<Size>()),
    free_days: List.filled(unit_count, Int(problem.program.deadline)),
    waiting: problem.jobs.map(job => Int(job.samples)),
  }

  for unit, jobs in start.sorted_by(jobs => -problem.days(jobs)).first_items(unit_count) {
    packing.assign(problem, unit, jobs)
  }

  packing
}

fn Packing.is_complete(self) -> Bool { @waiting.all(samples => samples == 0) }

// Replaces a unit's jobs.
fn Packing.assign(edit self, problem: Problem, unit: Size, take jobs: List<Size>) {
  for job in @units[unit] { @waiting[job] += 1 }
  for job in jobs { @waiting[job] -= 1 }
  @free_days[unit] = problem.program.deadline - problem.days(jobs)
  @units[unit] = jobs
}

// A quick test that rules out most units before `fit` has to.
fn may_join(problem: Problem, job: Size, jobs: [Size], free_days: Int) -> Bool {
  problem.jobs[job].days <= free_days and not jobs.any(other => problem.are_rivals(job, other))
}

// Free days are worth more on one unit than spread over several, since a waiting job may fit there.
fn Repacker.cost(self, problem: Problem, packing: Packing) -> F64 {
  var weight = 0.0, gaps = 0.0
  for job, samples in packing.waiting { weight += F64(samples) * @weights[job] }
  for days in packing.free_days { gaps += F64(days) * F64(days) }
  weight - @style.reward_for_gaps * gaps / F64(problem.program.deadline)
}

fn Repacker.add_weight(edit self, problem: Problem, packing: Packing) {
  for job, samples in packing.waiting {
    if samples > 0 { @weights[job] += @style.gain * F64(problem.jobs[job].days) }
  }
}

fn Repacker.disturb(edit self, problem: Problem, edit packing: Packing) {
  var used = List<Size>()
  for unit, jobs in packing.units {
    if not jobs.is_empty() { used.push(unit) }
  }

  for _ in 0..@rng.between(1, most_units_disturbed) {
    unit = @rng.choice(used) else return
    share = @rng.float()
    @ticks_left -= problem.ticks_to_fit(packing.units[unit])

    // A job also has to go if what prepared the unit for it has gone.
    var kept = List<Size>()
    order = packing.timetable?.schedules[unit].order() else problem.in_order(packing.units[unit])
    for job in order {
      is_prepared = problem.jobs[job].needs.list().all(condition => {
        kept.any(earlier => problem.jobs[earlier].leaves.has(condition))
      })

      if is_prepared and not @rng.chance(share) { kept.push(job) }
    }

    if @lab is some(lab) and edit packing.timetable is some(timetable) {
      rest = timetable.schedules[unit].without(order.filter(job => not kept.has(job)))
      _ = timetable.assign(lab, unit, rest)
    }

    packing.assign(problem, unit, kept)
  }
}

// The heaviest jobs tend to go first.
fn Repacker.refill(edit self, problem: Problem, edit packing: Packing) {
  var queue = List<(F64, Size)>()
  for job, samples in packing.waiting {
    if samples > 0 { queue.push((-@weights[job] * @rng.float(), job)) }
  }

  queue.sort_by(entry => entry.0)
  for (_, job) in queue { @place_samples(problem, edit packing, job) }
}

// Uses the fullest units that will take the job.
fn Repacker.place_samples(edit self, problem: Problem, edit packing: Packing, job: Size) {
  var candidates = List<Size>()
  for unit, jobs in packing.units {
    if may_join(problem, job, jobs, packing.free_days[unit]) { candidates.push(unit) }
  }

  @ticks_left -= 20 + 2 * packing.units.size
  candidates.sort_by(unit => packing.free_days[unit])
  for unit in candidates {
    if packing.waiting[job] == 0 { return }
    jobs = @prepared(problem, packing, packing.units[unit] + [job]) else continue
    if @book(problem, edit packing, unit, jobs) {
      packing.assign(problem, unit, jobs)
    } else if jobs.size == 1 {
      return  // The units that are left are just as empty.
    }
  }
}

// Finds days for a unit's jobs, if the rigs count. Returns false, and changes nothing, if it can't.
fn Repacker.book(
  edit self,
  problem: Problem,
  edit packing: Packing,
  unit: Size,
  jobs: [Size],
) -> Bool {
  lab = @lab else return true
  edit timetable = packing.timetable else panic("a timetable is kept")
  before = timetable.assign(lab, unit, Schedule {})

  // Jobs that use no rig are best kept for the days when the rigs are full.
  var order = copy jobs
  @rng.shuffle(edit order)
  order.sort_by(job => lab.steps[job].all(step => step.rigs.is_empty()))
  allowed = ticks_for_a_glance(jobs)
  var ticks_left = allowed
  found = arrange(problem, lab, timetable.load, order, edit ticks_left)
  @ticks_left -= 200 + 40 * jobs.size + allowed - ticks_left
  :found(schedule) = found else {
    _ = timetable.assign(lab, unit, before)
    return false
  }

  _ = timetable.assign(lab, unit, schedule)
  true
}

// Adds waiting jobs to these until they lack no condition. Returns none if they don't then fit.
fn Repacker.prepared(
  edit self,
  problem: Problem,
  packing: Packing,
  take jobs: List<Size>,
) -> List<Size>? {
  loop {
    @ticks_left -= problem.ticks_to_fit(jobs)
    fit = problem.fit(jobs)
    if fit is :in_order(_) { return jobs }
    :lacks(conditions) = fit else return none
    free_days = problem.program.deadline - problem.days(jobs)
    @ticks_left -= problem.jobs.size
    var helpers = List<Size>()
    for job, samples in packing.waiting {
      is_useful = samples > 0 and problem.jobs[job].leaves.has_any(conditions)
      if is_useful and may_join(problem, job, jobs, free_days) { helpers.push(job) }
    }

    jobs.push(try @rng.choice(helpers))
  }
}
