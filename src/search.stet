// An exhaustive search for a way to put jobs on a given number of units. It's the only code that
// may conclude that there is none, so it must never skip a placement that could work.
part proofs/dead_ends, proofs/search

import bitset { BitSet }
import ./fit { Problem }
import ./layout { Layout, Route, are_different, days_fit_in, days_of, samples_of }
import ./outcome { Outcome }

// The jobs on each unit, in no particular order.
pub type Units = List<List<Size>>

// Each choice puts a job on a unit. Undoing it closes that unit to the job, which is the other
// branch. A unit is only ever closed to a job if no solution from here has the job there.
type Change = placed(job: Size, unit: Size) | closed(job: Size, unit: Size)

type Next = place(job: Size, unit: Size) | solved | dead_end

type Search {
  required: List<Size>,
  units: Units,
  free_days: List<Int>,
  unplaced: List<Int>,        // For each job, the samples that have no unit yet.
  is_open: List<List<Bool>>,  // By unit, and then by job.
  open_count: List<Int>,      // For each job, the units that are open to it.
  trouble: List<Int>,         // For each job, one more than the dead ends that it has caused.
  trail: List<Change> = [],
  ticks_left: Int,
}

const dead_ends_before_restart = 50

// There's no way on that many units. If they're enough for every sample, there's no way on any.
pub spec fn are_too_few(problem: Problem, required: [Size], units: Int) -> Bool {
  every layout: Layout {
    if layout.serves(problem, required) {
      units < layout.routes.size and units < required.sum(job => samples_of(problem, job))
    }
  }
}

// Places every sample of the required jobs. It uses other jobs only to prepare units for those.
pub fn search(problem: Problem, required: [Size], most_units: Size, ticks: Int) -> Outcome<Units> {
  proved require are_different(required)
  claim if result is :impossible { are_too_few(problem, required, most_units) }

  unit_count = min(most_units, problem.samples(required))  // Any more would have nothing required.
  job_count = problem.jobs.size
  var state = Search {
    required: required.sorted_by(job => (-problem.rival_samples(job), -problem.jobs[job].days)),
    units: List.filled(unit_count, List<Size>()),
    free_days: List.filled(unit_count, Int(problem.program.deadline)),
    unplaced: problem.jobs.map(job => Int(job.samples)),
    is_open: List.filled(unit_count, List.filled(job_count, true)),
    open_count: List.filled(job_count, Int(unit_count)),
    trouble: List.filled(job_count, 1),
    ticks_left: ticks,
  }

  proof starts_sound(state, problem)

  // Each restart begins with the jobs that have caused the most trouble so far.
  var patience = dead_ends_before_restart
  while state.ticks_left > 0 {
    outcome = state.run(problem, patience)
    proof if outcome is :impossible {
      no_way_on_fewer(problem, required, state.required, most_units, unit_count)
    }

    if outcome is not :gave_up { return outcome }
    while state.undo_choice(problem) is not none {}
    patience *= 2
  }

  :gave_up
}

fn Search.run(edit self, problem: Problem, patience: Int) -> Outcome<Units> {
  proved require @is_sound(problem)
  claim @is_sound(problem), @has_the_goal_of(old self)
  claim if result is :impossible { has_no_layout(problem, @required, @units.size) }

  var dead_ends = 0, changed_unit: Size? = none
  while @ticks_left > 0 and dead_ends < patience {
    // The tallies are right, and every closing is justified by what was placed before it.
    invariant @is_sound(problem)

    proof sound_is_accurate(self, problem)
    match @next(problem, changed_unit) {
      :solved => return :found(@units.filter(unit => not unit.is_empty()))
      :place(job, unit) => {
        @place(problem, job, unit)
        changed_unit = unit
      }
      :dead_end => {
        (job, unit) = @undo_choice(problem) else return :impossible
        @close_all_like(problem, job, unit)
        changed_unit = unit
        dead_ends += 1
      }
    }
  }

  :gave_up
}

// A unit that lacks a condition is mended at once, so all but the changed unit are in order.
fn Search.next(edit self, problem: Problem, changed_unit: Size?) -> Next {
  claim @has_the_board_of(old self)
  claim if result is :dead_end and (old self).is_accurate(problem) {
    is_hopeless(problem, @required, @units)
  }

  @ticks_left -= problem.jobs.size + @units.size
  if changed_unit is some(unit) {
    @ticks_left -= problem.ticks_to_fit(@units[unit])
    match problem.fit(@units[unit]) {
      :in_order(_) => {}
      :lacks(conditions) => return @prepare(problem, unit, conditions)
      :no_build(_) | :no_order | :too_long => return :dead_end
    }
  }

  job = @hardest_job() else return :solved
  if @open_count[job] < @unplaced[job] or not @has_enough_days(problem) {
    proof too_few_open_units(old self, problem, job)
    proof too_few_days(old self, problem, job)
    @trouble[job] += 1
    return :dead_end
  }

  :place(job, @is_open.find_where(open => open[job]) else panic("open_count counts these"))
}

fn Search.prepare(edit self, problem: Problem, unit: Size, conditions: BitSet) -> Next {
  proved require unit < @units.size, problem.is_true(:lacks(conditions), @units[unit])
  claim @has_the_board_of(old self)
  claim if result is :dead_end and (old self).is_accurate(problem) {
    is_hopeless(problem, @required, @units)
  }

  for job, candidate in problem.jobs {
    if @can_take(unit, job) and candidate.leaves.has_any(conditions) { return :place(job, unit) }
  }

  proof nothing_prepares(self, problem, unit, conditions)
  for job in @units[unit] {
    if problem.jobs[job].needs.has_any(conditions) { @trouble[job] += 1 }
  }

  :dead_end
}

fn Search.can_take(self, unit: Size, job: Size) -> Bool {
  claim result == @offers(unit, job)

  @unplaced[job] > 0 and @is_open[unit][job]
}

// The required job with the fewest units to spare, for the trouble that it has caused.
fn Search.hardest_job(self) -> Size? {
  claim if result is some(job) { @required.has(job) }

  var hardest: Size? = none, lowest = F64.infinity()
  for job in @required {
    if @unplaced[job] == 0 { continue }
    score = F64(@open_count[job] - @unplaced[job] + 1) / F64(@trouble[job])
    if score < lowest { (hardest, lowest) = (job, score) }
  }

  hardest
}

// A unit's free days only count as far as jobs that it can take could fill them.
fn Search.has_enough_days(edit self, problem: Problem) -> Bool {
  claim @has_the_board_of(old self)
  claim result or (old self).is_short_of_days(problem)

  spec start = self
  var missing = @required.sum(job => @unplaced[job] * problem.jobs[job].days)
  for unit in reverse 0..@units.size {
    invariant missing == start.days_to_place(problem) - start.usable_days_from(problem, unit)
    invariant unit == @units.size or missing > 0

    var usable = 0
    for at, job in @required {
      invariant usable == @required[..at].sum(earlier => start.days_offered(problem, unit, earlier))

      @ticks_left -= 1
      if @can_take(unit, job) { usable += problem.jobs[job].days }
      if usable >= @free_days[unit] { break }
    }

    missing -= min(usable, @free_days[unit])
    if missing <= 0 { return true }
  }

  false
}

fn Search.place(edit self, problem: Problem, job: Size, unit: Size) {
  require not @units[unit].has(job)
  proved require @is_sound(problem)
  claim @is_sound(problem), @has_the_goal_of(old self)

  @trail.push(:placed(job, unit))
  @units[unit].push(job)
  @free_days[unit] -= problem.jobs[job].days
  @unplaced[job] -= 1
  proof placing_is_sound(old self, self, problem, job, unit)
  for other, candidate in problem.jobs {
    if candidate.days > @free_days[unit] or problem.are_rivals(job, other) {
      proof no_room_for(self, problem, job, other, unit)
      @close(problem, other, unit)
    }
  }
}

// The problem is only there for the claims.
fn Search.close(edit self, _problem: Problem, job: Size, unit: Size) {
  proved require @is_sound(_problem), is_futile(_problem, @required, @units, job, unit)
  claim @is_sound(_problem), @required == old @required, @units == old @units

  if not @can_take(unit, job) { return }
  @trail.push(:closed(job, unit))
  @is_open[unit][job] = false
  @open_count[job] -= 1
}

// A job that led nowhere on one unit would lead nowhere on any other with the same jobs.
// Every job takes time, so a unit with as many free days and no other jobs has the same ones.
fn Search.close_all_like(edit self, problem: Problem, job: Size, unit: Size) {
  proved require @is_sound(problem),
    unit < @units.size,
    is_refuted(problem, @required, @units, job, unit)
  claim @is_sound(problem), @has_the_goal_of(old self)

  for other in 0..@units.size {
    is_alike = @free_days[other] == @free_days[unit]
      and @units[other].all(placed => @units[unit].has(placed))
    if is_alike {
      proof alike_is_futile(self, problem, job, unit, other)
      @close(problem, job, other)
    }
  }
}

// Undoes the latest placement and all that followed from it, and returns its job and unit.
fn Search.undo_choice(edit self, problem: Problem) -> (Size, Size)? {
  proved require @is_sound(problem)
  claim @is_sound(problem), @has_the_goal_of(old self)
  claim if is_hopeless(problem, @required, old @units) {
    match result {
      some((job, unit)) => unit < @units.size and is_refuted(problem, @required, @units, job, unit)
      none => has_no_layout(problem, @required, @units.size)
    }
  }

  loop {
    invariant @is_sound(problem), @required == old @required, @units == old @units

    spec before = self
    match try @trail.pop() {
      :closed(job, unit) => {
        @is_open[unit][job] = true
        @open_count[job] += 1
      }
      :placed(job, unit) => {
        _ = @units[unit].pop()
        @free_days[unit] += problem.jobs[job].days
        @unplaced[job] += 1
        proof taking_back_is_sound(before, self, problem, job, unit)
        return (job, unit)
      }
    }
  }
}
