// An exhaustive search for a timetable on a given number of units. It may conclude that there is
// none, so it must never skip one that could work.
//
// If there's a timetable, there's one in which no test could start a day sooner. The search builds
// only those, in order of time, so each test starts as soon as its unit and its rigs are free of
// the tests that were placed before it.
import bitset { BitSet }
import ./fit { Problem }
import ./jobs { rules_out }
import ./lab { Lab, Step }
import ./outcome { Outcome }
import ./timetable { Run, Schedule }

// A timetable's moves are made in this order.
type Move { start: Int, job: Size, unit: Size, step: Size }

Move is Ordered

type Unit {
  schedule: Schedule = Schedule {},
  free_from: Int = 0,
  values: List<BitSet>,  // For each option, the values that suit its jobs.
  reached: BitSet = BitSet.new(),
  open_to: List<Size>,  // The jobs that nothing so far keeps off it.
}

type Board {
  units: List<Unit>,
  has_units_to_spare: Bool,
  wanted: BitSet,
  unplaced: List<Int>,             // For each job, the samples that haven't started.
  days_left: Int,                  // The days of all the runs that haven't started.
  rig_days: List<Int>,             // For each rig, the days that those need in it.
  ends: List<List<Int>>,           // For each rig, when its runs end, in order.
  trail: List<(Move, Unit)> = [],  // Each move, with its unit as it was before.
  ticks_left: Int,
}

// Places every sample of these jobs, and no others.
pub fn rig_search(
  problem: Problem,
  lab: Lab,
  jobs: [Size],
  unit_count: Size,
  ticks: Int,
) -> Outcome<List<Schedule>> {
  if has_too_many_long_tests(problem, lab, jobs) { return :impossible }
  var board = Board(problem, lab, jobs, unit_count, ticks)
  var untried: List<List<Move>> = [board.moves(problem, lab)]
  while board.days_left > 0 {
    if untried[untried.size - 1].pop() is some(move) {
      if board.ticks_left < 0 { return :gave_up }
      board.make(problem, lab, move)
      untried.push(board.moves(problem, lab))
    } else {
      _ = untried.pop()
      if untried.is_empty() { return :impossible }
      board.undo(lab)
    }
  }

  :found(board.units.map(unit => unit.schedule).filter(schedule => not schedule.jobs.is_empty()))
}

// A place has time for only so many tests of some length or more, whatever days are left over. The
// search would only see that after trying them in every order.
fn has_too_many_long_tests(problem: Problem, lab: Lab, jobs: [Size]) -> Bool {
  var booked = List.filled(lab.places.size, List<(Int, Int)>())
  for job in jobs {
    for step in lab.steps[job] {
      for rig in step.rigs { booked[rig].push((step.days, problem.jobs[job].samples)) }
    }
  }

  for rig, tests in booked {
    var count = 0
    for (days, samples) in tests.sorted().reversed() {
      count += samples
      if count.ceil_div(lab.places[rig]) > lab.deadline / days { return true }
    }
  }

  false
}

fn Board.new(problem: Problem, lab: Lab, jobs: [Size], unit_count: Size, ticks: Int) -> Board {
  samples = problem.samples(jobs)
  values = problem.program.options.map(option => BitSet.new().complement(option.values.size))
  var board = Board {
    units: List.filled(min(unit_count, samples), Unit { values, open_to: copy jobs }),
    has_units_to_spare: unit_count >= samples,
    wanted: problem.wanted_conditions(),
    unplaced: List.filled(problem.jobs.size, 0),
    days_left: 0,
    rig_days: List.filled(lab.places.size, 0),
    ends: List.filled(lab.places.size, List<Int>()),
    ticks_left: ticks,
  }

  for job in jobs {
    board.unplaced[job] = problem.jobs[job].samples
    for step in lab.steps[job] { board.add_work(step, problem.jobs[job].samples) }
  }

  board
}

fn Board.add_work(edit self, step: Step, samples: Int) {
  @days_left += samples * step.days
  for rig in step.rigs { @rig_days[rig] += samples * step.days }
}

// The moves that may come next, with the first one last. There are none at a dead end.
fn Board.moves(edit self, problem: Problem, lab: Lab) -> List<Move> {
  last = @trail.last()?.0 else Move { start: 0, job: 0, unit: 0, step: 0 }
  @ticks_left -= 100 + 4 * problem.jobs.size + lab.places.sum()
  var moves = List<Move>(), takers = List.filled(problem.jobs.size, 0), unit_days = i128(0)
  for at, unit in @units {
    @ticks_left -= 10 + 6 * unit.open_to.size
    var ready = max(unit.free_from, last.start)
    unit_days += lab.deadline - ready
    var is_in_series = false
    if unit.schedule.runs.last() is some(run) and run.step + 1 < lab.steps[run.job].size {
      is_in_series = true
      rest = lab.steps[run.job][run.step + 1..]
      ready = @soonest_end(lab, rest, ready) else return []
      move = Move {
        start: @start(lab, rest[0], unit.free_from),
        job: run.job,
        unit: at,
        step: run.step + 1,
      }

      if move >= last { moves.push(move) } else if rest[0].rigs.is_empty() { return [] }
    }

    // Of two units with the same past, the first may as well move first.
    is_repeat = at > 0 and @units[at - 1].schedule.runs == unit.schedule.runs
    for job in unit.open_to {
      if @unplaced[job] == 0 or @soonest_end(lab, lab.steps[job], ready) is none { continue }
      takers[job] += 1
      if is_in_series or is_repeat or not unit.reached.has_all(problem.jobs[job].needs) { continue }
      move = Move { start: @start(lab, lab.steps[job][0], unit.free_from), job, unit: at, step: 0 }
      if move >= last { moves.push(move) }
    }
  }

  is_hopeless = unit_days < @days_left
    or (any job, count in takers { count < @unplaced[job] })
    or any rig, days in @rig_days { @free_days(lab, rig, last.start) < days }
  if is_hopeless { return [] }
  moves.sort_with((a, b) => a > b)
  moves
}

// When a unit that's ready can start a step, if it goes after all that's been placed.
fn Board.start(self, lab: Lab, step: Step, ready: Int) -> Int {
  var start = ready
  for rig in step.rigs {
    ends = @ends[rig]
    if ends.size >= lab.places[rig] { start = max(start, ends[ends.size - lab.places[rig]]) }
  }

  start
}

// Returns none if the steps can't end by the deadline.
fn Board.soonest_end(self, lab: Lab, steps: [Step], ready: Int) -> Int? {
  var end = ready
  for step in steps {
    start = @start(lab, step, end)
    if start > lab.deadline - step.days { return none }
    end = start + step.days
  }

  end
}

fn Board.free_days(self, lab: Lab, rig: Size, now: Int) -> i128 {
  taken = @ends[rig].last_items(lab.places[rig]).sum(end => i128(max(end - now, 0)))
  i128(lab.places[rig]) * (lab.deadline - now) - taken
}

fn Board.make(edit self, problem: Problem, lab: Lab, move: Move) {
  @trail.push((move, @units[move.unit]))
  step = lab.steps[move.job][move.step]
  end = move.start + step.days
  @add_work(step, -1)
  for rig in step.rigs {
    @ends[rig].insert(@ends[rig].partition_point(other => other <= end), end)
  }

  if move.step == 0 {
    @unplaced[move.job] -= 1
    edit unit = @units[move.unit]
    unit.take_on(problem, move.job)
    if @has_units_to_spare { unit.close_to_strangers(problem, @wanted) }
  }

  @units[move.unit].schedule.runs.push(Run { job: move.job, step: move.step, start: move.start })
  @units[move.unit].free_from = end
}

fn Unit.take_on(edit self, problem: Problem, job: Size) {
  taken = problem.jobs[job]
  @schedule.jobs.push(job)
  @reached.add_all(taken.leaves)
  for option, values in taken.values { @values[option].retain_all(values) }
  @open_to = @open_to.filter(other => {
    later = problem.jobs[other]
    other != job
      and not rules_out(taken, later)
      and every option, values in later.values { values.has_any(@values[option]) }
  })
}

// With a unit for every sample, a job could have a new one at the same times. So it only has to
// follow others if they prepare the unit, and it either needs that or prepares it further.
fn Unit.close_to_strangers(edit self, problem: Problem, wanted: BitSet) {
  if not @reached.has_any(wanted) { @open_to.clear() }
  var missing = copy wanted
  missing.remove_all(@reached)
  @open_to.retain(job => {
    not problem.jobs[job].needs.is_empty() or problem.jobs[job].leaves.has_any(missing)
  })
}

fn Board.undo(edit self, lab: Lab) {
  (move, before) = @trail.pop() else panic("each list of moves but the first follows a move")
  step = lab.steps[move.job][move.step]
  end = move.start + step.days
  @add_work(step, 1)
  for rig in step.rigs {
    _ = @ends[rig].remove(@ends[rig].partition_point(other => other < end))
  }

  if move.step == 0 { @unplaced[move.job] += 1 }
  @units[move.unit] = before
}
