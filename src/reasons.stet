// Explains each unit after the first, by a job on it that no earlier unit can take.
import bitset { BitSet }
import ./fit { Problem }
import ./jobs { why_ruled_out }
import ./search { Units }

// Units are numbered from 0. The objections name every earlier unit once.
pub data Reason { unit: Size, job_name: Text, objections: List<Objection> }
pub data Objection { units: List<Size>, text: Text }

type Obstacle =
  | has_a_sample
  | wrong_build(option: Size, values: BitSet)
  | also_destroyed
  | conflict(other: Size)
  | no_time
  | unprepared(condition: Size)
  | no_order

// Moves jobs to earlier units until each unit has one that can't move, and so has a reason.
pub fn settled(problem: Problem, take units: Units) -> Units {
  var has_moved = true
  while has_moved {
    has_moved = false
    for at in 1..units.size {
      while not units[at].is_empty()
          and units[at].all(job => first_taker(problem, units[..at], job) is not none) {
        // Nothing depends on a unit's last job, so the rest still fit.
        units[at] = problem.in_order(units[at])
        job = units[at].pop() else panic("the unit isn't empty")
        taker = first_taker(problem, units[..at], job) else panic("every job here can move")
        units[taker].push(job)
        has_moved = true
      }
    }

    units.retain(unit => not unit.is_empty())
  }

  units
}

fn first_taker(problem: Problem, units: [List<Size>], job: Size) -> Size? {
  units.find_where(unit => obstacle(problem, unit, job) is none)
}

// The units have to be settled.
pub fn reasons(problem: Problem, units: Units) -> List<Reason> {
  var found = List<Reason>()
  for at in 1..units.size {
    blocked = units[at].filter_map(job => (job, try obstacles(problem, units[..at], job)))
    (job, met) = blocked.min_by(((_, met)) => weakness(met)) else panic("the units are settled")
    objections = met.map(((kind, earlier)) => {
      Objection { units: earlier, text: describe(problem, job, kind) }
    })

    found.push(Reason { unit: at, job_name: problem.jobs[job].name(), objections })
  }

  found
}

// Lists the units that put each obstacle in the job's way. Returns none if some unit can take it.
fn obstacles(problem: Problem, units: [List<Size>], job: Size) -> List<(Obstacle, List<Size>)>? {
  var met = List<(Obstacle, List<Size>)>()
  for at, unit in units {
    kind = try obstacle(problem, unit, job)
    match met.find_where(entry => entry.0 == kind) {
      some(entry) => met[entry].1.push(at)
      none => met.push((kind, [at]))
    }
  }

  met
}

// The best reason relies least on how the other tests happen to be arranged, and is then shortest.
fn weakness(met: [(Obstacle, List<Size>)]) -> (Int, Int, Int) {
  (
    met.sum(((kind, units)) => if kind is :unprepared(_) { units.size } else { 0 }),
    met.sum(((kind, units)) => if kind is :no_time | :no_order { units.size } else { 0 }),
    met.size,
  )
}

// Why a unit that fits can't also take this job. If there are several causes, it gives the firmest.
fn obstacle(problem: Problem, unit: [Size], job: Size) -> Obstacle? {
  if unit.has(job) { return :has_a_sample }
  wanted = problem.jobs[job]
  fit = problem.fit(unit + [job])
  if fit is :in_order(_) { return none }
  if fit is :no_build(option) {
    var values = copy problem.jobs[unit[0]].values[option]
    for other in unit { values.retain_all(problem.jobs[other].values[option]) }
    return :wrong_build(option, values)
  }

  if unit.any(other => problem.clash(job, other) == :both_destructive) { return :also_destroyed }
  if unit.first_where(other => problem.clash(job, other) == :condition) is some(other) {
    return :conflict(other)
  }

  if fit is :too_long { return :no_time }
  missing = wanted.needs.list().first_where(condition => {
    not unit.any(other => problem.jobs[other].leaves.has(condition))
  })

  if missing is some(condition) { :unprepared(condition) } else { :no_order }
}

fn describe(problem: Problem, job: Size, kind: Obstacle) -> Text {
  program = problem.program
  wanted = problem.jobs[job]
  match kind {
    :has_a_sample => "its {wanted.samples} samples have to be different units"
    :wrong_build(option, values) => {
      "it needs {program.requirement(option, wanted.values[option])}, "
        + "and the tests there need {program.requirement(option, values)}"
    }
    :also_destroyed => "it destroys the unit, and so does the last test there"
    :conflict(other) => {
      rival = problem.jobs[other]
      "{why_ruled_out(program, rival, wanted)}, and {why_ruled_out(program, wanted, rival)}"
    }
    :no_time => "its {Int(wanted.days).with_noun("day", "days")} would run past the deadline"
    :unprepared(condition) => {
      "it needs the unit {program.conditions[condition]}, and no test there leaves it so"
    }
    :no_order => "in every order, some test would get the unit in the wrong condition"
  }
}
