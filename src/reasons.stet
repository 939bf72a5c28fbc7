// Explains each unit after the first, by a job on it that no earlier unit can take. If each job
// only lacks its treatment on some earlier unit, it's explained by all of them together. Only if
// neither way works is the waiting for rigs counted.
import bitset { BitSet }
import ./deadlock { stuck_jobs }
import ./effort { Allowance }
import ./fit { Problem }
import ./jobs { why_neither_first }
import ./lab { Lab }
import ./search { Units }
import ./timetable { Timetable }
import ./together { why_not_together }
import ./transfer { Transfer, try_transfer }

// Units are numbered from 0. The objections name every earlier unit once.
// `job_name` is none if the reason is about all of the unit's jobs together.
pub data Reason { unit: Size, job_name: Text?, objections: List<Objection> }
pub data Objection { units: List<Size>, text: Text }

type Obstacle =
  | has_a_sample
  | wrong_build(option: Size, values: BitSet)
  | also_destroyed
  | conflict(other: Size)
  | no_time
  | no_order
  | waiting(rigs: Text)

// The units have to be settled, with the same allowance if they use rigs. `is_fewest` says that no
// plan has fewer. Returns none if it runs out of ticks to show that waiting is a unit's reason.
pub fn reasons(
  problem: Problem,
  lab: Lab,
  timetable: Timetable,
  is_fewest: Bool,
  given: Allowance,
) -> List<Reason>? {
  units = timetable.units()
  orders = timetable.schedules.map(schedule => schedule.order())
  var found = List<Reason>(), allowance = given
  for at in 1..units.size {
    found.push(
      about_one_job(problem, units, at, (_, _) => none)
        else about_all_jobs(problem, orders, at, _ => none)
        else (try about_waiting(problem, lab, timetable, at, is_fewest, edit allowance))
    )
  }

  found
}

fn about_waiting(
  problem: Problem,
  lab: Lab,
  timetable: Timetable,
  from: Size,
  is_fewest: Bool,
  edit allowance: Allowance,
) -> Reason? {
  units = timetable.units()
  reason = about_one_job(problem, units, from, (job, to) => {
    transfer = Transfer { jobs: [job], from, to }
    is_in_the_way = problem.can_join([job], units[to])
      and try_transfer(problem, lab, timetable, transfer, edit allowance) is :impossible
    if is_in_the_way {
      :waiting(rigs_in_the_way(problem, lab, timetable, transfer, edit allowance))
    } else {
      none
    }
  })

  orders = timetable.schedules[..=from].map(schedule => schedule.order())
  reason else about_all_jobs(problem, orders, from, to => {
    transfer = Transfer { jobs: units[from], from, to }

    // If the jobs could all move, there would be a plan with fewer units.
    if is_fewest or try_transfer(problem, lab, timetable, transfer, edit allowance) is :impossible {
      waiting_text(rigs_in_the_way(problem, lab, timetable, transfer, edit allowance))
    } else {
      none
    }
  })
}

// Names rigs that are enough to make a transfer impossible, if all of them together are.
fn rigs_in_the_way(
  problem: Problem,
  lab: Lab,
  timetable: Timetable,
  transfer: Transfer,
  edit allowance: Allowance,
) -> Text {
  rigs = lab.rigs_at_fault(timetable.schedules[transfer.to].jobs + transfer.jobs, eased => {
    try_transfer(problem, eased, timetable, transfer, edit allowance) is :impossible
  })

  problem.program.rig_names(rigs)
}

fn waiting_text(rigs: Str) -> Text { "waiting for {rigs} would run past the deadline" }

// `last_resort` is given a job and an earlier unit that puts no other obstacle in its way.
fn about_one_job(
  problem: Problem,
  units: [List<Size>],
  at: Size,
  last_resort: fn(Size, Size) -> Obstacle?,
) -> Reason? {
  blocked = units[at].filter_map(job => {
    (job, try obstacles(problem, units[..at], job, earlier => last_resort(job, earlier)))
  })

  (job, met) = try blocked.min_by(((_, met)) => weakness(met))
  objections = met.map(((kind, earlier)) => {
    Objection { units: earlier, text: describe(problem, job, kind) }
  })

  Reason { unit: at, job_name: problem.jobs[job].name(), objections }
}

fn about_all_jobs(
  problem: Problem,
  orders: Units,
  at: Size,
  last_resort: fn(Size) -> Text?,
) -> Reason? {
  var met = Map<Text, List<Size>>()
  for earlier, theirs in orders[..at] {
    text = try (why_not_together(problem, orders[at], theirs) else last_resort(earlier))
    met.get_or_insert(text, []).push(earlier)
  }

  objections = met.map((text, earlier) => Objection { units: earlier, text })
  Reason { unit: at, job_name: none, objections }
}

// Lists the units that put each obstacle in the job's way. Returns none if some unit has none.
fn obstacles(
  problem: Problem,
  units: [List<Size>],
  job: Size,
  last_resort: fn(Size) -> Obstacle?,
) -> List<(Obstacle, List<Size>)>? {
  var met = List<(Obstacle, List<Size>)>()
  for at, unit in units {
    kind = try (obstacle(problem, unit, job) else last_resort(at))
    match met.find_where(entry => entry.0 == kind) {
      some(entry) => met[entry].1.push(at)
      none => met.push((kind, [at]))
    }
  }

  met
}

// The best reason relies least on how the other tests happen to be arranged, and is then shortest.
fn weakness(met: [(Obstacle, List<Size>)]) -> (Int, Int, Int) {
  waits = met.sum(((kind, units)) => if kind is :waiting(_) { units.size } else { 0 })
  misfits = met.sum(((kind, units)) => if kind is :no_time | :no_order { units.size } else { 0 })
  (waits, misfits, met.size)
}

// Why a unit that fits can't also take this job. If there are several causes, it gives the firmest.
// That the job lacks a treatment there is no obstacle, since the treatment might come along.
fn obstacle(problem: Problem, unit: [Size], job: Size) -> Obstacle? {
  if unit.has(job) { return :has_a_sample }
  fit = problem.fit(unit + [job])
  if fit is :in_order(_) { return none }
  if fit is :no_build(option) {
    var values = copy problem.jobs[unit[0]].values[option]
    for other in unit { values.retain_all(problem.jobs[other].values[option]) }
    return :wrong_build(option, values)
  }

  if unit.any(other => problem.clash(job, other) == :both_destructive) { return :also_destroyed }
  if unit.first_where(other => problem.clash(job, other) == :condition) is some(other) {
    return :conflict(other)
  }

  if fit is :too_long { return :no_time }
  if lacks_a_treatment(problem, unit, job) { none } else { :no_order }
}

// For a job that has no place in a unit's order: either nothing there leaves a condition that it
// needs, or what does comes too late, and that's all that's wrong.
fn lacks_a_treatment(problem: Problem, unit: [Size], job: Size) -> Bool {
  needs = problem.jobs[job].needs
  needs.list().any(condition => not unit.any(other => problem.jobs[other].leaves.has(condition)))
    or stuck_jobs(problem, unit + [job], needs).is_empty()
}

fn describe(problem: Problem, job: Size, kind: Obstacle) -> Text {
  program = problem.program
  wanted = problem.jobs[job]
  match kind {
    :has_a_sample => "its {wanted.samples} samples have to be different units"
    :wrong_build(option, values) => {
      "it needs {program.requirement(option, wanted.values[option])}, "
        + "and the tests there need {program.requirement(option, values)}"
    }
    :also_destroyed => "it destroys the unit, and so does the last test there"
    :conflict(other) => why_neither_first(program, problem.jobs[other], wanted)
    :no_time => "its {Int(wanted.days).with_noun("day", "days")} would run past the deadline"
    :no_order => "in every order, some test would get the unit in the wrong condition"
    :waiting(rigs) => waiting_text(rigs)
  }
}
