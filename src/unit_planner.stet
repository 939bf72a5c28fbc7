// Puts the jobs on as few units as it can, as if there were no limit on rigs.
import ./bound { lower_bound }
import ./culprits { culprits, unprepared }
import ./effort { first_turn, next_turn }
import ./fit { Problem }
import ./layout { are_different, every_job, no_plan_has_fewer, takes_at_least }
import ./minimum { Minimum, by_counting, by_search }
import ./outcome { Outcome }
import ./repack { repack }
import ./rules { has_no_plan }
import ./search { Units, are_too_few, search }
import ./settle { settle_units }
import ./shortage { shortage }

// With a unit for every sample, only the jobs that need a prepared unit can fail to get one.
// Returns none if it gives up.
pub fn first_plan(problem: Problem, ticks: Int) -> Units? {
  claim if fails { has_no_plan(problem.program) }

  if shortage(problem) is some(jobs) { fail unprepared(problem, jobs, ticks) }
  demanding = problem.all_jobs().filter(job => not problem.jobs[job].needs.is_empty())
  var ticks_left = ticks
  match place(problem, [], demanding, problem.samples(problem.all_jobs()), edit ticks_left) {
    :found(units) => units
    :impossible => fail unprepared(problem, demanding, ticks)
    :gave_up => none
  }
}

// Keeps trying for a plan with fewer units, and settles the best one. There may be hundreds of
// tries, so they share the ticks.
pub fn fewest_without_rigs(problem: Problem, take units: Units, ticks: Int) -> (Units, Minimum) {
  claim result.1.is_proved_for(problem.program)

  var minimum = by_counting(problem, lower_bound(problem)), ticks_left = ticks
  while units.size > minimum.units {
    // The minimum is true whenever the loop ends, even if that's because a search gave up.
    invariant takes_at_least(problem, every_job(problem), minimum.units)

    match place(problem, units, problem.all_jobs(), units.size - 1, edit ticks_left) {
      :found(fewer) => units = fewer
      :impossible => {
        to_blame = culprits(problem, problem.all_jobs(), units.size - 1, ticks)
        minimum = by_search(problem, to_blame, units.size)
      }
      :gave_up => break
    }
  }

  proof no_plan_has_fewer(problem, every_job(problem), minimum.units)
  (settle_units(problem, in_build_order(problem, units)), minimum)
}

// Puts every job on `unit_count` units, with the two searches taking turns. The exhaustive one only
// places the `required` jobs, so the rest have to be sure to fit on the units that those leave
// empty. Each turn that fails leaves the next call fewer ticks.
fn place(
  problem: Problem,
  start: Units,
  required: [Size],
  unit_count: Size,
  edit ticks_left: Int,
) -> Outcome<Units> {
  proved require are_different(required)
  claim if result is :impossible { are_too_few(problem, required, unit_count) }

  ticks = ticks_left
  var turn = first_turn(ticks)
  loop {
    if repack(problem, start, unit_count, turn) is some(units) { return :found(units) }
    match search(problem, required, unit_count, turn) {
      :found(units) =>
        return :found(repack(problem, units, unit_count, 0) else panic("the rest fit"))
      :impossible => return :impossible
      :gave_up => if turn == ticks { return :gave_up }
    }

    ticks_left = max(ticks_left - turn, 0)
    turn = next_turn(turn, ticks)
  }
}

// Units of one variant come together, the busiest first.
fn in_build_order(problem: Problem, take units: Units) -> Units {
  units.sort_by(unit => (problem.variant(unit), -problem.days(unit)))
  units
}
