// Finds small groups of jobs that no other job can prepare a unit for. If one has no plan by
// itself, the program has none. A search of the whole program may never get far enough to see that.
import ./culprits { unprepared }
import ./effort { are_few, endless }
import ./fit { Problem }
import ./jobs { Impossible }
import ./lab { Lab }
import ./program { Test }
import ./rig_planner { TooFewPlaces, too_much_waiting }
import ./rig_search { rig_search }
import ./rules { has_no_plan }
import ./search { search }

// Fails if some small group has no plan. The rigs are blamed last.
pub fn refuse_hopeless_groups(problem: Problem, lab: Lab) {
  claim if fails Impossible(_) { has_no_plan(problem.program) }
  claim if fails TooFewPlaces(_) { problem.program.uses_rigs() }

  groups = small_groups(problem)
  for group in groups {
    demanding =
      problem.all_jobs().filter(job => group.has(job) and not problem.jobs[job].needs.is_empty())
    if search(problem, demanding, problem.samples(demanding), endless) is :impossible {
      fail unprepared(problem, demanding, endless)
    }
  }

  if not problem.program.uses_rigs() { return }
  group = groups.first_where(jobs => has_no_timetable(problem, lab, jobs)) else return
  rigs = lab.rigs_at_fault(group, eased => has_no_timetable(problem, eased, group))
  fail too_much_waiting(problem, rigs)
}

fn has_no_timetable(problem: Problem, lab: Lab, group: [Size]) -> Bool {
  rig_search(problem, lab, group, problem.samples(group), endless) is :impossible
}

// Each test's group, if its tests are few. A series' later steps get their treatments inside it, so
// other tests that leave the same conditions are only taken in if there's room for them.
fn small_groups(problem: Problem) -> List<List<Size>> {
  groups = problem.program.tests.filter_map(listed => {
    group(problem, listed, with_later_steps: true)
      else group(problem, listed, with_later_steps: false)
  })

  Set.of(groups).keys()
}

// The jobs of a test, of every test that leaves a condition that it needs, and so on. What a
// series' first step needs is always followed up too. Returns none once their tests aren't few.
fn group(problem: Problem, start: Test, with_later_steps: Bool) -> List<Size>? {
  var wanted = Set<Text>()
  loop {
    known = wanted.size
    var jobs = List<Size>()
    for at, job in problem.jobs {
      met = job.tests.filter(
        run => run.name == start.name or run.leaves.any(name => wanted.has(name))
      )
      if met.is_empty() { continue }
      jobs.push(at)
      wanted.extend(job.tests[0].needs)
      for run in if with_later_steps { job.tests } else { met } { wanted.extend(run.needs) }
    }

    if not are_few(problem.tests(jobs)) { return none }
    if wanted.size == known { return jobs }
  }
}
