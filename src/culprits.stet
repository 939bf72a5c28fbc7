// When the exhaustive search rules a placement out, narrows that down to a few jobs to blame.
import ./effort { ticks_per_suspect }
import ./fit { Problem }
import ./jobs { Impossible, rules_out, why_ruled_out }
import ./layout { are_different, no_plan_at_all }
import ./rules { has_no_plan }
import ./search { are_too_few, search }
import ./shortage { cannot_be_served }

// Given jobs that can't be placed on so many units, returns some of them that still can't. A job is
// only let off when a search confirms that, so running out of ticks just leaves the list longer.
pub fn culprits(problem: Problem, jobs: [Size], unit_count: Size, ticks: Int) -> List<Size> {
  proved require are_different(jobs), are_too_few(problem, jobs, unit_count)
  claim are_too_few(problem, result, unit_count)

  var kept = copy jobs
  for job in jobs.sorted_by(job => (problem.rival_samples(job), problem.jobs[job].days)) {
    rest = kept.filter(other => other != job)
    share = ticks_per_suspect(ticks, jobs.size)
    if search(problem, rest, unit_count, share) is :impossible { kept = rest }
  }

  kept
}

// The refusal for jobs that can't all get prepared units, however many units there are.
pub fn unprepared(problem: Problem, jobs: [Size], ticks: Int) -> Impossible {
  proved require are_different(jobs), cannot_be_served(problem, jobs)
  claim has_no_plan(problem.program)

  proof no_plan_at_all(problem, jobs)
  why_unprepared(problem, culprits(problem, jobs, problem.samples(jobs), ticks))
}

fn why_unprepared(problem: Problem, jobs: [Size]) -> Impossible {
  var conditions = List<Size>(), details = List<Text>()
  for at in jobs {
    job = problem.jobs[at]
    needs = job.needs.list()
    names = needs.map(condition => problem.program.conditions[condition]).join(" and ")
    details.push("{job.name()} needs {units_text(job.samples)} left {names}")
    for condition in needs { conditions.push_unique(condition) }
  }

  for condition in conditions {
    name = problem.program.conditions[condition]
    sources = problem.all_jobs().filter(job => problem.jobs[job].leaves.has(condition))
    if sources.is_empty() { details.push("no test leaves a unit {name}") }
    for source in sources {
      job = problem.jobs[source]
      details.push("{job.name()} leaves {units_text(job.samples)} {name}")
      for waiting in jobs.filter(other => problem.jobs[other].needs.has(condition)) {
        if hindrance(problem, source, waiting) is some(why) { details.push("  but {why}") }
      }
    }
  }

  Impossible { reason: "too few units can be put in the condition that a test needs", details }
}

// What stops one job from preparing a unit for another, if the two alone show it.
fn hindrance(problem: Problem, source: Size, waiting: Size) -> Text? {
  earlier = problem.jobs[source]
  later = problem.jobs[waiting]
  match problem.clash(source, waiting) {
    some(:same_job) => "it can't prepare a unit for itself"
    some(:build(option)) =>
      "{later.name()} needs a different {problem.program.options[option].name}"
    some(:too_long) => "{later.name()} would then pass the deadline"
    some(:both_destructive | :condition) | none => {
      if rules_out(earlier, later) { why_ruled_out(problem.program, earlier, later) } else { none }
    }
  }
}

fn units_text(count: Int) -> Text { count.with_noun("unit", "units") }
