// Puts into words why no plan can have fewer units.
import bitset { BitSet }
import ./bound { Bound, Quota }
import ./fit { Clash, Problem }
import ./program { Program }
import ./rules { has_no_plan_below }

pub data Minimum { units: Int, argument: List<Text>, is_raised_by_rigs: Bool = false }

// No plan has fewer units than the minimum. If it's the rigs that raise it, that's only tested.
pub spec fn Minimum.is_proved_for(self, program: Program) -> Bool {
  if @is_raised_by_rigs { program.uses_rigs() } else { has_no_plan_below(program, @units) }
}

pub fn by_counting(problem: Problem, bound: Bound) -> Minimum {
  claim result.units == bound.quotas.sum(quota => quota.units), not result.is_raised_by_rigs

  var argument = bound.quotas.map(quota => need_text(problem, quota))
  if bound.quotas.size > 1 {
    argument.push(
      "No unit can serve two of those lines, because their tests {clashes_text(problem, bound)}."
    )
  }

  Minimum { units: bound.units(), argument }
}

pub fn by_search(problem: Problem, culprits: [Size], units: Int) -> Minimum {
  claim result.units == units, not result.is_raised_by_rigs

  names = culprits.map(job => problem.jobs[job].name()).join(", ")
  finding = "An exhaustive search found no way to run even these on {(units - 1).with_noun("unit", "units")}:"
  Minimum { units, argument: ["{finding} {names}."] }
}

pub fn by_rigs(without_rigs: Int, units: Int) -> Minimum {
  finding = "With no limit on rigs, {without_rigs} would do, "
    + "but no timetable fits the rigs on fewer than {units}."
  Minimum { units, argument: [finding], is_raised_by_rigs: true }
}

fn need_text(problem: Problem, quota: Quota) -> Text {
  units = quota.units.with_noun("unit", "units")
  match quota.need {
    :samples(job) => "{units} for {problem.jobs[job].name()}"
    :time(values, days) =>
      "{units} for {tests_text(problem.program, values)}, which take {days} days in all"
  }
}

fn tests_text(program: Program, values: [BitSet]) -> Text {
  var limits = List<Text>()
  for at, option in program.options {
    if values[at].count() < option.values.size { limits.push(program.requirement(at, values[at])) }
  }

  if limits.is_empty() { "the tests" } else { "the tests that need {limits.join(" and ")}" }
}

fn clashes_text(problem: Problem, bound: Bound) -> Text {
  var kinds = Set<Text>()
  for at, quota in bound.quotas {
    earlier_jobs = bound.quotas[..at].flat_map(earlier => earlier.jobs.list())
    for job in quota.jobs.list() {
      for other in earlier_jobs {
        kinds.add(kind_text(problem.clash(job, other) else panic("the quotas are apart")))
      }
    }
  }

  kinds.keys().join(", or ")
}

table kind_text(clash: Clash) -> Str {
  :same_job         => "are the same"
  :build(_)         => "need different builds"
  :both_destructive => "both destroy it"
  :condition        => "disqualify it for each other"
  :too_long         => "would pass the deadline together"
}
