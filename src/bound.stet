// Finds a number of units that no plan can go below, by an argument that a person can follow: some
// sets of jobs each need a quota of units, and no unit can count toward two of the quotas.
part proofs/bound

import bitset { BitSet }
import random
import ./fit { Problem }
import ./layout { Layout, Route, are_different, days_fit_in, days_of, every_job, takes_at_least }

pub type Need =
  | samples(job: Size)
  // All the jobs that can only use these values of each option, which take this long together.
  | time(values: List<BitSet>, days: Int)

// These jobs need so many units between them.
pub data Quota { need: Need, jobs: BitSet, units: Int }

pub data Bound { quotas: List<Quota> }

const rounds_per_quota = 20
const most_rounds = 2000

pub fn Bound.units(self) -> Int { @quotas.sum(quota => quota.units) }

// The bound is always true, but it may not be the highest one of its kind.
pub fn lower_bound(problem: Problem) -> Bound {
  claim takes_at_least(problem, every_job(problem), result.quotas.sum(quota => quota.units))

  quotas = sample_quotas(problem) + time_quotas(problem)
  apart = quotas.map(quota => quotas_apart_from(problem, quota, quotas))
  var rng = random.new(0), best = List<Size>()
  for _ in 0..min(rounds_per_quota * quotas.size, most_rounds) {
    // Whatever the random choices, no unit can serve two of the best quotas.
    invariant are_all_apart(apart, best)

    // Force one quota in, drop those that it could share a unit with, and add what then can be.
    forced = rng.below(quotas.size)
    chosen = extended(best.filter(quota => apart[forced].has(quota)) + [forced], apart, edit rng)
    if merit(chosen, quotas) >= merit(best, quotas) { best = chosen }
  }

  proof needs_add_up(problem, quotas, apart, best)
  Bound {
    quotas: best.sorted_by(quota => (-quotas[quota].units, quota)).map(quota => quotas[quota]),
  }
}

// Of two equal bounds, the one with the shorter argument is better.
fn merit(chosen: [Size], quotas: [Quota]) -> (Int, Int) {
  (chosen.sum(quota => quotas[quota].units), -chosen.size)
}

fn extended(take chosen: List<Size>, apart: [BitSet], edit rng: random.Rng) -> List<Size> {
  claim if are_all_apart(apart, chosen) { are_all_apart(apart, result) }

  var candidates = copy apart[chosen[0]]
  for at, quota in chosen {
    invariant every earlier in chosen[..at] {
      earlier < apart.size and apart[earlier].has_all(candidates)
    }

    candidates.retain_all(apart[quota])
  }

  while rng.choice(candidates.list()) is some(quota) {
    invariant every earlier in chosen {
      earlier < apart.size and apart[earlier].has_all(candidates)
    }

    chosen.push(quota)
    candidates.retain_all(apart[quota])
  }

  chosen
}

// The quotas whose jobs all clash with all of this one's.
fn quotas_apart_from(problem: Problem, quota: Quota, quotas: [Quota]) -> BitSet {
  claim every at, other in quotas {
    if result.has(at) { are_apart(problem, quota, other) }
  }

  members = quota.jobs.list()
  rivals = BitSet.of(problem.all_jobs().filter(job => {
    members.all(member => member != job and problem.are_rivals(member, job))
  }))

  var apart = BitSet.new()
  for at, other in quotas {
    invariant every i, earlier in quotas {
      if apart.has(i) { rivals.has_all(earlier.jobs) }
    }

    if rivals.has_all(other.jobs) { apart.add(at) }
  }

  apart
}

fn sample_quotas(problem: Problem) -> List<Quota> {
  claim every quota in result { quota.is_needed(problem) } by { samples_are_needed(problem, quota) }

  problem.all_jobs().map(job => {
    Quota { need: :samples(job), jobs: BitSet.of([job]), units: problem.jobs[job].samples }
  })
}

// Leaves out a quota if one of its jobs needs as many units for its samples alone.
fn time_quotas(problem: Problem) -> List<Quota> {
  claim every quota in result { quota.is_needed(problem) }

  var quotas = List<Quota>()
  for values in builds_of_interest(problem) {
    invariant every quota in quotas { quota.is_needed(problem) }

    jobs = problem.all_jobs().filter(job => is_within(problem.jobs[job].values, values))
    days = jobs.sum(job => problem.jobs[job].days * problem.jobs[job].samples)
    units = days.ceil_div(problem.program.deadline)
    if not jobs.is_empty() and jobs.all(job => problem.jobs[job].samples < units) {
      quotas.push(Quota { need: :time(values, days), jobs: BitSet.of(jobs), units })
      proof time_is_needed(problem, quotas[quotas.size - 1], jobs)
    }
  }

  quotas
}

// Any build at all, each value of each option, and what each job can use.
fn builds_of_interest(problem: Problem) -> List<List<BitSet>> {
  any_build = problem.program.options.map(option => BitSet.new().complement(option.values.size))
  var builds: List<List<BitSet>> = [any_build]
  for option, values in any_build {
    for value in values.list() {
      var narrowed = copy any_build
      narrowed[option] = BitSet.of([value])
      builds.push_unique(narrowed)
    }
  }

  for job in problem.jobs { builds.push_unique(job.values) }
  builds
}

fn is_within(values: [BitSet], limits: [BitSet]) -> Bool {
  every option in 0..limits.size { limits[option].has_all(values[option]) }
}
