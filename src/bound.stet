// Finds a number of units that no plan can go below, by an argument that a person can follow: some
// groups of jobs each need so many units, and no unit can serve two of the groups.
part proofs/bound

import bitset { BitSet }
import random
import ./fit { Problem }
import ./layout { Layout, Route, are_different, days_fit_in, days_of, every_job, takes_at_least }

pub type Need =
  | samples(job: Size)
  // All the jobs that can only use these values of each option, which take this long together.
  | time(values: List<BitSet>, days: Int)

pub data Group { need: Need, jobs: BitSet, units: Int }

pub data Bound { groups: List<Group> }

const rounds_per_group = 20
const most_rounds = 2000

pub fn Bound.units(self) -> Int { @groups.sum(group => group.units) }

// The bound is always true, but it may not be the highest one of its kind.
pub fn lower_bound(problem: Problem) -> Bound {
  claim takes_at_least(problem, every_job(problem), result.groups.sum(group => group.units))

  groups = sample_groups(problem) + time_groups(problem)
  apart = groups.map(group => groups_apart_from(problem, group, groups))
  var rng = random.new(0), best = List<Size>()
  for _ in 0..min(rounds_per_group * groups.size, most_rounds) {
    // Whatever the random choices, no unit can serve two of the best groups.
    invariant are_all_apart(apart, best)

    // Force one group in, drop those that it could share a unit with, and add what then can be.
    forced = rng.below(groups.size)
    chosen = extended(best.filter(group => apart[forced].has(group)) + [forced], apart, edit rng)
    if merit(chosen, groups) >= merit(best, groups) { best = chosen }
  }

  proof needs_add_up(problem, groups, apart, best)
  Bound {
    groups: best.sorted_by(group => (-groups[group].units, group)).map(group => groups[group]),
  }
}

// Of two equal bounds, the one with the shorter argument is better.
fn merit(chosen: [Size], groups: [Group]) -> (Int, Int) {
  (chosen.sum(group => groups[group].units), -chosen.size)
}

fn extended(take chosen: List<Size>, apart: [BitSet], edit rng: random.Rng) -> List<Size> {
  claim if are_all_apart(apart, chosen) { are_all_apart(apart, result) }

  var candidates = copy apart[chosen[0]]
  for at, group in chosen {
    invariant every earlier in chosen[..at] {
      earlier < apart.size and apart[earlier].has_all(candidates)
    }

    candidates.retain_all(apart[group])
  }

  while rng.choice(candidates.list()) is some(group) {
    invariant every earlier in chosen {
      earlier < apart.size and apart[earlier].has_all(candidates)
    }

    chosen.push(group)
    candidates.retain_all(apart[group])
  }

  chosen
}

// The groups whose jobs all clash with all of this one's.
fn groups_apart_from(problem: Problem, group: Group, groups: [Group]) -> BitSet {
  claim every at, other in groups {
    if result.has(at) { are_apart(problem, group, other) }
  }

  members = group.jobs.list()
  rivals = BitSet.of(problem.all_jobs().filter(job => {
    members.all(member => member != job and problem.are_rivals(member, job))
  }))

  var apart = BitSet.new()
  for at, other in groups {
    invariant every i, earlier in groups {
      if apart.has(i) { rivals.has_all(earlier.jobs) }
    }

    if rivals.has_all(other.jobs) { apart.add(at) }
  }

  apart
}

fn sample_groups(problem: Problem) -> List<Group> {
  claim every group in result { group.is_needed(problem) } by { samples_are_needed(problem, group) }

  problem.all_jobs().map(job => {
    Group { need: :samples(job), jobs: BitSet.of([job]), units: problem.jobs[job].samples }
  })
}

// Leaves out a group if one of its jobs needs as many units for its samples alone.
fn time_groups(problem: Problem) -> List<Group> {
  claim every group in result { group.is_needed(problem) }

  var groups = List<Group>()
  for values in builds_of_interest(problem) {
    invariant every group in groups { group.is_needed(problem) }

    jobs = problem.all_jobs().filter(job => is_within(problem.jobs[job].values, values))
    days = jobs.sum(job => problem.jobs[job].days * problem.jobs[job].samples)
    units = days.ceil_div(problem.program.deadline)
    if not jobs.is_empty() and jobs.all(job => problem.jobs[job].samples < units) {
      groups.push(Group { need: :time(values, days), jobs: BitSet.of(jobs), units })
      proof time_is_needed(problem, groups[groups.size - 1], jobs)
    }
  }

  groups
}

// Any build at all, each value of each option, and what each job can use.
fn builds_of_interest(problem: Problem) -> List<List<BitSet>> {
  any_build = problem.program.options.map(option => BitSet.new().complement(option.values.size))
  var builds: List<List<BitSet>> = [any_build]
  for option, values in any_build {
    for value in values.list() {
      var narrowed = copy any_build
      narrowed[option] = BitSet.of([value])
      builds.push_unique(narrowed)
    }
  }

  for job in problem.jobs { builds.push_unique(job.values) }
  builds
}

fn is_within(values: [BitSet], limits: [BitSet]) -> Bool {
  every option in 0..limits.size { limits[option].has_all(values[option]) }
}
