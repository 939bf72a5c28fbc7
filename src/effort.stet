// Decides how long each search may run.
//
// Searches count their work in ticks and not in time, so that their results repeat. Each charges
// itself for what it does, and gives up when the ticks that it got from here are gone.
//
// One `--effort` isn't a total for the run. Each question that has no quick answer gets that many
// ticks afresh, as Budget lists. A run has one Budget for the whole program. If that gives up, it
// may have a second for the hard jobs alone, and a smaller third for adding the easy ones.
import ./fit { Problem }
import ./program { Test }

pub const ticks_per_effort = 500_000_000
const max_effort = 1_000_000_000  // This only keeps the count of ticks within an Int.

pub type Effort = Int where 1 <= it <= max_effort

pub data Budget {
  // With the rigs ignored, the search for a first plan gets this many, all the tries for fewer
  // units share as many again, and so does the search for the jobs that are at fault.
  without_rigs: Int,
  // The search for a first timetable and all the tries for one with fewer units share these.
  timetables: Int,
  // These are for finding the rigs that are at fault, if there's no timetable.
  rigs_at_fault: Int,
  // Each pass that tries jobs on other units gets this afresh: settling a timetable, sharing
  // samples, and finding the reasons.
  transfers: Allowance,
}

// The ticks that one careful search may take, and those that are left for all of them together.
pub data Allowance { each: Int, left: Int }

// For planning from scratch.
pub fn Budget.new(problem: Problem, ticks: Int) -> Budget {
  with_rigs = if are_few(problem.program.tests) { endless } else { ticks }
  Budget {
    without_rigs: ticks,
    timetables: allowing_for_bookings(problem, with_rigs),
    rigs_at_fault: with_rigs,
    transfers: allowance_for_transfers(problem, with_rigs),
  }
}

// Two Budgets have been spent by now, so the searches get a tenth. The transfers get their full
// share, since a plan can't be printed without its reasons.
pub fn Budget.for_adding_easy_jobs(problem: Problem, ticks: Int) -> Budget {
  tenth = ticks / 10
  Budget {
    without_rigs: tenth,
    timetables: allowing_for_bookings(problem, tenth),
    rigs_at_fault: tenth,
    transfers: allowance_for_transfers(problem, ticks),
  }
}

// Tests that are few get this many ticks, whatever the effort, so that their search never gives up.
// That goes for a whole program's search with rigs, and for every search of a small group.
pub const endless = 1 << 60

const most_samples = 8

// Every test of a series counts, since its unit may wait before each.
pub fn are_few(tests: [Test]) -> Bool { tests.sum(run => run.samples) <= most_samples }

const usual_bookings = 4  // A job with no more than this takes as long as its ticks say.

// The searches count their ticks by the job, but most of their time goes on booking rigs. So where
// the average job has many bookings, a tick takes longer, and they get fewer.
fn allowing_for_bookings(problem: Problem, ticks: Int) -> Int {
  bookings = problem.program.tests.sum(run => run.samples * run.uses.size)
  usual = usual_bookings * problem.samples(problem.all_jobs())
  if bookings > usual { ticks / bookings * usual } else { ticks }
}

const transfers_per_search = 100
const least_share = 10_000  // With less, not even a few jobs could be tried in every order.

// There are many transfers to try, so each gets a share of a search's ticks, until those are gone.
pub fn allowance_for_transfers(problem: Problem, ticks: Int) -> Allowance {
  each = max(ticks / transfers_per_search, min(least_share, ticks))
  Allowance { each, left: allowing_for_bookings(problem, ticks) }
}

// To find what's at fault, a search is run again without each job or rig that might be.
pub fn ticks_per_suspect(ticks: Int, suspects: Int) -> Int { ticks / suspects }

const first_turn_ticks = 10_000

// Either the local search or the exhaustive one may be the quick one, so they take turns of growing
// length, up to `most`.
pub fn first_turn(most: Int) -> Int { min(first_turn_ticks, most) }

pub fn next_turn(turn: Int, most: Int) -> Int { min(4 * turn, most) }

// With rigs, the exhaustive search seldom helps with a large program, so its turns are shorter.
pub fn rig_search_turn(turn: Int) -> Int { turn / 4 }

pub const ticks_per_job = 12  // What it costs to consider one job, when a unit's are put in order.

// Enough to find an order that takes no second thoughts, and to try a few others. It's the same at
// any effort.
pub fn ticks_for_a_glance(jobs: [Size]) -> Int { 3 * ticks_per_job * (jobs.size + 2).pow(2) }
